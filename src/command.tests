// Helpers for the tests that run the real main on a simulated machine.
import server/scenarios { CommandResult, run_command }
import ./main

pub fn with_tool(scene: fn()) { scenarios.run(main.main, autostart: false, scene) }

// Checks that a command succeeds, and writes just this and nothing on standard error.
pub fn check_output(arguments: Str, expected: Str) {
  with_tool(() => {
    expect run_command(arguments) == CommandResult { stdout: expected }
  })
}
