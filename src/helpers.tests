import ./losses
import ./protocol { Limits }
import ./simulation { Scenario }

// Four pieces cross a link with a delay of 100 ms, 25 ms apart, with a window of 3.
pub fn scripted(script: Str, timeout_ms: Int = 300) -> Scenario {
  Scenario {
    pieces: ["ab", "cd", "ef", "g"],
    delay: 100_000,
    limits: Limits { window: 3, timeout: timeout_ms * 1000, gap: 25_000 },
    losses: :scripted(losses.parse_script(script, 4)),
  }
}
