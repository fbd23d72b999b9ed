// Reads the command line, runs the strategies, and writes the animation, the ladder or their text.
import cli
import io
import system
import ./animation/animation
import ./events { Run }
import ./ladder/answer_key
import ./ladder/diagram
import ./losses { Losses, Percent }
import ./message { PieceSize }
import ./numbering { Bits }
import ./protocol { Limits, Strategy, Window }
import ./refusal { Refusal }
import ./report
import ./scenario { Scenario }
import ./simulation
import ./size_limit { TooLarge, max_bytes }

const tool_name: Literal = "retries"

// The upper limit keeps a run's clock far from overflowing.
type Span = Duration where 1us <= it <= 100h, "has to be from 1us to 100h"
type Speed = F64 where 0.01 <= it <= 100.0, "has to be from 0.01 to 100"
type Message = Text where not it.is_empty(), "can't be empty"

// Sends a message over an unreliable link under three retry strategies, and animates them as an
// SVG.
data Options {
  message: Message,
  out: cli.File?,  // where to save it, in place of standard output
  text: Bool,  // write the comparison and every caption as text, in place of the SVG
  ladder: Bool,  // write a still time-sequence diagram, or with --text a line for each happening
  until: Span?,  // cut the ladder after this instant
  only: Text?,  // show just these, with commas between: stop-and-wait, go-back-N, selective-repeat
  speed: Speed = 1.0,  // how fast the animation plays
  delay: Span = 100ms,  // how long the link takes, one way
  lose: Text?,  // what to lose: 3 is envelope 3, r3 its receipt, 3x2 two copies, 3@2 the second
  seed: Int?,  // lose envelopes and receipts at random, from this seed
  loss: Percent?,  // the share that a seed loses (20 if not given)
  window: Window = 4,  // how many pieces may be unconfirmed
  bits: Bits?,  // give envelopes and receipts numbers of this many bits, which wrap around
  timeout: Span?,  // how long to wait for a receipt (three delays if not given)
  gap: Span?,  // the least time between envelopes (a quarter of the delay if not given)
  piece: PieceSize?,  // characters in each piece (enough to make at most 8 if not given)
}
  where lose is none or seed is none, "give --lose or --seed, but not both",
    loss is none or seed is not none, "--loss needs a --seed",
    until is none or ladder, "--until needs --ladder"

Options is cli.Cli {
  message as "MESSAGE",
  out as "-o --out",
  lose as "--lose SCRIPT",
  loss as "--loss PERCENT",
  only as "--only NAMES"
}

const usual_loss: Percent = 20

fn Options.losses(self, piece_count: Int) -> Losses {
  if @seed is some(seed) { return :seeded(seed, @loss else usual_loss) }
  script = losses.parse_script(@lose else "", piece_count) catch e { fail Refusal.bad_script(e) }

  :scripted(script)
}

// An argument always arrives as Text. A byte in it that isn't UTF-8 is replaced by an escape, such
// as U+10FEE9 for 0xE9, and a real U+10FEE9 is escaped too. So only its bytes tell what was typed.
fn Options.typed_message(self) -> Text {
  system.raw_name_bytes(@message).into_text() else fail Refusal.not_utf8
}

fn Options.scenario(self) -> Scenario {
  typed = @typed_message()
  pieces = message.split(typed, @piece else message.usual_piece_size(typed))
  delay = @delay.micros()
  limits = Limits {
    window: @window,
    timeout: @timeout?.micros() else (3 * delay),
    gap: @gap?.micros() else delay.ceil_div(4),
    numbering: if @bits is some(bits) { :wrapping(bits) } else { :growing },
  }

  Scenario { losses: @losses(pieces.size), pieces, delay, limits }
}

fn Options.strategies(self) -> List<Strategy> {
  names = @only else return Strategy.all
  names.split(',').map(name => {
    Strategy.all.first_where(strategy => strategy.option_name.equals_no_case_ascii(name))
      else fail Refusal.unknown_strategy
  })
}

// With too few stamps, an end would have to guess, and could deliver a wrong text or stop too soon.
fn check_stamps(scenario: Scenario, chosen: [Strategy]) {
  claim succeeds == chosen.all(strategy => scenario.has_enough_stamps(strategy))

  // The later a strategy is, the more it needs, so advice for the last one suits them all.
  strategy = Strategy.all.last_where(
    each => chosen.has(each) and not scenario.has_enough_stamps(each)
  ) else return

  var narrower = copy scenario
  narrower.limits.window = min(scenario.limits.window, scenario.pieces.size)
  while not narrower.has_enough_stamps(strategy) { narrower.limits.window -= 1 }
  fail Refusal.too_few_bits(strategy, narrower.limits.window)
}

fn Options.output(self, scenario: Scenario, runs: [Run]) -> Text {
  claim if succeeds { result.size <= max_bytes }

  match (@ladder, @text) {
    (false, false) => animation.draw(scenario, runs, @speed)
    (false, true) => report.transcript(scenario, runs)
    (true, false) => diagram.draw(scenario, runs, @until?.micros())
    (true, true) => answer_key.write(scenario, runs, @until?.micros())
  }
}

// Nothing is written until the last chance of a refusal has passed.
fn Options.answer(self) {
  scenario = @scenario()
  chosen = @strategies()
  check_stamps(scenario, chosen)
  runs = simulation.simulate_all(scenario, chosen) catch e {
    fail Refusal.too_many_repeats(e.strategy)
  }

  output = @output(scenario, runs) catch TooLarge {} {
    fail if @text { Refusal.text_too_large } else { Refusal.picture_too_large }
  }

  io.save_or_print(@out?.path(), add => add(output))

  // This goes to standard error, so that it can't end up inside the picture.
  if not @text { io.print_error(report.comparison(scenario, runs).trim_end()) }
}

fn main() -> u8 {
  options = cli.read<Options>(tool_name) catch e { return cli.report(e) }
  options.answer() catch e {
    return match e {
      Refusal(refusal) => cli.report(cli.invalid(tool_name, "{refusal}"))
      io.Error(problem) => io.report(1, "{tool_name}: {problem}")
    }
  }

  0
}
