import ./losses
import ./protocol { Limits }
import ./scenario { Scenario }

// Four pieces cross a link with a delay of 100 ms, 25 ms apart, with a window of 3.
pub fn scripted(script: Str, timeout_ms: Int = 300) -> Scenario {
  Scenario {
    pieces: ["ab", "cd", "ef", "g"],
    delay: 100_000,
    limits: Limits { window: 3, timeout: timeout_ms * 1000, gap: 25_000 },
    losses: :scripted(losses.parse_script(script, 4)),
  }
}

// Few enough pieces that a whole picture is quick to draw.
pub type Few = Int where 1 <= it <= 3

// The time from one thing to the next, small enough that they often crowd each other.
pub type Step = Int where 1 <= it <= 15

type Small = Int where 1 <= it <= 7
type SmallTimeout = Int where 1 <= it <= 30
type SmallPercent = Int where 0 <= it <= 60

// A scenario to generate. Its times are a few microseconds, so that events often coincide.
pub data Sample {
  piece_count: Small,
  delay: Small,
  window: Small,
  gap: Small,
  timeout: SmallTimeout,
  seed: Int,
  percent: SmallPercent,
}

pub fn Sample.scenario(self) -> Scenario {
  Scenario {
    pieces: List.filled_by(@piece_count, at => "p{at + 1}"),
    delay: @delay,
    limits: Limits { window: @window, timeout: @timeout, gap: @gap },
    losses: :seeded(@seed, @percent),
  }
}
