import ../helpers { Few, Sample }
import ../protocol { Limits, Strategy }
import ../simulation
import ../size_limit { TooLarge }

test "any run can be drawn, with every envelope and caption" (sample: Sample, piece_count: Few) {
  set_time_limit(120s)
  scenario = Sample { ..sample, piece_count }.scenario()
  runs = simulation.simulate_all(scenario)
  svg = draw(scenario, runs, 1.0)
  expect svg.count("class='envelope'") == runs.sum(run => report.tally(run).envelopes)
  expect svg.count("goes again at") == runs.sum(run => report.tally(run).repeats)
  expect not svg.contains("NaN")
}

// If a picture were much larger than its weight, it could fill the memory before it was refused.
fn check_limit(scenario: Scenario, chosen: [Strategy] = Strategy.all) {
  runs = simulation.simulate_all(scenario, chosen)
  size = draw(scenario, runs, 1.0).size
  least = weight.least_bytes(runs, pacing.plan(runs, scenario.delay), scenario)
  expect least <= size <= 2 * least + 20_000
  expect draw(scenario, runs, 1.0, size).size == size
  expect draw(scenario, runs, 1.0, size - 1) fails TooLarge {}
}

test "a picture is refused just if it's over the limit, and its weight is near its size" (
  sample: Sample,
  piece_count: Few,
) {
  set_time_limit(120s)
  check_limit(Sample { ..sample, piece_count }.scenario())
}

test "a picture of one strategy is refused just if it's over the limit" (
  sample: Sample,
  piece_count: Few,
  strategy: Strategy,
) {
  set_time_limit(120s)
  check_limit(Sample { ..sample, piece_count }.scenario(), [strategy])
}

test "a picture with short numbers is refused just if it's over the limit" {
  var scenario = helpers.scripted("1 r2 4")
  scenario.limits.numbering = :wrapping(each(2, 16))
  check_limit(scenario)
}

test "the weight keeps up with a picture that has very many pauses, or very many pieces" {
  set_time_limit(120s)
  (piece_count, delay, timeout) = each((1, 120, 1), (200, 1, 3))
  scenario = Scenario {
    pieces: List.filled(piece_count, "a"),
    delay,
    limits: Limits { window: 200, timeout, gap: 1 },
    losses: :scripted([]),
  }

  check_limit(scenario)
  for strategy in Strategy.all { check_limit(scenario, [strategy]) }
}

test "the weight keeps up with long captions, and with pieces of very many accents" {
  set_time_limit(120s)
  (piece, piece_count) = each(("a", 400), ("e" + "\u{301}".repeat(20_000), 3))
  scenario = Scenario {
    pieces: List.filled(piece_count, piece),
    delay: 1000,
    limits: Limits { window: 400, timeout: 3000, gap: 1 },
    losses: :seeded(1, 50),
  }

  check_limit(scenario, [:resend_missing])
}
