import ../helpers { Sample, scripted }
import ../protocol { Strategy }
import ../scenario { Scenario }
import ../simulation

fn ladders(scenario: Scenario, chosen: [Strategy] = Strategy.all) -> List<Ladder> {
  simulation.simulate_all(scenario, chosen).map(run => Ladder.of(run, scenario))
}

fn ticks(scenario: Scenario, chosen: [Strategy]) -> List<(Int, Int)> {
  plan(ladders(scenario, chosen), scenario.delay).stretches.map(each => (each.first, each.last))
}

// Envelope 1 is lost at 50 ms.
test "a wait of just four delays isn't skipped, and a longer one is" {
  expect ticks(scripted("1", timeout_ms: 450), [:one_at_a_time]) == [(0, 13)]
  expect ticks(scripted("1", timeout_ms: 451), [:one_at_a_time]) == [(0, 1), (4, 13)]
}

test "a wait isn't skipped while another strategy that's shown is busy" {
  expect ticks(scripted("1", timeout_ms: 451), Strategy.all) == [(0, 13)]
}

test "time runs evenly down the scale, except over a long wait" (sample: Sample) {
  shown = ladders(sample.scenario())
  scale = plan(shown, sample.delay)
  times = shown.flat_map(ladder => ladder.happenings.map(happening => happening.at)).sorted()
  expect scale.depth(0) == 0.0 and scale.depth(times[times.size - 1]) <= F64(scale.height())

  var long_waits = 0
  for later in 1..times.size {
    wait = times[later] - times[later - 1]
    drop = scale.depth(times[later]) - scale.depth(times[later - 1])
    if wait > 4 * sample.delay {
      long_waits += 1
      expect F64(break_height) - 0.001 < drop < F64(break_height + 2 * scale.pitch)
    } else {
      expect (drop - F64(wait * scale.pitch) / F64(sample.delay)).abs() < 0.001
    }
  }

  expect scale.stretches.size == long_waits + 1
}
