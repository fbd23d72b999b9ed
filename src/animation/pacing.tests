import ../helpers { Sample, scripted }
import ../simulation

fn outline(pacing: Pacing) -> List<Text> {
  pacing.stretches.map(stretch => {
    "{stretch.pace} to {stretch.to / 1000} in {(stretch.end - stretch.start).to_fixed(1)}"
  })
}

test "a long wait is shortened, each resend gets a pause, and the last runner is hurried" {
  scenario = scripted("1", timeout_ms: 60_000)
  expect outline(plan(simulation.simulate_all(scenario), scenario.delay)) == [
    "paused to 0 in 1.5",
    "normal to 250 in 4.0",
    "shortened to 60000 in 1.0",
    "paused to 60000 in 3.5",
    "normal to 60025 in 0.4",
    "paused to 60025 in 1.5",
    "normal to 60050 in 0.4",
    "paused to 60050 in 1.5",
    "normal to 60400 in 5.6",
    "hurried to 60800 in 3.2",
    "paused to 60800 in 6.0",
  ]
}

test "a strategy that's shown alone is never hurried" {
  scenario = scripted("")
  expect outline(plan(simulation.simulate_all(scenario, [:one_at_a_time]), scenario.delay))
    == ["paused to 0 in 1.5", "normal to 800 in 12.8", "paused to 800 in 6.0"]
}

test "the viewer's time only moves forward, and no parcel is in view during a shortened wait" (
  sample: Sample,
) {
  runs = simulation.simulate_all(sample.scenario())
  pacing = plan(runs, sample.delay)
  for time in 0..pacing.last_time() {
    expect pacing.reaches(time) <= pacing.leaves(time) < pacing.reaches(time + 1)
  }

  for run in runs {
    for event in run.events {
      if event.action is :resent(_) {
        expect pacing.leaves(event.at) - pacing.reaches(event.at) > 1.49
      }

      :sent(trip) = event.action else continue
      gone_at = event.at + trip.time_in_view(sample.delay)
      expect pacing.stretches.all(stretch => {
        stretch.pace is not :shortened or stretch.to <= event.at or stretch.from >= gone_at
      })
    }
  }
}

test "a path through a pause stands still for it" {
  scenario = scripted("1")
  pacing = plan(simulation.simulate_all(scenario), scenario.delay)
  corners = pacing.corners(290_000, 310_000)
  expect corners.map(corner => corner.1) == [290_000, 300_000, 300_000, 310_000]
  expect pacing.turns(290_000, 310_000) == 2 and pacing.turns(300_000, 310_000) == 0
  expect corners[1].0 == pacing.reaches(300_000) and corners[2].0 == pacing.leaves(300_000)
}
