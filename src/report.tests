import ./helpers { Sample }
import ./simulation
import ./size_limit { TooLarge }

test "a transcript is refused just if it's over the limit" (sample: Sample) {
  scenario = sample.scenario()
  runs = simulation.simulate_all(scenario)
  text = transcript(scenario, runs)
  expect transcript(scenario, runs, text.size) == text
  expect transcript(scenario, runs, text.size - 1) fails TooLarge {}
}
