import ../helpers { Few, Sample }
import ../protocol { Strategy }
import ../simulation
import ../size_limit { TooLarge }

test "any run can be drawn, with every envelope and caption, and an end to every arrow" (
  sample: Sample,
  piece_count: Few,
) {
  set_time_limit(120s)
  scenario = Sample { ..sample, piece_count }.scenario()
  runs = simulation.simulate_all(scenario)
  svg = draw(scenario, runs, none)
  expect svg.count("class='envelope'") == runs.sum(run => report.tally(run).envelopes)
  expect svg.count("class='envelope'") + svg.count("class='receipt'")
    == svg.count("class='head'") + svg.count("class='cross'")
  expect svg.count("goes again at") == runs.sum(run => report.tally(run).repeats)
  expect not svg.contains("NaN")
}

test "a ladder is refused just if it's over the limit" (
  sample: Sample,
  piece_count: Few,
  strategy: Strategy,
  cut: Few?,
) {
  set_time_limit(120s)
  scenario = Sample { ..sample, piece_count }.scenario()
  runs = simulation.simulate_all(scenario, [strategy])
  size = draw(scenario, runs, cut).size
  expect draw(scenario, runs, cut, size).size == size
  expect draw(scenario, runs, cut, size - 1) fails TooLarge {}
}
