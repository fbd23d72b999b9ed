import ../helpers { Sample }

type Few = Int where 1 <= it <= 3

test "any run can be drawn, with every envelope and caption" (sample: Sample, piece_count: Few) {
  set_time_limit(120s)
  scenario = Sample { ..sample, piece_count }.scenario()
  runs = simulation.simulate_all(scenario)
  svg = draw(scenario, runs, 1.0)
  expect svg.count("class='envelope'") == runs.sum(run => report.tally(run).envelopes)
  expect svg.count("goes again at") == runs.sum(run => report.tally(run).repeats)
  expect not svg.contains("NaN")
}
