import ./helpers { Step }

test "labels step out only while they're crowded" {
  expect assign_lines([0, 6, 12, 18, 40, 41, 42, 52, 70], 12).values()
    == [0, 1, 0, 1, 0, 1, 2, 0, 0]
}

test "close times never share a line, and no fewer lines would do" (
  steps: List<Step>,
  clearance: Step,
) {
  times = List.filled_by(steps.size, at => steps[..at].sum())
  lines = assign_lines(times, clearance)
  var thickest = 0
  for at, time in times {
    close = times[..at].filter(earlier => time - earlier < clearance)
    expect close.all(earlier => lines.get(earlier) != lines.get(time))
    thickest = max(thickest, close.size + 1)
  }

  expect count_lines(lines) == thickest
}
