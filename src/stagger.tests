import ./helpers { Step }

test "labels step out only while they're crowded" {
  expect Stagger([0, 6, 12, 18, 40, 41, 42, 52, 70], 12, start: 0, pitch: 1).line_by_time.values()
    == [0, 1, 0, 1, 0, 1, 2, 0, 0]
}

test "the lines are a pitch apart, from the start" {
  lines = Stagger([0, 1, 2, 20], 12, start: 100, pitch: 7)
  expect lines.positions() == [100, 107, 114] and lines.last_position() == 114
  expect lines.position(1) == 107 and lines.position(20) == 100 and lines.breadth() == 21
}

test "close times never share a line, and no fewer lines would do" (
  steps: List<Step>,
  clearance: Step,
) {
  times = List.filled_by(steps.size, at => steps[..at].sum())
  lines = Stagger(times, clearance, start: 0, pitch: 1)
  var thickest = 0
  for at, time in times {
    close = times[..at].filter(earlier => time - earlier < clearance)
    expect close.all(earlier => lines.position(earlier) != lines.position(time))
    thickest = max(thickest, close.size + 1)
  }

  expect lines.line_count == thickest
}
