import ../helpers { Step }

test "a margin with no labels takes no room" { expect plan([], 12).breadth() == 0 }

test "no label covers another, or leaves its margin" (steps: List<Step>) {
  var labels = List<Label>(), at = 0
  for step in steps {
    at += step
    labels.push(Label { at, kind: "label", words: "1".repeat(step) })
  }

  margin = plan(labels, 12)
  for index, label in labels {
    (start, end) = (margin.position(label.at), margin.position(label.at) + label.width())
    expect 0 < start < end <= margin.breadth()
    for other in labels[..index].filter(other => label.at - other.at < 12) {
      expect margin.position(other.at) > end or margin.position(other.at) + other.width() < start
    }
  }
}
