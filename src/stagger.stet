// Spreads things over several lines, so that two that come close together in time don't share one.
import ./protocol { Micros }

// Returns each time's line, counting from 0. The times are in order, and no two are the same. Those
// on one line are at least `clearance` apart.
pub fn assign_lines(times: [Micros], clearance: Micros) -> Map<Micros, Int> {
  // `latest` has the latest time on each line, and the line, oldest first.
  var lines = Map<Micros, Int>(), latest = Deque<(Micros, Int)>()
  for time in times {
    if latest.last() is some(newest) and time - newest.0 >= clearance { latest = Deque() }

    var line = latest.size
    if latest.first() is some(oldest) and time - oldest.0 >= clearance {
      line = oldest.1
      _ = latest.pop_front()
    }

    latest.push_back((time, line))
    lines[time] = line
  }

  lines
}

pub fn count_lines(lines: Map<Micros, Int>) -> Int {
  lines.values().max().map(last => last + 1) else 0
}
