// Spreads things over parallel lines, so that two that come close together in time don't share one.
// The lines are the rows of the animation's link, or the columns of a ladder's margin.
import ./protocol { Micros }

// The first line is at `start`, and each one after it is `pitch` further on.
pub type Stagger { line_by_time: Map<Micros, Int>, line_count: Int, start: Int, pitch: Int }

// The latest thing on a line.
data Occupant { time: Micros, line: Int }

// The times are in order, and no two are the same. Any two that get the same line are at least
// `clearance` apart.
pub fn Stagger.new(times: [Micros], clearance: Micros, start: Int, pitch: Int) -> Stagger {
  var line_by_time = Map<Micros, Int>(), line_count = 0
  var occupants = Deque<Occupant>()  // oldest first
  for time in times {
    // Once every line is clear, it starts again from the first.
    if occupants.last() is some(newest) and time - newest.time >= clearance { occupants = Deque() }

    // It takes the line that has been clear for longest, or else a further one.
    var line = occupants.size
    if occupants.first() is some(oldest) and time - oldest.time >= clearance {
      line = oldest.line
      _ = occupants.pop_front()
    }

    occupants.push_back(Occupant { time, line })
    line_by_time[time] = line
    line_count = max(line_count, line + 1)
  }

  Stagger { line_by_time, line_count, start, pitch }
}

// Where the line for one of its times is.
pub fn Stagger.position(self, time: Micros) -> Int {
  @position_of_line(@line_by_time.get(time) else panic("each time was given a line"))
}

pub fn Stagger.positions(self) -> List<Int> {
  List.filled_by(@line_count, line => @position_of_line(line))
}

pub fn Stagger.last_position(self) -> Int { @position_of_line(@line_count - 1) }

// The room that all the lines take up.
pub fn Stagger.breadth(self) -> Int { @line_count * @pitch }

fn Stagger.position_of_line(self, line: Int) -> Int { @start + line * @pitch }
