// Maps the link's time to the viewer's. All the strategies share one map, so the race stays fair.
import ../events { Run }
import ../protocol { Interval, Micros }

// The viewer's time, since the animation began.
pub type Seconds = F64

pub type Pace =
  | normal
  | hurried    // Only one of several strategies is still running.
  | shortened  // Nothing is on any link.
  | paused     // The link's time stands still, so that something can be read.

// The link's time runs evenly from `from` to `to`, while the viewer's runs from `start` to `end`.
pub data Stretch { pace: Pace, from: Micros, to: Micros, start: Seconds, end: Seconds }

// Each stretch begins where the one before it ends. The first and the last are pauses.
pub type Pacing { pub readonly stretches: List<Stretch> = [] }

const crossing: Seconds = 1.6
const longest_dull_wait: Seconds = 1.0
const opening_pause: Seconds = 1.5
const caption_pause: Seconds = 3.5
const follow_up_pause: Seconds = 1.5  // for a piece that goes again behind another
const closing_pause: Seconds = 6.0

// What changes at one instant.
data Mark { parcels: Int = 0, runs_ended: Int = 0, pause: Seconds = 0.0 }

fn find_marks(runs: [Run], delay: Interval) -> Map<Micros, Mark> {
  var marks = Map<Micros, Mark>()
  for run in runs {
    var run_end = 0
    for event in run.events {
      if event.action is :sent(trip) {
        gone_at = event.at + trip.time_in_view(delay)
        marks.get_or_insert(event.at, Mark {}).parcels += 1
        marks.get_or_insert(gone_at, Mark {}).parcels -= 1
        run_end = max(run_end, gone_at)
      }

      if event.action is :resent(resend) {
        edit mark = marks.get_or_insert(event.at, Mark {})
        pause = if resend.follows_another() { follow_up_pause } else { caption_pause }
        mark.pause = max(mark.pause, pause)
      }
    }

    marks.get_or_insert(run_end, Mark {}).runs_ended += 1
  }

  marks
}

pub fn plan(runs: [Run], delay: Interval) -> Pacing {
  var pacing = Pacing {}, now = 0, parcels = 0, running = runs.size
  pacing.extend(:paused, 0, opening_pause)
  for entry in find_marks(runs, delay).entry_list().sorted_by(entry => entry.key) {
    if entry.key > now {
      is_hurried = running == 1 and runs.size > 1
      length = crossing * F64(entry.key - now) / F64(delay) / if is_hurried { 2.0 } else { 1.0 }
      if parcels == 0 and length > longest_dull_wait {
        pacing.extend(:shortened, entry.key, longest_dull_wait)
      } else {
        pacing.extend(if is_hurried { :hurried } else { :normal }, entry.key, length)
      }
    }

    now = entry.key
    parcels += entry.value.parcels
    running -= entry.value.runs_ended
    if entry.value.pause > 0.0 { pacing.extend(:paused, now, entry.value.pause) }
  }

  pacing.extend(:paused, now, closing_pause)
  pacing
}

fn Pacing.extend(edit self, pace: Pace, to: Micros, length: Seconds) {
  if edit @stretches.last() is some(last) and last.pace == pace and pace is :normal | :hurried {
    last.to = to
    last.end += length
    return
  }

  start = @length()
  @stretches.push(Stretch { pace, from: @last_time(), to, start, end: start + length })
}

pub fn Pacing.length(self) -> Seconds { @stretches.last()?.end else 0.0 }

pub fn Pacing.last_time(self) -> Micros { @stretches.last()?.to else 0 }

// When the viewer first sees this time.
pub fn Pacing.reaches(self, time: Micros) -> Seconds {
  stretch = @stretches[@stretches.partition_point(stretch => stretch.to < time)]
  if stretch.pace is :paused { stretch.start } else { stretch.seconds_at(time) }
}

// When the viewer last sees this time, which is later if there's a pause on it.
pub fn Pacing.leaves(self, time: Micros) -> Seconds {
  stretch = @stretches[@stretches.partition_point(stretch => stretch.from <= time) - 1]
  if stretch.pace is :paused { stretch.end } else { stretch.seconds_at(time) }
}

fn Stretch.seconds_at(self, time: Micros) -> Seconds {
  if time == @to { return @end }
  @start + (@end - @start) * F64(time - @from) / F64(@to - @from)
}

// How often the pace changes after leaving `from`, and before reaching `to`.
pub fn Pacing.turns(self, from: Micros, to: Micros) -> Int {
  @stretches.partition_point(stretch => stretch.to < to)
    - @stretches.partition_point(stretch => stretch.to <= from)
}

// The points between which the link's time runs evenly, from leaving `from` to reaching `to`.
pub fn Pacing.corners(self, from: Micros, to: Micros) -> List<(Seconds, Micros)> {
  require from < to

  var corners: List<(Seconds, Micros)> = [(@leaves(from), from)]
  for stretch in @stretches[@stretches.partition_point(stretch => stretch.to <= from)..] {
    if stretch.to >= to { break }
    corners.push((stretch.end, stretch.to))
  }

  corners.push((@reaches(to), to))
  corners
}
