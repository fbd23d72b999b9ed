// Maps the link's time to a depth in the picture. All the strategies share one scale.
import ../protocol { Interval, Micros }
import ./ladder { Ladder }

// Time runs evenly from the tick `first`, which is at the depth `top`, to the tick `last`. The
// ticks are a delay apart, and are numbered from 0.
pub data Stretch { first: Int, last: Int, top: Int }

// There's a break between each stretch and the next. `pitch` is the distance between two ticks.
pub type Scale {
  pub readonly delay: Interval,
  pub readonly pitch: Int,
  pub readonly stretches: List<Stretch>,
}

pub const break_height = 28
pub const line_height = 12

const longest_wait = 4  // in delays
const least_pitch = 24
const most_pitch = 120
const usual_height = 600  // With the captions, this fills a page.

pub fn plan(ladders: [Ladder], delay: Interval) -> Scale {
  times = ladders.flat_map(ladder => ladder.happenings.map(happening => happening.at)).sorted()
  ticks = busy_spans(times, delay).map(((from, to)) => (from / delay, to.ceil_div(delay)))
  var pitch = usual_height / ticks.sum(((first, last)) => last - first)
  for ladder in ladders { pitch = max(pitch, pitch_for(ladder, delay)) }
  pitch = pitch.clamp(least_pitch, most_pitch)

  var stretches = List<Stretch>(), top = 0
  for (first, last) in ticks {
    stretches.push(Stretch { first, last, top })
    top += (last - first) * pitch + break_height
  }

  Scale { delay, pitch, stretches }
}

// Groups the times of the happenings, with a long wait between each group and the next. Nothing is
// in flight then, since a flight begins and ends with a happening, and takes at most a delay.
fn busy_spans(times: [Micros], delay: Interval) -> List<(Micros, Micros)> {
  var spans = List<(Micros, Micros)>()
  for time in times {
    if edit spans.last() is some(span) and time - span.1 <= longest_wait * delay {
      span.1 = time
    } else {
      spans.push((time, time))
    }
  }

  spans
}

// The pitch that puts half a line between any two envelopes, so two columns can hold their labels.
fn pitch_for(ladder: Ladder, delay: Interval) -> Int {
  times = ladder.happenings.filter(each => each.deed.sends(:envelope)).map(each => each.at)
  var pitch = 0
  for later in 1..times.size {
    pitch = max(pitch, (line_height / 2 * delay).ceil_div(times[later] - times[later - 1]))
  }

  pitch
}

pub fn Scale.depth(self, time: Micros) -> F64 {
  stretch = @stretches[@stretches.partition_point(stretch => stretch.first * @delay <= time) - 1]
  F64(stretch.top) + F64(@pitch) * F64(time - stretch.first * @delay) / F64(@delay)
}

pub fn Scale.tick_depth(self, stretch: Stretch, tick: Int) -> Int {
  stretch.top + (tick - stretch.first) * @pitch
}

pub fn Scale.height(self) -> Int {
  stretch = @stretches[@stretches.size - 1]
  @tick_depth(stretch, stretch.last)
}

// The time that a line of text takes up.
pub fn Scale.line_time(self) -> Micros { (line_height * @delay).ceil_div(@pitch) }
