// The scale at the left, the upright lines, and the breaks in both.
import markup
import ../size_limit { Draft }
import ../wording
import ./lane_view { Lane }
import ./marks { page_margin, text }
import ./scale { Scale, break_height }

const tick_length = 4

// Where the scale's own line is, to the right of its labels.
pub fn axis_x(scale: Scale) -> Int {
  var widest = 0
  for stretch in scale.stretches {
    for tick in stretch.first..=stretch.last {
      widest = max(widest, marks.room_for(wording.time(tick * scale.delay)))
    }
  }

  page_margin + widest + 2 * tick_length
}

pub fn draw(edit draft: Draft, scale: Scale, axis: Int, top: Int, lanes: [Lane]) {
  uprights = [axis] + lanes.flat_map(lane => [lane.sender_x(), lane.receiver_x()])
  draft.add_markup(text(axis - 2 * tick_length, top - 9, "Time", :end))
  for index, stretch in scale.stretches {
    for tick in stretch.first..=stretch.last {
      y = top + scale.tick_depth(stretch, tick)
      draft.add_markup(
        marks.place("tick", 0.0, F64(y), rung(wording.time(tick * scale.delay), axis, lanes))
      )
    }

    (start, end) = (top + stretch.top, top + scale.tick_depth(stretch, stretch.last))
    for x in uprights {
      draft.add_markup(
        "<line class='upright' x1='{x}' y1='{start}' x2='{x}' y2='{end}' stroke='black'/>\n"
      )
      if index > 0 {
        draft.add_markup(
          marks.place("break", F64(x), F64(start - break_height / 2), zigzag(break_height))
        )
      }
    }
  }
}

// A tick, which is carried faintly across each lane, so that an arrow can be drawn to it by hand.
fn rung(time: Str, axis: Int, lanes: [Lane]) -> Html {
  across = lanes.map(lane => "M{lane.sender_x()} 0H{lane.receiver_x()}").join("")
  "{text(axis - 2 * tick_length, 3, time, :end)}<path d='M{axis} 0h{-tick_length}' stroke='black'/><path d='{across}' stroke='#ccc' stroke-width='0.5'/>"
}

// A length of upright line, with a break at the origin.
pub fn zigzag(height: Int) -> Html {
  "<path d='M0 {-height / 2}V-6L6 -3L-6 3L0 6V{height / 2}' fill='none' stroke='black'/>"
}
