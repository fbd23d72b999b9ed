// The middle of a lane, with envelopes flying right and receipts flying left.
import markup
import ../events { Run }
import ../link { Trip }
import ../protocol { Micros, Strategy }
import ./pacing { Seconds }
import ./rows { Rows }
import ./shapes { cross }
import ./stage { Stage, faint }

const near_end = 520
const far_end = 920
const overhang = 30  // how far a track goes on past each end
const wreck_radius = 15
const loss_lingers: Seconds = 1.4

// Returns the drawing, and how far down it reaches.
pub fn draw(stage: Stage, run: Run) -> (Html, Int) {
  rows = Rows.plan(run, stage.scenario, link_length: far_end - near_end)
  (left, right) = (near_end - overhang, far_end + overhang)
  var parts = rows.envelopes.positions().map(y => track(y, left, right))
    + rows.receipts.positions().map(y => track(y, right, left))

  for event in run.events {
    :sent(trip) = event.action else continue
    parts.push(flight(stage, run.strategy, event.at, trip, rows.y(trip.parcel.kind, event.at)))
  }

  (Html.join(parts), rows.receipts.last_position() + wreck_radius)
}

fn track(y: Int, from: Int, to: Int) -> Html {
  barb = 9 * (from - to).sign()
  "<path d='M{from} {y}H{to}m{barb} -6L{to} {y}l{barb} 6' fill='none' stroke='{faint}' stroke-width='2'/>\n"
}

fn flight(stage: Stage, strategy: Strategy, left_at: Micros, trip: Trip, y: Int) -> Html {
  parcel = trip.parcel
  shape = shapes.draw(parcel, strategy, stage.scenario)
  (from, to) = if parcel.kind is :envelope { (near_end, far_end) } else { (far_end, near_end) }
  gone_at = left_at + trip.time_in_view(stage.scenario.delay)
  stop = if trip.is_lost { (from + to) / 2 } else { to }
  motion = stage.reel.travel(stage.ramp(left_at, gone_at, F64(from), F64(stop)))
  gone = stage.pacing.reaches(gone_at)
  var parts = stage.reel.show(
    stage.pacing.reaches(left_at),
    gone,
    "<g class='{parcel.kind}'>{motion}{shape}</g>",
  )

  if trip.is_lost { parts.add(wreck(stage, gone, stop, shape)) }
  "<g transform='translate(0 {y})'>{parts}</g>"
}

// A lost parcel is crossed out, and fades where it stopped.
fn wreck(stage: Stage, at: Seconds, x: Int, shape: Html) -> Html {
  end = at + loss_lingers
  fade = stage.reel.slide("opacity", [(at + loss_lingers / 2.0, 1.0), (end, 0.0)])
  stage.reel.show(
    at,
    end,
    "<g transform='translate({x} 0)'>{fade}<g opacity='0.6'>{shape}</g>{cross(wreck_radius)}</g>",
  )
}
