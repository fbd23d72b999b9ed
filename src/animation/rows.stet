// Plans where parcels fly, so that those that would touch each other are in separate rows. Each one
// keeps to the row that's given to the time when it left.
import ../events { Run }
import ../losses { Kind }
import ../protocol { Micros }
import ../scenario { Scenario }
import ../stagger { Stagger }
import ./shapes { Shape }

// The envelopes' rows are above the receipts'. A row's position is the y of its middle.
pub data Rows { envelopes: Stagger, receipts: Stagger }

const first_row = 82

// From one row to the next is a parcel's height, and the space above it.
const envelope_pitch = 2 * Shape.envelope.half_height + 20  // Its piece is written there.
const receipt_pitch = 2 * Shape.receipt.half_height + 4

// From the last row of envelopes to the first of receipts, with a space to tell them apart.
const changeover = Shape.envelope.half_height + 17 + Shape.receipt.half_height

// There are rows enough for this many gaps in a delay, and a smaller gap gets no more.
const most_gaps = 10

pub fn Rows.plan(run: Run, scenario: Scenario, link_length: Int) -> Rows {
  envelopes = rows_for(:envelope, run, scenario, link_length, first_row)
  top = envelopes.last_position() + changeover
  Rows { envelopes, receipts: rows_for(:receipt, run, scenario, link_length, top) }
}

pub fn Rows.y(self, kind: Kind, left_at: Micros) -> Int {
  if kind is :envelope { @envelopes.position(left_at) } else { @receipts.position(left_at) }
}

fn rows_for(kind: Kind, run: Run, scenario: Scenario, link_length: Int, top: Int) -> Stagger {
  var times = List<Micros>(), widest = 0
  for event in run.events {
    if event.action is :sent(trip) and trip.parcel.kind == kind {
      times.push(event.at)
      widest = max(widest, shapes.width(trip.parcel, run.strategy, scenario))
    }
  }

  // A longer delay is planned for as if it were this one, so its parcels may overlap.
  planned_delay = min(scenario.delay, most_gaps * scenario.limits.gap)
  pitch = if kind is :envelope { envelope_pitch } else { receipt_pitch }
  Stagger(times, time_to_move(widest, link_length, planned_delay), top, pitch)
}

// How long a parcel takes to be sure to have gone this far. It covers the link in a delay, which
// gives `delay * distance / link_length`. A lost one can be half a microsecond behind that, since
// its time to the middle is rounded up. So this adds the half, and rounds up the sum.
fn time_to_move(distance: Int, link_length: Int, delay: Micros) -> Micros {
  (delay * distance + link_length / 2).ceil_div(link_length)
}

expect time_to_move(100, 400, 1000) == 251  // 250, and a half
expect time_to_move(100, 400, 2) == 1       // a half, and a half
