// The middle of a lane, with envelopes flying right and receipts flying left. Those that would
// touch each other fly in separate rows.
import markup
import ../events { Run }
import ../link { Trip }
import ../losses { Kind, Parcel }
import ../protocol { Micros, Strategy }
import ../stagger { Stagger }
import ../svg { bold }
import ../wording
import ./pacing { Seconds }
import ./stage { Hue, Stage, faint, label, piece_label }

const near_end = 520
const far_end = 920
const link_length = far_end - near_end
const first_row = 82
const envelope_pitch = 48  // with room for the piece above each
const receipt_pitch = 26
const wreck_radius = 15
const loss_lingers: Seconds = 1.4

// There are rows enough for this many gaps in a delay, and a smaller gap gets no more.
const most_gaps = 10

// Returns the drawing, and how far down it reaches.
pub fn draw(stage: Stage, run: Run) -> (Html, Int) {
  envelopes = plan_rows(stage, run, :envelope, first_row, envelope_pitch)
  receipts = plan_rows(stage, run, :receipt, envelopes.last_position() + 42, receipt_pitch)
  var parts = envelopes.positions().map(y => track(y, near_end - 30, far_end + 30))
    + receipts.positions().map(y => track(y, far_end + 30, near_end - 30))

  for event in run.events {
    :sent(trip) = event.action else continue
    y = if trip.parcel.kind is :envelope {
      envelopes.position(event.at)
    } else {
      receipts.position(event.at)
    }

    parts.push(flight(stage, run.strategy, event.at, trip, y))
  }

  (Html.join(parts), receipts.last_position() + wreck_radius)
}

// Each parcel of one kind keeps to the row that it has for the time when it left.
fn plan_rows(stage: Stage, run: Run, kind: Kind, top: Int, pitch: Int) -> Stagger {
  var times = List<Micros>(), room = 0
  for event in run.events {
    if event.action is :sent(trip) and trip.parcel.kind == kind {
      times.push(event.at)
      room = max(room, 2 * half_width(kind, words_on(stage, run.strategy, trip.parcel)) + 2)
    }
  }

  // How long a parcel takes to make that room. A lost one can be half a microsecond behind.
  crossing = min(stage.scenario.delay, most_gaps * stage.scenario.limits.gap)
  Stagger(times, (room * crossing + link_length / 2).ceil_div(link_length), top, pitch)
}

fn track(y: Int, from: Int, to: Int) -> Html {
  barb = 9 * (from - to).sign()
  "<path d='M{from} {y}H{to}m{barb} -6L{to} {y}l{barb} 6' fill='none' stroke='{faint}' stroke-width='2'/>\n"
}

fn words_on(stage: Stage, strategy: Strategy, parcel: Parcel) -> Text {
  numbering = stage.scenario.limits.numbering
  match parcel.kind {
    :envelope => wording.envelope_label(numbering, parcel.number)
    :receipt => wording.receipt_label(numbering, strategy, parcel.number)
  }
}

// A parcel is wide enough for its words.
fn half_width(kind: Kind, words: Str) -> Int {
  match kind {
    :envelope => max(21, 3 + 9 * words.char_count() / 2)
    :receipt => 8 + 7 * words.char_count() / 2
  }
}

fn flight(stage: Stage, strategy: Strategy, left_at: Micros, trip: Trip, y: Int) -> Html {
  parcel = trip.parcel
  words = words_on(stage, strategy, parcel)
  (from, to, shape) = match parcel.kind {
    :envelope => {
      piece = piece_label(0, -19, stage.scenario.pieces[parcel.number - 1])
      hue: Hue = if parcel.is_repeat() { :red } else { :blue }
      (near_end, far_end, Html.join([envelope(words, hue), piece]))
    }
    :receipt => (far_end, near_end, receipt(words))
  }

  gone_at = left_at + trip.time_in_view(stage.scenario.delay)
  stop = if trip.is_lost { (from + to) / 2 } else { to }
  motion = stage.reel.travel(stage.ramp(left_at, gone_at, F64(from), F64(stop)))
  gone = stage.pacing.reaches(gone_at)
  var parts = stage.reel.show(
    stage.pacing.reaches(left_at),
    gone,
    "<g class='{parcel.kind}'>{motion}{shape}</g>",
  )

  if trip.is_lost { parts.add(wreck(stage, gone, stop, shape)) }
  "<g transform='translate(0 {y})'>{parts}</g>"
}

// A lost parcel is crossed out, and fades where it stopped.
fn wreck(stage: Stage, at: Seconds, x: Int, shape: Html) -> Html {
  end = at + loss_lingers
  fade = stage.reel.slide("opacity", [(at + loss_lingers / 2.0, 1.0), (end, 0.0)])
  stage.reel.show(
    at,
    end,
    "<g transform='translate({x} 0)'>{fade}<g opacity='0.6'>{shape}</g>{cross(wreck_radius)}</g>",
  )
}

pub fn cross(radius: Int) -> Html {
  side = 2 * radius
  "<path d='M{-radius} {-radius}l{side} {side}m0 {-side}l{-side} {side}' stroke='{Hue.red.strong}' stroke-width='3' stroke-linecap='round'/>"
}

pub fn envelope(number: Str, hue: Hue) -> Html {
  half = half_width(:envelope, number)
  """
    <g stroke='{hue.strong}' stroke-width='1.5' stroke-linejoin='round'><rect x='{-half}' y='-14' width='{2 * half}' height='28' rx='3' fill='{hue.pale}'/><path d='M{1 - half} -13L0 -4L{half - 1} -13' fill='none'/></g>{bold(label(0, 11, 14, hue.strong, number, :middle))}
    """
}

pub fn receipt(words: Str) -> Html {
  half = half_width(:receipt, words)
  """
    <rect x='{-half}' y='-11' width='{2 * half}' height='22' rx='11' fill='{Hue.green.pale}' stroke='{Hue.green.strong}' stroke-width='1.5'/>{label(0, 5, 13, Hue.green.strong, words, :middle)}
    """
}
