// The middle of a lane, with envelopes flying right and receipts flying left.
import markup
import ../link { Trip }
import ../pacing { Seconds }
import ../protocol { Micros, Strategy }
import ../simulation { Run }
import ../wording
import ./stage { Hue, Stage, bold, faint, label, piece_label }

const near_end = 520
const far_end = 920
const envelope_track = 82
const receipt_track = 124
const loss_lingers: Seconds = 1.4

pub fn draw(stage: Stage, run: Run) -> Html {
  var parts: List<Html> = [
    track(envelope_track, near_end - 30, far_end + 30),
    track(receipt_track, far_end + 30, near_end - 30),
  ]

  for event in run.events {
    if event.action is :sent(trip) { parts.push(flight(stage, run.strategy, event.at, trip)) }
  }

  Html.join(parts)
}

fn track(y: Int, from: Int, to: Int) -> Html {
  barb = 9 * (from - to).sign()
  "<path d='M{from} {y}H{to}m{barb} -6L{to} {y}l{barb} 6' fill='none' stroke='{faint}' stroke-width='2'/>\n"
}

fn flight(stage: Stage, strategy: Strategy, left_at: Micros, trip: Trip) -> Html {
  parcel = trip.parcel
  numbering = stage.scenario.limits.numbering
  (y, from, to, shape) = match parcel.kind {
    :envelope => {
      piece = piece_label(0, -19, stage.scenario.pieces[parcel.number - 1])
      hue: Hue = if parcel.copy_number > 1 { :red } else { :blue }
      number = wording.envelope_label(numbering, parcel.number)
      (envelope_track, near_end, far_end, Html.join([envelope(number, hue), piece]))
    }
    :receipt => {
      words = wording.receipt_label(numbering, strategy, parcel.number)
      (receipt_track, far_end, near_end, receipt(words))
    }
  }

  gone_at = left_at + pacing.time_in_view(trip, stage.scenario.delay)
  stop = if trip.is_lost { (from + to) / 2 } else { to }
  motion = stage.reel.travel(stage.ramp(left_at, gone_at, F64(from), F64(stop)))
  gone = stage.pacing.reaches(gone_at)
  var parts = stage.reel.show(
    stage.pacing.reaches(left_at),
    gone,
    "<g class='{parcel.kind}'>{motion}{shape}</g>",
  )

  if trip.is_lost { parts.add(wreck(stage, gone, stop, shape)) }
  "<g transform='translate(0 {y})'>{parts}</g>"
}

// A lost parcel is crossed out, and fades where it stopped.
fn wreck(stage: Stage, at: Seconds, x: Int, shape: Html) -> Html {
  end = at + loss_lingers
  fade = stage.reel.slide("opacity", [(at + loss_lingers / 2.0, 1.0), (end, 0.0)])
  stage.reel.show(
    at,
    end,
    "<g transform='translate({x} 0)'>{fade}<g opacity='0.6'>{shape}</g>{cross(15)}</g>",
  )
}

pub fn cross(radius: Int) -> Html {
  side = 2 * radius
  "<path d='M{-radius} {-radius}l{side} {side}m0 {-side}l{-side} {side}' stroke='{Hue.red.strong}' stroke-width='3' stroke-linecap='round'/>"
}

pub fn envelope(number: Str, hue: Hue) -> Html {
  """
    <g stroke='{hue.strong}' stroke-width='1.5' stroke-linejoin='round'><rect x='-21' y='-14' width='42' height='28' rx='3' fill='{hue.pale}'/><path d='M-20 -13L0 -4L20 -13' fill='none'/></g>{bold(label(0, 11, 14, hue.strong, number, :middle))}
    """
}

pub fn receipt(words: Str) -> Html {
  half = 8 + 7 * words.char_count() / 2
  """
    <rect x='{-half}' y='-11' width='{2 * half}' height='22' rx='11' fill='{Hue.green.pale}' stroke='{Hue.green.strong}' stroke-width='1.5'/>{label(0, 5, 13, Hue.green.strong, words, :middle)}
    """
}
