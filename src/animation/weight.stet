// Says how large an animation has to be without drawing it, since drawing could fill the memory.
// The weight can't be over the real size, or one that would fit could be refused, and it shouldn't
// be far under. If you change what's drawn, animation.tests says whether these constants still do.
import ../caption_words
import ../captions
import ../events { Run }
import ../protocol { Interval, Micros }
import ../scenario { Scenario }
import ../size_limit { max_bytes }
import ./pacing { Pacing }
import ./stage { abridge }

// link_view.flight with its shapes.envelope, sender_view.timer, a line of race_view.counters, and
// then either link_view.wreck or receiver_view.remark.
const envelope_bytes = 2000

// link_view.flight with its shapes.receipt.
const receipt_bytes = 650

// Grid.cell and Grid.piece at both ends, and a segment of sender_view.window.
const piece_bytes = 1600

// Card.draw in caption_view, a tick in race_view.row, and the pause in heading_view.draw.
const caption_bytes = 1500

// One key's time and value in Reel.animation.
const turn_bytes = 11

// It may stop counting once it's past `enough`.
pub fn least_bytes(runs: [Run], plan: Pacing, scenario: Scenario, enough: Int = max_bytes) -> Int {
  // One character can have any number of accents.
  label_bytes = scenario.pieces.map(piece => abridge(piece).size)
  var bytes = runs.sum(run => {
    scenario.pieces.size * piece_bytes
      + parcel_bytes(run, label_bytes)
      + count_turns(run, plan, scenario.delay) * turn_bytes
  })

  for run in runs {
    for caption in captions.for_run(run, scenario) {
      if bytes > enough { return bytes }

      // Each line of it takes more bytes to place than to spell.
      bytes += caption_bytes + 2 * caption_words.knew(caption).size
    }
  }

  bytes
}

fn parcel_bytes(run: Run, label_bytes: [Int]) -> Int {
  run.events.sum(event => {
    :sent(trip) = event.action else return 0
    if trip.parcel.kind is :receipt { return receipt_bytes }

    // A lost envelope's label is drawn again, crossed out.
    envelope_bytes + label_bytes[trip.parcel.number - 1] * if trip.is_lost { 2 } else { 1 }
  })
}

// Stage.ramp gives each parcel and each timer a key at every change of pace on its way, whichever
// lane caused it.
fn count_turns(run: Run, plan: Pacing, delay: Interval) -> Int {
  var timed_since = Map<Int, Micros>(), turns = 0
  for event in run.events {
    if event.action is :sent(trip) {
      turns += plan.turns(event.at, event.at + trip.time_in_view(delay))
      if trip.parcel.kind is :envelope { timed_since[trip.parcel.number] = event.at }
    }

    if event.action is :fell_due(number) | :confirmed(number)
        and timed_since.swap_remove(number) is some(start) {
      turns += plan.turns(start, event.at)
    }
  }

  turns
}
