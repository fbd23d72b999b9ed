// Says how large a picture has to be without drawing it, since drawing could fill the memory.
import ../captions
import ../pacing { Pacing }
import ../protocol { Micros }
import ../simulation { Run, Scenario }
import ../size_limit { max_bytes }
import ./stage { abridge }

// These are on the low side, so that no picture that would fit is refused.
const envelope_bytes = 2000  // with its timer, and its lines in the counts
const receipt_bytes = 650
const piece_bytes = 1600
const caption_bytes = 1500  // with its tick in the race
const turn_bytes = 11       // for one key of an animation

// It may stop counting once it's past `enough`.
pub fn least_bytes(runs: [Run], plan: Pacing, scenario: Scenario, enough: Int = max_bytes) -> Int {
  var bytes = moving_bytes(runs, plan, scenario)
  for run in runs {
    for caption in captions.for_run(run, scenario) {
      if bytes > enough { return bytes }

      // Each line of it takes more bytes to place than to spell.
      bytes += caption_bytes + 2 * caption.knew().size
    }
  }

  bytes
}

// Each parcel and each timer turns at every change of pace on its way, in any lane.
fn moving_bytes(runs: [Run], plan: Pacing, scenario: Scenario) -> Int {
  // One character can have any number of accents.
  label_bytes = scenario.pieces.map(piece => abridge(piece).size)
  var bytes = 0
  for run in runs {
    var timed_since = Map<Int, Micros>(), turns = 0
    for event in run.events {
      if event.action is :sent(trip) {
        is_envelope = trip.parcel.kind is :envelope
        bytes += if is_envelope { envelope_bytes } else { receipt_bytes }
        turns += plan.turns(event.at, event.at + pacing.time_in_view(trip, scenario.delay))
        if is_envelope {
          timed_since[trip.parcel.number] = event.at

          // A lost one is drawn again, crossed out.
          bytes += label_bytes[trip.parcel.number - 1] * if trip.is_lost { 2 } else { 1 }
        }
      }

      if event.action is :fell_due(number) | :confirmed(number)
          and timed_since.swap_remove(number) is some(start) {
        turns += plan.turns(start, event.at)
      }
    }

    bytes += turns * turn_bytes + run.delivered.size * piece_bytes
  }

  bytes
}
