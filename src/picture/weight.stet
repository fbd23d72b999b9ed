// Says how large a picture has to be without drawing it, since drawing could fill the memory.
import ../pacing { Pacing }
import ../protocol { Interval, Micros }
import ../simulation { Run }

// These are on the low side, so that no picture that would fit is refused.
const envelope_bytes = 2000  // with its timer, and its lines in the counts
const receipt_bytes = 650
const piece_bytes = 1600
const turn_bytes = 11  // for one key of an animation

// Each parcel and each timer turns at every change of pace on its way, in any lane.
pub fn least_bytes(runs: [Run], plan: Pacing, delay: Interval) -> Int {
  var bytes = 0
  for run in runs {
    var timed_since = Map<Int, Micros>(), turns = 0
    for event in run.events {
      if event.action is :sent(trip) {
        is_envelope = trip.parcel.kind is :envelope
        bytes += if is_envelope { envelope_bytes } else { receipt_bytes }
        turns += plan.turns(event.at, event.at + pacing.time_in_view(trip, delay))
        if is_envelope { timed_since[trip.parcel.number] = event.at }
      }

      if event.action is :fell_due(number) | :confirmed(number)
          and timed_since.swap_remove(number) is some(start) {
        turns += plan.turns(start, event.at)
      }
    }

    bytes += turns * turn_bytes + run.delivered.size * piece_bytes
  }

  bytes
}
