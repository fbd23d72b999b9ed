// What it takes for a ladder to be true to a run's events. Each kind of happening is counted on
// both sides, so none can be missing, doubled, moved or made up. Only claims use these.
import ../events { Event }
import ../link { Trip, latest }
import ../losses { Parcel }
import ../onlooker { add_up }
import ../receiver { Outcome }
import ./ladder { Happening }

pub spec fn is_in_order(happenings: [Happening]) -> Bool {
  every later in 0..happenings.size {
    every earlier in 0..later { happenings[earlier].at <= happenings[later].at }
  }
}

pub spec fn has_the_departures(happenings: [Happening], events: [Event]) -> Bool {
  every at: Int, trip: Trip {
    happenings.count(each => each.at == at and each.deed == :left(trip))
      == events.count(event => event.at == at and event.action == :sent(trip))
  }
}

pub spec fn has_the_losses(happenings: [Happening], events: [Event], delay: Int) -> Bool {
  every at: Int, parcel: Parcel {
    happenings.count(each => each.at == at and each.deed == :lost(parcel)) == events.count(
      event => event.at + (delay + 1) / 2 == at
        and event.action is :sent(trip)
        and trip.is_lost
        and trip.parcel == parcel
    )
  }
}

pub spec fn has_the_envelope_arrivals(happenings: [Happening], events: [Event]) -> Bool {
  every at: Int, number: Int, outcome: Outcome {
    happenings.count(
      each => each.at == at
        and each.deed is :envelope_arrived(shown, fate, _)
        and (shown, fate) == (number, outcome)
    ) == events.count(event => event.at == at and event.action == :arrived(number, outcome))
  }
}

pub spec fn has_the_receipt_arrivals(happenings: [Happening], events: [Event], delay: Int) -> Bool {
  every at: Int, number: Int {
    happenings.count(
      each => each.at == at and each.deed is :receipt_arrived(shown, _) and shown == number
    )
      == events.count(
        event => event.at + delay == at
          and event.action is :sent(trip)
          and not trip.is_lost
          and trip.parcel.kind is :receipt
          and trip.parcel.number == number
      )
  }
}

pub spec fn has_the_timeouts(happenings: [Happening], events: [Event], timeout: Int) -> Bool {
  every at: Int, number: Int {
    happenings.count(each => each.at == at and each.deed == :timed_out(number))
      == count_timeouts(events, at, number, timeout)
  }
}

// How often a piece falls due at this time, a whole timeout after its own latest copy left.
spec fn count_timeouts(events: [Event], at: Int, number: Int, timeout: Int) -> Int {
  last = events.last() else return 0
  earlier = events[..events.size - 1]
  is_own =
    latest(add_up(earlier).envelopes, number) is some(envelope) and envelope.left_at + timeout == at
  count_timeouts(earlier, at, number, timeout)
    + if is_own and last.at == at and last.action == :fell_due(number) { 1 } else { 0 }
}

pub spec fn delivered_at(events: [Event], at: Int) -> [Int] {
  events.filter_map(event => if event.at == at and event.action is :delivered(number) {
    some(number)
  } else {
    none
  })
}

pub spec fn confirmed_at(events: [Event], at: Int) -> [Int] {
  events.filter_map(event => if event.at == at and event.action is :confirmed(number) {
    some(number)
  } else {
    none
  })
}

// Whether an arrival lists just the pieces that were delivered, or confirmed, at its instant.
pub spec fn is_credited_truly(happening: Happening, events: [Event]) -> Bool {
  match happening.deed {
    :envelope_arrived(_, _, pieces) => pieces == delivered_at(events, happening.at)
    :receipt_arrived(_, pieces) => pieces == confirmed_at(events, happening.at)
    :left(_) | :lost(_) | :timed_out(_) => true
  }
}
