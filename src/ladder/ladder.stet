// What one strategy's ladder shows, both in the picture and in the text. A run's events settle a
// parcel's fate as it leaves, and here that fate is put at the time when it's seen.
import ../captions { Caption }
import ../events { Event, Run }
import ../link { Trip, latest }
import ../losses { Kind, Parcel }
import ../numbering { Numbering }
import ../onlooker { add_up }
import ../protocol { Interval, Micros, Strategy }
import ../receiver { Outcome }
import ../scenario { Scenario }
import ./audit

pub type Deed =
  | left(Trip)
  | lost(Parcel)
  | envelope_arrived(number: Int, Outcome, delivered: List<Int>)
  | receipt_arrived(number: Int, confirmed: List<Int>)
  | timed_out(number: Int)

// Only a repeat has a `caption_index`, which is into its ladder's captions.
pub data Happening { at: Micros, deed: Deed, caption_index: Size? = none }

pub type Ladder {
  pub readonly strategy: Strategy,
  pub readonly numbering: Numbering,
  pub readonly happenings: List<Happening>,
  pub readonly captions: List<Caption>,
}
  claim audit.is_in_order(@happenings)

pub fn Ladder.of(run: Run, scenario: Scenario) -> Ladder {
  Ladder {
    strategy: run.strategy,
    numbering: scenario.limits.numbering,
    happenings: happenings(run.events, scenario),
    captions: captions.for_run(run, scenario),
  }
}

pub fn Ladder.caption_of(self, happening: Happening) -> read Caption? {
  @captions[try happening.caption_index]
}

// A cut keeps all that happens up to and at its instant.
pub fn is_shown(at: Micros, cut: Micros?) -> Bool { at <= (cut else at) }

pub fn Ladder.cut_after(self, cut: Micros?) -> Ladder {
  // It's exactly the beginning of the whole, and goes just as far as the cut.
  claim result.strategy == @strategy and result.numbering == @numbering
  claim result.happenings.size <= @happenings.size
  claim result.happenings == @happenings[..result.happenings.size]
  claim every index, happening in @happenings {
    (index >= result.happenings.size) == (cut is some(until) and happening.at > until)
  }

  claim result.captions
    == @captions.filter(caption => not (cut is some(until) and caption.at > until))

  Ladder {
    strategy: @strategy,
    numbering: @numbering,
    happenings: @happenings.filter(happening => is_shown(happening.at, cut)),
    captions: @captions.filter(caption => is_shown(caption.at, cut)),
  }
}

pub type Ending = arrives | is_lost | is_cut

// How long a parcel is seen to fly, and how that ends.
pub fn flight(left_at: Micros, trip: Trip, delay: Interval, cut: Micros?) -> (Micros, Ending) {
  // It ends as it really does, unless that's after the cut. Then it stops there, whatever its fate.
  spec whole = if trip.is_lost { (delay + 1) / 2 } else { delay }
  claim if cut is some(until) and until < left_at + whole {
    result.0 == until - left_at and result.1 is :is_cut
  } else {
    result.0 == whole and result.1 == if trip.is_lost { Ending.is_lost } else { Ending.arrives }
  }

  time = trip.time_in_view(delay)
  if cut is some(until) and until < left_at + time { return (until - left_at, :is_cut) }
  (time, if trip.is_lost { :is_lost } else { :arrives })
}

pub fn Deed.sends(self, kind: Kind) -> Bool { self is :left(trip) and trip.parcel.kind == kind }

// The order within an instant.
fn Deed.rank(self) -> Int {
  match self {
    :lost(parcel) => if parcel.kind is :envelope { 1 } else { 2 }
    :envelope_arrived(_, _, _) => 3
    :left(trip) => if trip.parcel.kind is :receipt { 4 } else { 7 }
    :receipt_arrived(_, _) => 5
    :timed_out(_) => 6
  }
}

fn happenings(events: [Event], scenario: Scenario) -> List<Happening> {
  claim audit.is_in_order(result)

  // All that happened is there, once each and at its true time, and nothing else is.
  claim audit.has_the_departures(result, events)
  claim audit.has_the_losses(result, events, scenario.delay)
  claim audit.has_the_envelope_arrivals(result, events)
  claim audit.has_the_receipt_arrivals(result, events, scenario.delay)
  claim audit.has_the_timeouts(result, events, scenario.limits.timeout)
  claim every each in result { audit.is_credited_truly(each, events) }

  (delivered, confirmed) = progress(events)
  var found = List<Happening>(), last_left = Map<Int, Micros>(), repeats = 0
  for index, event in events {
    invariant audit.has_the_departures(found, events[..index])
    invariant audit.has_the_losses(found, events[..index], scenario.delay)
    invariant audit.has_the_envelope_arrivals(found, events[..index])
    invariant audit.has_the_receipt_arrivals(found, events[..index], scenario.delay)
    invariant audit.has_the_timeouts(found, events[..index], scenario.limits.timeout)
    invariant every number: Int {
      last_left.get(number) == latest(add_up(events[..index]).envelopes, number)?.left_at
    }

    at = event.at
    match event.action {
      :sent(trip) => {
        parcel = trip.parcel
        gone_at = at + trip.time_in_view(scenario.delay)
        var departure = Happening { at, deed: :left(trip) }
        if parcel.is_repeat() {
          departure.caption_index = repeats
          repeats += 1
        }

        found.push(departure)
        if parcel.kind is :envelope { last_left[parcel.number] = at }

        // An envelope's arrival is an event of its own, but a receipt's isn't.
        if trip.is_lost {
          found.push(Happening { at: gone_at, deed: :lost(parcel) })
        } else if parcel.kind is :receipt {
          pieces = confirmed.get(gone_at) else []
          found.push(Happening { at: gone_at, deed: :receipt_arrived(parcel.number, pieces) })
        }
      }
      :arrived(number, outcome) => {
        pieces = delivered.get(at) else []
        found.push(Happening { at, deed: :envelope_arrived(number, outcome, pieces) })
      }
      // A piece also falls due when the sender goes back to an earlier one.
      :fell_due(number) => if last_left.get(number) == at - scenario.limits.timeout {
        found.push(Happening { at, deed: :timed_out(number) })
      }
      :resent(_) | :delivered(_) | :confirmed(_) | :window_moved(_) => {}
    }
  }

  found.sorted_by(happening => (happening.at, happening.deed.rank()))
}

// The pieces that are delivered at each instant, and those that are confirmed. At most one parcel
// arrives at each end at once, so they're all its doing.
fn progress(events: [Event]) -> (Map<Micros, List<Int>>, Map<Micros, List<Int>>) {
  claim every at: Int { (result.0.get(at) else []) == audit.delivered_at(events, at) }
  claim every at: Int { (result.1.get(at) else []) == audit.confirmed_at(events, at) }

  var delivered = Map<Micros, List<Int>>(), confirmed = Map<Micros, List<Int>>()
  for event in events {
    if event.action is :delivered(number) { delivered.get_or_insert(event.at, []).push(number) }
    if event.action is :confirmed(number) { confirmed.get_or_insert(event.at, []).push(number) }
  }

  (delivered, confirmed)
}
