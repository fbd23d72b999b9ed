// Searches a run's events for the facts that explain each resend. caption_words.stet words them.
import ./events { Event, Resend, Run }
import ./losses { Parcel }
import ./onlooker { add_up }
import ./order { is_rising }
import ./protocol { Interval, Micros, Strategy }
import ./scenario { Scenario }

// Its words are only made when they're asked for, since all of a run's can come to gigabytes.
pub data Caption {
  at: Micros,
  place: Size,  // its position among the run's events
  resend: Resend,
  is_loss_ahead: Bool,  // whether what's lost is still seen flying
  background: Frozen<Background>,
}

// What all of a run's captions share. Piece n is confirmed by the event at `confirmed_by[n - 1]`.
pub data Background { strategy: Strategy, timeout: Micros, confirmed_by: List<Size> }

pub fn for_run(run: Run, scenario: Scenario) -> List<Caption> {
  // Each resend has one caption, at its own time.
  claim result.map(caption => caption.at)
    == run.events.filter(event => event.action is :resent(_)).map(event => event.at)

  claim every caption in result {
    caption.place < run.events.size
      and run.events[caption.place] == Event { at: caption.at, action: :resent(caption.resend) }
      and finds_confirmations(caption.background.confirmed_by, run.events)
  }

  background = Frozen.of(Background {
    strategy: run.strategy,
    timeout: scenario.limits.timeout,
    confirmed_by: find_confirmations(run.events, scenario.pieces.size),
  })

  var captions = List<Caption>()
  for place, event in run.events {
    :resent(resend) = event.action else continue
    is_loss_ahead =
      is_lost_parcel_in_view(run.events[..place], event.at, resend, run.strategy, scenario.delay)
    captions.push(Caption { at: event.at, place, resend, is_loss_ahead, background })
  }

  captions
}

// Whether these positions tell which pieces had been confirmed at each point among the events.
pub spec fn finds_confirmations(confirmed_by: [Size], events: [Event]) -> Bool {
  every place in 0..events.size {
    every at, confirmation in confirmed_by {
      (confirmation < place) == add_up(events[..place]).confirmed.has(at + 1)
    }
  }
}

fn find_confirmations(events: [Event], piece_count: Size) -> List<Size> {
  claim finds_confirmations(result, events)

  var confirmed_by: List<Size> = List.filled(piece_count, events.size)
  for place, event in events {
    invariant every earlier in 0..=place {
      every at, confirmation in confirmed_by {
        (confirmation < earlier) == add_up(events[..earlier]).confirmed.has(at + 1)
      }
    }

    invariant every confirmation in confirmed_by {
      confirmation < place or confirmation == events.size
    }

    if event.action is :confirmed(number) {
      confirmed_by[number - 1] = min(confirmed_by[number - 1], place)
    }
  }

  confirmed_by
}

// A parcel's fate is settled as it leaves, but a lost one is seen to fly for a while first.
fn is_lost_parcel_in_view(
  earlier: [Event],
  at: Micros,
  resend: Resend,
  strategy: Strategy,
  delay: Interval,
) -> Bool {
  if resend.truth is not :envelope_lost | :receipt_lost { return false }
  for event in reverse earlier {
    if event.action is :sent(trip) and is_about(resend, trip.parcel, strategy) {
      return at < event.at + trip.time_in_view(delay)
    }
  }

  panic("what's lost has been sent")
}

fn is_about(resend: Resend, parcel: Parcel, strategy: Strategy) -> Bool {
  match parcel.kind {
    :envelope => resend.truth is :envelope_lost and parcel.number == resend.number
    :receipt => resend.truth is :receipt_lost and strategy.covers(parcel.number, resend.number)
  }
}

// The pieces that were confirmed while an earlier one wasn't.
pub fn Caption.confirmed_beyond(self) -> List<Int> {
  spec known = @resend.knowledge
  claim every number in result { known.confirmed_through < number <= known.sent_through }
  claim every number in known.confirmed_through + 1..=known.sent_through {
    1 <= number <= @background.confirmed_by.size
      and result.has(number) == (@background.confirmed_by[number - 1] < @place)
  }

  // It names each one once, and in order.
  claim is_rising(result)

  var numbers = List<Int>()
  for at in @resend.knowledge.confirmed_through..@resend.knowledge.sent_through {
    if @background.confirmed_by[at] < @place { numbers.push(at + 1) }
  }

  numbers
}
