// What the onlooker's rules are for. These state the harms that must never be seen in a run's
// events, without the words of those rules, so that a rule that's too loose would fail here.
import ./captions
import ./events { Event, Run }
import ./onlooker { Terms, add_up, is_faithful, was_heard_of }
import ./scenario { Scenario }

spec fn deliveries(events: [Event]) -> [Event] {
  events.filter(event => event.action is :delivered(_))
}

// No piece joins the text twice, or out of order.
pub proof fn text_grows_in_order(events: [Event], terms: Terms) {
  require is_faithful(events, terms)
  claim every at, event in deliveries(events) {
    event.action is :delivered(number) and number == at + 1
  }

  claim deliveries(events).size == add_up(events).delivered

  if not events.is_empty() { text_grows_in_order(events[..events.size - 1], terms) }
}

spec fn is_confirmed(events: [Event], piece: Int) -> Bool {
  any event in events { event.action is :confirmed(number) and number == piece }
}

// No piece leaves while one that's a whole window before it is unconfirmed.
pub proof fn window_is_never_overrun(events: [Event], terms: Terms, at: Size, piece: Int) {
  require is_faithful(events, terms) and at < events.size
  claim if events[at].action is :sent(trip)
      and trip.parcel.kind is :envelope
      and 1 <= piece <= trip.parcel.number - terms.window() {
    is_confirmed(events[..at], piece)
  }

  borne_out(events, terms, at)
  confirmations_are_events(events[..at], terms)
}

// No piece is confirmed unless a receipt for it left a whole delay earlier, and wasn't lost.
pub proof fn news_takes_time(events: [Event], terms: Terms, at: Size) {
  require is_faithful(events, terms) and at < events.size
  claim if events[at].action is :confirmed(piece) {
    any event in events[..at] {
      event.action is :sent(trip)
        and trip.parcel.kind is :receipt
        and not trip.is_lost
        and terms.covers(trip.parcel.number, piece)
        and event.at + terms.scenario.delay == events[at].at
    }
  }

  // Nor does an envelope arrive unless the same is true of it.
  claim if events[at].action is :arrived(piece, _) {
    any event in events[..at] {
      event.action is :sent(trip)
        and trip.parcel.kind is :envelope
        and not trip.is_lost
        and trip.parcel.number == piece
        and event.at + terms.scenario.delay == events[at].at
    }
  }

  borne_out(events, terms, at)
  passages_are_events(events[..at])
}

// A caption names just the pieces whose receipts had reached the sender.
pub proof fn captions_name_what_was_heard(run: Run, scenario: Scenario, nth: Size, piece: Int) {
  spec terms = Terms { scenario, strategy: run.strategy }

  require is_faithful(run.events, terms)

  claim if captions.for_run(run, scenario).get(nth) is some(caption)
      and caption.knowledge.confirmed.beyond() returns beyond {
    confirmed = caption.knowledge.confirmed
    receipts = add_up(run.events[..confirmed.events_seen]).receipts
    (1 <= piece <= confirmed.through or beyond.has(piece))
      == was_heard_of(receipts, piece, caption.at, terms)
  }

  if captions.for_run(run, scenario).get(nth) is some(caption) {
    borne_out(run.events, terms, caption.knowledge.confirmed.events_seen)
  }
}

// No strategy is luckier than another with the same parcel.
pub proof fn luck_is_shared(
  ours: [Event],
  our_terms: Terms,
  our_at: Size,
  theirs: [Event],
  their_terms: Terms,
  their_at: Size,
) {
  require is_faithful(ours, our_terms) and our_at < ours.size
  require is_faithful(theirs, their_terms) and their_at < theirs.size
  require our_terms.scenario == their_terms.scenario
  claim if ours[our_at].action is :sent(our)
      and theirs[their_at].action is :sent(their)
      and our.parcel == their.parcel {
    our.is_lost == their.is_lost
  }

  borne_out(ours, our_terms, our_at)
  borne_out(theirs, their_terms, their_at)
}

proof fn borne_out(events: [Event], terms: Terms, at: Size) {
  require is_faithful(events, terms) and at < events.size
  claim is_faithful(events[..at], terms) and add_up(events[..at]).bears_out(events[at], terms)

  if at < events.size - 1 { borne_out(events[..events.size - 1], terms, at) }
}

proof fn confirmations_are_events(events: [Event], terms: Terms) {
  require is_faithful(events, terms)
  claim every piece: Int {
    add_up(events).confirmed.has(piece) == is_confirmed(events, piece)
  }

  claim every piece in 1..add_up(events).window_start { add_up(events).confirmed.has(piece) }

  if not events.is_empty() { confirmations_are_events(events[..events.size - 1], terms) }
}

proof fn passages_are_events(events: [Event]) {
  claim every passage in add_up(events).envelopes {
    passage.trip.parcel.kind is :envelope and any event in events {
      event.at == passage.left_at and event.action == :sent(passage.trip)
    }
  }

  claim every passage in add_up(events).receipts {
    passage.trip.parcel.kind is :receipt and any event in events {
      event.at == passage.left_at and event.action == :sent(passage.trip)
    }
  }

  if not events.is_empty() { passages_are_events(events[..events.size - 1]) }
}
