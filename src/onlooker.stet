// The rules that a run's events have to keep. They see nothing of either end's state, so they judge
// a run as an onlooker would. Only claims use them.
import ./link { Passage, Trip, count_copies, got_through, latest }
import ./protocol { Strategy }
import ./receiver { Outcome }
import ./simulation { Event, Scenario }

pub data Terms { scenario: Scenario, strategy: Strategy }

// Whether a receipt with the number `receipt` speaks for a piece.
pub spec fn Terms.covers(self, receipt: Int, piece: Int) -> Bool {
  piece >= 1 and if @strategy is :resend_missing { piece == receipt } else { piece <= receipt }
}

pub spec fn Terms.window(self) -> Int {
  if @strategy is :one_at_a_time { 1 } else { @scenario.limits.window }
}

pub data Arrival { at: Int, number: Int, outcome: Outcome }

// What some events add up to.
pub spec data Past {
  now: Int,
  envelopes: [Passage],
  receipts: [Passage],
  arrivals: [Arrival],
  kept: SpecSet<Int>,  // the pieces that are in the text or the buffer
  delivered: Int,      // how many are in the text
  confirmed: SpecSet<Int>,
  due: SpecSet<Int>,
  window_start: Int,
}

pub spec fn blank() -> Past {
  Past {
    now: 0,
    envelopes: [],
    receipts: [],
    arrivals: [],
    kept: SpecSet<Int>(),
    delivered: 0,
    confirmed: SpecSet<Int>(),
    due: SpecSet<Int>(),
    window_start: 1,
  }
}

pub spec fn Past.after(self, event: Event) -> Past {
  past = Past { ..self, now: event.at }
  match event.action {
    :sent(trip) => {
      passage = Passage { left_at: event.at, trip }
      match trip.parcel.kind {
        :envelope => Past {
          ..past,
          envelopes: @envelopes + [passage],
          due: @due.without(trip.parcel.number),
        }
        :receipt => Past { ..past, receipts: @receipts + [passage] }
      }
    }
    :resent(_) => past
    :arrived(number, outcome) => Past {
      ..past,
      arrivals: @arrivals + [Arrival { at: event.at, number, outcome }],
      kept: if outcome is :delivered | :held { @kept.with_key(number) } else { @kept },
    }
    :delivered(_) => Past { ..past, delivered: @delivered + 1 }
    :confirmed(number) => Past {
      ..past,
      confirmed: @confirmed.with_key(number),
      due: @due.without(number),
    }
    :fell_due(number) => Past { ..past, due: @due.with_key(number) }
    :window_moved(first) => Past { ..past, window_start: first }
  }
}

pub spec fn add_up(events: [Event]) -> Past {
  last = events.last() else return blank()
  add_up(events[..events.size - 1]).after(last)
}

// Whether an event may come next.
pub spec fn Past.bears_out(self, event: Event, terms: Terms) -> Bool {
  at = event.at
  at >= @now and match event.action {
    :sent(trip) => match trip.parcel.kind {
      :envelope => has_its_fate(trip, @envelopes, terms) and @may_send(trip.parcel.number, terms)
      :receipt =>
        has_its_fate(trip, @receipts, terms) and @may_answer(trip.parcel.number, at, terms)
    }
    :resent(_) => true
    :arrived(number, outcome) => got_through(@envelopes, number, at - terms.scenario.delay)
      and outcome == @outcome_for(number, terms)
    :delivered(number) => number == @delivered + 1 and @kept.has(number) and @has_arrival_at(at)
    :confirmed(number) => not @confirmed.has(number) and hears_of(@receipts, number, at, terms)
    :fell_due(number) => @may_fall_due(number, at, terms)
    :window_moved(first) => @is_oldest_unconfirmed(first)
  }
}

// The nth copy of a parcel is lost just if the script or the seed says so.
pub spec fn has_its_fate(trip: Trip, earlier: [Passage], terms: Terms) -> Bool {
  trip.parcel.copy_number == count_copies(earlier, trip.parcel.number) + 1
    and trip.is_lost == terms.scenario.losses.drops(trip.parcel)
}

pub spec fn Past.may_send(self, number: Int, terms: Terms) -> Bool {
  @window_start <= number < @window_start + terms.window()
    and number <= terms.scenario.pieces.size
    and not @confirmed.has(number)
}

// A receipt answers an envelope, and only speaks for pieces that the receiver has.
pub spec fn Past.may_answer(self, receipt: Int, at: Int, terms: Terms) -> Bool {
  @has_arrival_at(at) and every piece: Int {
    if terms.covers(receipt, piece) { @kept.has(piece) }
  }
}

pub spec fn Past.has_arrival_at(self, at: Int) -> Bool {
  @arrivals.last() is some(arrival) and arrival.at == at
}

pub spec fn Past.outcome_for(self, number: Int, terms: Terms) -> Outcome {
  if @kept.has(number) { return :duplicate }
  if number == @delivered + 1 { return :delivered }
  if terms.strategy is :resend_missing { :held } else { :discarded }
}

// Whether a receipt for this piece reaches the sender at this time.
pub spec fn hears_of(receipts: [Passage], piece: Int, at: Int, terms: Terms) -> Bool {
  any receipt in receipts {
    not receipt.trip.is_lost
      and terms.covers(receipt.number(), piece)
      and receipt.left_at + terms.scenario.delay == at
  }
}

// Whether one piece's timeout can send another again. Only going back reaches the pieces after it.
pub spec fn Terms.can_blame(self, overdue: Int, piece: Int) -> Bool {
  overdue == piece or (@strategy is :resend_all and overdue < piece)
}

// Whether a whole timeout has passed, at just this time, since an unconfirmed piece last left.
pub spec fn Past.times_out(self, piece: Int, at: Int, terms: Terms) -> Bool {
  not @confirmed.has(piece)
    and latest(@envelopes, piece) is some(envelope)
    and envelope.left_at + terms.scenario.limits.timeout == at
}

pub spec fn Past.may_fall_due(self, piece: Int, at: Int, terms: Terms) -> Bool {
  not @confirmed.has(piece) and latest(@envelopes, piece) is not none and any overdue: Int {
    terms.can_blame(overdue, piece) and @times_out(overdue, at, terms)
  }
}

pub spec fn Past.is_oldest_unconfirmed(self, number: Int) -> Bool {
  not @confirmed.has(number) and every earlier in 1..number { @confirmed.has(earlier) }
}

// Whether each event is borne out by those before it.
pub spec fn is_faithful(events: [Event], terms: Terms) -> Bool {
  last = events.last() else return true
  earlier = events[..events.size - 1]
  is_faithful(earlier, terms) and add_up(earlier).bears_out(last, terms)
}
