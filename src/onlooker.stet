// The rules that a run's events have to keep. They see nothing of either end's state, so they judge
// a run as an onlooker would. Only claims use them.
import ./events { Event, Resend, Truth }
import ./link { Passage, Trip, count_copies, got_through, latest }
import ./protocol { Strategy }
import ./receiver { Outcome }
import ./scenario { Scenario }

pub data Terms { scenario: Scenario, strategy: Strategy }

// Whether a receipt with the number `receipt` speaks for a piece.
pub spec fn Terms.covers(self, receipt: Int, piece: Int) -> Bool {
  piece >= 1 and if @strategy is :resend_missing { piece == receipt } else { piece <= receipt }
}

pub spec fn Terms.window(self) -> Int {
  if @strategy is :one_at_a_time { 1 } else { @scenario.limits.window }
}

pub data Arrival { at: Int, number: Int, outcome: Outcome }

// What some events add up to.
pub spec data Past {
  now: Int,
  envelopes: [Passage],
  receipts: [Passage],
  arrivals: [Arrival],
  kept: SpecSet<Int>,  // the pieces that are in the text or the buffer
  delivered: Int,      // how many are in the text
  confirmed: SpecSet<Int>,
  due: SpecSet<Int>,
  window_start: Int,
  explained: Int?,  // the piece whose resend the very last event explained
}

pub spec fn blank() -> Past {
  Past {
    now: 0,
    envelopes: [],
    receipts: [],
    arrivals: [],
    kept: SpecSet<Int>(),
    delivered: 0,
    confirmed: SpecSet<Int>(),
    due: SpecSet<Int>(),
    window_start: 1,
    explained: none,
  }
}

pub spec fn Past.after(self, event: Event) -> Past {
  past = Past { ..self, now: event.at, explained: none }
  match event.action {
    :sent(trip) => {
      passage = Passage { left_at: event.at, trip }
      match trip.parcel.kind {
        :envelope => Past {
          ..past,
          envelopes: @envelopes + [passage],
          due: @due.without(trip.parcel.number),
        }
        :receipt => Past { ..past, receipts: @receipts + [passage] }
      }
    }
    :resent(resend) => Past { ..past, explained: resend.number }
    :arrived(number, outcome) => Past {
      ..past,
      arrivals: @arrivals + [Arrival { at: event.at, number, outcome }],
      kept: if outcome is :delivered | :held { @kept.with_key(number) } else { @kept },
    }
    :delivered(_) => Past { ..past, delivered: @delivered + 1 }
    :confirmed(number) => Past {
      ..past,
      confirmed: @confirmed.with_key(number),
      due: @due.without(number),
    }
    :fell_due(number) => Past { ..past, due: @due.with_key(number) }
    :window_moved(first) => Past { ..past, window_start: first }
  }
}

pub spec fn add_up(events: [Event]) -> Past {
  last = events.last() else return blank()
  add_up(events[..events.size - 1]).after(last)
}

// Whether an event may come next.
pub spec fn Past.bears_out(self, event: Event, terms: Terms) -> Bool {
  at = event.at
  at >= @now and @explains(event) and match event.action {
    :sent(trip) => match trip.parcel.kind {
      :envelope => has_its_fate(trip, @envelopes, terms) and @may_send(trip.parcel.number, terms)
      :receipt =>
        has_its_fate(trip, @receipts, terms) and @may_answer(trip.parcel.number, at, terms)
    }
    :resent(resend) => @has_reason_for(resend, at, terms)
      and @has_confirmed_what_was_heard(at, terms)
      and @is_true(resend.truth, resend.number, at, terms)
    :arrived(number, outcome) => got_through(@envelopes, number, at - terms.scenario.delay)
      and outcome == @outcome_for(number, terms)
    :delivered(number) => number == @delivered + 1 and @kept.has(number) and @has_arrival_at(at)
    :confirmed(number) => not @confirmed.has(number) and hears_of(@receipts, number, at, terms)
    :fell_due(number) => @may_fall_due(number, at, terms)
    :window_moved(first) => @is_oldest_unconfirmed(first)
  }
}

// Each repeated envelope comes straight after its explanation, and nothing else does.
pub spec fn Past.explains(self, event: Event) -> Bool {
  if event.action is :sent(trip) and trip.parcel.kind is :envelope and trip.parcel.copy_number > 1 {
    @explained == trip.parcel.number and event.at == @now
  } else {
    @explained is none
  }
}

// The nth copy of a parcel is lost just if the script or the seed says so.
pub spec fn has_its_fate(trip: Trip, earlier: [Passage], terms: Terms) -> Bool {
  trip.parcel.copy_number == count_copies(earlier, trip.parcel.number) + 1
    and trip.is_lost == terms.scenario.losses.drops(trip.parcel)
}

pub spec fn Past.may_send(self, number: Int, terms: Terms) -> Bool {
  @window_start <= number < @window_start + terms.window()
    and number <= terms.scenario.pieces.size
    and not @confirmed.has(number)
}

// A receipt answers an envelope, and only speaks for pieces that the receiver has.
pub spec fn Past.may_answer(self, receipt: Int, at: Int, terms: Terms) -> Bool {
  @has_arrival_at(at) and every piece: Int {
    if terms.covers(receipt, piece) { @kept.has(piece) }
  }
}

pub spec fn Past.has_arrival_at(self, at: Int) -> Bool {
  @arrivals.last() is some(arrival) and arrival.at == at
}

pub spec fn Past.outcome_for(self, number: Int, terms: Terms) -> Outcome {
  if @kept.has(number) { return :duplicate }
  if number == @delivered + 1 { return :delivered }
  if terms.strategy is :resend_missing { :held } else { :discarded }
}

// Whether a receipt for this piece reaches the sender at this time.
pub spec fn hears_of(receipts: [Passage], piece: Int, at: Int, terms: Terms) -> Bool {
  any receipt in receipts {
    not receipt.trip.is_lost
      and terms.covers(receipt.number(), piece)
      and receipt.left_at + terms.scenario.delay == at
  }
}

// Whether one piece's timeout can send another again. Only going back reaches the pieces after it.
pub spec fn Terms.can_blame(self, overdue: Int, piece: Int) -> Bool {
  overdue == piece or (@strategy is :resend_all and overdue < piece)
}

// Whether a whole timeout has passed, at just this time, since an unconfirmed piece last left.
pub spec fn Past.times_out(self, piece: Int, at: Int, terms: Terms) -> Bool {
  not @confirmed.has(piece)
    and latest(@envelopes, piece) is some(envelope)
    and envelope.left_at + terms.scenario.limits.timeout == at
}

pub spec fn Past.may_fall_due(self, piece: Int, at: Int, terms: Terms) -> Bool {
  not @confirmed.has(piece) and latest(@envelopes, piece) is not none and any overdue: Int {
    terms.can_blame(overdue, piece) and @times_out(overdue, at, terms)
  }
}

pub spec fn Past.is_oldest_unconfirmed(self, number: Int) -> Bool {
  number >= 1
    and not @confirmed.has(number)
    and every earlier in 1..number { @confirmed.has(earlier) }
}

pub spec fn Past.has_reason_for(self, resend: Resend, at: Int, terms: Terms) -> Bool {
  overdue = resend.overdue
  @due.has(resend.number)
    and terms.can_blame(overdue, resend.number)
    and went_unanswered(@envelopes, @receipts, overdue, at, terms)
}

// Whether, by this time, a copy of a piece had waited a whole timeout with no receipt for it.
pub spec fn went_unanswered(
  envelopes: [Passage],
  receipts: [Passage],
  piece: Int,
  by: Int,
  terms: Terms,
) -> Bool {
  any envelope in envelopes {
    deadline = envelope.left_at + terms.scenario.limits.timeout
    envelope.number() == piece
      and deadline <= by
      and not was_heard_of(receipts, piece, deadline, terms)
  }
}

// Whether a receipt for this piece had reached the sender by this time.
pub spec fn was_heard_of(receipts: [Passage], piece: Int, by: Int, terms: Terms) -> Bool {
  any receipt in receipts {
    not receipt.trip.is_lost
      and terms.covers(receipt.number(), piece)
      and receipt.left_at + terms.scenario.delay <= by
  }
}

// The pieces that a caption calls confirmed are just those whose receipts have reached the sender.
pub spec fn Past.has_confirmed_what_was_heard(self, at: Int, terms: Terms) -> Bool {
  every piece: Int {
    @confirmed.has(piece) == was_heard_of(@receipts, piece, at, terms)
  }
}

// Whether this is what has really become of a piece.
pub spec fn Past.is_true(self, truth: Truth, piece: Int, at: Int, terms: Terms) -> Bool {
  delay = terms.scenario.delay
  is_copy_coming = any envelope in @envelopes {
    envelope.number() == piece and envelope.is_on_way(at, delay)
  }

  last_copy = latest(@envelopes, piece) else return false
  match truth {
    :envelope_on_way => not @kept.has(piece) and is_copy_coming
    :envelope_lost => not @kept.has(piece) and not is_copy_coming and last_copy.trip.is_lost
    :envelope_discarded =>
      not @kept.has(piece) and not is_copy_coming and @threw_away(last_copy, delay)
    :receipt_on_way => @kept.has(piece) and any receipt in @receipts {
      terms.covers(receipt.number(), piece) and receipt.is_on_way(at, delay)
    }
    :receipt_lost => @kept.has(piece)
      and was_answered(@receipts, piece, terms)
      and every receipt in @receipts {
        if terms.covers(receipt.number(), piece) { receipt.trip.is_lost }
      }
  }
}

pub spec fn Past.threw_away(self, envelope: Passage, delay: Int) -> Bool {
  any arrival in @arrivals {
    arrival.at == envelope.left_at + delay
      and arrival.number == envelope.number()
      and arrival.outcome is :discarded
  }
}

pub spec fn was_answered(receipts: [Passage], piece: Int, terms: Terms) -> Bool {
  any receipt in receipts { terms.covers(receipt.number(), piece) }
}

// Whether each event is borne out by those before it.
pub spec fn is_faithful(events: [Event], terms: Terms) -> Bool {
  last = events.last() else return true
  earlier = events[..events.size - 1]
  is_faithful(earlier, terms) and add_up(earlier).bears_out(last, terms)
}
