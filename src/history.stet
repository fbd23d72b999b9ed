// The record of a run, from which the picture, the comparison and the captions are made. An event
// can only be added if it's proved that the events before it bear it out.
import ./events { Action, Event, count_repeats }
import ./onlooker { Past, Terms, add_up, blank, hears_of, is_faithful }
import ./order { is_rising }
import ./protocol { Micros }

pub type History {
  pub readonly events: List<Event> = [],
  pub readonly repeats: Int = 0,
  pub readonly terms: ProofOnly<Terms>,
  pub readonly past: ProofOnly<Past> = proof_only(blank()),
}
  claim identical(@past, add_up(@events)) and is_faithful(@events, @terms)
  claim @repeats == count_repeats(@events)

pub fn History.new(terms: ProofOnly<Terms>) -> History { History { terms } }

pub fn History.add(edit self, at: Micros, action: Action) {
  proved require @past.bears_out(Event { at, action }, @terms)
  claim identical(@past, (old @past).after(Event { at, action }))

  event = Event { at, action }
  @past = proof_only(@past.after(event))
  @events.push(event)
  if action is :resent(_) { @repeats += 1 }
}

// The text has grown from `had` pieces to `has`.
pub fn History.add_deliveries(edit self, at: Micros, had: Size, has: Size) {
  proved require @past.now == at and @past.has_arrival_at(at) and @past.delivered == had <= has
  proved require @past.explained is none
  proved require every number in had + 1..=has { @past.kept.has(number) }
  claim identical(@past, Past { ..old @past, delivered: has })

  for count in had..has {
    invariant identical(@past, Past { ..old @past, delivered: count })

    @add(at, :delivered(count + 1))
  }
}

pub fn History.add_confirmations(edit self, at: Micros, numbers: [Int]) {
  proved require @past.now <= at and @past.explained is none and is_rising(numbers)
  proved require every number in numbers {
    not @past.confirmed.has(number) and hears_of(@past.receipts, number, at, @terms)
  }

  claim @past.now <= at
  claim identical(@past, Past {
    ..old @past,
    now: @past.now,
    confirmed: @past.confirmed,
    due: @past.due,
  })

  claim every number: Int {
    @past.confirmed.has(number) == ((old @past).confirmed.has(number) or numbers.has(number))
      and @past.due.has(number) == ((old @past).due.has(number) and not numbers.has(number))
  }

  for confirmed in numbers {
    // The receipts stay as they were, so they still bear out the confirmations to come.
    invariant identical(@past, Past {
      ..old @past,
      now: @past.now,
      confirmed: @past.confirmed,
      due: @past.due,
    })

    @add(at, :confirmed(confirmed))
  }
}

pub fn History.add_timeouts(edit self, at: Micros, numbers: [Int]) {
  proved require @past.now <= at and @past.explained is none
  proved require every number in numbers { @past.may_fall_due(number, at, @terms) }
  claim @past.now <= at
  claim identical(@past, Past { ..old @past, now: @past.now, due: @past.due })
  claim every number: Int {
    @past.due.has(number) == ((old @past).due.has(number) or numbers.has(number))
  }

  for due in numbers {
    invariant identical(@past, Past { ..old @past, now: @past.now, due: @past.due })

    @add(at, :fell_due(due))
  }
}
