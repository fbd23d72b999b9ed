// Explains a resend. What the sender knew is kept apart from what only an onlooker can see.
import ./events { Event, Resend, Run, Truth }
import ./losses { Parcel }
import ./onlooker { add_up }
import ./order { is_rising }
import ./protocol { Interval, Micros, Strategy }
import ./scenario { Scenario }
import ./wording

// Its words are only made when they're asked for, since all of a run's can come to gigabytes.
pub data Caption {
  at: Micros,
  place: Size,  // its position among the run's events
  resend: Resend,
  is_ahead: Bool,  // whether the loss has yet to be seen
  background: Frozen<Background>,
}

// What all of a run's captions share. Piece n is confirmed by the event at `confirmed_by[n - 1]`.
pub data Background { strategy: Strategy, timeout: Micros, confirmed_by: List<Size> }

pub const knew_label = "The sender knew:"
pub const hidden_label = "It couldn't see:"

pub fn for_run(run: Run, scenario: Scenario) -> List<Caption> {
  // Each resend has one caption, at its own time.
  claim result.map(caption => caption.at)
    == run.events.filter(event => event.action is :resent(_)).map(event => event.at)

  claim every caption in result {
    caption.place < run.events.size
      and run.events[caption.place] == Event { at: caption.at, action: :resent(caption.resend) }
      and finds_confirmations(caption.background.confirmed_by, run.events)
  }

  background = Frozen.of(Background {
    strategy: run.strategy,
    timeout: scenario.limits.timeout,
    confirmed_by: find_confirmations(run.events, scenario.pieces.size),
  })

  var captions = List<Caption>()
  for place, event in run.events {
    :resent(resend) = event.action else continue
    is_ahead = is_loss_ahead(run.events[..place], event.at, resend, run.strategy, scenario.delay)
    captions.push(Caption { at: event.at, place, resend, is_ahead, background })
  }

  captions
}

// Whether these positions tell which pieces had been confirmed at each point among the events.
pub spec fn finds_confirmations(confirmed_by: [Size], events: [Event]) -> Bool {
  every place in 0..events.size {
    every at, confirmation in confirmed_by {
      (confirmation < place) == add_up(events[..place]).confirmed.has(at + 1)
    }
  }
}

fn find_confirmations(events: [Event], piece_count: Size) -> List<Size> {
  claim finds_confirmations(result, events)

  var confirmed_by: List<Size> = List.filled(piece_count, events.size)
  for place, event in events {
    invariant every earlier in 0..=place {
      every at, confirmation in confirmed_by {
        (confirmation < earlier) == add_up(events[..earlier]).confirmed.has(at + 1)
      }
    }

    invariant every confirmation in confirmed_by {
      confirmation < place or confirmation == events.size
    }

    if event.action is :confirmed(number) {
      confirmed_by[number - 1] = min(confirmed_by[number - 1], place)
    }
  }

  confirmed_by
}

// A parcel's fate is settled as it leaves, but a lost one is seen to fly for a while first.
fn is_loss_ahead(
  earlier: [Event],
  at: Micros,
  resend: Resend,
  strategy: Strategy,
  delay: Interval,
) -> Bool {
  if resend.truth is not :envelope_lost | :receipt_lost { return false }
  for event in reverse earlier {
    if event.action is :sent(trip) and is_about(resend, trip.parcel, strategy) {
      return at < event.at + trip.time_in_view(delay)
    }
  }

  panic("what's lost has been sent")
}

fn is_about(resend: Resend, parcel: Parcel, strategy: Strategy) -> Bool {
  match parcel.kind {
    :envelope => resend.truth is :envelope_lost and parcel.number == resend.number
    :receipt => resend.truth is :receipt_lost and strategy.covers(parcel.number, resend.number)
  }
}

pub fn Caption.heading(self) -> Text { "Piece {@resend.number} goes again at {wording.time(@at)}" }

pub fn Caption.knew(self) -> Text {
  why = reason(@resend, @background.strategy, @background.timeout)
  "{why} {confirmations(@resend.knowledge.confirmed_through, @confirmed_beyond())}"
}

pub fn Caption.hidden(self) -> Str { explain(@resend.truth, @is_ahead) }

// The pieces that were confirmed while an earlier one wasn't.
pub fn Caption.confirmed_beyond(self) -> List<Int> {
  spec known = @resend.knowledge
  claim every number in result { known.confirmed_through < number <= known.sent_through }
  claim every number in known.confirmed_through + 1..=known.sent_through {
    1 <= number <= @background.confirmed_by.size
      and result.has(number) == (@background.confirmed_by[number - 1] < @place)
  }

  // It names each one once, and in order.
  claim is_rising(result)

  var numbers = List<Int>()
  for at in @resend.knowledge.confirmed_through..@resend.knowledge.sent_through {
    if @background.confirmed_by[at] < @place { numbers.push(at + 1) }
  }

  numbers
}

// What the sender is said to know can't give away what it couldn't see, and the other half of the
// caption never uses one truth's words for another.
pub proof fn keeps_the_truth_apart(real: Caption, other: Truth, is_ahead: Bool) {
  spec imagined = Caption { ..real, resend: Resend { ..real.resend, truth: other }, is_ahead }
  claim real.heading() == imagined.heading() and real.knew() == imagined.knew()
  claim if real.hidden() == imagined.hidden() { real.resend.truth == other }
}

fn reason(resend: Resend, strategy: Strategy, timeout: Micros) -> Text {
  overdue = resend.knowledge.overdue
  if resend.follows_another() {
    return "Piece {overdue} timed out, so every unconfirmed piece after it goes again too."
  }

  consequence = match strategy {
    :one_at_a_time => ""
    :resend_all => ", so it starts again from there"
    :resend_missing => ", so it repeats just that one"
  }

  "No receipt for piece {overdue} came within {wording.time(timeout)}{consequence}."
}

fn confirmations(through: Int, beyond: [Int]) -> Text {
  count = through + beyond.size
  list = wording.piece_list(through, beyond)
  match count {
    0 => "Nothing was confirmed yet."
    1 => "Piece {list} was confirmed."
    else => "Pieces {list} were confirmed."
  }
}

table explain(truth: Truth, is_ahead: Bool) -> Str {
  :envelope_lost      | true  => "The last copy is about to be lost, so this repeat is needed."
  :envelope_lost      | false => "The last copy is lost, so this repeat is needed."
  :envelope_discarded | _     => "The last copy arrived out of order, and the receiver threw it away."
  :envelope_on_way    | _     => "An earlier copy was still on its way."
  :receipt_lost       | true  => "The piece did arrive, but its receipt is about to be lost."
  :receipt_lost       | false => "The piece did arrive. It's the receipt that is lost."
  :receipt_on_way     | _     => "The piece did arrive, and a receipt for it was still on its way."
}
