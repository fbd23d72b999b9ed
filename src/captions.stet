// Explains a resend. What the sender knew is kept apart from what only an onlooker can see.
import ./losses { Parcel }
import ./pacing
import ./protocol { Interval, Micros, Strategy }
import ./sender { Knowledge }
import ./simulation { Event, Resend, Run, Scenario, Truth }
import ./wording

pub data Caption { at: Micros, heading: Text, knew: Text, hidden: Text }

pub const knew_label = "The sender knew:"
pub const hidden_label = "It couldn't see:"

pub fn for_run(run: Run, scenario: Scenario) -> List<Caption> {
  // Each resend has one caption, at its own time.
  claim result.map(caption => caption.at)
    == run.events.filter(event => event.action is :resent(_)).map(event => event.at)

  var captions = List<Caption>()
  for index, event in run.events {
    :resent(resend) = event.action else continue
    is_ahead = is_loss_ahead(run.events[..index], event.at, resend, run.strategy, scenario.delay)
    captions.push(for_resend(event.at, resend, is_ahead, run.strategy, scenario.limits.timeout))
  }

  captions
}

// A parcel's fate is settled as it leaves, but a lost one is seen to fly for a while first.
fn is_loss_ahead(
  earlier: [Event],
  at: Micros,
  resend: Resend,
  strategy: Strategy,
  delay: Interval,
) -> Bool {
  if resend.truth is not :envelope_lost | :receipt_lost { return false }
  for event in reverse earlier {
    if event.action is :sent(trip) and is_about(resend, trip.parcel, strategy) {
      return at < event.at + pacing.time_in_view(trip, delay)
    }
  }

  panic("what's lost has been sent")
}

fn is_about(resend: Resend, parcel: Parcel, strategy: Strategy) -> Bool {
  match parcel.kind {
    :envelope => resend.truth is :envelope_lost and parcel.number == resend.number
    :receipt => resend.truth is :receipt_lost and strategy.covers(parcel.number, resend.number)
  }
}

fn for_resend(
  at: Micros,
  resend: Resend,
  is_ahead: Bool,
  strategy: Strategy,
  timeout: Micros,
) -> Caption {
  Caption {
    at,
    heading: "Piece {resend.number} goes again at {wording.time(at)}",
    knew: "{reason(resend, strategy, timeout)} {confirmations(resend.knowledge)}",
    hidden: explain(resend.truth, is_ahead),
  }
}

// What the sender is said to know can't give away what it couldn't see, and the other half of the
// caption never uses one truth's words for another.
pub proof fn keeps_the_truth_apart(
  at: Micros,
  resend: Resend,
  other: Truth,
  is_ahead: Bool,
  is_other_ahead: Bool,
  strategy: Strategy,
  timeout: Micros,
) {
  spec real = for_resend(at, resend, is_ahead, strategy, timeout)
  spec imagined =
    for_resend(at, Resend { ..resend, truth: other }, is_other_ahead, strategy, timeout)
  claim real.heading == imagined.heading and real.knew == imagined.knew
  claim if real.hidden == imagined.hidden { resend.truth == other }
}

fn reason(resend: Resend, strategy: Strategy, timeout: Micros) -> Text {
  overdue = resend.knowledge.overdue
  if resend.follows_another() {
    return "Piece {overdue} timed out, so every unconfirmed piece after it goes again too."
  }

  consequence = match strategy {
    :one_at_a_time => ""
    :resend_all => ", so it starts again from there"
    :resend_missing => ", so it repeats just that one"
  }

  "No receipt for piece {overdue} came within {wording.time(timeout)}{consequence}."
}

fn confirmations(knowledge: Knowledge) -> Text {
  count = knowledge.confirmed_through + knowledge.confirmed_beyond.size
  list = wording.piece_list(knowledge.confirmed_through, knowledge.confirmed_beyond)
  match count {
    0 => "Nothing was confirmed yet."
    1 => "Piece {list} was confirmed."
    else => "Pieces {list} were confirmed."
  }
}

// `is_ahead` is whether the loss has yet to be seen.
table explain(truth: Truth, is_ahead: Bool) -> Str {
  :envelope_lost      | true  => "The last copy is about to be lost, so this repeat is needed."
  :envelope_lost      | false => "The last copy is lost, so this repeat is needed."
  :envelope_discarded | _     => "The last copy arrived out of order, and the receiver threw it away."
  :envelope_on_way    | _     => "An earlier copy was still on its way."
  :receipt_lost       | true  => "The piece did arrive, but its receipt is about to be lost."
  :receipt_lost       | false => "The piece did arrive. It's the receipt that is lost."
  :receipt_on_way     | _     => "The piece did arrive, and a receipt for it was still on its way."
}
