// Explains a resend. What the sender knew is kept apart from what only an onlooker can see.
import ./protocol { Micros, Strategy }
import ./sender { Knowledge }
import ./simulation { Resend, Run, Truth }
import ./wording

pub data Caption { at: Micros, heading: Text, knew: Text, hidden: Text }

pub const knew_label = "The sender knew:"
pub const hidden_label = "It couldn't see:"

pub fn for_run(run: Run, timeout: Micros) -> List<Caption> {
  // Each resend has one caption, at its own time.
  claim result.map(caption => caption.at)
    == run.events.filter(event => event.action is :resent(_)).map(event => event.at)

  run.events.filter_map(event => {
    :resent(resend) = event.action else return none
    some(for_resend(event.at, resend, run.strategy, timeout))
  })
}

fn for_resend(at: Micros, resend: Resend, strategy: Strategy, timeout: Micros) -> Caption {
  Caption {
    at,
    heading: "Piece {resend.number} goes again at {wording.time(at)}",
    knew: "{reason(resend, strategy, timeout)} {confirmations(resend.knowledge)}",
    hidden: explain(resend.truth),
  }
}

// What the sender is said to know can't give away what it couldn't see, and the other half of the
// caption never uses one truth's words for another.
pub proof fn keeps_the_truth_apart(
  at: Micros,
  resend: Resend,
  other: Truth,
  strategy: Strategy,
  timeout: Micros,
) {
  spec real = for_resend(at, resend, strategy, timeout)
  spec imagined = for_resend(at, Resend { ..resend, truth: other }, strategy, timeout)
  claim real.heading == imagined.heading and real.knew == imagined.knew
  claim (real.hidden == imagined.hidden) == (resend.truth == other)
}

fn reason(resend: Resend, strategy: Strategy, timeout: Micros) -> Text {
  overdue = resend.knowledge.overdue
  if resend.follows_another() {
    return "Piece {overdue} timed out, so every unconfirmed piece after it goes again too."
  }

  consequence = match strategy {
    :one_at_a_time => ""
    :resend_all => ", so it starts again from there"
    :resend_missing => ", so it repeats just that one"
  }

  "No receipt for piece {overdue} came within {wording.time(timeout)}{consequence}."
}

fn confirmations(knowledge: Knowledge) -> Text {
  count = knowledge.confirmed_through + knowledge.confirmed_beyond.size
  list = wording.piece_list(knowledge.confirmed_through, knowledge.confirmed_beyond)
  match count {
    0 => "Nothing was confirmed yet."
    1 => "Piece {list} was confirmed."
    else => "Pieces {list} were confirmed."
  }
}

table explain(truth: Truth) -> Str {
  :envelope_lost      => "The last copy is lost, so this repeat is needed."
  :envelope_discarded => "The last copy arrived out of order, and the receiver threw it away."
  :envelope_on_way    => "An earlier copy was still on its way."
  :receipt_lost       => "The piece did arrive. It's the receipt that is lost."
  :receipt_on_way     => "The piece did arrive, and a receipt for it was still on its way."
}
