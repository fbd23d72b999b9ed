// Puts a caption into sentences. What the sender knew is kept apart from what it couldn't see.
import ./captions { Caption }
import ./events { Truth }
import ./knowledge { Confirmed, Knowledge }
import ./wording

pub const knew_label = "The sender knew:"
pub const hidden_label = "It couldn't see:"

pub fn heading(caption: Caption) -> Text {
  "Piece {caption.number} goes again at {wording.time(caption.at)}"
}

pub fn knew(caption: Caption) -> Text {
  "{reason(caption.number, caption.knowledge)} {confirmations(caption.knowledge.confirmed)}"
}

pub fn hidden(caption: Caption) -> Str { explain(caption.truth, caption.is_loss_ahead) }

// What the sender is said to know can't give away what it couldn't see, and the other half of the
// caption never uses one truth's words for another.
pub proof fn keeps_the_truth_apart(real: Caption, other: Truth, is_loss_ahead: Bool) {
  spec imagined = Caption { ..real, truth: other, is_loss_ahead }
  claim heading(real) == heading(imagined) and knew(real) == knew(imagined)
  claim if hidden(real) == hidden(imagined) { real.truth == other }
}

fn reason(number: Int, knowledge: Knowledge) -> Text {
  overdue = knowledge.overdue
  if overdue != number {
    return "Piece {overdue} timed out, so every unconfirmed piece after it goes again too."
  }

  consequence = match knowledge.strategy {
    :one_at_a_time => ""
    :resend_all => ", so it starts again from there"
    :resend_missing => ", so it repeats just that one"
  }

  "No receipt for piece {overdue} came within {wording.time(knowledge.timeout)}{consequence}."
}

fn confirmations(confirmed: Confirmed) -> Text {
  beyond = confirmed.beyond()
  count = confirmed.through + beyond.size
  list = wording.piece_list(confirmed.through, beyond)
  match count {
    0 => "Nothing was confirmed yet."
    1 => "Piece {list} was confirmed."
    else => "Pieces {list} were confirmed."
  }
}

table explain(truth: Truth, is_loss_ahead: Bool) -> Str {
  :envelope_lost      | true  => "The last copy is about to be lost, so this repeat is needed."
  :envelope_lost      | false => "The last copy is lost, so this repeat is needed."
  :envelope_discarded | _     => "The last copy arrived out of order, and the receiver threw it away."
  :envelope_on_way    | _     => "An earlier copy was still on its way."
  :receipt_lost       | true  => "The piece did arrive, but its receipt is about to be lost."
  :receipt_lost       | false => "The piece did arrive. It's the receipt that is lost."
  :receipt_on_way     | _     => "The piece did arrive, and a receipt for it was still on its way."
}
