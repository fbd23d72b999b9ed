// What the two ends agree on before they start, and what they send each other.

// A length of time, or the time since the first envelope left, in microseconds.
pub type Micros = Int

// Pieces are numbered from 1, in the order that they have in the message.
pub type PieceNumber = Int where it >= 1

pub table Strategy | title: Str               | textbook_name: Str | option_name: Str {
  one_at_a_time    | "One piece at a time"    | "stop-and-wait"    | "stop-and-wait"
  resend_all       | "Resend everything"      | "go-back-N"        | "go-back-N"
  resend_missing   | "Resend what is missing" | "selective repeat" | "selective-repeat"
}

// Whether each piece is kept and confirmed by itself. If not, the receiver only accepts the next
// piece in order, and a receipt stands for every piece up to its number.
pub fn Strategy.is_selective(self) -> Bool { self is :resend_missing }

pub data Envelope { number: PieceNumber, text: Text }

// Number 0 comes from a receiver that isn't selective, and has nothing in order yet.
pub data Receipt { number: Size }

pub fn Receipt.covers(self, number: Int, strategy: Strategy) -> Bool {
  if strategy.is_selective() { number == @number } else { number <= @number }
}

// Whether an envelope holds the piece of the message that its number says.
pub spec fn is_genuine(envelope: Envelope, pieces: [Text]) -> Bool {
  envelope.number <= pieces.size and envelope.text == pieces[envelope.number - 1]
}

pub type Window = Int where it >= 1, "has to be at least 1"
pub type Interval = Micros where it >= 1

// What the instructor chooses about the sender. `gap` is the least time between two envelopes.
pub data Limits { window: Window, timeout: Interval, gap: Interval }

pub fn Limits.window_for(self, strategy: Strategy) -> Window {
  claim result == if strategy is :one_at_a_time { 1 } else { @window }

  if strategy is :one_at_a_time { 1 } else { @window }
}
