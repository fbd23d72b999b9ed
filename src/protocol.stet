// What the two ends agree on before they start, and what they send each other.
import ./numbering { Numbering }

// A length of time, or the time since the first envelope left, in microseconds.
pub type Micros = Int

// Pieces are numbered from 1, in the order that they have in the message.
pub type PieceNumber = Int where it >= 1

pub table Strategy | title: Str               | textbook_name: Str | option_name: Str {
  one_at_a_time    | "One piece at a time"    | "stop-and-wait"    | "stop-and-wait"
  resend_all       | "Resend everything"      | "go-back-N"        | "go-back-N"
  resend_missing   | "Resend what is missing" | "selective repeat" | "selective-repeat"
}

// Whether each piece is kept and confirmed by itself. If not, the receiver only accepts the next
// piece in order, and a receipt stands for every piece up to its number.
pub fn Strategy.is_selective(self) -> Bool { self is :resend_missing }

// Whether a receipt that names one piece speaks for another. A receiver that isn't selective, and
// has nothing in order yet, names piece 0.
pub fn Strategy.covers(self, named: Int, number: Int) -> Bool {
  if @is_selective() { number == named } else { number <= named }
}

// These are all that crosses the link, so each end has to work out which piece a stamp means.
pub data Envelope { stamp: Size, text: Text }
pub data Receipt { stamp: Size }

// Whether an envelope holds this piece of the message.
pub spec fn is_genuine(envelope: Envelope, number: Int, pieces: [Text]) -> Bool {
  1 <= number <= pieces.size and envelope.text == pieces[number - 1]
}

pub type Window = Int where it >= 1, "has to be at least 1"
pub type Interval = Micros where it >= 1

// What the instructor chooses about the two ends. `gap` is the least time between two envelopes.
pub data Limits {
  window: Window,
  timeout: Interval,
  gap: Interval,
  numbering: Numbering = :growing,
}

pub fn Limits.window_for(self, strategy: Strategy) -> Window {
  claim result == if strategy is :one_at_a_time { 1 } else { @window }

  if strategy is :one_at_a_time { 1 } else { @window }
}

// The oldest piece that a parcel can still be about, as it reaches an end that's done with all the
// pieces up to `done`. The link keeps its order, and no piece leaves after one that's a whole
// window beyond it.
pub fn Limits.oldest_in_play(self, done: Size) -> PieceNumber { max(done - @window, 0) + 1 }

// Whether each end can always tell what it needs to from a stamp.
pub fn Limits.has_enough_stamps(self, strategy: Strategy, piece_count: Size) -> Bool {
  window = min(@window_for(strategy), piece_count)
  if strategy.is_selective() {
    // A parcel may be about a piece in the window, or in the one before it.
    @numbering.tells_apart(min(2 * window, piece_count))
  } else {
    // A receipt may name a piece in the window, or the one just before it.
    @numbering.tells_apart(window + 1)
  }
}
