// How pieces are numbered on the link. A stamp is the number that an envelope or a receipt carries,
// as opposed to the piece's own.

pub type Bits = Int where 1 <= it <= 16, "has to be from 1 to 16"

// A growing stamp is just the piece's own number.
pub type Numbering = growing | wrapping(Bits)

fn stamp_count(bits: Bits) -> Int { 1 << bits }

// Piece 0 stands for "got none".
pub fn Numbering.stamp(self, piece: Size) -> Size {
  match self {
    :growing => piece
    :wrapping(bits) => (piece - 1).floor_mod(stamp_count(bits))
  }
}

// The first piece with this stamp, of those from `lowest` on.
pub fn Numbering.piece_with(self, stamp: Size, lowest: Size) -> Size {
  match self {
    :growing => stamp
    :wrapping(bits) => lowest + (stamp - @stamp(lowest)).floor_mod(stamp_count(bits))
  }
}

// Whether this many pieces in a row all have different stamps.
pub fn Numbering.tells_apart(self, count: Int) -> Bool {
  match self {
    :growing => true
    :wrapping(bits) => count <= stamp_count(bits)
  }
}
