// How pieces are numbered on the link. A stamp is the number that an envelope or a receipt carries,
// as opposed to the piece's own.

pub type Bits = Int where 1 <= it <= 16, "has to be from 1 to 16"

// A growing stamp is just the piece's own number.
pub type Numbering = growing | wrapping(Bits)

fn stamp_count(bits: Bits) -> Int { 1 << bits }

// Piece 0 stands for "got none".
pub fn Numbering.stamp(self, piece: Size) -> Size {
  // It fits in the bits given.
  claim if self is :wrapping(bits) { 0 <= result < 1 << bits }

  match self {
    :growing => piece
    :wrapping(bits) => (piece - 1).floor_mod(stamp_count(bits))
  }
}

// The first piece with this stamp, of those from `lowest` on.
pub fn Numbering.piece_with(self, stamp: Size, lowest: Size) -> Int {
  match self {
    :growing => stamp
    :wrapping(bits) => lowest + (stamp - @stamp(lowest)).floor_mod(stamp_count(bits))
  }
}

// Whether this many pieces in a row all have different stamps.
pub fn Numbering.tells_apart(self, count: Int) -> Bool {
  match self {
    :growing => true
    :wrapping(bits) => count <= stamp_count(bits)
  }
}

// Piece 1 is #0, and each piece after it has the next number, or #0 when the bits run out. "Got
// none" has the highest.
pub proof fn counts_round(bits: Bits, piece: Size, next: Size) {
  require next == piece + 1

  spec numbering = Numbering.wrapping(bits)
  spec highest = (1 << bits) - 1
  claim numbering.stamp(0) == highest and numbering.stamp(1) == 0
  claim numbering.stamp(next)
    == if numbering.stamp(piece) == highest { 0 } else { numbering.stamp(piece) + 1 }
}

// A stamp gives its piece back, if that's near enough.
pub proof fn reads_back(numbering: Numbering, piece: Size, lowest: Size) {
  require lowest <= piece and numbering.tells_apart(piece - lowest + 1)
  claim numbering.piece_with(numbering.stamp(piece), lowest) == piece
}

// A piece that's a little before `lowest` isn't taken for it.
pub proof fn is_not_mistaken(numbering: Numbering, piece: Size, lowest: Size) {
  require piece < lowest and numbering.tells_apart(lowest - piece + 1)
  claim numbering.piece_with(numbering.stamp(piece), lowest) != lowest
}
