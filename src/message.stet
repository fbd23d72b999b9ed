// Cuts a message into pieces.
import unicode

pub type PieceSize = Int where it >= 1, "has to be at least 1"

// This many pieces fit in one row of the picture, and are enough to slide a window over.
const usual_piece_count = 8

pub fn usual_piece_size(message: Str) -> PieceSize {
  max(unicode.grapheme_count(message).ceil_div(usual_piece_count), 1)
}

// `size` counts the characters that a reader sees, so an accent stays with its letter.
pub fn split(message: Str, size: PieceSize) -> List<Text> {
  claim result.join("") == message

  var pieces = List<Text>(), start = 0
  while start < message.size {
    end = start + unicode.first_graphemes(message[start..], size).size
    pieces.push(message[start..end])
    start = end
  }

  pieces
}
