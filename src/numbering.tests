fn stamps(numbering: Numbering) -> List<Int> { List.filled_by(10, piece => numbering.stamp(piece)) }

test "piece 1 is #0, and what comes before it has the highest number" {
  expect stamps(:wrapping(1)) == [1, 0, 1, 0, 1, 0, 1, 0, 1, 0]
  expect stamps(:wrapping(3)) == [7, 0, 1, 2, 3, 4, 5, 6, 7, 0]
  expect stamps(:growing) == [0, 1, 2, 3, 4, 5, 6, 7, 8, 9]

  widest = Numbering.wrapping(16)
  expect [0, 1, 65_536, 65_537].map(piece => widest.stamp(piece)) == [65_535, 0, 65_535, 0]
}

test "a stamp gives its piece back just if that's near enough" (
  numbering: Numbering,
  lowest: u32,
  ahead: u8,
) {
  piece = Int(lowest) + ahead
  expect (numbering.piece_with(numbering.stamp(piece), lowest) == piece)
    == numbering.tells_apart(Int(ahead) + 1)
}
