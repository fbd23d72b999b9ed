import ../message

// Puts a bar between the fragments of a line.
fn laid_out(text: Str, piece_size: Int) -> List<Text> {
  lines(message.split(text, piece_size), 8).map(line => line.map(part => part.text).join("|"))
}

expect laid_out("Meet me at noon", 5) == ["Meet |me ", "at| noon"]
expect laid_out("unbreakable", 6) == ["unbrea|ka", "ble"]
expect laid_out("a\nb\tc", 9) == ["a↵", "b␉c"]
expect laid_out("日本語の文章", 3) == ["日本語|の", "文章"]

test "the lines hold each piece whole, in order" (pieces: List<Text>) {
  parts = lines(pieces, 8).flat_map(line => line)
  expect parts.map(part => part.number).is_sorted()
  for at, piece in pieces {
    expect parts.filter(part => part.number == at + 1).map(part => part.text).join("")
      == visible(piece)
  }
}
