expect split("Hello", 2) == ["He", "ll", "o"]
expect split("e\u{301}👩‍🚀\r\n", 1) == ["e\u{301}", "👩‍🚀", "\r\n"]
expect split("Hi", Int.max_value()) == ["Hi"]

test "at the usual size, there are at most eight pieces, and none is empty" (message: Text) {
  pieces = split(message, usual_piece_size(message))
  expect pieces.size <= 8 and pieces.all(piece => not piece.is_empty())
}
