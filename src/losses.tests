// Lists which of a parcel's first five copies are lost.
fn lost_copies(losses: Losses, kind: Kind, number: Int) -> List<Int> {
  [1, 2, 3, 4, 5].filter(copy_number => losses.drops(Parcel { kind, number, copy_number }))
}

test "a script loses just the copies that it names" {
  losses = Losses.scripted(parse_script(" 3, r5 6x2,4@2 6@4 r0", 6))
  expect lost_copies(losses, :envelope, 3) == [1]
  expect lost_copies(losses, :receipt, 3).is_empty()
  expect lost_copies(losses, :receipt, 5) == [1]
  expect lost_copies(losses, :envelope, 5).is_empty()
  expect lost_copies(losses, :envelope, 6) == [1, 2, 4]
  expect lost_copies(losses, :envelope, 4) == [2]
  expect losses.describe() == "losing 3 r5 6x2 4@2 6@4 r0"
}

test "a script with a mistake is refused" {
  word =
    each("x", "r", "rr1", "3x", "3x0", "3@0", "3x2@1", "-1", "+1", "1.5", "9223372036854775808")
  expect parse_script("1 {word}", 6) fails ScriptError.unreadable(word)
}

test "a script can't name a piece that isn't there" {
  word = each("0", "7", "r7", "7x2")
  expect parse_script(word, 6) fails ScriptError.no_such_piece(word, 6)
}

test "any text is read or refused, without a panic" (script: Text) {
  _ = parse_script(script, 9) catch _ { return }
}

test "a seed loses about its share of each kind" {
  percent = each(0, 20, 99)
  kind = each(Kind.all)
  losses = Losses.seeded(7, percent)
  var lost = 0
  for number in 1..=2000 { lost += lost_copies(losses, kind, number).size }
  expect (lost - percent * 100).abs() <= if percent == 0 { 0 } else { 150 }
}

test "seeds, kinds and numbers each have their own luck" {
  var patterns = Set<List<List<Int>>>()
  for seed in 1..=3 {
    for kind in Kind.all {
      patterns.add([1, 2, 3, 4].map(number => lost_copies(Losses.seeded(seed, 50), kind, number)))
    }
  }

  expect patterns.size == 6
  expect patterns.all(pattern => Set.of(pattern).size > 1)
}
