// Puts times, receipts and lists of pieces into words.
import ./numbering { Numbering }
import ./protocol { Micros, Strategy }

// Times are exact, and stay in milliseconds for long enough that most runs need only one unit.
pub fn time(micros: Micros) -> Text {
  (unit, name, places) = if micros < 100_000_000 { (1000, "ms", 3) } else { (1_000_000, "s", 6) }
  whole = (micros / unit).with_commas()
  var fraction = (micros % unit).zero_pad(places)
  while fraction.ends_with("0") { _ = fraction.pop() }
  if fraction.is_empty() { "{whole} {name}" } else { "{whole}.{fraction} {name}" }
}

pub fn receipt(strategy: Strategy, number: Int) -> Text {
  if number == 0 { return "got none" }
  if strategy.is_selective() or number == 1 { "got {number}" } else { "got 1–{number}" }
}

// The number that travels for a piece, as in "#2", if numbers are short.
pub fn stamp(numbering: Numbering, piece: Size) -> Text? {
  if numbering is :growing { none } else { "#{numbering.stamp(piece)}" }
}

// What the pictures write on an envelope.
pub fn envelope_label(numbering: Numbering, number: Size) -> Text {
  stamp(numbering, number) else "{number}"
}

pub fn receipt_label(numbering: Numbering, strategy: Strategy, number: Size) -> Text {
  if stamp(numbering, number) is some(short) { "got {short}" } else { receipt(strategy, number) }
}

// Lists the pieces from 1 to `through` and then those in `beyond`, as in "1–2, 4 and 6–8".
pub fn piece_list(through: Int, beyond: [Int]) -> Text {
  // The latest range is kept apart, and is empty until there's a piece in it.
  var ranges = List<(Int, Int)>(), start = 1, end = through
  for number in beyond {
    if number != end + 1 {
      if start <= end { ranges.push((start, end)) }
      start = number
    }

    end = number
  }

  if start <= end { ranges.push((start, end)) }

  var words =
    ranges.map(((first, last)) => if first == last { "{first}" } else { "{first}–{last}" })
  final = words.pop() else return ""
  if words.is_empty() { final } else { "{words.join(", ")} and {final}" }
}
