// Decides what the link loses. A parcel's fate depends only on its kind, its number and how many
// like it went before, and never on the time or the strategy. That keeps the comparison fair.
import random

pub type Kind = envelope | receipt

// The copies of a parcel are counted from 1.
pub data Parcel { kind: Kind, number: Int, copy_number: Int }

// A receipt is never a repeat, even if one like it went before.
pub fn Parcel.is_repeat(self) -> Bool { @kind is :envelope and @copy_number > 1 }

// One entry of a script, which loses the copies from `first` to `last` of one parcel.
pub data Entry { kind: Kind, number: Int, first: Int, last: Int }

// A link that lost everything would never finish.
pub type Percent = Int where 0 <= it <= 99, "has to be from 0 to 99"

pub type Losses = scripted(List<Entry>) | seeded(seed: Int, percent: Percent)

pub fn Losses.drops(self, parcel: Parcel) -> Bool {
  claim never panics
  claim terminates

  // A script loses the copies that it names, and no others.
  claim if self is :scripted(entries) {
    result == any entry in entries {
      (entry.kind, entry.number) == (parcel.kind, parcel.number)
        and entry.first <= parcel.copy_number <= entry.last
    }
  }

  claim if self is :seeded(_, 0) { not result }

  match self {
    :scripted(entries) => entries.any(entry => entry.names(parcel))
    :seeded(seed, percent) => roll(seed, parcel) < percent
  }
}

fn Entry.names(self, parcel: Parcel) -> Bool {
  @kind == parcel.kind and @number == parcel.number and @first <= parcel.copy_number <= @last
}

// Returns a number from 0 to 99.
fn roll(seed: Int, parcel: Parcel) -> Int {
  var for_parcel = random.stream(seed, 2 *% parcel.number +% Int(parcel.kind))
  var for_copy = random.stream(for_parcel.next(), parcel.copy_number)
  for_copy.below(100)
}

pub type ScriptError = unreadable(word: Text) | no_such_piece(word: Text, piece_count: Int)

pub ScriptError is Shown {
  fn text(self) -> LogLine {
    match self {
      :unreadable(word) => "can't read {word}. Write entries such as 3, r3, 3x2 or 3@2"
      :no_such_piece(word, piece_count) =>
        "{word} names no piece, since they're numbered from 1 to {piece_count}"
    }
  }
}

const separators = ascii_set(", \t\r\n")

// Reads a script such as "3 r5 6x2 4@2", which loses the first envelope 3, the first receipt 5, the
// first two envelopes 6 and the second envelope 4.
pub fn parse_script(script: Str, piece_count: Int) -> List<Entry> {
  var entries = List<Entry>()
  for word in script.split_in(separators) {
    if word.is_empty() { continue }
    entry = parse_entry(word) else fail ScriptError.unreadable(word)
    lowest = if entry.kind is :receipt { 0 } else { 1 }
    if not (lowest <= entry.number <= piece_count) {
      fail ScriptError.no_such_piece(word, piece_count)
    }

    entries.push(entry)
  }

  entries
}

fn parse_entry(word: Str) -> Entry? {
  kind: Kind = if word.starts_with("r") { :receipt } else { :envelope }
  rest = word.strip_prefix("r") else word
  if rest.cut('x') is (number, some(count)) {
    return Entry { kind, number: try parse_number(number), first: 1, last: try parse_count(count) }
  }

  (number, which) = rest.cut('@')
  copy_number = try parse_count(which else "1")
  Entry { kind, number: try parse_number(number), first: copy_number, last: copy_number }
}

fn parse_number(digits: Str) -> Int? { Int.of(try digits.parse_digits(10)) }

fn parse_count(digits: Str) -> Int? {
  count = try parse_number(digits)
  if count >= 1 { count } else { none }
}

// Describes the losses in a phrase, in the script's own notation.
pub fn Losses.describe(self) -> Text {
  match self {
    :scripted(entries) if entries.is_empty() => "no losses"
    :scripted(entries) => "losing {entries.map(entry => entry.notation()).join(" ")}"
    :seeded(seed, percent) => "losing {percent}% by seed {seed}"
  }
}

fn Entry.notation(self) -> Text {
  prefix = if @kind is :receipt { "r" } else { "" }
  suffix = if @last == 1 { "" } else if @first == 1 { "x{@last}" } else { "@{@last}" }
  "{prefix}{@number}{suffix}"
}
