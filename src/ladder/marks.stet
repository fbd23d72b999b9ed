// What a ladder is drawn with. It's all black and gray, so things differ by their shapes.
import markup
import unicode/wrapping
import ../losses { Kind }
import ../receiver { Outcome }
import ../svg { Anchor, decimal }

pub const font_size = 10
pub const page_margin = 18

pub fn text(x: Int, y: Int, words: Str, anchor: Anchor = :start) -> Html {
  "<text x='{x}' y='{y}' text-anchor='{anchor}'>{words}</text>"
}

pub fn room_for(words: Str) -> Int {
  text_width(words).ceil().to_int() else panic("a label is short")
}

pub fn wrap(words: Str, width: Int) -> List<Text> {
  wrapping.at_spaces(words, F64(width), part => text_width(part))
}

// An SVG can't measure its own text, so this goes by Helvetica's widths, rounded up.
fn text_width(words: Str) -> F64 {
  var width = 0.0
  for char in words.chars { width += char_width(char) }
  width
}

table char_width(char: Char) -> F64 {
  ' ' or ',' or '.' or ':' or '\'' or 'f' or 'i' or 'j' or 'l' or 't' => 2.8
  'r' or '[' or ']' or '-'        => 3.4
  'm' or 'M' or 'W' or '%' or '@' => 10.2
  'A'..='Z' or 'w'                => 7.8
  else                            => 5.6
}

pub fn place(kind: Literal, x: F64, y: F64, content: Html) -> Html {
  "<g class='{kind}' transform='translate({decimal(x, 2)} {decimal(y, 2)})'>{content}</g>\n"
}

// The line of an arrow, from the origin.
pub fn shaft(kind: Kind, is_repeat: Bool, x: F64, y: F64) -> Html {
  dashes: Literal = if kind is :receipt { "4 2" } else { "none" }
  weight: Literal = if is_repeat { "1.8" } else { "0.8" }
  "<line x2='{decimal(x, 2)}' y2='{decimal(y, 2)}' stroke='black' stroke-width='{weight}' stroke-dasharray='{dashes}'/>"
}

// The head of an arrow that points along (x, y), with its tip at the origin.
pub fn head(x: F64, y: F64) -> Html {
  "<path d='M0 0L-7 -2.5V2.5Z' transform='rotate({decimal(y.atan2(x).to_degrees(), 1)})'/>"
}

pub const cross: Html = "<path d='M-3 -3L3 3M-3 3L3 -3' stroke='black' stroke-width='1.6'/>"

// Each of these fits in a square of this size around the origin.
pub const symbol_size = 8
pub const hourglass: Html = "<path d='M-3 -4H3L-3 4H3Z'/>"

pub table outcome_symbol(outcome: Outcome) -> Html {
  :delivered => "<circle r='3.5'/>"
  :held      => "<circle r='3' fill='white' stroke='black'/>"
  :discarded => "<path d='M-3.5 -3H3.5L0 3.5Z' fill='white' stroke='black'/>"
  :duplicate => "<path d='M-3.5 -1.5H3.5M-3.5 1.5H3.5' stroke='black' stroke-width='1.4'/>"
}
