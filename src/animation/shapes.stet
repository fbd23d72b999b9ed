// What an envelope, a receipt and a cross look like. Each is drawn around the origin.
import markup
import ../losses { Kind, Parcel }
import ../protocol { Strategy }
import ../scenario { Scenario }
import ../svg { bold }
import ../wording
import ./stage { Hue, label, piece_label }

// An SVG can't measure its own text, so `char_width` is about that of a digit in the shape's font.
// `padding` goes on each side of the words, and a receipt's is wider because its ends are round.
pub table Shape | half_height: Int | font_size: Int | char_width: Int | padding: Int {
  envelope      | 14               | 14             | 9               | 3
  receipt       | 11               | 13             | 7               | 8
}

// However short its number, an envelope is one and a half times as wide as it's high.
const least_envelope_half_width = 21

// An envelope's piece is written above it, on this baseline.
const piece_y = -19

pub fn draw(parcel: Parcel, strategy: Strategy, scenario: Scenario) -> Html {
  words = words_on(parcel, strategy, scenario)
  match parcel.kind {
    :envelope => Html.join([
      envelope(words, if parcel.is_repeat() { :red } else { :blue }),
      piece_label(0, piece_y, scenario.pieces[parcel.number - 1]),
    ])
    :receipt => receipt(words)
  }
}

// This counts the outline, which stands out by just under a unit on each side.
pub fn width(parcel: Parcel, strategy: Strategy, scenario: Scenario) -> Int {
  2 * (half_width(parcel.kind, words_on(parcel, strategy, scenario)) + 1)
}

fn words_on(parcel: Parcel, strategy: Strategy, scenario: Scenario) -> Text {
  numbering = scenario.limits.numbering
  match parcel.kind {
    :envelope => wording.envelope_label(numbering, parcel.number)
    :receipt => wording.receipt_label(numbering, strategy, parcel.number)
  }
}

fn half_width(kind: Kind, words: Str) -> Int {
  match kind {
    :envelope => max(least_envelope_half_width, Shape.envelope.half_width_around(words))
    :receipt => Shape.receipt.half_width_around(words)
  }
}

fn Shape.half_width_around(self, words: Str) -> Int {
  @char_width * words.char_count() / 2 + @padding
}

fn envelope(number: Str, hue: Hue) -> Html {
  (x, y) = (half_width(:envelope, number), Shape.envelope.half_height)
  words = bold(label(0, 11, Shape.envelope.font_size, hue.strong, number, :middle))
  """
    <g stroke='{hue.strong}' stroke-width='1.5' stroke-linejoin='round'><rect x='{-x}' y='{-y}' width='{2 * x}' height='{2 * y}' rx='3' fill='{hue.pale}'/><path d='M{1 - x} {1 - y}L0 -4L{x - 1} {1 - y}' fill='none'/></g>{words}
    """
}

fn receipt(words: Str) -> Html {
  (x, y) = (half_width(:receipt, words), Shape.receipt.half_height)
  """
    <rect x='{-x}' y='{-y}' width='{2 * x}' height='{2 * y}' rx='{y}' fill='{Hue.green.pale}' stroke='{Hue.green.strong}' stroke-width='1.5'/>{label(0, 5, Shape.receipt.font_size, Hue.green.strong, words, :middle)}
    """
}

pub fn cross(radius: Int) -> Html {
  side = 2 * radius
  "<path d='M{-radius} {-radius}l{side} {side}m0 {-side}l{-side} {side}' stroke='{Hue.red.strong}' stroke-width='3' stroke-linecap='round'/>"
}
