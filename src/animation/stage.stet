// What all the parts of the picture share: its clocks, its columns and its colors.
import markup
import unicode
import ../protocol { Micros }
import ../scenario { Scenario }
import ../svg { Anchor }
import ./pacing { Pacing, Seconds }
import ./reel { Reel }

pub data Stage { scenario: Scenario, pacing: Pacing, reel: Reel }

// The points of a value that goes from `first` to `last`, evenly in the link's time.
pub fn Stage.ramp(self, from: Micros, to: Micros, first: F64, last: F64) -> List<(Seconds, F64)> {
  @pacing.corners(from, to).map(((seconds, time)) => {
    (seconds, first + (last - first) * F64(time - from) / F64(to - from))
  })
}

pub const picture_width = 1440
pub const left_edge = 40
pub const right_edge = 1400

pub table Hue | strong: Literal | pale: Literal {
  gray        | "#667085"       | "#ffffff"
  blue        | "#1d5fbf"       | "#dbeafe"
  green       | "#17703a"       | "#d3f3dd"
  amber       | "#a15c00"       | "#ffe9b0"
  red         | "#c4281c"       | "#ffd9d4"
  violet      | "#6b4bc4"       | "#e6defc"
}

pub const ink: Literal = "#1b2433"
pub const faint: Literal = "#d0d5dd"
pub const monospace: Literal = "Menlo, Consolas, 'DejaVu Sans Mono', monospace"

pub fn label(
  x: Int,
  y: Int,
  size: Int,
  color: Literal,
  text: Str,
  anchor: Anchor = :start,
) -> Html {
  "<text x='{x}' y='{y}' font-size='{size}' fill='{color}' text-anchor='{anchor}'>{text}</text>"
}

// Gives each control character a sign that can be seen, and that XML allows.
pub fn visible(text: Str) -> Text {
  var shown = ""
  for char in text.chars {
    shown.push_char(match char {
      '\n' => '↵'
      '\u{0}'..='\u{1f}' => Char.of(u32(0x2400 + Int(char))) else panic("these are all signs")
      '\u{7f}'..='\u{9f}' => '\u{fffd}'
      else => char
    })
  }

  shown
}

// As much of a piece as fits on an envelope or in a cell.
pub fn abridge(piece: Str) -> Text { unicode.truncate(visible(piece).replace(" ", "␣"), 5) }

// It's centered on x.
pub fn piece_label(x: Int, y: Int, piece: Str) -> Html {
  "<g font-family='{monospace}'>{label(x, y, 14, ink, abridge(piece), :middle)}</g>"
}
