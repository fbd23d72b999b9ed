// Labels go beside an upright line, each level with its own instant. Those that are too close
// together step out into further columns, so that none covers another.
import markup
import ../protocol { Micros }
import ../stagger { Stagger }
import ../svg { Anchor, bold }
import ./marks { symbol_size }

pub data Label {
  at: Micros,
  kind: Literal,
  symbol: Html? = none,
  words: Text,
  is_bold: Bool = false,
}

const spacing = 4

fn Label.indent(self) -> Int {
  if @symbol is none { 0 } else { symbol_size + 2 }
}

fn Label.width(self) -> Int { @indent() + marks.room_for(@words) }

// Gives each label its distance from the margin's inner edge. They're in order of time, and no two
// have the same one.
pub fn plan(labels: [Label], line_time: Micros) -> Stagger {
  widest = labels.map(label => label.width()).max() else 0
  Stagger(labels.map(label => label.at), line_time, start: spacing, pitch: widest + spacing)
}

pub table Side | sign: Int | anchor: Anchor {
  left         | -1        | :end
  right        | 1         | :start
}

// Draws a label that's this far to one side of the origin, with its symbol at the nearer end. It
// hides any leader that's behind it.
pub fn Label.draw(self, side: Side, distance: Int) -> Html {
  left = min(side.sign * distance, side.sign * (distance + @width()))
  var parts: Html = "<rect x='{left}' y='-5' width='{@width()}' height='10' fill='white'/>"
  if @symbol is some(symbol) {
    parts.add("<g transform='translate({side.sign * (distance + symbol_size / 2)} 0)'>{symbol}</g>")
  }

  words = marks.text(side.sign * (distance + @indent()), 3, @words, side.anchor)
  parts.add(if @is_bold { bold(words) } else { words })
  parts
}

// The dotted line that joins a label to its instant.
pub fn leader(side: Side, distance: Int) -> Html {
  "<path d='M0 0H{side.sign * distance}' stroke='#555' stroke-width='0.6' stroke-dasharray='0.8 1.2'/>"
}
