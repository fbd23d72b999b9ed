// The grid of pieces that each end has. Long messages go on in further rows.
import markup
import ../svg { bold }
import ./pacing { Seconds }
import ./stage { Hue, Stage, label, piece_label }

const columns = 8
const top = 66
pub const cell_width = 50
pub const cell_height = 42
pub const column_pitch = 54
pub const grid_width = columns * column_pitch - (column_pitch - cell_width)

pub data Grid { left: Int, row_pitch: Int }

// The top left corner of a piece's cell.
pub fn Grid.corner(self, number: Int) -> (Int, Int) {
  (@left + (number - 1) % columns * column_pitch, top + (number - 1) / columns * @row_pitch)
}

pub fn Grid.bottom(self, piece_count: Int) -> Int {
  top + piece_count.ceil_div(columns) * @row_pitch
}

// A cell starts gray, and takes each hue in turn.
pub fn Grid.cell(self, stage: Stage, kind: Literal, number: Int, hues: [(Seconds, Hue)]) -> Html {
  (x, y) = @corner(number)
  last = hues.last().map(step => step.1) else Hue.gray
  fill = stage.reel.switch("fill", Hue.gray.pale, hues.map(((at, hue)) => (at, hue.pale)))
  stroke = stage.reel.switch("stroke", Hue.gray.strong, hues.map(((at, hue)) => (at, hue.strong)))
  """
    <rect class='{kind}' x='{x}' y='{y}' width='{cell_width}' height='{cell_height}' rx='5' fill='{last.pale}' stroke='{last.strong}'>{fill}{stroke}</rect>
    {bold(label(x + cell_width / 2, y + 16, 13, Hue.gray.strong, "{number}", :middle))}
    """
}

pub fn Grid.piece(self, number: Int, piece: Str) -> Html {
  (x, y) = @corner(number)
  piece_label(x + cell_width / 2, y + 34, piece)
}

pub fn Grid.title(self, name: Str) -> Html {
  bold(label(@left, top - 11, 13, Hue.gray.strong, name))
}

// A remark that goes opposite the title.
pub fn Grid.remark(self, hue: Hue, text: Str) -> Html {
  label(@left + grid_width, top - 11, 14, hue.strong, text, :end)
}

expect Grid { left: 40, row_pitch: 60 }.corner(10) == (94, 126)
expect Grid { left: 40, row_pitch: 60 }.bottom(8) == 126
