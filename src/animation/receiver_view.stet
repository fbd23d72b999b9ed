// The right of a lane: which pieces have come, which wait in the buffer, and the text so far.
import markup
import ../events { Run }
import ../receiver { Outcome }
import ./cells { Grid, cell_height, cell_width, grid_width }
import ./pacing { Seconds }
import ./shapes
import ./stage { Hue, Stage, faint, ink, monospace, right_edge }
import ./text_layout

const grid = Grid { left: right_edge - grid_width, row_pitch: 47 }
const text_columns = 40
const line_height = 22
const remark_lingers: Seconds = 2.5

// Returns the drawing, and how far down it reaches.
pub fn draw(stage: Stage, run: Run) -> (Html, Int) {
  var hues = List.filled(run.delivered.size, List<(Seconds, Hue)>())
  var delivered_at = List<Seconds>()
  for event in run.events {
    if event.action is :arrived(number, :held) {
      hues[number - 1].push((stage.pacing.reaches(event.at), :amber))
    }

    if event.action is :delivered(number) {
      hues[number - 1].push((stage.pacing.reaches(event.at), :green))
      delivered_at.push(stage.pacing.reaches(event.at))
    }
  }

  var parts: List<Html> = [grid.title("RECEIVER")]
  for at, piece in run.delivered {
    parts.push(grid.cell(stage, "receiver", at + 1, hues[at]))
    parts.push(stage.reel.show(hues[at][0].0, none, grid.piece(at + 1, piece)))
  }

  (text, bottom) = assembled_text(stage, run.delivered, delivered_at)
  (Html.join(parts + [remarks(stage, run), text]), bottom)
}

fn assembled_text(stage: Stage, pieces: [Text], delivered_at: [Seconds]) -> (Html, Int) {
  top = grid.bottom(pieces.size)
  var lines = List<Html>()
  for row, fragments in text_layout.lines(pieces, text_columns) {
    var spans = List<Html>()
    for fragment in fragments {
      // A letter that was only hidden could still be seen, where a font joins it to its neighbor.
      appear = stage.reel.switch("display", "none", [(delivered_at[fragment.number - 1], "inline")])
      spans.push("<tspan>{appear}{fragment.text}</tspan>")
    }

    lines.push("""
      <text class='delivered' x='{grid.left + 8}' y='{top + (row + 1) * line_height}' xml:space='preserve'>{spans}</text>

      """)
  }

  height = lines.size * line_height + 10
  drawing: Html = """
    <rect x='{grid.left}' y='{top}' width='{grid_width}' height='{height}' rx='5' fill='#f9fafb' stroke='{faint}'/>
    <g font-family='{monospace}' font-size='17' fill='{ink}'>{lines}</g>
    """

  (drawing, top + height)
}

// Says what became of each envelope, for a moment or until the next one comes.
fn remarks(stage: Stage, run: Run) -> Html {
  arrivals = run.events.filter_map(event => {
    :arrived(number, outcome) = event.action else return none
    some((stage.pacing.reaches(event.at), number, outcome))
  })

  var parts = List<Html>()
  for index, (from, number, outcome) in arrivals {
    var until = from + remark_lingers
    if arrivals.get(index + 1) is some(next) { until = min(until, next.0) }
    parts.push(stage.reel.show(from, until, remark(number, outcome)))
  }

  Html.join(parts)
}

fn remark(number: Int, outcome: Outcome) -> Html {
  match outcome {
    :delivered => grid.remark(:green, "{number} is next in order, so it joins the text")
    :held => grid.remark(:amber, "{number} is early, so it waits in the buffer")
    :duplicate => grid.remark(:red, "{number} is a duplicate, so it's ignored")
    :discarded => {
      (x, y) = grid.corner(number)
      words = grid.remark(:red, "{number} is early, so it's thrown away")
      "{words}<g transform='translate({x + cell_width / 2} {y + cell_height - 13})'>{shapes.cross(7)}</g>"
    }
  }
}
