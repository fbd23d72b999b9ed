// The words around the ladders. The heading and the key go above them, so that a cut keeps those,
// and the captions and the comparison go underneath. Each function returns how far down it reaches.
import markup
import ../caption_words
import ../captions { Caption }
import ../events { Run }
import ../losses { Kind }
import ../protocol { Micros }
import ../report
import ../scenario { Scenario }
import ../size_limit { Draft }
import ../svg { bold }
import ./ladder { Ladder, is_shown }
import ./lane_view
import ./marks { outcome_symbol, page_margin, place, room_for, text }
import ./scale { line_height }
import ./scale_view

pub fn heading(edit draft: Draft, scenario: Scenario, runs: [Run], width: Int) -> Int {
  var y = page_margin + line_height
  draft.add_markup("<g font-size='16'>{bold(text(page_margin, y, report.title))}</g>\n")
  y += 3
  for row in marks.wrap(report.describe(scenario, runs), width - 2 * page_margin) {
    y += line_height
    draft.add_markup("<g class='settings'>{text(page_margin, y, row)}</g>\n")
  }

  y
}

// Each entry has a sample that's centered on the origin, the sample's width, and its meaning.
fn key_entries() -> List<(Html, Int, Text)> {
  [
    (sample_arrow(:envelope, false), 24, "envelope"),
    (sample_arrow(:envelope, true), 24, "repeat, with its [caption]"),
    (sample_arrow(:receipt, false), 24, "receipt"),
    (marks.cross, 8, "lost"),
    (marks.hourglass, 8, "piece times out"),
    (outcome_symbol(:delivered), 8, "delivered"),
    (outcome_symbol(:held), 8, "waits"),
    (outcome_symbol(:discarded), 8, "thrown away"),
    (outcome_symbol(:duplicate), 8, "duplicate"),
    (scale_view.zigzag(14), 12, "time skipped"),
  ]
}

fn sample_arrow(kind: Kind, is_repeat: Bool) -> Html {
  across = if kind is :envelope { 24.0 } else { -24.0 }
  shaft = place("tail", -across / 2.0, 0.0, marks.shaft(kind, is_repeat, across, 0.0))
  "{shaft}{place("tip", across / 2.0, 0.0, marks.head(across, 0.0))}"
}

pub fn key(edit draft: Draft, top: Int, width: Int) -> Int {
  var x = page_margin, y = top + 14
  for (sample, sample_width, meaning) in key_entries() {
    entry_width = sample_width + 4 + room_for(meaning)
    if x + entry_width > width - page_margin { (x, y) = (page_margin, y + 16) }
    words = text(sample_width / 2 + 4, 3, meaning)
    draft.add_markup(place("key", F64(x + sample_width / 2), F64(y), "{sample}{words}"))
    x += entry_width + 12
  }

  y + 10
}

// Those after the cut are left out, but keep their room.
pub fn all_captions(edit draft: Draft, ladder: Ladder, top: Int, width: Int, cut: Micros?) -> Int {
  var y = top
  for caption in ladder.captions {
    reference = lane_view.reference(caption)
    indent = room_for(reference) + 6
    rows = caption_rows(caption, width - 2 * page_margin - indent)
    if is_shown(caption.at, cut) {
      var lines = bold(text(0, line_height, reference))
      for at, row in rows { lines.add(text(indent, (at + 1) * line_height, row)) }
      draft.add_markup(place("caption", F64(page_margin), F64(y), lines))
    }

    y += rows.size * line_height + 3
  }

  y
}

fn caption_rows(caption: Caption, width: Int) -> List<Text> {
  knew = "{caption_words.knew_label} {caption_words.knew(caption)}"
  hidden = "{caption_words.hidden_label} {caption_words.hidden(caption)}"
  marks.wrap("{caption_words.heading(caption)}. {knew}", width) + marks.wrap(hidden, width)
}

const column_gap = 14

// The right edge of each of the comparison's columns.
pub fn column_edges(runs: [Run]) -> List<Int> {
  rows = report.comparison_rows(runs)
  var edges = List<Int>(), x = page_margin - column_gap
  for column in 0..rows[0].size {
    x += column_gap + (rows.map(row => room_for(row[column])).max() else panic("there are rows"))
    edges.push(x)
  }

  edges
}

// A cut leaves it out, but keeps its room.
pub fn comparison(edit draft: Draft, runs: [Run], top: Int, cut: Micros?) -> Int {
  edges = column_edges(runs)
  var y = top + 4
  for index, row in report.comparison_rows(runs) {
    y += line_height
    if cut is not none { continue }
    var cells = text(page_margin, y, row[0])
    for column in 1..row.size { cells.add(text(edges[column], y, row[column], :end)) }
    draft.add_markup("<g class='row'>{if index == 0 { bold(cells) } else { cells }}</g>\n")
  }

  y
}
