// Puts the ladders' SVG together: a heading, a key, the scale, a lane for each strategy, the
// captions and the comparison.
import markup
import ../events { Run }
import ../protocol { Micros }
import ../report
import ../scenario { Scenario }
import ../size_limit { Draft, max_bytes }
import ./ladder { Ladder }
import ./lane_view { Lane, Margins }
import ./marks { font_size, page_margin }
import ./notes_view
import ./scale
import ./scale_view

const gutter = 14
const least_span = 88

// Three lanes make 840, which is the width of A4 paper at four units to a millimeter.
fn usual_width(lane_count: Int) -> Int { 300 + 180 * lane_count }

// On a screen, a unit is at least a pixel, and more if the window has room. On paper, it's all
// fitted to one page. `:root` leaves a page alone if the picture is pasted into it.
const fitting: Html = `<style>svg:root{min-width:100%;min-height:100%}@media print{svg:root{width:100%;height:100%}}</style>`

// It's laid out for the whole ladders, so a cut moves nothing.
pub fn draw(scenario: Scenario, runs: [Run], cut: Micros?, byte_limit: Size = max_bytes) -> Text {
  claim if succeeds { result.size <= byte_limit }

  ladders = runs.map(run => Ladder.of(run, scenario))
  time_scale = scale.plan(ladders, scenario.delay)
  margins = ladders.map(ladder => Margins.of(ladder, time_scale))

  // The arrows share what room is left, and the page only grows if that's too little.
  axis = scale_view.axis_x(time_scale)
  taken = axis + margins.sum(each => gutter + each.width()) + page_margin
  table_width = (notes_view.column_edges(runs).last() else panic("there are columns")) + page_margin
  width = max(max(usual_width(runs.size), table_width), taken + runs.size * least_span)
  span = (width - taken) / runs.size

  var draft = Draft(byte_limit)
  key_top = notes_view.heading(edit draft, scenario, runs, width)
  top = notes_view.key(edit draft, key_top, width) + lane_view.title_height
  var lanes = List<Lane>()
  for each in margins {
    left = (lanes.last()?.right() else axis) + gutter
    lanes.push(Lane { margins: each, left, top, span })
  }

  scale_view.draw(edit draft, time_scale, axis, top, lanes)
  for index, lane in lanes { lane.draw(edit draft, ladders[index], time_scale, cut) }

  var bottom = top + time_scale.height() + 10
  for ladder in ladders {
    bottom = notes_view.all_captions(edit draft, ladder, bottom, width, cut)
  }

  height = notes_view.comparison(edit draft, runs, bottom, cut) + page_margin

  draft.enclose_in_svg("""
    <svg xmlns='http://www.w3.org/2000/svg' width='{width}' height='{height}' viewBox='0 0 {width} {height}' font-family='Helvetica, Arial, sans-serif' font-size='{font_size}'>
    <title>{report.title}</title>
    {fitting}
    <rect width='{width}' height='{height}' fill='white'/>

    """)

  draft.into_text()
}
