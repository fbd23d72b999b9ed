// Puts the whole SVG together: a heading, and a lane for each strategy.
import markup
import unicode
import ../pacing
import ../report
import ../simulation { Run, Scenario }
import ./caption_view
import ./link_view
import ./receiver_view
import ./reel { Reel }
import ./sender_view
import ./stage { Hue, Stage, bold, faint, ink, label, left_edge, picture_width }

const title = "Lost messages and retries"
const heading_height = 78
const lane_spacing = 10

pub fn draw(scenario: Scenario, runs: [Run], speed: F64) -> Text {
  plan = pacing.plan(runs, scenario.delay)
  stage = Stage { scenario, reel: Reel { length: plan.length(), speed }, pacing: plan }

  var parts: List<Html> = [heading(stage)], height = heading_height
  for run in runs {
    (content, lane_height) = lane(stage, run)
    parts.push("<g class='lane' transform='translate(0 {height})'>{content}</g>\n")
    height += lane_height + lane_spacing
  }

  svg: Html = """
    <svg xmlns='http://www.w3.org/2000/svg' viewBox='0 0 {picture_width} {height}' font-family='Helvetica, Arial, sans-serif'>
    <title>{title}</title>
    <desc>{report.comparison(scenario, runs)}</desc>
    <rect width='{picture_width}' height='{height}' fill='#f2f4f7'/>
    {parts}</svg>

    """

  svg.xml()
}

fn heading(stage: Stage) -> Html {
  settings = unicode.truncate(report.describe(stage.scenario), 110)
  Html.join([
    bold(label(left_edge, 38, 26, ink, title)),
    label(left_edge, 63, 16, Hue.gray.strong, settings),
  ])
}

// Returns the lane and its height.
fn lane(stage: Stage, run: Run) -> (Html, Int) {
  (far_end, far_bottom) = receiver_view.draw(stage, run)
  (strip, bottom) = caption_view.draw(stage, run, max(sender_view.bottom(stage), far_bottom) + 8)
  height = bottom + 10
  content: Html = """
    <rect x='20' width='{picture_width - 40}' height='{height}' rx='10' fill='white' stroke='{faint}'/>
    <text x='{left_edge}' y='28' font-size='19' fill='{ink}'><tspan font-weight='bold'>{run.strategy.title}</tspan><tspan dx='10' font-size='15' fill='{Hue.gray.strong}'>{run.strategy.textbook_name}</tspan></text>
    {sender_view.draw(stage, run)}
    {far_end}
    {link_view.draw(stage, run)}
    {strip}
    """

  (content, height)
}
