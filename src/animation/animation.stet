// Puts the whole SVG together: a heading, a lane for each strategy, the race and a legend.
import markup
import ../events { Run }
import ../report
import ../scenario { Scenario }
import ../size_limit { Draft, max_bytes }
import ./caption_view
import ./heading_view
import ./link_view
import ./pacing
import ./race_view
import ./receiver_view
import ./reel { Reel }
import ./sender_view
import ./shapes
import ./stage { Hue, Stage, faint, ink, label, left_edge, picture_width }
import ./weight

const lane_spacing = 10
const legend_height = 28

pub fn draw(scenario: Scenario, runs: [Run], speed: F64, byte_limit: Size = max_bytes) -> Text {
  claim if succeeds { result.size <= byte_limit }

  // A lane is drawn whole before it's added, so one that could fill the memory is never begun.
  var draft = Draft(byte_limit)
  plan = pacing.plan(runs, scenario.delay)
  draft.check_room(weight.least_bytes(runs, plan, scenario, byte_limit))

  stage = Stage { scenario, reel: Reel { length: plan.length(), speed }, pacing: plan }
  draft.add_markup(heading_view.draw(stage, runs))
  var height = heading_view.height
  for run in runs {
    (content, lane_height) = lane(stage, run, height)
    draft.add(content)
    height += lane_height + lane_spacing
  }

  (race, race_height) = race_view.draw(stage, runs)
  draft.add_markup("<g transform='translate(0 {height})'>{race}</g>\n")
  height += race_height + lane_spacing
  draft.add_markup(legend(height))
  height += legend_height

  draft.enclose_in_svg("""
    <svg xmlns='http://www.w3.org/2000/svg' viewBox='0 0 {picture_width} {height}' font-family='Helvetica, Arial, sans-serif'>
    <title>{report.title}</title>
    <desc>{report.comparison(scenario, runs)}</desc>
    <rect width='{picture_width}' height='{height}' fill='#f2f4f7'/>

    """)

  draft.into_text()
}

// Returns the lane and its height.
fn lane(stage: Stage, run: Run, top: Int) -> (Text, Int) {
  (far_end, far_bottom) = receiver_view.draw(stage, run)
  (middle, middle_bottom) = link_view.draw(stage, run)
  lowest = max(sender_view.bottom(stage), max(middle_bottom, far_bottom))
  (strip, bottom) = caption_view.draw(stage, run, lowest + 8)
  height = bottom + 10
  content: Html = """
    <g class='lane' transform='translate(0 {top})'><rect x='20' width='{picture_width - 40}' height='{height}' rx='10' fill='white' stroke='{faint}'/>
    <text x='{left_edge}' y='28' font-size='19' fill='{ink}'><tspan font-weight='bold'>{run.strategy.title}</tspan><tspan dx='10' font-size='15' fill='{Hue.gray.strong}'>{run.strategy.textbook_name}</tspan></text>
    {sender_view.draw(stage, run)}
    {far_end}
    {middle}
    {strip}</g>

    """

  // Only a lane shows any of the message, which may have characters that XML forbids.
  (content.xml(), height)
}

const legend_keys: List<(Hue, Str)> = [
  (:gray, "not yet"),
  (:blue, "sent, with its timer draining"),
  (:red, "overdue, or a repeat"),
  (:amber, "waiting in the buffer"),
  (:green, "confirmed or delivered"),
  (:violet, "the sender's window"),
]

fn legend(top: Int) -> Html {
  var parts = List<Html>(), x = left_edge
  for (hue, meaning) in legend_keys {
    parts.push(
      "<rect x='{x}' y='{top}' width='22' height='16' rx='3' fill='{hue.pale}' stroke='{hue.strong}'/>"
    )
    parts.push(label(x + 29, top + 13, 14, ink, meaning))
    x += 64 + 7 * meaning.size
  }

  parts.push("<g transform='translate({x + 8} {top + 8})'>{shapes.cross(6)}</g>")
  parts.push(label(x + 24, top + 13, 14, ink, "lost or thrown away"))
  Html.join(parts)
}
