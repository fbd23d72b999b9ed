// The chart under the lanes, where the strategies race along the link's true time.
import markup
import ../events { Run }
import ../protocol { Micros }
import ../report { Tally }
import ../svg { bold }
import ../wording
import ./pacing { Seconds }
import ./stage { Hue, Stage, faint, ink, label, left_edge, picture_width, right_edge }

const bars_left = 230
const bars_width = 780
const row_pitch = 24

// Returns the drawing and its height.
pub fn draw(stage: Stage, runs: [Run]) -> (Html, Int) {
  height = runs.size * row_pitch + 16
  var rows = List<Html>()
  for index, run in runs {
    rows.push("<g transform='translate(0 {13 + index * row_pitch})'>{row(stage, run)}</g>\n")
  }

  (
    "<rect x='20' width='{picture_width - 40}' height='{height}' rx='10' fill='white' stroke='{faint}'/>{rows}",
    height,
  )
}

fn width_of(stage: Stage, time: Micros) -> F64 {
  F64(bars_width) * F64(time) / F64(stage.pacing.last_time())
}

// The bar grows until the sender is done, and gets a red tick for each resend.
fn row(stage: Stage, run: Run) -> Html {
  done_at = report.tally(run).confirmed_at
  width = width_of(stage, done_at)
  growth = stage.reel.slide("width", stage.ramp(0, done_at, 0.0, width))
  hue = stage.reel.switch("fill", Hue.blue.pale, [(stage.pacing.reaches(done_at), Hue.green.pale)])
  finish = bold(label(bars_left + 8, 12, 14, Hue.green.strong, wording.time(done_at)))
  var parts: List<Html> = [
    label(left_edge, 12, 15, ink, run.strategy.title),
    "<rect x='{bars_left}' width='{width.round()}' height='14' fill='{Hue.green.pale}' stroke='{Hue.gray.strong}'>{growth}{hue}</rect>",
    stage.reel.show(
      stage.pacing.reaches(done_at),
      none,
      "<g transform='translate({width.round()} 0)'>{finish}</g>",
    ),
    counters(stage, run),
  ]

  for event in run.events {
    if event.action is not :resent(_) { continue }
    x = F64(bars_left) + width_of(stage, event.at).round() - 1.0
    tick: Html = "<rect x='{x}' width='2' height='14' fill='{Hue.red.strong}'/>"
    parts.push(stage.reel.show(stage.pacing.reaches(event.at), none, tick))
  }

  Html.join(parts)
}

fn counters(stage: Stage, run: Run) -> Html {
  var shown = List<(Seconds, Html)>(), total = Tally {}, previous = ""
  for event in run.events {
    total.add(event)
    text = counts(total)
    if text == previous { continue }
    shown.push((stage.pacing.reaches(event.at), label(right_edge, 12, 15, ink, text, :end)))
    previous = text
  }

  stage.reel.in_turn(shown)
}

fn counts(total: Tally) -> Text {
  envelopes = total.envelopes.with_noun("envelope", "envelopes")
  "{envelopes}, {total.repeats.with_noun("repeat", "repeats")}, {total.wasted} wasted"
}

expect counts(Tally { envelopes: 9, repeats: 1 }) == "9 envelopes, 1 repeat, 0 wasted"
