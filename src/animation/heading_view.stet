// The top of the picture: the settings, the clock, and a note whenever the pace isn't normal.
import markup
import unicode
import ../events { Run }
import ../report
import ../svg { bold }
import ../wording
import ./pacing { Seconds, Stretch }
import ./stage { Hue, Stage, ink, label, left_edge, right_edge }

pub const height = 78

pub fn draw(stage: Stage, runs: [Run]) -> Html {
  settings = unicode.truncate(report.describe(stage.scenario, runs), 110)
  var parts: List<Html> = [
    bold(label(left_edge, 38, 26, ink, report.title)),
    label(left_edge, 63, 16, Hue.gray.strong, settings),
    bold(clock(stage, runs)),
  ]

  // The first and last stretches only hold the opening and the result.
  stretches = stage.pacing.stretches
  for stretch in stretches[1..stretches.size - 1] {
    note = pace_note(stretch) else continue
    sign = bold(label(right_edge, 63, 16, Hue.amber.strong, note, :end))
    parts.push(stage.reel.show(stretch.start, stretch.end, sign))
  }

  Html.join(parts)
}

// Shows the time of the latest event in any lane, or of the latest change of pace.
fn clock(stage: Stage, runs: [Run]) -> Html {
  var times = runs.flat_map(run => run.events.map(event => event.at))
  times.append(stage.pacing.stretches.map(stretch => stretch.to))
  times.sort()
  times.dedup()
  stage.reel.in_turn(times.map(time => {
    (stage.pacing.reaches(time), label(right_edge, 38, 26, ink, wording.time(time), :end))
  }))
}

fn pace_note(stretch: Stretch) -> Text? {
  match stretch.pace {
    :normal => none
    :hurried => "Double speed: only one is left"
    :shortened => "Nothing in flight: skipping {wording.time(stretch.to - stretch.from)}"
    :paused => "Paused for a resend"
  }
}

expect pace_note(Stretch { pace: :shortened, from: 50_000, to: 300_000, start: 2.0, end: 3.0 })
  == "Nothing in flight: skipping 250 ms"
