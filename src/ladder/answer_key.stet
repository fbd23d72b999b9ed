// The ladders as text, with a line for each happening.
import ../events { Run }
import ../losses { Kind }
import ../numbering { Numbering }
import ../protocol { Micros, Strategy }
import ../receiver { Outcome }
import ../report
import ../scenario { Scenario }
import ../size_limit { Draft, max_bytes }
import ../wording
import ./ladder { Deed, Ladder }

pub fn write(scenario: Scenario, runs: [Run], cut: Micros?, byte_limit: Size = max_bytes) -> Text {
  claim if succeeds { result.size <= byte_limit }

  var draft = Draft(byte_limit)
  draft.add(
    if cut is none {
      report.comparison(scenario, runs)
    } else {
      "{report.describe(scenario, runs)}\n"
    }
  )

  for run in runs {
    ladder = Ladder.of(run, scenario).cut_after(cut)
    draft.add(report.section_title(ladder.strategy))
    for happening in ladder.happenings {
      words = describe(happening.deed, ladder.strategy, scenario.limits.numbering)
      draft.add("  {wording.time(happening.at)}: {words}\n")
      if ladder.caption_of(happening) is some(caption) { draft.add(report.explanation(caption)) }
    }
  }

  draft.into_text()
}

fn describe(deed: Deed, strategy: Strategy, numbering: Numbering) -> Text {
  match deed {
    :left(trip) => {
      verb = if trip.parcel.is_repeat() { "leaves again" } else { "leaves" }
      "{name(trip.parcel.kind, trip.parcel.number, strategy, numbering)} {verb}"
    }
    :lost(parcel) => "{name(parcel.kind, parcel.number, strategy, numbering)} is lost"
    :envelope_arrived(number, outcome, delivered) =>
      "{name(:envelope, number, strategy, numbering)} arrives and {effect(outcome, delivered)}"
    :receipt_arrived(number, confirmed) => {
      news = if confirmed.is_empty() { "nothing new" } else { wording.piece_list(0, confirmed) }
      "{name(:receipt, number, strategy, numbering)} arrives and confirms {news}"
    }
    :timed_out(number) => "piece {number} times out"
  }
}

fn name(kind: Kind, number: Int, strategy: Strategy, numbering: Numbering) -> Text {
  words = match kind {
    :envelope => "envelope {number}"
    :receipt => "receipt \"{wording.receipt(strategy, number)}\""
  }

  if wording.stamp(numbering, number) is some(stamp) { "{words} ({stamp})" } else { words }
}

fn effect(outcome: Outcome, delivered: [Int]) -> Text {
  match outcome {
    :delivered => "delivers {wording.piece_list(0, delivered)}"
    :held => "waits"
    :discarded => "is thrown away"
    :duplicate => "is a duplicate"
  }
}
