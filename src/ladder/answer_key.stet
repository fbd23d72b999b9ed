// The ladders as text, with a line for each happening.
import ../losses { Parcel }
import ../protocol { Micros, Strategy }
import ../receiver { Outcome }
import ../report
import ../simulation { Run, Scenario }
import ../wording
import ./ladder { Deed, Ladder }

pub fn write(scenario: Scenario, runs: [Run], cut: Micros?) -> Text {
  var text = if cut is none {
    report.comparison(scenario, runs)
  } else {
    "{report.describe(scenario)}\n"
  }

  for run in runs {
    ladder = Ladder.of(run, scenario).cut_after(cut)
    text.add(report.section_title(ladder.strategy))
    var repeats = 0
    for happening in ladder.happenings {
      text.add("  {wording.time(happening.at)}: {describe(happening.deed, ladder.strategy)}\n")
      if happening.deed.is_repeat() {
        text.add(report.explanation(ladder.captions[repeats]))
        repeats += 1
      }
    }
  }

  text
}

fn describe(deed: Deed, strategy: Strategy) -> Text {
  match deed {
    :left(trip) if deed.is_repeat() => "{name(trip.parcel, strategy)} leaves again"
    :left(trip) => "{name(trip.parcel, strategy)} leaves"
    :lost(parcel) => "{name(parcel, strategy)} is lost"
    :envelope_arrived(number, outcome, delivered) =>
      "envelope {number} arrives and {effect(outcome, delivered)}"
    :receipt_arrived(number, confirmed) => {
      news = if confirmed.is_empty() { "nothing new" } else { wording.piece_list(0, confirmed) }
      "{receipt_name(number, strategy)} arrives and confirms {news}"
    }
    :timed_out(number) => "piece {number} times out"
  }
}

fn name(parcel: Parcel, strategy: Strategy) -> Text {
  match parcel.kind {
    :envelope => "envelope {parcel.number}"
    :receipt => receipt_name(parcel.number, strategy)
  }
}

fn receipt_name(number: Int, strategy: Strategy) -> Text {
  "receipt \"{wording.receipt(strategy, number)}\""
}

fn effect(outcome: Outcome, delivered: [Int]) -> Text {
  match outcome {
    :delivered => "delivers {wording.piece_list(0, delivered)}"
    :held => "waits"
    :discarded => "is thrown away"
    :duplicate => "is a duplicate"
  }
}
