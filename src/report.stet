// A lesson's heading and comparison, which every form of output has, and its transcript.
import unicode
import ./caption_words
import ./captions { Caption }
import ./events { Event, Run }
import ./protocol { Micros, Strategy }
import ./scenario { Scenario }
import ./size_limit { Draft, max_bytes }
import ./wording

pub const title = "Lost messages and retries"

pub data Tally {
  delivered_at: Micros = 0,  // when the latest piece joined the text
  confirmed_at: Micros = 0,  // when the sender last learned that a piece had arrived
  envelopes: Int = 0,
  repeats: Int = 0,
  wasted: Int = 0,  // envelopes that arrived, but were thrown away or were duplicates
}

pub fn Tally.add(edit self, event: Event) {
  match event.action {
    :sent(trip) => if trip.parcel.kind is :envelope { @envelopes += 1 }
    :resent(_) => @repeats += 1
    :arrived(_, outcome) => if outcome is :discarded | :duplicate { @wasted += 1 }
    :delivered(_) => @delivered_at = event.at
    :confirmed(_) => @confirmed_at = event.at
    :fell_due(_) | :window_moved(_) => {}
  }
}

pub fn tally(run: Run) -> Tally {
  var total = Tally {}
  for event in run.events { total.add(event) }
  total
}

pub fn describe(scenario: Scenario, runs: [Run]) -> Text {
  window = runs.map(run => scenario.limits.window_for(run.strategy)).max()
    else panic("a strategy is shown")

  var settings: List<Text> = [
    scenario.pieces.size.with_noun("piece", "pieces"),
    "delay {wording.time(scenario.delay)}",
    "timeout {wording.time(scenario.limits.timeout)}",
    "window {window}",
  ]

  if scenario.limits.numbering is :wrapping(bits) { settings.push("{bits}-bit numbers") }
  settings.push(scenario.losses.describe())
  settings.join(", ")
}

// The first row names the columns.
pub fn comparison_rows(runs: [Run]) -> List<List<Text>> {
  var rows: List<List<Text>> = [
    ["Strategy", "Delivered", "Confirmed", "Envelopes", "Repeats", "Wasted"],
  ]

  for run in runs {
    total = tally(run)
    rows.push([
      run.strategy.title,
      wording.time(total.delivered_at),
      wording.time(total.confirmed_at),
      "{total.envelopes}",
      "{total.repeats}",
      "{total.wasted}",
    ])
  }

  rows
}

pub fn comparison(scenario: Scenario, runs: [Run]) -> Text {
  rows = comparison_rows(runs)
  columns = unicode.format_table(rows, [:left, :right, :right, :right, :right, :right])
  "{describe(scenario, runs)}\n\n{columns}"
}

// The comparison, and then every caption.
pub fn transcript(scenario: Scenario, runs: [Run], byte_limit: Size = max_bytes) -> Text {
  claim if succeeds { result.size <= byte_limit }

  var draft = Draft(byte_limit)
  draft.add(comparison(scenario, runs))
  for run in runs {
    draft.add(section_title(run.strategy))
    explained = captions.for_run(run, scenario)
    if explained.is_empty() { draft.add("  Nothing is sent twice.\n") }
    for caption in explained {
      draft.add("  {caption_words.heading(caption)}\n")
      draft.add(explanation(caption))
    }
  }

  draft.into_text()
}

pub fn section_title(strategy: Strategy) -> Text {
  "\n{strategy.title} ({strategy.textbook_name})\n"
}

pub fn explanation(caption: Caption) -> Text {
  knew = "{caption_words.knew_label} {caption_words.knew(caption)}"
  "    {knew}\n    {caption_words.hidden_label} {caption_words.hidden(caption)}\n"
}
