import ./events { Resend }
import ./helpers { Sample, scripted }
import ./protocol { Strategy }
import ./simulation

fn captions_of(script: Str, strategy: Strategy, timeout_ms: Int = 300) -> List<Caption> {
  scenario = scripted(script, timeout_ms)
  captions.for_run(simulation.simulate_strategy(scenario, strategy), scenario)
}

test "going back explains the overdue piece, and then those behind it" {
  words = captions_of("1", :resend_all)
    .map(each => (each.at, heading(each), knew(each), "{hidden(each)}"))
  expect words[..2] == [
    (
      300_000,
      "Piece 1 goes again at 300 ms",
      "No receipt for piece 1 came within 300 ms, so it starts again from there. Nothing was confirmed yet.",
      "The last copy is lost, so this repeat is needed.",
    ),
    (
      325_000,
      "Piece 2 goes again at 325 ms",
      "Piece 1 timed out, so every unconfirmed piece after it goes again too. Nothing was confirmed yet.",
      "The last copy arrived out of order, and the receiver threw it away.",
    ),
  ]
}

// Piece 4 arrives at 300 ms, but its receipt isn't back when piece 2 goes again at 325 ms.
test "a caption doesn't count a receipt that is still on the link" {
  expect knew(captions_of("2", :resend_missing)[0]).ends_with("Pieces 1 and 3 were confirmed.")
}

test "to the sender, a lost envelope and a lost receipt look the same" {
  lost_envelope = captions_of("2", :one_at_a_time)[0]
  lost_receipt = captions_of("r2", :one_at_a_time)[0]
  expect knew(lost_envelope) == "No receipt for piece 2 came within 300 ms. Piece 1 was confirmed."
  expect knew(lost_receipt) == knew(lost_envelope)
  expect hidden(lost_receipt) == "The piece did arrive. It's the receipt that is lost."
}

// Piece 1 arrives at 100 ms and its receipt at 200 ms, and it goes again at 80 ms and 160 ms.
test "a hasty repeat says what was still on its way" {
  hasty = captions_of("", :one_at_a_time, timeout_ms: 80)
  expect hidden(hasty[0]) == "An earlier copy was still on its way."
  expect hidden(hasty[1]) == "The piece did arrive, and a receipt for it was still on its way."
}

// Reads the hidden half of a caption as a student would.
fn meaning(hidden: Str) -> Truth {
  if hidden.starts_with("The piece did arrive") {
    if hidden.ends_with("the receipt that is lost.") { return :receipt_lost }
    if hidden.ends_with("its receipt is about to be lost.") { return :receipt_lost }
    if hidden.ends_with("a receipt for it was still on its way.") { return :receipt_on_way }
  }

  if hidden.starts_with("The last copy is lost") { return :envelope_lost }
  if hidden.starts_with("The last copy is about to be lost") { return :envelope_lost }
  if hidden.ends_with("the receiver threw it away.") { return :envelope_discarded }
  if hidden.ends_with("copy was still on its way.") { return :envelope_on_way }
  panic("these words say nothing that's known: {hidden}")
}

// Reads a sentence such as "Pieces 1–2 and 4 were confirmed."
fn pieces_named(sentence: Str) -> List<Int> {
  var numbers = List<Int>()
  for word in sentence.words() {
    (start, end) = word.trim_suffix(",").cut_text("–")
    first = start.to_int() else continue
    last = (end else start).to_int() else panic("a range ends with a number")
    for number in first..=last { numbers.push(number) }
  }

  numbers
}

test "a caption's words say just what its facts do" (sample: Sample, strategy: Strategy) {
  run = simulation.simulate_strategy(sample.scenario(), strategy)
  explained = captions.for_run(run, sample.scenario())
  for index, event in run.events.filter(event => event.action is :resent(_)) {
    :resent(Resend { number, overdue, truth }) = event.action else panic("these are resends")
    caption = explained[index]
    expect heading(caption) == "Piece {number} goes again at {wording.time(event.at)}"
    expect meaning(hidden(caption)) == truth

    sentences = knew(caption)
    (why, some(known)) = sentences.cut_text(". ") else panic("there are two sentences")
    silence = "No receipt for piece {number} came within {wording.time(sample.timeout)}"
    expect why == match strategy {
      :one_at_a_time => silence
      :resend_missing => "{silence}, so it repeats just that one"
      :resend_all if overdue == number => "{silence}, so it starts again from there"
      :resend_all => "Piece {overdue} timed out, so every unconfirmed piece after it goes again too"
    }

    facts = caption.knowledge.confirmed
    confirmed = List.filled_by(facts.through, at => at + 1) + facts.beyond()
    expect pieces_named(known) == confirmed
    expect (known == "Nothing was confirmed yet.") == confirmed.is_empty()
    expect known.ends_with(" were confirmed.") == (confirmed.size > 1)
  }
}
