// The strip at the foot of a lane. It introduces the strategy, explains each resend, and sums up.
import markup
import unicode/wrapping
import ../caption_words
import ../captions { Caption }
import ../events { Run }
import ../protocol { Strategy }
import ../report
import ../svg { bold }
import ../wording
import ./pacing { Seconds }
import ./stage { Hue, Stage, ink, label, left_edge, right_edge }

const text_left = 490
const line_height = 21

// An SVG can't wrap its own text, so this goes by a generous average width for a character.
const line_characters = 125.0

// Only the first line of a paragraph has a label.
data Line { label: Text, text: Text, color: Literal }

data Card { at: Seconds, heading: Text, hue: Hue, lines: List<Line> }

// Returns the drawing, and how far down it reaches.
pub fn draw(stage: Stage, run: Run, top: Int) -> (Html, Int) {
  explained = captions.for_run(run, stage.scenario)
  cards = [opening_card(run.strategy)]
    + explained.map(caption => resend_card(stage, caption))
    + [closing_card(stage, run)]

  height =
    (cards.map(card => card.lines.size).max() else panic("there are cards")) * line_height + 12

  // The strip lights up for the pause on each of its own captions.
  quiet: Literal = "#f2f4f7"
  var glow = List<(Seconds, Literal)>()
  for caption in explained {
    glow.push((stage.pacing.reaches(caption.at), "#fff3cf"))
    glow.push((stage.pacing.leaves(caption.at), quiet))
  }

  drawing: Html = """
    <rect x='{left_edge}' y='{top}' width='{right_edge - left_edge}' height='{height}' rx='6' fill='{quiet}'>{stage.reel.switch("fill", quiet, glow)}</rect>
    {stage.reel.in_turn(cards.map(card => (card.at, card.draw(top))))}
    """

  (drawing, top + height)
}

fn opening_card(strategy: Strategy) -> Card {
  (sender, receiver) = habits(strategy)
  lines = paragraph("The sender", sender, ink) + paragraph("The receiver", receiver, ink)
  Card { at: 0.0, heading: "How it works", hue: :gray, lines }
}

table habits(strategy: Strategy) -> (Str, Str) {
  :one_at_a_time  => (
    "sends a piece and waits for its receipt. If the timer runs out first, it sends that piece again.",
    "answers each envelope with how far the text has got.",
  )
  :resend_all     => (
    "fills its window. If a timer runs out, it sends every unconfirmed piece again.",
    "throws away any piece that comes early, and answers each envelope with how far the text has got.",
  )
  :resend_missing => (
    "fills its window. If a timer runs out, it sends only that piece again.",
    "keeps early pieces in a buffer, and gives each piece its own receipt.",
  )
}

fn resend_card(stage: Stage, caption: Caption) -> Card {
  lines = paragraph(caption_words.knew_label, caption_words.knew(caption), ink)
    + paragraph(caption_words.hidden_label, caption_words.hidden(caption), Hue.gray.strong)
  Card {
    at: stage.pacing.reaches(caption.at),
    heading: caption_words.heading(caption),
    hue: :red,
    lines,
  }
}

fn closing_card(stage: Stage, run: Run) -> Card {
  total = report.tally(run)
  time = "The text was complete at {wording.time(total.delivered_at)}, and the sender knew it at {wording.time(total.confirmed_at)}."
  cost = "{total.envelopes.with_noun("envelope", "envelopes")} for {run.delivered.size.with_noun("piece", "pieces")}."
  lines = paragraph("Time:", time, ink) + paragraph("Cost:", cost, ink)
  Card { at: stage.pacing.reaches(total.confirmed_at), heading: "Done", hue: :green, lines }
}

fn paragraph(name: Str, text: Str, color: Literal) -> List<Line> {
  var lines = List<Line>()
  for row in wrapping.at_spaces(text, line_characters, part => F64(part.char_count())) {
    lines.push(Line { label: if lines.is_empty() { name } else { "" }, text: row, color })
  }

  lines
}

fn Card.draw(self, top: Int) -> Html {
  var parts: List<Html> = [bold(label(left_edge + 12, top + 22, 16, @hue.strong, @heading))]
  for row, line in @lines {
    y = top + 22 + row * line_height
    parts.push(bold(label(text_left - 6, y, 15, line.color, line.label, :end)))
    parts.push(label(text_left, y, 15, line.color, line.text))
  }

  "<g class='caption'>{parts}</g>"
}

test "a long paragraph wraps, with its label on the first line alone" {
  lines = paragraph("Label:", "word ".repeat(30), ink)
  expect lines.map(line => (line.label, line.text.count("word"))) == [("Label:", 25), ("", 5)]
}
