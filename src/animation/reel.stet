// Writes SVG's own animations, which need no script. Every one lasts for the whole reel and then
// repeats, so they can't drift apart. An element's plain attributes are its final state, so that a
// viewer that can't animate shows the result.
import markup
import ../svg { decimal }
import ./pacing { Seconds }

pub type Reel { pub length: Seconds, pub speed: F64 }

// Switches an attribute to each value in turn. The steps are in order of time.
pub fn Reel.switch(self, attribute: Literal, first: Literal, steps: [(Seconds, Literal)]) -> Html {
  var keys: List<(Seconds, Text)> = [(0.0, "{first}")]
  for (at, value) in steps { keys.push((at, "{value}")) }
  @animation("animate", attribute, "calcMode=\"discrete\"", keys)
}

// Moves a number evenly from each point to the next.
pub fn Reel.slide(self, attribute: Literal, points: [(Seconds, F64)]) -> Html {
  @animation("animate", attribute, "calcMode=\"linear\"", @path(points))
}

// Moves an element sideways.
pub fn Reel.travel(self, points: [(Seconds, F64)]) -> Html {
  @animation("animateTransform", "transform", "type=\"translate\"", @path(points))
}

// Shows something from one time until another, or to the end. Don't nest these, since a visible
// child shows through a hidden parent.
pub fn Reel.show(self, from: Seconds, until: Seconds?, content: Html) -> Html {
  var steps: List<(Seconds, Literal)> = [(from, "visible")]
  if until is some(end) { steps.push((end, "hidden")) }
  finally: Literal = if until is none { "visible" } else { "hidden" }
  "<g visibility='{finally}'>{@switch("visibility", "hidden", steps)}{content}</g>\n"
}

// Shows each item until the next one's time. Of those with the same time, only the last is drawn.
pub fn Reel.in_turn(self, items: [(Seconds, Html)]) -> Html {
  var shown = List<Html>()
  for index, (from, content) in items {
    until = items.get(index + 1).map(next => next.0)
    if until != from { shown.push(@show(from, until, content)) }
  }

  Html.join(shown)
}

// An even animation has to give values for both ends of the reel.
fn Reel.path(self, points: [(Seconds, F64)]) -> List<(Seconds, Text)> {
  require not points.is_empty()

  var keys: List<(Seconds, Text)> = [(0.0, decimal(points[0].1, 2))]
  for (at, value) in points { keys.push((at, decimal(value, 2))) }
  keys.push((@length, decimal(points[points.size - 1].1, 2)))
  keys
}

// Html doesn't allow data in `values`. Only numbers and literals reach it, and never the message.
fn Reel.animation(
  self,
  element: Literal,
  attribute: Literal,
  mode: Literal,
  keys: [(Seconds, Text)],
) -> Html {
  times = keys.map(key => decimal(key.0 / @length, 7)).join(";")
  values = keys.map(key => key.1).join(";")
  timing = "dur=\"{decimal(@length / @speed, 3)}s\" repeatCount=\"indefinite\""
  markup.any_html(
    "<{element} attributeName=\"{attribute}\" {mode} keyTimes=\"{times}\" values=\"{values}\" {timing}/>"
  )
}
