// The limit on what's written. Every form of output, picture or text, is made in a Draft.
import markup

// Each form is made whole in memory before any of it is written, so that a refusal writes nothing.
// This limit and the one on repeats keep that within 1.5 GB.
pub const max_bytes = 250_000_000

pub data TooLarge {}

// Text that gives up as soon as it would be too long, before it fills the memory.
pub type Draft { pub readonly text: Text, pub readonly byte_limit: Size }
  claim @text.size <= @byte_limit

pub fn Draft.new(byte_limit: Size) -> Draft { Draft { text: "", byte_limit } }

// Gives up if this many more bytes wouldn't fit.
pub fn Draft.check_room(self, bytes: Int) {
  if bytes > @byte_limit - @text.size { fail TooLarge {} }
}

pub fn Draft.add(edit self, part: Str) {
  // It only refuses what wouldn't fit, and never cuts anything short.
  claim succeeds == (old @text.size + part.size <= @byte_limit)
  claim if succeeds { @text == old @text + part }

  @check_room(part.size)
  @text.add(part)
}

// This is for markup in the program's own words. Pass any that shows the message through `xml`, and
// then to `add`.
pub fn Draft.add_markup(edit self, part: Html) { @add(part.text()) }

// Puts all that's there inside an <svg> element. That comes last, since its opening tag gives the
// size of the picture.
pub fn Draft.enclose_in_svg(edit self, opening: Html) {
  @check_room(opening.text().size)
  @text.insert(0, opening.text())
  @add("</svg>\n")
}

pub fn Draft.into_text(take self) -> Text { @text }
