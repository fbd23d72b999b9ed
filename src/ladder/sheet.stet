// Collects a picture's parts, and gives up as soon as there are too many, before they fill the
// memory.
import markup
import ../size_limit { TooLarge }

pub type Sheet { pub readonly content: Html, byte_limit: Int }

pub const page_margin = 18

pub fn Sheet.new(byte_limit: Int) -> Sheet { Sheet { content: "", byte_limit } }

pub fn Sheet.add(edit self, part: Html) {
  @content.add(part)
  if @content.text().size > @byte_limit { fail TooLarge {} }
}
