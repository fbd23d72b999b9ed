// The limit on what's written, whether it's a picture or text.

// This is far more than a browser can play, and making it takes about a gigabyte of memory.
pub const max_bytes = 250_000_000

pub data TooLarge {}

// Text that gives up as soon as it's too long, before it fills the memory.
pub type Draft { pub readonly text: Text, pub readonly byte_limit: Size }
  claim @text.size <= @byte_limit

pub fn Draft.new(byte_limit: Size) -> Draft { Draft { text: "", byte_limit } }

pub fn Draft.add(edit self, part: Str) {
  // It only refuses what wouldn't fit, and never cuts anything short.
  claim succeeds == (old @text.size + part.size <= @byte_limit)
  claim if succeeds { @text == old @text + part }

  if @text.size + part.size > @byte_limit { fail TooLarge {} }
  @text.add(part)
}

pub fn Draft.into_text(take self) -> Text { @text }
