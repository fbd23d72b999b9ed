// Breaks the delivered text into lines, all at once, so that no word changes line as pieces arrive.
import unicode
import ./stage { visible }

// The part of one piece that's on one line.
pub data Fragment { number: Int, text: Text }

data Glyph { number: Int, text: Text, width: Int }

pub fn lines(pieces: [Text], columns: Int) -> List<List<Fragment>> {
  var finished = List<List<Fragment>>(), line = List<Glyph>(), used = 0
  for at, piece in pieces {
    for grapheme in unicode.graphemes(piece) {
      text = visible(grapheme)
      width = unicode.display_width(text)
      while used > 0 and used + width > columns {
        last_space = line.find_last_where(glyph => glyph.text == " ")
        word = line.split_off(if last_space is some(space) { space + 1 } else { line.size })
        finished.push(fragments(replace(edit line, word)))
        used = line.sum(glyph => glyph.width)
      }

      line.push(Glyph { number: at + 1, text, width })
      used += width
      if grapheme.ends_with("\n") {
        finished.push(fragments(replace(edit line, [])))
        used = 0
      }
    }
  }

  if not line.is_empty() { finished.push(fragments(line)) }
  finished
}

fn fragments(line: [Glyph]) -> List<Fragment> {
  line.chunks_by(glyph => glyph.number).map(glyphs => {
    Fragment { number: glyphs[0].number, text: glyphs.map(glyph => glyph.text).join("") }
  })
}
