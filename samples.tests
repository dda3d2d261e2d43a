// Documents that are easy to write and read in a test. A cell's dots are just a letter's ASCII
// code.

import ./braille { Cell, Display, Document, Span, Word }

// Has a cell for each letter, except that "the" is contracted to "!", and a capital letter is
// written as "," and the small letter.
pub fn translated(text: Str) -> Document {
  var words = List<Word>(), cells = List<Cell>(), at = 0
  while at < text.size {
    is_contracted = text[at..].starts_with("the")
    source = Span { start: at, end: at + if is_contracted { 3 } else { 1 } }
    if text[at] == ' ' {
      words.push(Word { cells: replace(edit cells, []), spaces: [Cell { dots: 0, source }] })
    } else {
      if text[at] is 'A'..='Z' { cells.push(Cell { dots: ',', source }) }
      cells.push(Cell { dots: if is_contracted { '!' } else { text[at].lower_ascii() }, source })
    }

    at = source.end
  }

  words.push(Word { cells })
  Document.new(words, text.size)
}

// The row as text, with "_" for a blank cell.
pub fn shown(display: Display) -> Text {
  display.row().map(dots => if dots == 0 { u8('_') } else { dots }).utf8_lossy()
}
