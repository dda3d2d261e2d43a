// Documents that are easy to write and read in a test.

import ./braille { Cell, Change, Display, Document, Dots, Span, Word }

// A cell's dots 1 to 6 are its character's index here, which leaves dots 7 and 8 for the marks.
const alphabet = "_abcdefghijklmnopqrstuvwxyz0123456789,!%"

pub fn spelled(text: Str) -> List<Dots> {
  text.bytes.map(char => u8(alphabet.find(char) else panic("it's in the alphabet")))
}

// Has a cell for each letter, except that "the" is contracted to "!", and a capital letter is
// written as "," and the small letter. A "%" is written first in its word. A "/" is a newline,
// which is a space with a break after it.
pub fn translated(text: Str) -> Document { Document.new(words_of(text, 0), text.size) }

pub fn uncontracted(text: Str) -> Document {
  Document.new(words_of(text, 0, contracts: false), text.size)
}

fn words_of(text: Str, offset: Size, contracts: Bool = true) -> List<Word> {
  var words = List<Word>(), cells = List<Cell>(), at = 0
  while at < text.size {
    is_contracted = contracts and text[at..].starts_with("the")
    size = if is_contracted { 3 } else { 1 }
    source = Span { start: offset + at, end: offset + at + size }
    if text[at] is ' ' | '/' {
      spaces: List<Cell> = [Cell { dots: 0, source }]
      words.push(Word { cells: replace(edit cells, []), spaces, ends_line: text[at] == '/' })
    } else if text[at] == '%' {
      cells.insert(0, Cell { dots: spelled("%")[0], source })
    } else {
      capital_sign = if text[at] is 'A'..='Z' { "," } else { "" }
      letter = if is_contracted { "!" } else { text[at..at + 1].lower_ascii() }
      for dots in spelled(capital_sign + letter) { cells.push(Cell { dots, source }) }
    }

    at += size
  }

  words + [Word { cells }]
}

// A list whose items each begin with a bullet, written as "0", and a space. Neither stands for any
// text.
pub fn bulleted(items: [Text]) -> Document {
  var words = List<Word>(), at = 0
  for item in items {
    source = Span { start: at, end: at }
    bullet = Cell { dots: spelled("0")[0], source }
    words.push(Word { cells: [bullet], spaces: [Cell { dots: 0, source }] })
    words.extend(words_of(item, at))
    at += item.size
  }

  Document.new(words, at)
}

// Has a cell for each character. A "/" is a newline, and a "|" is a line's end that stands for no
// text. Nor do the cells in square brackets. Those in round brackets repeat the first place where
// the text has the same characters.
pub fn drawn(picture: Str) -> Document {
  var text = "", shapes = List<(u8, Span)>(), group = "", opener: u8? = none
  for char in picture.bytes {
    here = Span { start: text.size, end: text.size }
    if char is '[' | '(' {
      opener = char
    } else if char == ')' {
      start = text.find_bytes(group) else panic("it repeats earlier text")
      for index, letter in replace(edit group, "").bytes {
        shapes.push((letter, Span { start: start + index, end: start + index + 1 }))
      }

      opener = none
    } else if char == ']' {
      opener = none
    } else if opener == '(' {
      group.push(char)
    } else if opener == '[' or char == '|' {
      shapes.push((char, here))
    } else {
      shapes.push((char, Span { ..here, end: here.end + 1 }))
      text.push(char)
    }
  }

  var words = List<Word>(), cells = List<Cell>()
  for (char, source) in shapes {
    if char is ' ' | '/' | '|' {
      spaces: List<Cell> = [Cell { dots: 0, source }]
      words.push(Word { cells: replace(edit cells, []), spaces, ends_line: char != ' ' })
    } else {
      cells.push(Cell { dots: spelled("{Char(char)}")[0], source })
    }
  }

  Document.new(words + [Word { cells }], text.size)
}

pub fn change(start: Size, end: Size, size: Size) -> Change {
  Change { span: Span { start, end }, size }
}

// The row as text, with "_" for a blank cell. A cell with dots 7 and 8 is in square brackets, and
// one with just dot 8 is in round ones.
pub fn shown(display: Display) -> Text {
  display.row()
    .map(dots => {
      char = Char(alphabet[dots & 0x3f])
      match dots >> 6 {
        0 => "{char}"
        2 => "({char})"
        3 => "[{char}]"
        else => "{char}?"
      }
    })
    .join("")
}

// The window's cells as text, even under a message. A space before a break is "/", or "|" if it has
// no text, and the cell for the end of the text is "$".
pub fn in_window(display: Display) -> Text {
  var text = ""
  for index, cell in display.window() {
    text.push_char(
      if cell.dots != 0 {
        Char(alphabet[cell.dots])
      } else if index < display.window().size - 1 or not display.ends_line() {
        ' '
      } else if display.line() == display.line_count() - 1 {
        '$'
      } else if cell.source.start == cell.source.end {
        '|'
      } else {
        '/'
      }
    )
  }

  text
}
