// The helpers that tests share: documents that are easy to write, displays that show them, and ways
// to read a display back as text.

import ./braille { BadLink, Cell, Change, Display, Document, Dots, Options, Span, Word }

// A cell's dots 1 to 6 are its character's index here, which leaves dots 7 and 8 for the marks.
const alphabet = "_abcdefghijklmnopqrstuvwxyz0123456789,!%"

pub fn spelled(text: Str) -> List<Dots> {
  text.bytes.map(char => u8(alphabet.find(char) else panic("it's in the alphabet")))
}

// A cell for each character, linked to the text from `start` on.
pub fn cells_of(text: Str, start: Size) -> List<Cell> {
  dots = spelled(text)
  List.filled_by(dots.size, i => Cell {
    dots: dots[i],
    source: Span { start: start + i, end: start + i + 1 },
  })
}

// A cell, before it's put in a word.
data Sign { char: u8, source: Span }

// A space ends a word, and a "/" or a "|" is a space that ends its line too. A "%" is written first
// in its word.
fn words_of(signs: [Sign]) -> List<Word> {
  var words = List<Word>(), cells = List<Cell>()
  for Sign { char, source } in signs {
    if char is ' ' | '/' | '|' {
      spaces: List<Cell> = [Cell { dots: 0, source }]
      words.push(Word { cells: replace(edit cells, []), spaces, ends_line: char != ' ' })
    } else {
      cell = Cell { dots: spelled("{Char(char)}")[0], source }
      cells.insert(if char == '%' { 0 } else { cells.size }, cell)
    }
  }

  words + [Word { cells }]
}

// Has a cell for each letter, except that "the" is contracted to "!", and a capital letter is
// written as "," and the small letter. A "%" is written first in its word. A "/" is a newline,
// which is a space with a break after it.
pub fn translated(text: Str) -> Document { Document.new(words_of(signs_of(text, 0)), text.size) }

pub fn uncontracted(text: Str) -> Document {
  Document.new(words_of(signs_of(text, 0, contracts: false)), text.size)
}

fn signs_of(text: Str, offset: Size, contracts: Bool = true) -> List<Sign> {
  var signs = List<Sign>(), at = 0
  while at < text.size {
    is_contracted = contracts and text[at..].starts_with("the")
    size = if is_contracted { 3 } else { 1 }
    source = Span { start: offset + at, end: offset + at + size }
    if text[at] is 'A'..='Z' { signs.push(Sign { char: ',', source }) }
    signs.push(Sign { char: if is_contracted { '!' } else { text[at].lower_ascii() }, source })
    at += size
  }

  signs
}

// A list whose items each begin with a bullet, written as "0", and a space. Neither stands for any
// text.
pub fn bulleted(items: [Text]) -> Document {
  var words = List<Word>(), at = 0
  for item in items {
    source = Span { start: at, end: at }
    bullet = Cell { dots: spelled("0")[0], source }
    words.push(Word { cells: [bullet], spaces: [Cell { dots: 0, source }] })
    words.extend(words_of(signs_of(item, at)))
    at += item.size
  }

  Document.new(words, at)
}

// Has a cell for each character. A "/" is a newline, and a "|" is a line's end that stands for no
// text. Nor do the cells in square brackets. Those in round brackets repeat the first place where
// the text has the same characters. Angle brackets hold markup, which is text that has no cells.
pub fn drawn(picture: Str) -> Document {
  var text = "", signs = List<Sign>(), group = "", opener: u8? = none
  for char in picture.bytes {
    here = Span { start: text.size, end: text.size }
    if char is '[' | '(' | '<' {
      opener = char
    } else if char == ')' {
      start = text.find_bytes(group) else panic("it repeats earlier text")
      for index, letter in replace(edit group, "").bytes {
        source = Span { start: start + index, end: start + index + 1 }
        signs.push(Sign { char: letter, source })
      }

      opener = none
    } else if char is ']' | '>' {
      opener = none
    } else if opener == '(' {
      group.push(char)
    } else if opener == '<' {
      text.push(char)
    } else if opener == '[' or char == '|' {
      signs.push(Sign { char, source: here })
    } else {
      signs.push(Sign { char, source: Span { ..here, end: here.end + 1 } })
      text.push(char)
    }
  }

  Document.new(words_of(signs), text.size)
}

pub fn change(start: Size, end: Size, size: Size) -> Change {
  Change { span: Span { start, end }, size }
}

pub fn opened(text: Str, width: Size = 8, options: Options = Options {}) -> Display {
  Display.new(translated(text), width, options)
}

// A display of 8 cells that has been panned forward.
pub fn reading(text: Str, pans: Int = 1) -> Display {
  var display = opened(text)
  for _ in 0..pans { expect display.pan(:forward) }
  display
}

// A display that's following the caret.
pub fn typing(text: Str, caret: Size, width: Size = 8) -> Display {
  var display = opened(text, width)
  display.set_caret(caret)
  display
}

// Gives a new text, and tries it both with its list of changes and with none. The arguments are in
// the order of `set_document`'s.
pub fn revise(
  edit display: Display,
  text: Str,
  caret: Size?,
  changes: [Change],
  translate: fn(Str) -> Document fails BadLink = translated,
) {
  if each(true, false) {
    display.set_document(translate(text), caret, changes)
  } else {
    display.set_document(translate(text), caret)
  }
}

// The row as text, with "_" for a blank cell. A cell with dots 7 and 8 is in square brackets, and
// one with just dot 8 is in round ones.
pub fn shown(display: Display) -> Text {
  display.row()
    .map(dots => {
      char = Char(alphabet[dots & 0x3f])
      match dots >> 6 {
        0 => "{char}"
        2 => "({char})"
        3 => "[{char}]"
        else => "{char}?"
      }
    })
    .join("")
}

// The window's cells as text, even under a message. A space before a break is "/", or "|" if it has
// no text, and the cell for the end of the text is "$".
pub fn in_window(display: Display) -> Text {
  var text = ""
  for index, cell in display.window() {
    text.push_char(
      if cell.dots != 0 {
        Char(alphabet[cell.dots])
      } else if index < display.window().size - 1 or not display.ends_line() {
        ' '
      } else if display.line() == display.line_count() - 1 {
        '$'
      } else if cell.source.start == cell.source.end {
        '|'
      } else {
        '/'
      }
    )
  }

  text
}

// The window, and where it is. A bar is at each end of the line that the window has.
pub fn whereabouts(display: Display) -> Text {
  (left, right) =
    (if display.begins_line() { "|" } else { "" }, if display.ends_line() { "|" } else { "" })
  "{left}{in_window(display)}{right} in {display.line()} of {display.line_count()}"
}

// Describes each window from the top, and checks that panning back retraces them.
pub fn windows_of(take display: Display, describe: fn(Display) -> Text = in_window) -> List<Text> {
  display.pan_to(0)
  var seen: List<Text> = [describe(display)]
  while display.pan(:forward) { seen.push(describe(display)) }
  for index, window in reverse seen {
    expect describe(display) == window and display.pan(:back) == (index > 0)
  }

  seen
}
