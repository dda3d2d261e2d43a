// A text in which every cell has dots of its own, so a test can tell which cells the reader has
// under their fingers without working out any windows.

import braille { Cell, Document, Dots, Span, Word }

// The limits keep the dots from running out.
type WordSize = Int where 0 <= it <= 9
pub type WordSizes = List<WordSize> where it.size <= 12

// There's one of these for each position in the text. The cell for the end of the text is blank.
pub data Sign { dots: Dots, is_space: Bool }
pub data Editor { text: List<Sign> = [], signs_made: Int = 0 }

// A space follows each word.
pub fn Editor.new(sizes: WordSizes) -> Editor {
  var editor = Editor {}
  editor.replace(0, 0, sizes.flat_map(size => List.filled(size, false) + [true]))
  editor
}

// In `typed`, true is a space and false is a letter.
pub fn Editor.replace(edit self, start: Int, end: Int, typed: [Bool]) {
  signs =
    List.filled_by(typed.size, i => Sign { dots: u8(@signs_made + i + 1), is_space: typed[i] })
  @signs_made += typed.size
  @text = @text[..start] + signs + @text[end..]
}

pub fn Editor.document(self) -> Document {
  var words = List<Word>(), cells = List<Cell>()
  for start, sign in @text {
    cell = Cell { dots: sign.dots, source: Span { start, end: start + 1 } }
    if sign.is_space {
      words.push(Word { cells: replace(edit cells, []), spaces: [cell] })
    } else {
      cells.push(cell)
    }
  }

  Document.new(words + [Word { cells }], @text.size)
}

// Whether replacing this part of the text leaves a space between it and the window's words.
pub fn Editor.is_apart(self, start: Int, end: Int, window: [Cell]) -> Bool {
  (first, last) = (window[0].source.start, window[window.size - 1].source.start)
  (end < first and @text[end..first].any(sign => sign.is_space))
    or (last < start and @text[last..start].any(sign => sign.is_space))
}
