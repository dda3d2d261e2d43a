// A text whose dots repeat, with edits that list their changes. Each character has an id that the
// display never sees.

import braille { Cell, Change, Document, Span, Word }

pub type Few = Int where 0 <= it <= 6
type Gap = Int where 0 <= it <= 12

// A capital takes two cells, a tab two spaces, and markup none. A percent sign is written first in
// its word. An item is a letter that has a bullet before it, which stands for no text.
pub type Kind = letter | space | newline | capital | tab | markup | percent | item
pub type Kinds = List<Kind> where it.size <= 30
pub type Typed = List<Kind> where it.size <= 4

// Each edit begins this far after the one before, so they often touch, or else ends the text.
pub data Edit { gap: Gap?, removed: Few, typed: Typed }
pub type Edits = List<Edit> where it.size <= 4

pub data Sign { id: Int, kind: Kind }
pub data Editor { text: List<Sign> = [], signs_made: Int = 0 }

pub fn Editor.new(kinds: [Kind]) -> Editor {
  text = List.filled_by(kinds.size, id => Sign { id, kind: kinds[id] })
  Editor { text, signs_made: kinds.size }
}

// Makes the edits, and returns the changes to report.
pub fn Editor.apply(edit self, edits: [Edit]) -> List<Change> {
  var text = List<Sign>(), changes = List<Change>(), done = 0
  for Edit { gap, removed, typed } in edits {
    start = min(done + (gap else max(@text.size - removed - done, 0)), @text.size)
    end = min(start + removed, @text.size)
    text.extend(@text[done..start])
    text.extend(List.filled_by(typed.size, i => Sign { id: @signs_made + i, kind: typed[i] }))
    changes.push(Change { span: Span { start, end }, size: typed.size })
    @signs_made += typed.size
    done = end
  }

  @text = text + @text[done..]
  changes
}

pub fn Editor.document(self) -> Document {
  var words = List<Word>(), cells = List<Cell>()
  for start, sign in @text {
    cell = Cell { dots: 1, source: Span { start, end: start + 1 } }
    space = Cell { ..cell, dots: braille.blank }
    match sign.kind {
      :letter => cells.push(cell)
      :space => words.push(Word { cells: replace(edit cells, []), spaces: [space] })
      :newline =>
        words.push(Word { cells: replace(edit cells, []), spaces: [space], ends_line: true })
      :capital => cells.extend([Cell { ..cell, dots: 2 }, cell])
      :tab => words.push(Word { cells: replace(edit cells, []), spaces: [space, space] })
      :markup => {}
      :percent => cells.insert(0, Cell { ..cell, dots: 3 })
      :item => {
        bullet = Cell { dots: 4, source: Span { start, end: start } }
        words.extend([Word { cells: replace(edit cells, [cell]) }, Word { cells: [bullet] }])
      }
    }
  }

  Document.new(words + [Word { cells }], @text.size)
}

pub fn deletes(change: Change) -> Bool { change.span.start < change.span.end }
pub fn replaces(change: Change) -> Bool { deletes(change) and change.size > 0 }
