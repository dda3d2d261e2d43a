// What the comparison in tests/model.tests draws: words, ways to change them, and events.

import braille { Cell, Change, Direction, Side, Span, Word }

pub type Few = Int where 0 <= it <= 2
pub type Letters = Int where 0 <= it <= 7
pub type TextCells = Int where 1 <= it <= 6
pub type Position = Int where 0 <= it <= 30

// Some of each of these are out of range, and have to be refused.
pub type Button = Int where 0 <= it <= 7
pub type Line = Int where 0 <= it <= 7
pub type Width = Int where 0 <= it <= 7

// Sources are drawn freely, so they can be empty, overlap, leave gaps and come in any order.
pub data DrawnCell { start: Position, size: Few }
pub data DrawnWord { cells: List<DrawnCell>, spaces: Few, ends_line: Bool }

pub const text_size = 32

pub type Event =
  | pan(Direction)
  | pan_line(Direction)
  | pan_paragraph(Direction)
  | pan_to(Position)
  | pan_to_line(Line)
  | caret(Position?)
  | select(Position, Position)
  | follow
  | press(Button)
  | message(List<Letters>, Few?)
  | dismiss
  | wait_a_second
  | layout(Width, Few, Side)
  | status(Few)
  | refresh
  | revise(Rewordings, Position?)
  | revise_as_listed(Listed, Rewordings, Position?)

// Each takes out a few words, or a few of one word's cells, and puts others in their place, or else
// makes or removes the break after a word. With two of them in one version, the text can change on
// both sides of the window.
pub type Rewording =
  | words(Position, Few, List<DrawnWord>)
  | cells(Position, Letters, Few, DrawnWord)
  | toggle_break(Position)

pub type Rewordings = List<Rewording> where it.size <= 2

// Two changes to the text. The second gives back what the first took, so the text keeps its size.
pub data Listed { start: Position, removed: Letters, gap: Letters, typed: Letters }

pub fn Listed.changes(self) -> List<Change> {
  second = @start + @removed + @gap
  if second + @typed > text_size { return [] }
  [
    Change { span: Span { start: @start, end: @start + @removed }, size: @typed },
    Change { span: Span { start: second, end: second + @typed }, size: @removed },
  ]
}

// Each cell gets other dots than its neighbors, so that a row shows which cells it has.
pub fn made_words(drawn: [DrawnWord]) -> List<Word> {
  var words = List<Word>(), count = 0
  for word in drawn {
    var cells = List<Cell>()
    for DrawnCell { start, size } in word.cells {
      cells.push(Cell { dots: u8(count % 63 + 1), source: Span { start, end: start + size } })
      count += 1
    }

    space = Cell { dots: 0, source: Span { start: count % 31, end: count % 31 + 1 } }
    words.push(Word { cells, spaces: List.filled(word.spaces, space), ends_line: word.ends_line })
  }

  words
}

fn spliced<T: Owned + Copy>(items: [T], at: Int, removed: Int, added: [T]) -> List<T> {
  start = at % (items.size + 1)
  items[..start] + added + items[min(start + removed, items.size)..]
}

// New cells repeat the old ones' dots, so some edits can be read in more than one way.
pub fn reworded(words: [Word], rewording: Rewording) -> List<Word> {
  match rewording {
    :words(at, removed, added) => spliced(words, at, removed, made_words(added))
    :cells(index, at, removed, added) => {
      if words.is_empty() { return [] }
      word = words[index % words.size]
      cells = spliced(word.cells, at, removed, made_words([added])[0].cells)
      spliced(words, index % words.size, 1, [Word { ..word, cells }])
    }
    :toggle_break(index) => {
      if words.is_empty() { return [] }
      word = words[index % words.size]
      spliced(words, index % words.size, 1, [Word { ..word, ends_line: not word.ends_line }])
    }
  }
}
