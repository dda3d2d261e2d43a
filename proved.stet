// The rules that span several calls. This file is only here for its proofs, and the package's users
// can't import it.

import ./braille { Cell, Direction, Display, Document, Dots, Problem, Word, blank }
import ./document as documents { cell_count, is_line_start, joins }
import ./windows { is_cut_at_line, may_cut, start_of_word }

// Panning forward shows every remaining cell once, in order, and gets to the end.
pub fn read_to_end(edit display: Display) -> List<Cell> {
  require not display.has_message()
  claim result == display.document.cells[(old display).start()..]
  claim terminates

  var seen = copy display.window()
  while display.pan(:forward) {
    decreases display.document.cells.size - display.start()
    invariant not display.has_message() and display.document == (old display).document
    invariant seen == display.document.cells[(old display).start()..display.end()]

    seen.extend(display.window())
  }

  seen
}

// A pan is undone by panning the other way.
pub fn pan_there_and_back(edit display: Display, direction: Direction) {
  require not display.has_message()
  claim display.start() == (old display).start() and display.end() == (old display).end()

  if display.pan(direction) {
    _ = display.pan(if direction == :forward { :back } else { :forward })
  }
}

// Going forward by lines visits every later line once, in order, and going back every earlier one.
pub fn visit_lines(edit display: Display, direction: Direction) -> List<Size> {
  spec first = (old display).line()
  spec step = if direction == :forward { 1 } else { -1 }

  require not display.has_message()

  claim result.size == if direction == :forward { display.line_count() - 1 - first } else { first }
  claim every k in 0..result.size { result[k] == first + step * (k + 1) }
  claim terminates

  var visited = List<Size>()
  while display.pan_line(direction) {
    decreases if direction == :forward {
      display.line_count() - display.line()
    } else {
      display.line()
    }

    invariant not display.has_message() and display.document == (old display).document
    invariant display.line() == first + step * visited.size

    visited.push(display.line())
  }

  visited
}

// Panning forward shows each of a message's cells once, in order, and then leaves the display just
// as it was.
pub fn read_message(edit display: Display, cells: [Dots]) -> ProofOnly<Bool> fails Problem {
  require not display.has_message() and not cells.is_empty()
  claim succeeds and result and display == old display
  claim terminates

  display.show_message(cells)
  spec var seen = cells[..0]
  while display.has_message() {
    decreases if display.has_message() { cells.size - display.message_start() } else { 0 }
    invariant display.is_same_under_message(old display)
    invariant if display.has_message() {
      display.message_cells() == cells and seen == cells[..display.message_start()]
    } else {
      seen == cells
    }

    spec seen = seen + display.message_cells()[display.message_start()..display.message_end()]
    _ = display.pan(:forward)
  }

  proof_only(seen == cells)
}

// If a message's window ends inside a run of cells with no blank, that word is too long for the
// display.
pub proof fn only_long_message_words_are_split(display: Display, first: Size, end: Size) {
  spec cells = display.message_cells()

  require first < end <= cells.size and every i in first..end { cells[i] != blank }
  require (first == 0 or cells[first - 1] == blank) and (end == cells.size or cells[end] == blank)

  claim if first < display.message_end() < end { end - first > display.text_cells() }
}

// The same window returns after a message, though the document was edited in the meantime, if the
// edit was wholly after the window or wholly before its words. It also does after any number of
// edits that leave its words alone, if no other text has the same dots. If a break has come inside
// the window, it ends there. A word that it ended inside has to be still too long for the display.
pub fn edit_during_message(
  edit display: Display,
  message: [Dots],
  take edited: Document,
  caret: Size?,
) fails Problem {
  spec earlier = (old display).document
  spec start = (old display).start()
  spec end = (old display).end()
  spec growth = (old edited).cells.size - earlier.cells.size

  claim fails == (message.is_empty() or caret is some(at) and at > (old edited).text_size)
  claim if succeeds
      and differs_only_after(earlier, old edited, start, end)
      and may_cut((old edited).joined, display.text_cells(), end) {
    shows_line_of(display, start, end)
  }

  claim if succeeds and differs_only_before(earlier, old edited, start) {
    shows_line_of(display, start + growth, end + growth)
  }

  // If nothing changed before the window, it keeps its index, and shows what was put in there.
  claim if succeeds and not (old edited).begins_like(earlier, start) {
    every place in 0..(old edited).cells.size {
      if (old edited).has_only_copy(earlier, start, end, place)
          and (old edited).has_words_of(earlier, start, end, place)
          and may_cut((old edited).joined, display.text_cells(), place + end - start) {
        shows_line_of(display, place, place + end - start)
      }
    }
  }

  // After an edit that's wholly before the window, the guess finds its words.
  spec guess = edited.follow_edit(earlier, start, end)
  prove if differs_only_before(earlier, edited, start) {
    guess == start + growth
      and edited.has_words_of(earlier, start, end, guess)
      and may_cut(edited.joined, display.text_cells(), end + growth)
  }

  display.show_message(message)
  display.set_document(edited, caret)
  display.dismiss_message()
}

// Whether the window has the cells from `start` up to `end`, as far as the first break among them.
spec fn shows_line_of(display: Display, start: Int, end: Int) -> Bool {
  display.start() == start
    and is_cut_at_line(display.document.line_starts, start, end, display.end())
}

// Whether two versions are the same up to `end`, where both go on, and agree on whether a word
// ends. Their breaks may differ too, unless it's by a newline that came or went before `start`.
spec fn differs_only_after(earlier: Document, edited: Document, start: Int, end: Int) -> Bool {
  0 <= end < min(earlier.cells.size, edited.cells.size)
    and dots_of(edited)[..end] == dots_of(earlier)[..end]
    and edited.joined[..end + 1] == earlier.joined[..end + 1]
    and not edited.has_newline_edit(earlier, start)
}

// Whether two versions differ before `start`, and are the same from that cell's word on. If they
// didn't differ before it, then text was put in or taken out at the window itself.
spec fn differs_only_before(earlier: Document, edited: Document, start: Int) -> Bool {
  kept = earlier.cells.size - start_of_word(earlier.joined, start)
  0 <= start < earlier.cells.size
    and kept <= edited.cells.size
    and dots_of(edited).last_items(kept) == dots_of(earlier).last_items(kept)
    and edited.joined.last_items(kept) == earlier.joined.last_items(kept)
    and (dots_of(edited).first_items(start) != dots_of(earlier).first_items(start)
      or edited.has_newline_edit(earlier, start))
}

spec fn dots_of(document: Document) -> [Dots] { document.cells.map(cell => cell.dots) }

// No window has cells from both sides of the break after a word that ends its line.
pub proof fn no_window_has_two_lines(display: Display, words: [Word], index: Size) {
  // This is what Document.new claims of its result.
  require every cell: Size {
    display.document.line_starts.has(cell) == is_line_start(words, cell)
  }

  require index < words.size and words[index].ends_line

  claim not (display.start() < cell_count(words[..index + 1]) < display.end())
}

// If a window ends inside one of the caller's words, that word is too long for the display.
pub proof fn only_long_words_are_split(display: Display, words: [Word], index: Size) {
  spec first = cell_count(words[..index])
  spec size = words[index].cells.size

  // This is what Document.new claims of its result.
  require display.document.joined == words.flat_map(word => joins(word)) + [false]
  require index < words.size

  claim if first < display.end() < first + size { size > display.text_cells() }

  word_is_joined(words, index)
}

// In a document, a word's cells after the first are joined, and the cell after its last isn't.
proof fn word_is_joined(words: [Word], index: Size) {
  spec joined = words.flat_map(word => joins(word)) + [false]
  spec first = cell_count(words[..index])
  spec size = words[index].cells.size

  require index < words.size

  claim first + size < joined.size and not joined[first] and not joined[first + size]
  claim every cell in first + 1..first + size { joined[cell] }

  spec before = words[..index].flat_map(word => joins(word))
  spec after = words[index + 1..].flat_map(word => joins(word)) + [false]
  prove joined == before + joins(words[index]) + after
  joins_of_words(words[..index])
  joins_of_words(words[index + 1..])
}

proof fn joins_of_words(words: [Word]) {
  spec joined = words.flat_map(word => joins(word))

  claim joined.size == cell_count(words)
  claim joined.size == 0 or not joined[0]

  if words.size > 0 { joins_of_words(words[..words.size - 1]) }
}
