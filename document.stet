// Translated text, as lines of cells that each know which text produced them. A document can also
// say whether it still has some of an earlier version's cells, which the code for edits relies on.

part edits/guessed

import ./braille { Dots, blank }
import ./windows {
  Direction, are_word_starts, is_rising, is_window, may_cut, splits, start_of_word, word_around,
}

// The text from `start` up to, but not including, `end`. Positions are in whatever unit the caller
// counts in, such as bytes or characters.
pub data Span { start: Size, end: Size } where start <= end

// The text between two positions, which may come in either order, as a selection's ends do.
pub fn Span.between(a: Size, b: Size) -> Span { Span { start: min(a, b), end: max(a, b) } }

pub fn Span.has(self, position: Size) -> Bool { @start <= position < @end }

internal fn Span.size(self) -> Size { @end - @start }

// One cell may stand for several letters, and several cells for the same text. A cell that stands
// for no text, such as a list's bullet, has an empty source at the place where it belongs.
pub data Cell { dots: Dots, source: Span }

// Any cell that stands for no text is called a label, whether it's a bullet or a line's end.
internal fn Cell.is_label(self) -> Bool { @source.size() == 0 }

// A cell is selected if any of its text is. One that has no text goes with the text that follows.
pub fn Cell.is_selected(self, selection: Span) -> Bool {
  claim result == any position in selection.start..selection.end {
    position == @source.start or @source.start <= position < @source.end
  }

  first = max(selection.start, @source.start)
  selection.has(first) and (first == @source.start or @source.has(first))
}

// A word's cells stay in one window if they fit. A window may end before any of the spaces that
// follow them. Either list may be empty, and the cells needn't be in the text's order.
pub data Word {
  cells: List<Cell>,
  spaces: List<Cell> = [],
  // The break comes after the spaces. It's ignored if the line would have no cell.
  ends_line: Bool = false,
}

// The word at this index has a cell whose source runs past the end of the text.
pub data BadLink { word: Size }

BadLink is Shown {
  fn text(self) -> Text { "the word at index {@word} links past the end of the text" }
}

// After the words' cells comes one blank cell, for a caret at the end of the text.
pub type Document {
  pub readonly cells: List<Cell>,
  // Whether each cell is in the same word as the one before it.
  pub readonly joined: List<Bool>,
  // The index of each line's first cell, and of each paragraph's.
  pub readonly line_starts: List<Size>,
  pub readonly paragraph_starts: List<Size>,
  pub readonly text_size: Size,
} where 0 < cells.size == joined.size
  claim @cells[@cells.size - 1] == end_cell(@text_size)
  claim every cell in @cells { cell.source.end <= @text_size }
  claim not @joined[0] and not @joined[@joined.size - 1]
  claim @line_starts.first() == 0 and are_word_starts(@line_starts, @joined)
  claim are_word_starts(@paragraph_starts, @joined)
  claim every cell in @paragraph_starts { @line_starts.has(cell) }

pub fn Document.new(words: [Word], text_size: Size) -> Document fails BadLink {
  claim fails == any word in words {
    any cell in word.cells + word.spaces { cell.source.end > text_size }
  }

  claim if succeeds {
    result.text_size == text_size
      and result.cells == words.flat_map(word => word.cells + word.spaces) + [end_cell(text_size)]
      and result.joined == words.flat_map(word => joins(word)) + [false]
  }

  // A line begins at the top, after each word that ends one, and nowhere else.
  claim if succeeds {
    every cell: Size { result.line_starts.has(cell) == is_line_start(words, cell) }
  }

  claim if succeeds {
    every line, start in result.line_starts {
      result.paragraph_starts.has(start)
        == (not is_blank(words, result.line_starts, line)
          and (line == 0 or is_blank(words, result.line_starts, line - 1)))
    }
  }

  var cells = List<Cell>(), joined = List<Bool>()
  var line_starts: List<Size> = [0], are_blank: List<Bool> = [true]
  for index, word in words {
    invariant cells.size == cell_count(words[..index]) == joined.size
    invariant line_starts.first() == 0
      and is_rising(line_starts)
      and are_blank.size == line_starts.size
    invariant every start in line_starts { start <= cells.size and not splits(joined, start) }
    invariant every line in 0..line_starts.size {
      are_blank[line] == is_blank(words[..index], line_starts, line)
    }

    if not (fits(word.cells, text_size) and fits(word.spaces, text_size)) {
      fail BadLink { word: index }
    }

    cells.extend(word.cells)
    cells.extend(word.spaces)
    joined.extend(List.filled_by(word.cells.size + word.spaces.size, i => 0 < i < word.cells.size))
    if not word.cells.is_empty() { are_blank[are_blank.size - 1] = false }
    if word.ends_line and line_starts.last() != cells.size {
      line_starts.push(cells.size)
      are_blank.push(true)
    }
  }

  cells.push(end_cell(text_size))
  joined.push(false)
  paragraph_starts = find_paragraphs(line_starts, are_blank)
  Document { cells, joined, line_starts, paragraph_starts, text_size }
}

// Returns the starts of the lines that aren't blank, and come first or after a blank one.
fn find_paragraphs(line_starts: [Size], are_blank: [Bool]) -> List<Size> {
  require are_blank.size == line_starts.size
  proved require is_rising(line_starts)
  claim is_rising(result) and every cell in result { line_starts.has(cell) }
  claim every line, start in line_starts {
    result.has(start) == (not are_blank[line] and (line == 0 or are_blank[line - 1]))
  }

  var starts = List<Size>()
  for line, start in line_starts {
    if not are_blank[line] and (line == 0 or are_blank[line - 1]) { starts.push(start) }
  }

  starts
}

// The index of the cell for the end of the text.
internal fn Document.end_cell_index(self) -> Size { @cells.size - 1 }

// Where a window ends, leaving out the cell for the end of the text unless that's all it has. More
// text may come there, which doesn't change the words before it.
pub fn end_without_end_cell(document: Document, start: Int, end: Int) -> Int {
  require 0 <= start < end <= document.cells.size

  if end == document.cells.size and end > start + 1 { end - 1 } else { end }
}

// The number of the line that a cell is in.
internal fn Document.line_of(self, cell: Size) -> Size {
  claim result < @line_starts.size and @line_starts[result] <= cell
  claim result + 1 == @line_starts.size or cell < @line_starts[result + 1]

  @line_starts.partition_point(start => start <= cell) - 1
}

internal fn Document.begins_line(self, cell: Size) -> Bool { @line_starts[@line_of(cell)] == cell }

// The cell after a line's last.
internal fn Document.line_end(self, line: Size) -> Size {
  require line < @line_starts.size

  @line_starts.get(line + 1) else @cells.size
}

// Returns the nearest cell, after or before this one, that begins a paragraph.
internal fn Document.paragraph_from(self, cell: Size, direction: Direction) -> Size? {
  @paragraph_starts.get(match direction {
    :forward => @paragraph_starts.partition_point(start => start <= cell)
    :back => @paragraph_starts.partition_point(start => start < cell) - 1
  })
}

// Returns the index of the cell for a position in the text. If several cells stand for that text,
// it's the first one from `start` up to `end`, or failing that the first of all. So a caret that's
// sent to the second half of a split word doesn't pull the window back to the first.
internal fn Document.locate(self, position: Size, start: Size, end: Size) -> Size {
  require position <= @text_size and start <= end <= @cells.size
  claim @is_first_cell_for(result, position, start, end)
  claim if any index in start..end { @cells[index].source.has(position) } { start <= result < end }

  if @cells[start..end].find_where(cell => cell.source.has(position)) is some(offset) {
    return start + offset
  }

  // A translator may reorder signs, as in writing "5%" with the percent sign first, so the cells
  // can't be searched by halves. `next` is the cell for the nearest later text that's been seen.
  var next = @end_cell_index()
  for index, cell in @cells {
    if cell.source.has(position) { return index }
    if position <= cell.source.start < @cells[next].source.start { next = index }
  }

  next
}

// If an earlier version's cells from `start` up to `end` are now at `place`, returns where they
// end. The cell for the end of the text doesn't count as the same as a space, and an end that was
// between words doesn't become one inside a word.
internal fn Document.follow_end(
  self,
  earlier: Document,
  start: Size,
  end: Size,
  place: Size,
) -> Size? {
  require start <= end <= earlier.cells.size and place < @cells.size
  claim if @has_words_of(earlier, start, end, place) { result == some(place + end - start) }

  new_end = place + end - start
  if new_end > @cells.size or (new_end == @cells.size) != (end == earlier.cells.size) {
    return none
  }

  if @joined.get(new_end) == true and earlier.joined.get(end) == false { return none }
  if have_same_dots(@cells[place..new_end], earlier.cells[start..end]) { new_end } else { none }
}

// The first of the cells in a row that have the same text as this one, as a capital's two do. A
// label stands alone.
internal fn Document.first_with_text_of(self, cell: Size) -> Size {
  require cell < @cells.size
  claim result <= cell

  if @cells[cell].is_label() { return cell }
  source = @cells[cell].source
  (@cells[..cell].find_last_where(other => other.source != source) else -1) + 1
}

// Whether a cell begins with text that was shown in an earlier place, as a table's heading may be.
internal fn Document.is_repeat(self, cell: Size) -> Bool {
  require cell < @cells.size

  @cells[..@first_with_text_of(cell)].any(other => other.source.has(@cells[cell].source.start))
}

// How many of its word's cells come before this one.
internal fn Document.offset_in_word(self, cell: Size) -> Size {
  require cell < @cells.size

  cell - word_around(@joined, cell).0
}

internal fn Document.dots(self) -> List<Dots> { @cells.map(cell => cell.dots) }

internal fn have_same_dots(a: [Cell], b: [Cell]) -> Bool {
  a.size == b.size and every i in 0..a.size { a[i].dots == b[i].dots }
}

// Whether a cell stands for the text at a position. If none does, as at the end of the text or
// where the translator left something out, then the cell for the nearest later text stands in.
pub spec fn Document.is_cell_for(self, index: Int, position: Int) -> Bool {
  if not (0 <= index < @cells.size) { return false }
  source = @cells[index].source
  if source.start <= position < source.end { return true }
  position <= source.start and every other in @cells {
    not (other.source.start <= position < other.source.end)
      and not (position <= other.source.start < source.start)
  }
}

// Whether this is the cell for a position that the reader should get. Of those that stand for its
// text, that's the first from `start` up to `end`, or if none is there, the first of all.
pub spec fn Document.is_first_cell_for(
  self,
  index: Int,
  position: Int,
  start: Int,
  end: Int,
) -> Bool {
  @is_cell_for(index, position)
    and if any other in start..end { @stands_for(other, position) } {
      start <= index < end and every other in start..index { not @stands_for(other, position) }
    } else {
      every other in 0..index { not @stands_for(other, position) }
    }
}

spec fn Document.stands_for(self, index: Int, position: Int) -> Bool {
  0 <= index < @cells.size and @cells[index].source.start <= position < @cells[index].source.end
}

// Whether an earlier version's window is whole at `place`. It has the same dots, the same words
// begin and end at the same cells, and it holds the end of the text only if it did before.
pub spec fn Document.has_words_of(
  self,
  earlier: Document,
  start: Int,
  end: Int,
  place: Int,
) -> Bool {
  shift = place - start
  first = start_of_word(earlier.joined, start)
  @has_dots_of(earlier, start, end, place)
    and (end + shift == @cells.size) == (end == earlier.cells.size)
    and every cell in first..=end {
      splits(@joined, cell + shift) == splits(earlier.joined, cell)
    }
}

// A window that's whole in a newer version may begin where it did, if it may end where it did.
pub proof fn cuts_are_kept(
  earlier: Document,
  newer: Document,
  width: Int,
  start: Size,
  end: Int,
  place: Size,
) {
  require may_cut(earlier.joined, width, start) and is_window(earlier.joined, width, start, end)
  claim if newer.has_words_of(earlier, start, end, place)
      and may_cut(newer.joined, width, place + end - start) {
    place - start_of_word(newer.joined, place) == start - start_of_word(earlier.joined, start)
      and may_cut(newer.joined, width, place)
      and is_window(newer.joined, width, place, place + end - start)
  }
}

// Whether the dots that an earlier version had from `start` up to `end` are now at `place`.
pub spec fn Document.has_dots_of(
  self,
  earlier: Document,
  start: Int,
  end: Int,
  place: Int,
) -> Bool {
  0 <= start <= end <= earlier.cells.size
    and 0 <= place <= @cells.size - (end - start)
    and every i in 0..end - start { @cells[place + i].dots == earlier.cells[start + i].dots }
}

fn fits(cells: [Cell], text_size: Size) -> Bool { cells.all(cell => cell.source.end <= text_size) }

fn end_cell(text_size: Size) -> Cell {
  Cell { dots: blank, source: Span { start: text_size, end: text_size } }
}

// Each of a word's cells but the first is joined to the one before it, and its spaces aren't.
pub spec fn joins(word: Word) -> [Bool] {
  range_list(0, word.cells.size + word.spaces.size).map(i => 0 < i < word.cells.size)
}

// Whether this is the index of the first cell, or of the one after a word that ends its line.
pub spec fn is_line_start(words: [Word], cell: Int) -> Bool {
  cell == 0 or any k in 0..words.size { words[k].ends_line and cell == cell_count(words[..k + 1]) }
}

// Whether no word in this line has any cells besides its spaces.
pub spec fn is_blank(words: [Word], line_starts: [Size], line: Int) -> Bool {
  every k in 0..words.size {
    words[k].cells.is_empty() or not is_in_line(line_starts, line, cell_count(words[..k]))
  }
}

spec fn is_in_line(line_starts: [Size], line: Int, cell: Int) -> Bool {
  0 <= line < line_starts.size
    and line_starts[line] <= cell
    and (line + 1 == line_starts.size or cell < line_starts[line + 1])
}

pub spec fn cell_count(words: [Word]) -> Int {
  words.sum(word => word.cells.size + word.spaces.size)
}
