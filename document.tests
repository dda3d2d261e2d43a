fn cell(dots: u8, start: Size, end: Size) -> Cell { Cell { dots, source: Span { start, end } } }

test "a document is its words' cells and spaces, and a blank cell for the end of the text" {
  // " the ox", with a contraction for "the".
  (indent, the, space, o, x) =
    (cell(0, 0, 1), cell(0x2e, 1, 4), cell(0, 4, 5), cell(0x15, 5, 6), cell(0x2d, 6, 7))
  words = [
    Word { cells: [], spaces: [indent] },
    Word { cells: [the], spaces: [space] },
    Word { cells: [o, x] },
  ]

  document = Document.new(words, 7)
  expect document.cells == [indent, the, space, o, x, cell(0, 7, 7)]
  expect document.joined == [false, false, false, false, true, false]
}

test "an empty text still has a cell for the caret" {
  expect Document.new([], 0).cells == [cell(0, 0, 0)]
}

test "a link past the end of the text is refused" {
  good = Word { cells: [cell(1, 0, 3)] }
  stray = cell(1, 3, 4)
  bad = each(Word { cells: [stray] }, Word { cells: [], spaces: [stray] })
  expect Document.new([good, bad], 3) fails BadLink { word: 1 }
  expect "{BadLink { word: 1 }}" == "the word at index 1 links past the end of the text"
}

test "a span's ends may come in either order" {
  expect Span.between(5, 2) == Span { start: 2, end: 5 }
  expect Span.between(2, 5) == Span { start: 2, end: 5 }
}

test "a position leads to its cell, or else to the cell for the next text" {
  // "5%" is written with the percent sign first, and nothing is written for positions 2 and 3.
  word = Word { cells: [cell(1, 1, 2), cell(2, 0, 1), cell(3, 0, 1), cell(4, 5, 7), cell(5, 4, 5)] }
  document = Document.new([word], 8)
  position = each(0..9)
  expect document.locate(position, 0, 0) == [1, 0, 4, 4, 4, 3, 3, 5, 5][position]
}

test "the end of the text has its own cell, though a cell with no text is there too" {
  document = Document.new([Word { cells: [cell(1, 2, 2)] }], 2)
  expect document.locate(each(0, 2), 0, 0) == 1
}

test "of the cells for the same text, those in the given range come first" {
  document = Document.new([Word { cells: [cell(1, 0, 1), cell(2, 0, 1), cell(3, 1, 2)] }], 2)
  expect document.locate(0, 1, 3) == 1
  expect document.locate(0, 2, 3) == 0
}

test "a cell with no text is selected along with the text that follows it" {
  expect cell(1, 2, 2).is_selected(Span.between(2, 3))
  expect not cell(1, 2, 2).is_selected(Span.between(1, 2))
}
