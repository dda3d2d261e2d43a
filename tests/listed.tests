// Edits a text whose dots repeat, and tells the display what changed. Each character has an id that
// the display never sees, so the test knows which ones are under the reader's fingers.

import braille { Cell, Change, Direction, Display, Document, Span, Word }

type Few = Int where 0 <= it <= 6
type Gap = Int where 0 <= it <= 12
type TextCells = Int where 1 <= it <= 8

// A capital takes two cells, a tab two spaces, and markup none. A percent sign is written first in
// its word. An item is a letter that has a bullet before it, which stands for no text.
type Kind = letter | space | newline | capital | tab | markup | percent | item
type Kinds = List<Kind> where it.size <= 30
type Typed = List<Kind> where it.size <= 4

// Each edit begins this far after the one before, so they often touch, or else ends the text.
data Edit { gap: Gap?, removed: Few, typed: Typed }
type Edits = List<Edit> where it.size <= 4

type Step =
  | pan(Direction)
  | pan_to_end
  | resize(TextCells)
  | revise(Edits)
  | revise_under_message(Edits)
  | scroll(Few, Typed)

type Steps = List<Step> where it.size <= 12

data Sign { id: Int, kind: Kind }
data Editor { text: List<Sign> = [], signs_made: Int = 0 }

// One of a character's cells. The cell for the end of the text has the id -1.
data Origin { id: Int, part: Int }

fn Editor.new(kinds: [Kind]) -> Editor {
  text = List.filled_by(kinds.size, id => Sign { id, kind: kinds[id] })
  Editor { text, signs_made: kinds.size }
}

// Makes the edits, and returns the changes to report.
fn Editor.apply(edit self, edits: [Edit]) -> List<Change> {
  var text = List<Sign>(), changes = List<Change>(), done = 0
  for Edit { gap, removed, typed } in edits {
    start = min(done + (gap else max(@text.size - removed - done, 0)), @text.size)
    end = min(start + removed, @text.size)
    text.extend(@text[done..start])
    text.extend(List.filled_by(typed.size, i => Sign { id: @signs_made + i, kind: typed[i] }))
    changes.push(Change { span: Span { start, end }, size: typed.size })
    @signs_made += typed.size
    done = end
  }

  @text = text + @text[done..]
  changes
}

fn Editor.document(self) -> Document {
  var words = List<Word>(), cells = List<Cell>()
  for start, sign in @text {
    cell = Cell { dots: 1, source: Span { start, end: start + 1 } }
    space = Cell { ..cell, dots: braille.blank }
    match sign.kind {
      :letter => cells.push(cell)
      :space => words.push(Word { cells: replace(edit cells, []), spaces: [space] })
      :newline =>
        words.push(Word { cells: replace(edit cells, []), spaces: [space], ends_line: true })
      :capital => cells.extend([Cell { ..cell, dots: 2 }, cell])
      :tab => words.push(Word { cells: replace(edit cells, []), spaces: [space, space] })
      :markup => {}
      :percent => cells.insert(0, Cell { ..cell, dots: 3 })
      :item => {
        bullet = Cell { dots: 4, source: Span { start, end: start } }
        words.extend([Word { cells: replace(edit cells, [cell]) }, Word { cells: [bullet] }])
      }
    }
  }

  Document.new(words + [Word { cells }], @text.size)
}

fn deletes(change: Change) -> Bool { change.span.start < change.span.end }
fn replaces(change: Change) -> Bool { deletes(change) and change.size > 0 }

// The changes as a reader thinks of them, with one replacement for a deletion and an insertion
// that touch.
fn as_edits(changes: [Change]) -> List<Change> {
  var rest = changes.filter(change => change.size > 0 or deletes(change)), edits = List<Change>()
  while not rest.is_empty() {
    var next = rest.remove(0)
    if rest.first() is some(other)
        and other.span.start == next.span.end
        and not (replaces(next) or replaces(other))
        and deletes(next) != deletes(other) {
      next = Change {
        span: Span { ..next.span, end: other.span.end },
        size: next.size + other.size,
      }

      rest.remove(0)
    }

    edits.push(next)
  }

  edits
}

// What the test knows of a display.
data View { origins: List<Origin>, joined: List<Bool>, start: Int, end: Int }

fn view(display: Display, editor: Editor) -> View {
  var origins = List<Origin>()
  for cell in display.document.cells {
    id = editor.text.get(cell.source.start)?.id else -1
    origins.push(Origin { id, part: origins.count(origin => origin.id == id) })
  }

  var probe = copy display, start = 0
  probe.dismiss_message()
  while probe.pan(:back) { start += probe.window().size }
  end = start + display.window().size
  expect display.window() == display.document.cells[start..end]

  // Only the window's last cell can be a newline.
  kinds = display.window().map(cell => editor.text.get(cell.source.start)?.kind)
  expect not kinds[..kinds.size - 1].has(:newline)
  View { origins, joined: display.document.joined, start, end }
}

fn View.word_end(self, edge: Int) -> Int { edge + (@joined[edge..].find(false) else 0) }

// The cells of every word that has any in this range, each with whether it continues a word.
fn View.words(self, start: Int, end: Int) -> List<(Origin, Bool)> {
  first = @joined[..start + 1].find_last_where(is_joined => not is_joined) else 0
  List.filled_by(@word_end(end) - first, i => (@origins[first + i], @joined[first + i]))
}

// Makes the edits, and checks that they disturbed the reader no more than they had to.
fn revise(edit display: Display, edit editor: Editor, edits: [Edit]) {
  was = view(display, editor)
  sources = display.document.cells[was.start..was.word_end(was.end)].map(cell => cell.source)
  position = sources[0].start

  // If the window began partway through a character's cells, text before that one is behind it.
  is_begun = display.document.cells.get(was.start - 1)?.source == sources[0]
  listed = editor.apply(edits)
  caret: Size? = if display.has_message() { 0 } else { none }
  display.set_document(editor.document(), caret, listed)
  (now, changes) = (view(display, editor), as_edits(listed))

  // Text that's put in at the reader's place, or in place of it, is theirs to read too. If they
  // were waiting at the end, so is whatever replaced the text there.
  first = was.origins[was.start]
  var new_position = position, put_in = 0
  for Change { span, size } in changes {
    is_awaited = first.id < 0 and span.end == position and size > 0
    if span.start == position or span.has(position) or is_awaited {
      new_position -= position - span.start
      put_in += size
    } else if span.end <= position {
      new_position += size - (span.end - span.start)
    }
  }

  behind = display.document.cells[..now.start].filter(cell => cell.source.start < cell.source.end)
  if not is_begun or changes.any(change => change.span.has(position)) {
    expect not behind.any(cell => 0 <= cell.source.start - new_position < put_in)
  }

  expect not now.origins[..now.start].any(origin => was.origins[was.start..].has(origin))

  // With nothing new to read, they go on waiting.
  if first.id < 0 {
    if put_in == 0 { expect now.start == now.origins.size - 1 }
    return
  }

  // The window is blank only if it was already, or the document is empty.
  expect now.start < now.origins.size - 1 or now.start == 0

  // If the first cell's text is still there, the window has it, unless it went back for other text.
  place = now.origins.find(first) else return
  starts =
    sources.filter(source => not (is_begun and source == sources[0])).map(source => source.start)
  is_untouched = not changes.any(change => change.size > 0 and starts.has(change.span.start))
  has_percent = editor.text.any(sign => sign.kind == :percent)
  if put_in == 0 and not has_percent { expect now.start <= place < now.end }

  // If its words are the same, and no text was put in before one, so are its cells. The last
  // window may take in more.
  size = min(was.end, was.origins.size - 1) - was.start
  if is_untouched
      and place + size < now.origins.size
      and now.words(place, place + size) == was.words(was.start, was.start + size) {
    expect now.start == place
    expect if was.end == was.origins.size {
      now.end >= place + size
    } else {
      now.end == place + size
    }
  }
}

test "listed changes skip no unread text, and leave a window alone if its words are the same" (
  kinds: Kinds,
  width: TextCells,
  pans: Few,
  steps: Steps,
) {
  var editor = Editor.new(kinds)
  var display = Display.new(editor.document(), width)
  for _ in 0..pans { _ = display.pan(:forward) }
  for step in steps {
    match step {
      :pan(direction) => _ = display.pan(direction)
      :pan_to_end => while display.pan(:forward) {}
      :resize(cells) => display.set_layout(cells, 0, :left)
      :revise(edits) => revise(edit display, edit editor, edits)
      :revise_under_message(edits) => {
        display.show_message([1])
        revise(edit display, edit editor, edits)
        expect display.press(0) == :message
      }
      :scroll(removed, typed) => revise(edit display, edit editor, [
        Edit { gap: 0, removed, typed: [] },
        Edit { gap: none, removed: 0, typed },
      ])
    }
  }
}

// The ways that a diff can list a replacement.
type Listing = whole | deletion_first | insertion_first

fn parts_of(change: Change, listing: Listing) -> List<Change> {
  Change { span, size } = change
  deletion = Change { span, size: 0 }
  (start, end) = (Span { ..span, end: span.start }, Span { ..span, start: span.end })
  match listing {
    :whole => [change]
    :deletion_first => [deletion, Change { span: end, size }]
    :insertion_first => [Change { span: start, size }, deletion]
  }
}

test "a replacement has the same effect however it's listed" (
  kinds: Kinds,
  width: TextCells,
  pans: Few,
  edits: Edits,
  listings: [Listing; 4],
  has_empty_changes: Bool,
  caret: Gap?,
) {
  var editor = Editor.new(kinds)
  var display = Display.new(editor.document(), width)
  for _ in 0..pans { _ = display.pan(:forward) }
  if caret is not none { display.follow_caret() }
  changes = editor.apply(edits).filter(change => change.size > 0 or deletes(change))
  var parts = List<Change>()
  for index, change in changes {
    // A plain change that touches this one could be paired with its first part.
    is_apart = changes.get(index - 1)?.span.end != change.span.start or replaces(changes[index - 1])
    for part in parts_of(
      change,
      if is_apart and replaces(change) { listings[index] } else { :whole },
    ) {
      parts.push(part)
      if has_empty_changes {
        parts.push(Change { span: Span { ..part.span, start: part.span.end }, size: 0 })
      }
    }
  }

  position = caret.map(at => Size(min(at, editor.text.size)))
  var other = copy display
  display.set_document(editor.document(), position, changes)
  other.set_document(editor.document(), position, parts)
  expect other == display
}
