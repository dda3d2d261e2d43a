// Edits a text whose dots repeat, and tells the display what changed. The characters' ids say which
// ones are under the reader's fingers.

import braille { Change, Direction, Display, Span }
import ./repeating_text { Edit, Editor, Edits, Few, Kinds, Typed, deletes, replaces }

type TextCells = Int where 1 <= it <= 8

type Step =
  | pan(Direction)
  | pan_to_end
  | resize(TextCells)
  | revise(Edits)
  | revise_under_message(Edits)
  | scroll(Few, Typed)

type Steps = List<Step> where it.size <= 12

// The changes as a reader thinks of them, with one replacement for a deletion and an insertion
// that touch.
fn as_edits(changes: [Change]) -> List<Change> {
  var rest = changes.filter(change => change.size > 0 or deletes(change)), edits = List<Change>()
  while not rest.is_empty() {
    var next = rest.remove(0)
    if rest.first() is some(other)
        and other.span.start == next.span.end
        and not (replaces(next) or replaces(other))
        and deletes(next) != deletes(other) {
      next = Change {
        span: Span { ..next.span, end: other.span.end },
        size: next.size + other.size,
      }

      rest.remove(0)
    }

    edits.push(next)
  }

  edits
}

// One of a character's cells. The cell for the end of the text has the id -1.
data Origin { id: Int, part: Int }

// What the test knows of a display.
data View { origins: List<Origin>, joined: List<Bool>, start: Int, end: Int }

fn view(display: Display, editor: Editor) -> View {
  var origins = List<Origin>()
  for cell in display.document.cells {
    id = editor.text.get(cell.source.start)?.id else -1
    origins.push(Origin { id, part: origins.count(origin => origin.id == id) })
  }

  var probe = copy display, start = 0
  probe.dismiss_message()
  while probe.pan(:back) { start += probe.window().size }
  end = start + display.window().size
  expect display.window() == display.document.cells[start..end]

  // Only the window's last cell can be a newline.
  kinds = display.window().map(cell => editor.text.get(cell.source.start)?.kind)
  expect not kinds[..kinds.size - 1].has(:newline)
  View { origins, joined: display.document.joined, start, end }
}

fn View.word_end(self, edge: Int) -> Int { edge + (@joined[edge..].find(false) else 0) }

// The cells of every word that has any in this range, each with whether it continues a word.
fn View.words(self, start: Int, end: Int) -> List<(Origin, Bool)> {
  first = @joined[..start + 1].find_last_where(is_joined => not is_joined) else 0
  List.filled_by(@word_end(end) - first, i => (@origins[first + i], @joined[first + i]))
}

// Makes the edits, and checks that they disturbed the reader no more than they had to.
fn check_edits(edit display: Display, edit editor: Editor, edits: [Edit]) {
  was = view(display, editor)
  sources = display.document.cells[was.start..was.word_end(was.end)].map(cell => cell.source)
  position = sources[0].start

  // If the window began partway through a character's cells, text before that one is behind it.
  is_begun = display.document.cells.get(was.start - 1)?.source == sources[0]
  listed = editor.apply(edits)
  caret: Size? = if display.has_message() { 0 } else { none }
  display.set_document(editor.document(), caret, listed)
  (now, changes) = (view(display, editor), as_edits(listed))

  // Text that's put in at the reader's place, or in place of it, is theirs to read too. If they
  // were waiting at the end, so is whatever replaced the text there.
  first = was.origins[was.start]
  var new_position = position, put_in = 0
  for Change { span, size } in changes {
    is_awaited = first.id < 0 and span.end == position and size > 0
    if span.start == position or span.has(position) or is_awaited {
      new_position -= position - span.start
      put_in += size
    } else if span.end <= position {
      new_position += size - (span.end - span.start)
    }
  }

  behind = display.document.cells[..now.start].filter(cell => cell.source.start < cell.source.end)
  if not is_begun or changes.any(change => change.span.has(position)) {
    expect not behind.any(cell => 0 <= cell.source.start - new_position < put_in)
  }

  expect not now.origins[..now.start].any(origin => was.origins[was.start..].has(origin))

  // With nothing new to read, they go on waiting.
  if first.id < 0 {
    if put_in == 0 { expect now.start == now.origins.size - 1 }
    return
  }

  // The window is blank only if it was already, or the document is empty.
  expect now.start < now.origins.size - 1 or now.start == 0

  // If the first cell's text is still there, the window has it, unless it went back for other text.
  place = now.origins.find(first) else return
  starts =
    sources.filter(source => not (is_begun and source == sources[0])).map(source => source.start)
  is_untouched = not changes.any(change => change.size > 0 and starts.has(change.span.start))
  has_percent = editor.text.any(sign => sign.kind == :percent)
  if put_in == 0 and not has_percent { expect now.start <= place < now.end }

  // If its words are the same, and no text was put in before one, so are its cells. The last
  // window may take in more.
  size = min(was.end, was.origins.size - 1) - was.start
  if is_untouched
      and place + size < now.origins.size
      and now.words(place, place + size) == was.words(was.start, was.start + size) {
    expect now.start == place
    expect if was.end == was.origins.size {
      now.end >= place + size
    } else {
      now.end == place + size
    }
  }
}

test "listed changes skip no unread text, and leave a window alone if its words are the same" (
  kinds: Kinds,
  width: TextCells,
  pans: Few,
  steps: Steps,
) {
  var editor = Editor.new(kinds)
  var display = Display.new(editor.document(), width)
  for _ in 0..pans { _ = display.pan(:forward) }
  for step in steps {
    match step {
      :pan(direction) => _ = display.pan(direction)
      :pan_to_end => while display.pan(:forward) {}
      :resize(cells) => display.set_layout(cells, 0, :left)
      :revise(edits) => check_edits(edit display, edit editor, edits)
      :revise_under_message(edits) => {
        display.show_message([1])
        check_edits(edit display, edit editor, edits)
        expect display.press(0) == :message
      }
      :scroll(removed, typed) => check_edits(edit display, edit editor, [
        Edit { gap: 0, removed, typed: [] },
        Edit { gap: none, removed: 0, typed },
      ])
    }
  }
}
