// Gives a display a newer version of its document, in three steps.
//
// First it finds the reader's place, which is where their window's first cell has gone. With no
// list of changes, edits/guessed.stet compares the two versions' dots and breaks. With a list,
// edits/listed.stet looks for the window's words, and failing that, for its first cell's text. It
// asks edits/progress.stet which cells the reader had passed, so as not to go back to them. Both of
// those follow positions into the new text by edits/changes.stet.
//
// Then it chooses an `Outcome`. A window is "held" if the reader has panned, a message is showing
// or there's no caret. Any other is following the caret, and edits/caret.stet says whether that's
// deleting what's just before it. Last, it divides the new cells into windows, as the outcome says.

part of braille

// What an edit does to the reader's window.
type Outcome =
  // No word or break has moved, so no window does.
  | unmoved
  // It's following the caret, and its start would hide what the reader is deleting, or leave it no
  // text. The windows are divided from the top.
  | gives_way
  // It's following the caret, so it takes in all that fits, and typing at its end stays in view.
  | keeps_start
  // It's held, and its text was cut off. A blank display would feel like an empty document, so the
  // reader gets the last window that has any other cell.
  | cut_off
  // It's held, so it keeps both of its ends if it can.
  | keeps_cells

// Replaces the document with a newer version of it, and clears the selection. The window stays on
// the same words, as far as any break that has come among them, and then follows the caret just as
// in `set_caret`.
//
// If you know what changed, list it in the text's order. An empty list says that the text is the
// same, and a plain deletion and a plain insertion that touch count as one replacement. With no
// list, the reader's place is guessed from the dots, and after edits on both sides of the window,
// that can skip text if its words have changed, gone or are repeated elsewhere.
pub fn Display.set_document(
  edit self,
  take document: Document,
  caret: Size?,
  changes: [Change]? = none,
) fails Problem {
  claim fails
    == ((caret is some(at) and at > (old document).text_size)
      or (changes is some(list)
        and not are_possible(list, (old @document).text_size, (old document).text_size)))
  claim if succeeds {
    @has_caret_at(caret)
      and self == Display {
        ..old self,
        document: old document,
        windows: @windows,
        caret: @caret,
        selection: none,
      }
  } else {
    self == old self
  }

  spec earlier = old self
  spec is_following = earlier.follows(caret)
  spec list = changes_to_follow(
    changes else [],
    earlier.document.text_size,
    not is_following and earlier.is_past_text(),
  )

  // Whatever the outcome, only a change of layout cuts a long word short.
  claim if has_full_cuts(earlier.windows.edges, earlier.document.joined, @text_cells()) {
    has_full_cuts(@windows.edges, @document.joined, @text_cells())
  }

  // `unmoved`
  claim if not (succeeds and is_following)
      and @document == earlier.document
      and (changes is none or changes == some([])) {
    @windows == earlier.windows
  }

  // `gives_way` and `keeps_start`
  claim if succeeds and is_following { @shows_caret() }
  claim if succeeds
      and is_following
      and caret is some(at)
      and deletes_text_before(earlier.document, list, earlier.start(), earlier.end(), at) {
    @is_divided_from_top()
  }

  // `cut_off`. Which window the reader gets is in `is_held_at`, which the next two groups use.
  claim if succeeds and not is_following and not earlier.is_past_text() {
    not @is_past_text() or @document.cells.size == 1
  }

  // `keeps_cells`, with no list
  spec is_guessed = not is_following and changes is none
  spec guess = (old document).follow_edit(earlier.document, earlier.start(), earlier.end())

  claim if succeeds and is_guessed { @is_at_guessed_place(earlier) }
  claim if succeeds and is_guessed { @skips_no_ending(earlier) }
  claim if succeeds and is_guessed { @keeps_words_found_at(earlier, guess) }

  // `keeps_cells`, with a list
  spec is_listed = not is_following and changes is not none

  claim if succeeds and is_listed and @has_words_to_keep(earlier, list) {
    @keeps_words(earlier, list)
  }

  claim if succeeds and is_listed and not @keeps_words(earlier, list) {
    @is_at_listed_place(earlier, list)
  }

  if caret is some(at) and at > document.text_size { fail :outside_text(at) }
  if changes is some(given) and not are_possible(given, @document.text_size, document.text_size) {
    fail :bad_changes
  }

  followed_caret = if @is_tracking and not @has_message() { caret } else { none }
  waits_at_end = followed_caret is none and @windows.start() == @document.end_cell_index()
  revision = changes.map(
    given => Revision.new(
      changes_to_follow(given, @document.text_size, waits_at_end),
      @document.text_size,
      document.text_size,
    )
  )

  place = @place_in(document, revision)
  outcome = @outcome_of(document, revision, place, followed_caret)

  spec (start, end) = (@start(), @end())
  spec text_end = end_without_end_cell(@document, start, end)
  proof cuts_are_regular(@windows.edges, @document.joined, @layout.text_cells(), @windows.current)
  proof window_is_whole(@document, document, list, @text_cells(), start, text_end, place)
  proof cuts_are_kept(@document, document, @text_cells(), start, end, place)
  proof cuts_are_kept(@document, document, @text_cells(), start, text_end, place)
  match outcome {
    :unmoved => {}
    :gives_way => @windows = @windows_from_top(document)
    :keeps_start => @windows = @windows_around(document, place, stop: none)
    :cut_off => {
      @windows = @windows_from_top(document)
      @windows.show(max(place - 1, 0))
    }
    :keeps_cells => {
      stop = document.follow_end(@document, @windows.start(), @windows.end(), place)
      @windows = @windows_around(document, place, stop)
    }
  }

  @document = document
  @caret = none
  @selection = none
  @set_caret(caret)
}

// The index in a newer version of the cell that the window should begin with.
fn Display.place_in(self, newer: Document, listed: Revision?) -> Size {
  require if listed is some(revision) {
    revision.old_size == @document.text_size and revision.new_size == newer.text_size
  }

  if listed is some(revision) {
    follow_changes(@document, newer, revision, @windows.start(), @windows.end())
  } else {
    newer.follow_edit(@document, @windows.start(), @windows.end())
  }
}

// `followed_caret` is the new caret if the window is following it, and none if it's held.
fn Display.outcome_of(
  self,
  newer: Document,
  listed: Revision?,
  place: Size,
  followed_caret: Size?,
) -> Outcome {
  require place < newer.cells.size
  require if listed is some(revision) { revision.old_size == @document.text_size }
  require if followed_caret is some(at) { at <= newer.text_size }

  (start, end) = (@windows.start(), @windows.end())
  has_no_text = place == newer.end_cell_index()
  if followed_caret is some(at) and is_deleting(@document, newer, listed, start, end, place, at) {
    :gives_way
  } else if place == start
      and newer.joined == @document.joined
      and newer.line_starts == @document.line_starts {
    :unmoved
  } else if followed_caret is not none {
    if has_no_text { :gives_way } else { :keeps_start }
  } else {
    if has_no_text and start != @document.end_cell_index() { :cut_off } else { :keeps_cells }
  }
}

fn Display.windows_from_top(self, newer: Document) -> Windows {
  Windows.from_top(newer.joined, newer.line_starts, @text_cells())
}

fn Display.windows_around(self, newer: Document, place: Size, stop: Size?) -> Windows {
  require place < newer.cells.size

  // A change of layout may have left the window at a cut in a long word that wouldn't be made
  // again.
  cuts_at_place = newer.offset_in_word(place) == @document.offset_in_word(@windows.start())
  Windows.around(newer.joined, newer.line_starts, @text_cells(), place, stop, cuts_at_place)
}

// The rest is what `set_document` claims. In each, `earlier` is the display before the edit.

spec fn Display.is_divided_from_top(self) -> Bool {
  are_full(@windows.edges, @document.joined, @document.line_starts, @layout.text_cells())
}

// Whether the window has nothing but the cell for the end of the text.
pub spec fn Display.is_past_text(self) -> Bool { @start() == @document.cells.size - 1 }

// Whether this is the window for a reader whose place is at a cell, after an edit. It holds that
// cell, and begins there if that's the start of a word. But if the rest of the text was cut off,
// the windows are divided from the top, and it's the last one that has any.
pub spec fn Display.is_held_at(self, earlier: Display, place: Int) -> Bool {
  if place == @document.cells.size - 1 and not earlier.is_past_text() {
    @is_divided_from_top() and @start() <= max(place - 1, 0) < @end()
  } else {
    @start() <= place < @end() and (place == @start() or splits(@document.joined, place))
  }
}

// With no list, the reader is at the place that the dots and the breaks suggest.
spec fn Display.is_at_guessed_place(self, earlier: Display) -> Bool {
  any place in 0..@document.cells.size {
    @document.is_place_of(earlier.document, earlier.start(), earlier.end(), place)
      and @is_held_at(earlier, place)
  }
}

// With no list, whatever happens to the earlier text, the unread text after the last change isn't
// skipped.
spec fn Display.skips_no_ending(self, earlier: Display) -> Bool {
  growth = @document.cells.size - earlier.document.cells.size
  @document.begins_like(earlier.document, earlier.start())
    or every unread in earlier.start()..earlier.document.cells.size {
      if @document.ends_like(earlier.document, unread + growth) { @start() <= unread + growth }
    }
}

// With no list, if the window's words are still at its place, it's exactly the same window, up to
// any new break. But if it ended inside a word that's now short enough, that word is shown whole.
spec fn Display.keeps_words_found_at(self, earlier: Display, place: Int) -> Bool {
  (start, end) = (earlier.start(), earlier.end())
  if @document.has_words_of(earlier.document, start, end, place)
      and may_cut(@document.joined, @text_cells(), place + end - start) {
    @start() == place and @ends_at(place + end - start)
  } else {
    true
  }
}

// Whether the window has the same words as before these changes, up to any new break. The last
// window may take in more.
pub spec fn Display.keeps_words(self, earlier: Display, changes: [Change]) -> Bool {
  (start, end) = (earlier.start(), earlier.end())
  text_end = end_without_end_cell(earlier.document, start, end)
  stop = @start() + text_end - start
  has_same_words(earlier.document, @document, changes, start, text_end, @start())
    and (@ends_at(stop) or (text_end < end and @end() >= stop))
}

// With a list, the window has to keep its words if they're unchanged. Ones that look like words
// that were passed may be kept or not.
spec fn Display.has_words_to_keep(self, earlier: Display, changes: [Change]) -> Bool {
  text_end = end_without_end_cell(earlier.document, earlier.start(), earlier.end())
  has_own_words(earlier.document, @document, changes, earlier.start(), text_end)
}

// With a list, a window that doesn't keep its words goes to its first cell's text, and no unread
// text gets behind it.
spec fn Display.is_at_listed_place(self, earlier: Display, changes: [Change]) -> Bool {
  (every cell in 0..@start() {
    not is_unread(earlier.document, changes, earlier.start(), @document.cells[cell])
  })
    and any place in 0..@document.cells.size {
      is_place_after(earlier.document, @document, changes, earlier.start(), place)
        and @is_held_at(earlier, place)
    }
}
