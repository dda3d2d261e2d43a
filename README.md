# braille
Pans a row of braille cells across a document, follows the caret, and maps the buttons above the cells back to the text. You supply translated words and the reader's key presses, and it returns the dots to raise. It doesn't translate, talk to a device or read the clock.

Add it to your project with `stet add PATH_TO_THIS_FOLDER local/braille`.

```stet
import local/braille { Cell, Display, Document, Span, Word }

fn cell(dots: u8, start: Size, end: Size) -> Cell { Cell { dots, source: Span { start, end } } }

fn main() {
  // The text is "the cat", in which one cell stands for all of "the".
  the = Word { cells: [cell(0x2e, 0, 3)], spaces: [cell(braille.blank, 3, 4)] }
  cat = Word { cells: [cell(0x09, 4, 5), cell(0x01, 5, 6), cell(0x1e, 6, 7)] }
  var display = Display.new(Document.new([the, cat], 7), 4)

  display.set_caret(1)
  Console.print(braille.to_unicode(display.row()))  // ⣮ and three blank cells

  _ = display.pan(:forward)
  if display.press(1) is :text(source) { display.set_caret(source.start) }
  Console.print(braille.to_unicode(display.row()))  // ⠉⣁⠞ and a blank cell
}
```

A pattern is a byte whose lowest bit is dot 1, as in Unicode, and `from_unicode` and `to_unicode` convert. Positions are in any unit that you like, such as bytes or characters. demo/main.stet is a longer session, with status cells, a message and typing.

| Call | What it does |
|-|-|
| `Document.new(words, text_size)` | Joins the words, and adds a blank cell for a caret at the end of the text. Any word may end its line (see below). |
| `Display.new(document, width, options)` | Begins at the top, with no caret. `Options` sets the number and side of the status cells, and the dots for the caret (7 and 8) and the selection (8). |
| `row()` | Returns the dots for every cell. Call it after each event. To blink the caret, alternate with `row(with_caret: false)`. |
| `press(button)` | Returns `:text(span)`, `:status(index)`, `:message` or `:nothing`. Buttons count from 0 at the left. Moving the caret is up to you. |
| `pan(:forward)`, `pan(:back)` | Moves by one window, or returns false at that end of the document. |
| `pan_line(direction)` | Moves to the first window of the next or the previous line, or returns false if there's none. During a message, it only dismisses that, and returns true. |
| `pan_paragraph(direction)` | Does the same for the nearest window that begins a paragraph. So going back from inside one leads to its own start. |
| `pan_to_line(line)` | Pans straight to a line's first window, with any bullet, dismissing any message. Lines count from 0. |
| `line()`, `line_count()`, `begins_line()`, `ends_line()` | Say where the window is, even under a message. |
| `pan_to(position)` | Pans straight to some text, such as a bookmark. Position 0 always shows the first window. Elsewhere, cells with no text, such as a bullet, may be left in the window before. |
| `set_caret(position)` | Marks the caret, and follows it unless the reader has panned or a message is showing. `none` removes it. |
| `follow_caret()` | Returns to the caret and follows it again, dismissing any message. **Call it whenever the reader types or moves the caret by a key.** A button over the text also resumes tracking. |
| `set_selection(span)` | Marks a selection. `Span.between(a, b)` takes its ends in either order. |
| `set_document(document, caret, changes)` | Takes an edited text, keeps the reader's place, and clears the selection. The list of changes is optional (see below). If the text is cut off before the reader's window, they get the last window that has any, even if that's just a space or an empty line. |
| `set_layout(width, status_cells, status_side)` | Changes the width and the status cells, keeps the reader's place, and dismisses any message (see below). |
| `set_status(cells)` | Fills the status cells. |
| `show_message(cells, deadline)` | Covers the text until the reader presses a button over it or pans past either of its ends, or until the optional deadline. |
| `deadline()`, `tick(now)`, `dismiss_message()` | Say when to call `tick`, end a message that's due, and end one now. |
| `window()`, `text_cells()`, `has_message()`, `is_tracking` | Give the document's cells that are in the window, the room for text, and the display's state. |

A position, line, link, button or status that's out of range, an impossible list of changes, or a layout with no cell for text, makes the call fail and change nothing. Positions are Sizes, so they can't be negative, and a `Span` can't end before it starts.

Panning, `press` and `row` take time only for the cells in view. Moving by a line or a paragraph and asking where you are search by halves, and take under a microsecond in a million lines. `set_document`, and finding a position that no cell in view stands for (including the end of the text), look through the document. With a million words, those take about 150 ms and 70 ms. With a list of changes, `set_document` takes up to about 300 ms. `set_layout` divides the whole document again if the room for text changes, which takes under 10 ms for 40 cells, and about 50 ms for one.

## Lines and paragraphs
Set `ends_line: true` on a `Word` to put a break after its spaces. The package adds no cell, so give the newline a space of your own, as in `Word { cells, spaces: [newline], ends_line: true }`. A caret at the end of that line then has a cell. An empty line is a marked word with only a space, and a mark is ignored if its line would have no cell. Every line begins a new window, and a document with no marks is one line.

A line is blank if it has nothing but `spaces`, whatever their dots, or the cell for the end of the text. A paragraph begins at a line that isn't blank, and is the first line or follows a blank one.

`set_document` always applies the new breaks. One that comes inside the reader's window ends it there. Any other that comes or goes leaves a held window its cells, if its words are unchanged.

## Changing the layout
Call `set_layout` when the reader turns their status cells on or off, or plugs in another display, as in `display.set_layout(40, 4, :left)`. The window begins at the same cell, and takes in as many of its line's words as now fit. The other windows are divided afresh, so the one before may be short. If the room for text is the same, they all stay as they are.

The window begins at another cell in two cases. If it began partway through a long word that now fits, it goes back to that word's start. If tracking is on and it no longer has room for the caret that it had, the reader gets the caret's window.

It isn't a pan, so it neither starts nor ends the wait, and the caret, the selection and their dots stay. The status keeps the cells that fit, counting from the left, and any new status cells are blank.

## Saying what changed
Give `set_document` a list of changes whenever you have one. Each `Change` is a span of the old text, and the size of the text that replaced it. Either may be empty. They come in the text's order, may touch but not overlap, must lie within the old text, and must account for the new text's size. An empty list says that the text is the same, though you may have translated it anew.

A plain deletion and a plain insertion that touch count as one replacement, in either order, so you can pass a diff as it comes. They're paired from the start of the list, ignoring changes that do nothing. Other changes that touch stay separate.

```stet
import local/braille { Change, Display, Span }

// Drops the top of a log, and adds a line at its end. `translate` is yours, as in demo/main.stet.
fn scroll(edit display: Display, edit log: Text, dropped: Size, line: Str) {
  changes = [
    Change { span: Span { start: 0, end: dropped }, size: 0 },
    Change { span: Span { start: log.size, end: log.size }, size: line.size },
  ]

  log = log[dropped..] + line
  display.set_document(translate(log), none, changes)
}
```

A reader who has panned, or is reading a message, then keeps exactly their window, however often its words occur elsewhere. If those words changed or scrolled off, they get what replaced or followed them. A replacement that ends where their window begins stays behind them, unless they're waiting on the blank window at the end of the text. Then it's shown, from the word where it begins.

Cells that the reader has passed stay behind them, even if they stand for no text, like a label or a terminal's line end, or for text that a later cell repeats, like a table's heading. A window that begins with a repeat stays on that copy, and what follows a deletion is shown with its own bullet.

**Copies that have the same links are told apart by counting,** from the last text that was read and is shown only once. If some have gone along with deleted text, those that are left go to the reader's line and what follows it. If one has gone with no text, it's taken to be the reader's. So among lines that have no text of their own, not even for their ends, the reader can land on the wrong one, or pass one. That happens if such a line comes or goes, if one line is emptied and its neighbor deleted, or if a repeated heading changes along with a deletion. It can send them back to an earlier line if text is inserted right beside other text that's taken out. No unread text is skipped, and giving each line's end a character of text tells the lines apart.

If the caret deletes the text just before a window that's following it, the windows are divided from the top, so the reader feels what's left. With no list, that's only recognized if it's the only edit, and shortens the text.

**With no list, the reader's place is a guess** from the two versions' dots and breaks. If the text changed on both sides of the window, that finds it only if each version has its dots just once, counting any copy inside other words. Otherwise it goes by its old position, and can skip unread text or bring back other words after a message. In a scrolling log, that happens if the window holds a repeated line, has scrolled off the top, or is the blank one at the end.

## What's proved
**Panning and lines**
- Panning forward brings every remaining cell of the document into the window once, in order, and gets to the end. Panning the other way undoes a pan, and only `set_document` and `set_layout` change where the windows are.
- A window ends inside one of your words only if that word is longer than the room for text. Until you call `set_layout`, such a word is cut every full window from its start.
- Until you call `set_document` or `set_layout`, each window takes in as many of its line's words as fit.
- `pan_to(0)` shows the first window. Any other position shows a cell for its text, or for the nearest later text if it has no cell.
- Lines begin at the top and after each marked word's spaces, and nowhere else. Each has a cell. No window has cells from two lines, whatever calls came before.
- `line`, `line_count`, `begins_line` and `ends_line` are right for the window, under a message or not.
- Going forward by lines visits every later line once, in order, and going back every earlier one. Those moves and `pan_to_line` show the line's first window, and make tracking wait. `pan_to_line` works for every line that exists, and otherwise fails and changes nothing.
- Paragraphs begin at just the lines described above, and `pan_paragraph` goes to the nearest start in its direction. With nowhere to go, it and `pan_line` change nothing, and during a message they only dismiss it.

**The row, the buttons and the caret**
- A row is as wide as the display, and the status cells hold the status. The other cells have the message if there is one, and otherwise the window's dots with any marks added.
- The caret's dots go on the caret's cell alone, and the selection's on just the selected cells. They're the dots in your `Options`, and never take away a cell's own.
- If several cells stand for the caret's text, it goes on the first that's in view when you set it, or else the first in the document.
- The button above a document's cell returns the span that you gave for that cell. A button above a status cell, a message or an unused cell returns no text.
- Setting the caret doesn't move the window while the reader has panned or a message is showing. At any other time, it brings the caret's cell into the window. Only a button over the text or `follow_caret` ends the wait after a pan.

**Messages**
- A message pans by one window, and panning past either end dismisses it. Panning forward shows each of its cells once, in order, and then leaves the display as it was.
- Each of its windows takes in as many words as fit, and a word is split only if it's longer than the room for text.
- The same window returns after a message, unless you call `pan_to`, `pan_to_line`, `follow_caret`, `set_layout` or `set_document`. What `set_document` does to it is below.

**Changing the layout**
- `set_layout` fails and changes nothing if it would leave no cell for text. Otherwise it sets the layout, dismisses any message and keeps the status cells that fit. The caret, the selection, their dots and the wait stay, and so do all of the windows if the room for text is the same.
- If the room changes, the reader's window begins at the same cell, or at the start of its word if that now fits. But if tracking is on and it had the caret, they get the caret's window. Every window takes in as much of its line as fits, except perhaps the one just before the reader's old place.
- A change of layout never moves the reader to another line. While tracking waits, their first cell stays in the window, so nothing that was in or after it gets behind them.

**Edits**

A window is *held* if the reader has panned, a message is showing or there's no caret. Wherever a held window keeps its cells below, it still ends at any break that has come inside it.
- If the window isn't held, the reader gets one that has the caret.
- If a held window had text, and would be left with only the cell for the end of the text, it's *cut off*. The windows are then divided from the top, and the reader gets the last one that has any other cell. That one can still feel blank, since it may be a space or an empty line.

With a list of changes:
- The call fails and changes nothing if the list is out of order, overlaps, runs past the old text or doesn't account for the new size. Any other list is accepted.
- The rest is about the list once touching deletions and insertions are paired, and a replacement that a held window awaits at the end is counted as text that's put in there. Those two steps are only tested, but are proved to leave any other window's list alone if it has no pair and no empty change.
- If the window isn't held, and a change takes out the text just before it, the windows are divided from the top. That's the last of the previous cell's text, or what comes just before all of the window's. The caret mustn't be past whatever took its place.
- A held window keeps exactly its cells if its words are unchanged, and the last window may also take in more. Its words are unchanged if they're translated as before, and no change replaces their text or puts text in among them or at the window's start. The check of whether a change touches a word is only tested. This leaves out a window that has only labels and repeats, if the reader had passed a cell just like its first.
- If it doesn't keep its words, no unread text gets behind it. Unread text is what was in or after the window, or was put in at its start. It doesn't include bullets, text that also belongs to a cell that the reader had passed, or a replacement that ends at the window's start.
- Unless it's cut off or began with a repeat, such a window goes no further back than the first cell for what has become of its first cell's text, except to a bullet or label there, or to other text that was in or after it.

With no list, edits are known only by the dots and the breaks, and **unread text can be skipped**:
- A held window keeps its cells if the edit is wholly after it, or wholly before its words. It also does after edits on both sides, if each version has the window's dots just once, counting any copy inside other words.
- That leaves out edits to the window's own words (including the rest of a long word), text that's added at the end while the last window is showing, and any edit that could be read as putting text in or taking it out right at the window's start.
- Unless it's cut off, a held window has the cell at the first of these places that applies:
  1. If no dots changed before its first cell, the same number of cells from the top. But if the dots differ only by blank cells there, and the breaks up to there changed, the next applies.
  2. If none changed from its first cell on, the same number of cells from the end.
  3. If each version has the window's dots just once, where they are now.
  4. Its old position in the text, or the end of the last change if that comes first.
- So if any dots changed before the window, no unread text after the last change is skipped. But text between two changes can be, as in a scrolling log. So can the start of a line, if the reader's own line is deleted and the next begins with the same dots.

No index or sum in the package can go out of range.

## What's only tested
- How many words the windows take in after an edit, and so where one ends if its own words changed.
- With a list, that no unread text gets behind a window whose words are unchanged (unless a translator moves it there), and which copy it stays on if several have the same dots and links. If its words changed, just where it goes, and so whether a bullet is shown.
- With a list, that labels, lines' ends and repeats that were passed stay behind, so that an edit doesn't send the reader back to a line that it left alone. Also which cells count as repeats.
- Which window shows the caret after any other edit, such as a backspace with no list, or one that deletes a break with no text. That some window does is proved.
- That moving by lines and asking where you are don't read through the document.
- The default dots for the marks, `Span.between`, which word a `BadLink` names, the wording of failures, and the Unicode conversions.

tests/model.tests compares generated documents, edits, layouts and events with a plain model. tests/guessed.tests follows the cells under the reader's fingers through generated edits and widths, tests/listed.tests does that with lists of changes and dots that repeat, and tests/rows.tests follows the reader's row through a table with labels and a repeated heading. edits/caret.tests generates backspaces. test/book.stet reads, edits and changes the layout of a million words, and a million lines.
