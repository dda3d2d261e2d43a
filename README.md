# braille
This package is for programs that drive a refreshable braille display, such as a screen reader or an editor. A display shows only a few dozen cells at once, so the package divides a document into *windows* that fit. It pans between them, follows the caret, and maps the buttons above the cells back to the text.

You supply translated words and the reader's key presses, and it returns the dots to raise. It doesn't translate, talk to a device or read the clock.

## Getting started
Add it to your project with `stet add PATH_TO_THIS_FOLDER local/braille`. This program shows two words on a display of four cells.

```stet
import local/braille { Cell, Change, Display, Document, Span, Word }

fn cell(dots: u8, start: Size, end: Size) -> Cell { Cell { dots, source: Span { start, end } } }

fn main() {
  // The text is "the cat", in which one cell stands for all of "the".
  the = Word { cells: [cell(0x2e, 0, 3)], spaces: [cell(braille.blank, 3, 4)] }
  cat = Word { cells: [cell(0x09, 4, 5), cell(0x01, 5, 6), cell(0x1e, 6, 7)] }
  var display = Display.new(Document.new([the, cat], 7), 4)
  display.set_caret(1)
  Console.print(braille.to_unicode(display.row()))  // ⣮ and three blank cells

  // The reader pans, and presses the button above the "a".
  _ = display.pan(:forward)
  if display.press(1) is :text(source) { display.set_caret(source.start) }
  Console.print(braille.to_unicode(display.row()))  // ⠉⣁⠞ and a blank cell

  // They type an "o" there, which makes "the coat".
  coat = Word { cells: [cell(0x09, 4, 5), cell(0x15, 5, 6), cell(0x01, 6, 7), cell(0x1e, 7, 8)] }
  typed = Change { span: Span { start: 5, end: 5 }, size: 1 }
  display.follow_caret()
  display.set_document(Document.new([the, coat], 8), 6, [typed])
  Console.print(braille.to_unicode(display.row()))  // ⠉⠕⣁⠞
}
```

Each cell has its dots and the span of text that it stands for. The dots are a byte whose lowest bit is dot 1, as in Unicode, and `from_unicode` and `to_unicode` convert them. Positions are in any unit that you like, such as bytes or characters. A bullet or any other *label* that stands for no text has an empty span. The document adds one blank cell, for a caret at the end of the text.

A new display begins at the top, with no caret. After each event, send `row()` to the device. demo/main.stet is a longer session, and `stet doc local/braille` lists every call.

## Everyday use
**Panning.** `pan(:forward)` and `pan(:back)` move by one window, and return false at that end of the document. `pan_to(position)` goes straight to some text, such as a bookmark. Position 0 always shows the first window, but elsewhere a bullet may be left in the window before.

**Buttons.** `press(button)` says what was under a button, counting from 0 at the left. It returns `:text(span)`, `:status(index)`, `:message` or `:nothing`. Moving the caret is up to you.

**The caret and the selection.** `set_caret(position)` puts dots 7 and 8 on the caret's cell, and `set_selection(span)` puts dot 8 on the selected cells. `none` removes either, and `Options` can choose other dots. To blink the caret, alternate `row()` with `row(with_caret: false)`.

The window follows the caret, except during a message or after the reader has panned. After a pan, `is_tracking` is false until they press a button over the text or you call `follow_caret()`, which returns to the caret and dismisses any message. Call it whenever they move the caret by a key.

**Typing.** `set_document(document, caret, changes)` takes an edited text, keeps the reader's place and clears the selection. **When the reader types, call `follow_caret` first, and then `set_document`.** If they delete the text just before a window that's following the caret, the windows are divided again from the top, so they feel what's left. The other order can hide the first backspace after a pan or during a message, since the window isn't following the caret yet.

**Messages.** `show_message(cells, deadline)` covers the text until the reader presses a button over it or pans past either of its ends, or you call `dismiss_message()`. The deadline is optional. If `deadline()` gives a time, call `tick(now)` when that comes.

**Lines and paragraphs.** Set `ends_line: true` on a `Word` to put a break after its spaces. Every line begins a new window, and a document with no breaks is one line. A break adds no cell, so give the newline a space of your own, and a caret at the end of that line will have a cell. An empty line is a word with only that space. A paragraph begins at a line that isn't blank, and is the first line or follows a blank one. A line is blank if it has nothing but `spaces`, whatever their dots, or the cell for the end of the text.

`pan_line(direction)` goes to the start of the next or the previous line, and `pan_paragraph(direction)` to the nearest start of a paragraph. They return false if there's none. During a message, they only dismiss it, and return true. `pan_to_line(line)` goes to a line's first window, with any bullet, counting lines from 0. It dismisses any message, as `pan_to` does. All of these count as pans. `line()`, `line_count()`, `begins_line()`, `ends_line()` and `window()` say where the window is, even under a message.

**Status cells and other displays.** `Options` can keep some cells at either end for `set_status(cells)`. To change those or the width, call `set_layout(width, status_cells, status_side)`. That dismisses any message, and keeps the reader's place and the status cells that still fit.

A call fails and changes nothing if a position, line, link, button or status is out of range, a message is empty, a list of changes is impossible, or a layout leaves no cell for text.

## Saying what changed
The list of changes is optional, but give it whenever you have one. Each `Change` is a span of the old text and the size of the text that replaced it, and either may be empty. The changes come in the text's order, may touch but not overlap, lie within the old text, and account for the new text's size. A deletion and an insertion that touch count as one replacement, so you can pass a diff as it comes. An empty list says that the text is the same, though you may have translated it anew.

A reader who has panned, or is reading a message, then keeps exactly their window, however often its words occur elsewhere. If those words changed or scrolled off, they get what replaced or followed them. If no text is left from there on, they get the last window that has any, even if that's just a space or an empty line. NOTES.md has the finer rules.

## Limits
- **With no list of changes, the reader's place is a guess,** from the two versions' dots and breaks. After edits on both sides of the window, it can skip unread text, or bring back other words after a message. In a scrolling log, that happens if the window holds a repeated line, has scrolled off the top, or is the blank one at the end. It can also skip the start of a line that begins like the deleted one before it.
- With no list, a backspace is only recognized if it's the only edit, and shortens the text.
- **Give each line's end a character of text if you can.** Even with a list, lines that have no text at all can only be told apart by counting. The reader can land on the wrong one, or pass one, if such a line comes or goes, if one line is emptied and its neighbor deleted, or if a repeated heading changes along with a deletion. An insertion right beside text that's taken out can send them back to one. No unread text is skipped.
- In eight-dot braille, the caret or the selection can't be felt on a cell that already has its dots, even if the caret blinks.
- Some calls look through the whole document. With a million words, `set_document` takes about 150 ms, or up to 300 ms with a list. Finding a position that no cell in view stands for, including the end of the text, takes about 70 ms, and `set_layout` takes up to 50 ms. Panning, `press`, `row`, moving by lines or paragraphs and asking where you are never do.

## What's proved
The compiler proves these for every input. It also proves that no index or sum in the package can go out of range.

**Panning**
- Panning forward shows every remaining cell once, in order, and gets to the end. Panning the other way undoes a pan. Only `set_document` and `set_layout` change where the windows are.
- A window ends inside a word only if that word is longer than the room for text. Until you call `set_layout`, such a word is cut every full window from its start.
- In a new display, each window takes in as many of its line's words as fit.
- Lines and paragraphs begin just where this page says, and no window ever has cells from two lines.
- Moving by lines visits each line in that direction once, in order. The moves to a line, a paragraph or a position, and the answers about the window's line, are as this page says.

**The row, the buttons and the caret**
- A row is as wide as the display, and its status cells hold the status. The others hold the message if there is one, and otherwise the window.
- The caret's dots are added to one cell, and the selection's to just the selected cells. Neither takes away a dot.
- The button above a document's cell returns the span that you gave for that cell. No other button returns any text.
- Setting the caret brings it into the window, unless the reader has panned or a message is showing, when the window doesn't move. Only a button over the text or `follow_caret` ends the wait after a pan.

**Messages**
- Panning forward shows each of a message's cells once, in order, and then leaves the display as it was. Its windows take in as many words as fit, and split only a word that's too long.
- The same window returns after a message, unless you call `pan_to`, `pan_to_line`, `follow_caret`, `set_layout` or `set_document`.

**Changing the layout**
- The window begins at the same cell, or at the start of its word if that now fits. But if it was showing the caret and following it, the reader gets the caret's window. If the room for text is the same, no window changes.
- The reader stays in their line. If they have panned, nothing that was in or after their window gets behind them. The caret, the selection and the wait after a pan all stay.

**Edits, while the window follows the caret**
- The reader gets a window that has the caret.
- If a listed change takes out the text just before the window, and the caret isn't past whatever replaced it, the windows are divided from the top.

**Edits, after a pan, during a message, or with no caret**
- A window that had more than the cell for the end of the text isn't left with only that, unless the document is empty.
- With a list, a window whose words are unchanged keeps exactly its cells, up to any new break. The last window may take in more. This leaves out a window of only labels and repeated text that begins like a cell that the reader has passed.
- With a list, if a window doesn't keep its words, no unread text gets behind it. That means text that was in or after the window, or was put in at its start. It leaves out labels, and text that also has a cell before the window.
- Such a window has the cell for what has become of its first cell's text, or a later one, unless it goes back for a label there or for other text that it hadn't passed. This leaves out a window that began with repeated text, or has no text left.
- With no list, a window keeps its cells, up to any new break, if the edit is wholly after it or wholly before its words. It also does after edits on both sides, if each version has the window's dots just once. This leaves out edits to the rest of a long word, text that's added after the last window, and any edit that could have been right at the window's start.
- With no list, the guess is the one that NOTES.md describes. If any dots changed before the window, no unread text after the last change is skipped.

## What's only tested
- The proofs about a list rely on three steps that are only tested. Those join a deletion and an insertion that touch, show a replacement at the end of the text to a reader who's waiting there, and decide whether a change touches a word.
- With a list, the tests check that labels, lines' ends and repeated text stay behind a reader who has passed them, so that an edit doesn't send them back to a line that it left alone. They also check which cells count as repeated, and which of several identical copies the reader stays on.
- With a list, they check just where a window goes when its words change, and that no unread text gets behind one whose words don't, unless the translator moves it there.
- They check how many words the windows take in after an edit, and which window shows the caret after a backspace with no list, or one that deletes a break with no text.
- They check that moving by lines and asking where you are don't look through the document. They also check the default dots, `Span.between`, the Unicode conversions, which word a `BadLink` names, and the wording of failures.

Each module's tests are beside it, and those for edits are in edits/. The generated tests in tests/ compare the package with a plain model, and follow the reader through random edits. test/book.stet reads and edits a million words, and a million lines.
