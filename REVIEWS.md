# Reviews

## 2027-01-07, at 1ffab34
Two small bugs, both in which window shows the caret after an edit. I found no lost cell, wrong button, panic or slow call.

**Tried:** README.md's two examples from another project, and the demo. 400,000 generated documents with contractions, capitals, hidden markup, bullets, indents and long words, each with a held window, an edit with and without a list, and often a change of layout. About 60,000 backspaces at a window's first cell, compared with a new display. Logs that scroll, repeat or are cut. Documents of 3 to 6 million cells that are all spaces, blank lines, bullets or huge words, where no call took over 0.3 s.

The examples use `translated` in samples.tests, where "the" is one cell and "/" is a newline. Each has 8 cells and no status cells. In a row, "_" is a blank cell and the caret is in brackets. A change is written as "start to end, by size".

### Bugs
1. **Joining an indented line to the one before doesn't show that line.** In `"one/  two"`, set the caret at 6, on the "t". Replace the newline and the indent by one space: give `"one two"` with the caret at 4, and the change 3 to 6, by 1.
   - **Right:** `one_[t]wo_`. NOTES.md says that a window that's following the caret gives up its start if the caret deletes the break just before it, so that the reader feels what they're deleting. The same call with no list gives this.
   - **Got:** `_[t]wo____`, which feels like a line of its own with a smaller indent. "one" is left in the window before, even with 40 cells.
   - It can also happen with no list. At 40 cells, in `"call /    next/end"` with the caret at 10, give `"call next/end"` with the caret at 5. The row begins `_[n]ext`, and should begin `call_[n]ext`, as it does with the change 5 to 10, by 0.
2. **A backspace that undoes a contraction can't be felt.** In `"we saw the/end"`, set the caret at 10. The words fill a window, so the row is `[_]_______`. Delete the "e": give `"we saw th/end"` with the caret at 9, and either no list or the change 9 to 10, by 0.
   - **Right:** `th[_]_____`. By the same rule, the caret deleted the cell just before the window, so the windows are divided from the top. That's what happens when the deleted letter has a cell of its own.
   - **Got:** `[_]_______` again, so the key seems to have done nothing. "th" is alone in the window before. In mid-line, `"we saw the cat"` stays at `[_]cat____` in the same way, and should be `th[_]cat__`.

### For the owner to decide
These follow README.md or NOTES.md, but could hurt a reader. You've already accepted most of the rules behind them.
- **With no list, unread text can be skipped with no warning,** in more cases than README.md named.
  - One deletion is enough if lines begin alike. Pan to "disk " in `"warn disk full/warn fan off/ok"`, and drop the first line. The window is "fan off/", past that line's "warn ".
  - A window counts as repeated if its dots are part of another word. Pan to "end/" in `"one/end/append/six/"`, and give `"end/append/six/new/"`. The window is "append/".
  - If the window has scrolled off, so may the line after it. Pan to "b two/" in `"a one/b two/c six/d ten/"`, and give `"c six/d ten/e new/f row/"`. The window is "d ten/".
- **Even with a list, new lines can get behind a reader who's waiting at a log's end,** if they come in the change that rewrites its last line. Pan to the blank window at the end of `"one/10%/"`, and give `"one/99%/failed/"` with 4 to 8, by 11. The display stays blank, and "failed" is behind the reader. Should a replacement that ends at the end of the text be shown?
- **A cut can still leave a blank display.** Pan to "six ten" in `"one//six ten"`, and give `"one//"`. The reader gets the empty line, which feels like an empty document. Should it go back to the last window that has a word?
- **A caret that moved during a message stays out of view, though tracking is on.** In `"one two six ten"`, move it from 0 to 13 during one. Afterward the row is `one_two_`, with no caret.
- **The caret can't be felt on a cell that already has its dots,** even when it blinks.
- **Where several cells stand for the caret's text, only `set_caret` and `set_document` choose among them.** With 2 cells, `"eBay"` and the caret at 1, pan forward. The row is `ba` with no caret, and setting the same caret again gives `[b]a`. NOTES.md says that it's on the first in view.
- **`:status_too_long` blames the wrong setting after `set_layout`.** With 4 status cells in `Options` and then 2 from `set_layout`, a status of 3 is "longer than Options.status_cells".

## 2027-01-07, second review, at a58b7a2
Three more bugs, all in where the window goes after an edit. In the first two, a correct list of changes does worse than no list. I found no lost cell, wrong button, panic or slow call.

**Tried,** looking where the review above didn't: text that has cells in several places, newlines and trailing labels that stand for no text, one edit listed in different ways, messages with blanks at their ends, and the order of calls. 20,000 generated sessions of 100 events, which mixed typing, turning contractions on and off, layouts, messages, selections and buttons, with every cell and its button checked after each event. A list of a million changes, a million words with the same links, and a message of a million cells, at 1, 40 and 360 cells, where no edit or message took over 0.7 s.

The examples are written as above, with 8 cells. A "|" is a line's end that stands for no text, as between a list's items or a terminal's rows: a blank space with an empty source, and a break after it.

### Bugs
1. **If a table repeats a heading, an edit to the reader's words throws them back to its first copy.** The text is `"age/ann/bob/41"`. Its last line is shown as "age 41", where the cells for "age" link to the heading at 0 to 3, and the space has no text. Call `pan_to_line(2)`, for `bob_____`. Give the same document with "rob" for "bob", and the change 8 to 9, by 1.
   - **Right:** `rob_____`, in line 2. NOTES.md says that the window goes to where the replacement begins, and earlier only for unread text. README.md says that text isn't unread if it also belongs to a cell that the reader had passed. The same call with no list gives this.
   - **Got:** `age_____`, in line 0, so the reader's place is lost. It also happens under a message. In a table of 10,000 lines at 40 cells, changing one letter took the reader from line 9,001 to line 0.
   - A reader who's on `age_41__` when it becomes 42 (13 to 14, by 1) also goes to line 0, and should get `age_42__`.
2. **If lines end in a cell with no text, an edit sends the reader to the end of the line before, which feels blank.** In `"one|two|end|"`, whose text has 9 characters, call `pan_to_line(1)`, for `two_____`. Delete that line: give `"one|end|"` with the change 3 to 6, by 0.
   - **Right:** `end_____`, in line 1. NOTES.md says that after a plain deletion the window goes to what followed, and that a label that was just before the window stays behind. That's what happens with no list, or if the newlines have text.
   - **Got:** `________`, in line 0, even with 40 cells. If each line also ends in a label " btn" that has no text, the row is `_btn____`, which is the label for "one".
   - Filling an empty line fails too. In `"one||end|"`, call `pan_to_line(1)`, and give `"one|new|end|"` with 3 to 3, by 3. Text that's put in at the window's start should be shown, as `new_____`. The row stays blank, and the reader is now in line 0.
3. **A backspace can't be felt if earlier text changes in the same call,** such as a count of characters. In `"9/one four/end"`, set the caret at 10, for `[_]_______`. Give `"8/one fou/end"` with the caret at 9, and the changes 0 to 1, by 1, and 9 to 10, by 0.
   - **Right:** `one_fou[_]`, by the same rule as bug 2 in the review above. That's the row if the "9" is left alone.
   - **Got:** `[_]_______` again.

### For the owner to decide
These follow README.md or NOTES.md, but could hurt a reader.
- **A replacement that's listed as a deletion and an insertion, as a diff gives it, can move the reader or skip text.** Should changes that touch count as one?
  - Pan to "six ten/" in `"one two six ten/end"`, and rewrite that line as `"one two six far/"`, listed as 0 to 0, by 16, and 0 to 16, by 0. The window is "end", with all of the new line behind it. As one change, it's "one two ".
  - Go to "two/" in `"one/two/six/"`, and rewrite the first line as `"new/"`, listed as 0 to 4, by 0, and 4 to 4, by 4. The window is "new/". As one change, it stays on "two/".
- **The demo's order of calls hides the first backspace after a pan or during a message.** It calls `follow_caret` after `set_document`, and README.md gives no order. In `"one/"` with the caret at 4 and a message showing, give `"one"` with the caret at 3. That order gives `[_]_______`, and calling `follow_caret` first gives `one[_]____`.
- **A message can still feel blank,** which is why an empty one is refused. A single blank cell is accepted, and " finished" begins with a blank window. Panning forward in "all done " gives a blank window that no longer times out.
- **An indented line can feel like an empty one.** In `"if x/    return/end"`, going a line forward gives `________`, since "return" doesn't fit after the indent. A reader who's going by lines may pass it.
