# Reviews

## 2027-01-07, at 1ffab34
Two small bugs, both in which window shows the caret after an edit. I found no lost cell, wrong button, panic or slow call.

**Tried:** README.md's two examples from another project, and the demo. 400,000 generated documents with contractions, capitals, hidden markup, bullets, indents and long words, each with a held window, an edit with and without a list, and often a change of layout. About 60,000 backspaces at a window's first cell, compared with a new display. Logs that scroll, repeat or are cut. Documents of 3 to 6 million cells that are all spaces, blank lines, bullets or huge words, where no call took over 0.3 s.

The examples use `translated` in samples.tests, where "the" is one cell and "/" is a newline. Each has 8 cells and no status cells. In a row, "_" is a blank cell and the caret is in brackets. A change is written as "start to end, by size".

### Bugs
1. **Joining an indented line to the one before doesn't show that line.** In `"one/  two"`, set the caret at 6, on the "t". Replace the newline and the indent by one space: give `"one two"` with the caret at 4, and the change 3 to 6, by 1.
   - **Right:** `one_[t]wo_`. NOTES.md says that a window that's following the caret gives up its start if the caret deletes the break just before it, so that the reader feels what they're deleting. The same call with no list gives this.
   - **Got:** `_[t]wo____`, which feels like a line of its own with a smaller indent. "one" is left in the window before, even with 40 cells.
   - It can also happen with no list. At 40 cells, in `"call /    next/end"` with the caret at 10, give `"call next/end"` with the caret at 5. The row begins `_[n]ext`, and should begin `call_[n]ext`, as it does with the change 5 to 10, by 0.
2. **A backspace that undoes a contraction can't be felt.** In `"we saw the/end"`, set the caret at 10. The words fill a window, so the row is `[_]_______`. Delete the "e": give `"we saw th/end"` with the caret at 9, and either no list or the change 9 to 10, by 0.
   - **Right:** `th[_]_____`. By the same rule, the caret deleted the cell just before the window, so the windows are divided from the top. That's what happens when the deleted letter has a cell of its own.
   - **Got:** `[_]_______` again, so the key seems to have done nothing. "th" is alone in the window before. In mid-line, `"we saw the cat"` stays at `[_]cat____` in the same way, and should be `th[_]cat__`.

### For the owner to decide
These follow README.md or NOTES.md, but could hurt a reader. You've already accepted most of the rules behind them.
- **With no list, unread text can be skipped with no warning,** in more cases than README.md named.
  - One deletion is enough if lines begin alike. Pan to "disk " in `"warn disk full/warn fan off/ok"`, and drop the first line. The window is "fan off/", past that line's "warn ".
  - A window counts as repeated if its dots are part of another word. Pan to "end/" in `"one/end/append/six/"`, and give `"end/append/six/new/"`. The window is "append/".
  - If the window has scrolled off, so may the line after it. Pan to "b two/" in `"a one/b two/c six/d ten/"`, and give `"c six/d ten/e new/f row/"`. The window is "d ten/".
- **Even with a list, new lines can get behind a reader who's waiting at a log's end,** if they come in the change that rewrites its last line. Pan to the blank window at the end of `"one/10%/"`, and give `"one/99%/failed/"` with 4 to 8, by 11. The display stays blank, and "failed" is behind the reader. Should a replacement that ends at the end of the text be shown?
- **A cut can still leave a blank display.** Pan to "six ten" in `"one//six ten"`, and give `"one//"`. The reader gets the empty line, which feels like an empty document. Should it go back to the last window that has a word?
- **A caret that moved during a message stays out of view, though tracking is on.** In `"one two six ten"`, move it from 0 to 13 during one. Afterward the row is `one_two_`, with no caret.
- **The caret can't be felt on a cell that already has its dots,** even when it blinks.
- **Where several cells stand for the caret's text, only `set_caret` and `set_document` choose among them.** With 2 cells, `"eBay"` and the caret at 1, pan forward. The row is `ba` with no caret, and setting the same caret again gives `[b]a`. NOTES.md says that it's on the first in view.
- **`:status_too_long` blames the wrong setting after `set_layout`.** With 4 status cells in `Options` and then 2 from `set_layout`, a status of 3 is "longer than Options.status_cells".
