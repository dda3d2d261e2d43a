# Notes

## Rules that must always hold
1. Panning forward shows me every cell once, in order, and panning back retraces the same windows.
2. A word is split only if it's too long for the cells that the status cells leave.
3. The button above a cell leads to the text that produced that cell. No other button leads to any text.
4. Once I've panned, the caret doesn't move my window until I say so. Otherwise the window shows the caret when it moves.
5. After a message I'm back at exactly the window that I was reading.
6. A row is exactly as wide as my display. Text never covers the status cells, and a mark never takes away a dot.
7. When I say what changed, an edit elsewhere never changes the words in a held window (one that isn't following the caret), with or without a message.
8. When I say what changed, no text that the reader had yet to read gets behind them. But a window whose own words are unchanged keeps them, even if a translator moves unread text before it.
9. No window ever has cells from two lines, whatever edits and messages came before.
10. Going forward by lines visits every later line once, in order, and going back visits every earlier one.
11. While tracking waits, a change of layout never puts a cell that was in or after my window behind me.
12. A change of layout never moves me to another line.
13. When I say what changed, an edit never sends me back to an earlier line that it left alone, unless my text was cut off, or unread text moved there. It has one limit: among lines with no text at all, not even for their ends, an insertion right beside text that's taken out may send me back to one of those lines.
14. When I delete just before a window that's following the caret, the windows are divided from the top.

## Other rules
**Windows**
- A space is a cell like any other. So a window can begin with one, or hold nothing else if it falls between two words that each fill the display.
- The cell for the end of the text is in the last line. It has a window of its own if the last word fills one, and a line of its own after a final break.
- A break never makes a line that has no cell, but a word with no cells or spaces can end the line that came before it. Messages have no lines.
- A word that's too long for the display begins a new window. If a change of layout finds the reader partway through it, it's also cut where their window begins, and every full window from there. That cut, and a short part before it, outlast edits, unless one changes how much of the word comes before the window, or makes the word fit.
- After an edit or a change of layout, the windows around the reader's are divided afresh, so the one before it may be short. After a change of layout, the reader's own takes in all that fits.
- A change of layout cuts the status short on the right, or adds blank cells there.

**The caret, the selection and messages**
- A pan that can't move changes nothing, so it doesn't make tracking wait.
- The caret is on the first cell in view that stands for its text, or else the first in the document. If no cell does, it's on the cell for the nearest later text.
- A cell is selected if any of its text is. A label is selected along with the text that follows it.
- A new message replaces the one that's showing. Once the reader pans within a message, it no longer times out. A status button or an edit leaves it showing.
- If the caret moves during a message, tracking catches up at its next move after the message.

**Any edit**
- The new document's breaks always apply. One that comes inside a held window ends it there. Any other that comes or goes leaves that window its cells, if its words are unchanged.
- Text that's put in exactly at a held window's start is shown, even a newline. If the window's own words are edited, the reader keeps their place, with the new words.
- A held window's text is cut off if it had more than the cell for the end of the text, and an edit would leave it only that. The windows are then divided from the top, and the wait goes on.
- A window that's following the caret keeps its start, and takes in all that fits. The windows are divided from the top instead if it has no text left, or if the caret deletes or replaces the text or the break just before it. Either way, the reader gets the caret's window.
- That goes by the text that was deleted, whatever becomes of its cells, and hidden markup and labels may lie between it and the window. Cells that go from just before the window count too, unless a list shows that other text went.

**Edits with a list**
- Only a plain deletion and a plain insertion that touch are joined, in either order. They're paired from the start of the list, ignoring changes that do nothing.
- The last window takes in text that's added at the end.
- A word has changed if any of its text was replaced, text was put in inside it, or it's translated differently, even in a part that's outside the window.
- A window whose words changed goes to the word, or the part of a long word, that now holds its first cell's text. If that text was replaced, it goes to where the replacement begins. It goes further back for unread text that the translator has put earlier, and for a label at that place that the reader had yet to reach or that came with new text. So what follows a deletion is shown with its own bullet.
- A replacement that ends at the window's start stays behind it. So does text that's put in before unchanged words, if the window began partway through the cells for their first piece of text.
- But if a held window has only the cell for the end of the text, a replacement that ends there is shown, from the word where it begins, or that part of a long word. A plain deletion leaves the reader at the end.
- A label or a line's end that the reader has passed stays behind, even if its line is rewritten. Text that they've passed doesn't pull them back because a later cell repeats it. A window that begins with such a repeat stays on that copy, or goes to what followed if the copy has gone.
- Repeats, labels and lines' ends that look alike are counted in order, from the last text that was read and is shown only once. If text was deleted among them, those that are left go to the reader's own line and what follows it. Otherwise it's the reader's copy that is taken to have gone.

**Edits with no list**
- A held window has the cell at the first of these places that applies, unless its text was cut off:
  1. If no dots changed before its first cell, the same number of cells from the top. But a newline has the same dots as the spaces beside it. So if the dots differ only by blank cells that came or went there, and the breaks up to there changed too, the next applies.
  2. If none changed from its first cell on, the same number of cells from the end.
  3. If each version has the window's dots just once, counting any copy inside other words, where they are now.
  4. Its old position in the text, or the end of the last change if that comes first.
- A deletion just before a window that's following the caret is only recognized if it leaves the caret at its end.
