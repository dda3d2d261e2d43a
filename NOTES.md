# Notes

## Rules that must always hold
1. Panning forward shows me every cell once, in order, and panning back retraces the same windows.
2. A word is split only if it's too long for the cells that the status cells leave.
3. The button above a cell leads to the text that produced that cell. No other button leads to any text.
4. Once I've panned, the caret doesn't move my window until I say so. Otherwise the window shows the caret when it moves.
5. After a message I'm back at exactly the window that I was reading.
6. A row is exactly as wide as my display. Text never covers the status cells, and a mark never takes away a dot.
7. When I say what changed, an edit elsewhere never changes the words in a held window (one that isn't following the caret), with or without a message.
8. When I say what changed, no text that the reader had yet to read gets behind them. But a window whose own words are unchanged keeps them, even if a translator moves unread text before it.
9. No window ever has cells from two lines, whatever edits and messages came before.
10. Going forward by lines visits every later line once, in order, and going back visits every earlier one.
11. While tracking waits, a change of layout never puts a cell that was in or after my window behind me.
12. A change of layout never moves me to another line.
13. When I say what changed, an edit never sends me back to an earlier line that it left alone, unless my text was cut off, or unread text moved there. It has one limit: among lines with no text at all, not even for their ends, an insertion right beside text that's taken out may send me back to one of those lines.
14. When I delete just before a window that's following the caret, the windows are divided from the top.

## Other rules
- A word that's too long for the display begins a new window, and is cut every full window from there. If a change of layout finds the reader partway through it, it's also cut where their window begins, and every full window from there. So the part just before may be short.
- A space is a cell like any other, and is never skipped. So a window can begin with a space, or hold nothing else if it falls between two words that each fill the display.
- The caller may mark any word as ending its line. The break comes after that word's spaces, and adds no cell. A mark never makes a line that has no cell, but a marked word with no cells or spaces does end the line that came before it.
- Every line begins a new window, and panning goes on from one line into the next. A document with no marks is one line, and messages have no lines.
- The cell for the end of the text is in the last line. After a final break, it's a line by itself.
- Lines count from 0. During a message, the line's number, and whether the window begins or ends it, are those of the window underneath.
- Line forward and line back go to the first window of the next or the previous line, from anywhere in this one. Neither they nor asking where I am may read through the document.
- A line is blank if it has nothing but its words' spaces, whatever their dots, or the cell for the end of the text. So a line with just a bullet isn't. A paragraph begins at a line that isn't blank, and is the first line or follows a blank one.
- Paragraph forward and paragraph back go to the nearest window, after or before this one, that begins a paragraph.
- Moves by a line or a paragraph count as pans. With nowhere to go, they return false and change nothing. During a message, they only dismiss it, and return true.
- Going to a line by its number shows its first window, with any bullet, dismisses any message, and makes tracking wait. If there's no such line, it fails and changes nothing.
- If the last word fills its window, the blank cell for the end of the text gets a window of its own.
- After a pan, tracking waits until the reader presses a button over the text or the caller asks for the caret. No timer ends the wait.
- A pan that can't move changes nothing, so it doesn't make tracking wait. Panning onto the caret doesn't end the wait.
- The caret is on one cell: the first in view that stands for its text, or else the first in the document. If no cell does, it's on the cell for the nearest later text.
- A cell is selected if any of its text is. A cell with no text is selected along with the text that follows it.
- A mark only adds dots. So in eight-dot braille, the caret or the selection can't be felt on a cell that already has its dots, even if the caret blinks.
- A new message replaces the one that's showing. An empty message is refused.
- Once the reader pans within a long message, it no longer times out. A status button leaves a message showing.
- If the caret moves during a message, the earlier window still returns, and tracking catches up at the caret's next move.
- If the window's own words are edited during a message, the reader returns to the same place, with the new words. Text that's put in right at the window's start counts as such an edit.
- `set_document` may be given a list of changes. They come in the text's order, may touch but not overlap, lie within the old text, and account for the new text's size. Otherwise the call fails and changes nothing.
- A plain deletion and a plain insertion that touch, in either order, count as one replacement. They're paired from the start of the list, ignoring changes that do nothing. Other changes that touch stay separate.
- With a list, a held window whose words are unchanged keeps exactly its cells, up to any break that has come inside it. A word has changed if any of its text was replaced, or it's translated differently, even in a part that's outside the window. The last window takes in text that's added at the end.
- Text that's put in exactly at the window's start is shown. A replacement that ends there isn't, since it replaced what had been read (but see the next rule). Nor is text that's put in before unchanged words, if the window began partway through the cells for their first piece of text.
- But if a held window has only the cell for the end of the text, a listed replacement that ends there is shown, from the word where it begins, or that part of a long word. A plain deletion leaves the reader at the end.
- With a list, a window whose words changed goes to the word that now holds its first cell's text, or to that part of a long word. If that text was replaced, it goes to where the replacement begins, or after a plain deletion to what followed. If the translator has put unread text earlier than that, it goes there.
- It also goes back for a bullet or a label at that place, if the reader had yet to reach it or it came with new text. A line's end or a label that they had passed stays behind, even if its line is rewritten. What follows a deletion is shown with its own bullet.
- With a list, text that the reader has passed doesn't pull them back because a later cell repeats it. A window that begins with such a repeat stays on that copy, or goes to what followed if the copy has gone.
- Repeats, labels and lines' ends that look alike are counted in order, from the last text that was read and is shown only once. If text was deleted among them, those that are left go to the reader's own line and what follows it. Otherwise it's the reader's copy that is taken to have gone.
- With no list, after an edit that's wholly before or after the window's first cell, the window begins at the same cell, as long as that cell's word is unchanged. If none of the window's words changed, it ends at the same cell too, or at a break that has come inside it, unless it's following the caret, when it takes in whatever now fits. Where text repeats, an edit that could have been at the window's start is taken to be there. If the text changed on both sides, the window stays on its own dots if each version has them just once. Otherwise it goes to the word at its old position, or to where the last change ends if that comes first.
- The new document's breaks always apply, with or without a list, even if nothing else differs. One that comes inside a held window is an edit to its own words: the reader keeps their place, and the window ends at the break.
- A break that comes or goes anywhere else leaves a held window its cells, if its words are unchanged. That includes joining its line to the one before. A newline that's put in exactly at the window's start is shown, like any other text.
- With no list, a blank newline has the same dots as the spaces beside it. So if the dots differ only by blank cells that came or went at the window's start, and the breaks up to there changed too, the edit is taken to be before the window.
- After any edit, the other windows are divided afresh, and the one before the reader's may be short.
- If an edit leaves a held window nothing but the cell for the end of the text, and it had more before, the windows are divided from the top, and the last one that has any other cell is shown. The wait goes on, and a message stays. An empty document is blank.
- A window that's following the caret gives up its start if an edit leaves it no text, or if the caret deletes the text or the break just before it. The windows are then divided from the top, so the reader feels what they're deleting.
- That goes by the text that was deleted, whatever becomes of its cells, and includes text that was replaced. Hidden markup and labels may lie between it and the window. The caret mustn't be past whatever took its place.
- With no list, that's recognized for a single edit that shortens the text and leaves the caret at its end. Cells that go from just before the window count too, unless a list shows that other text went.
- A window that's following the caret goes with it onto a new line.
- If the caret deletes a break, and the text before it fills its window, the reader gets the caret's window.
- The caller may change the layout in one call: the width, the number of status cells and their side. If that leaves no cell for text, it fails and changes nothing. Otherwise it first dismisses any message, even if the layout is the same, and the row and the buttons follow at once.
- After a change of layout, the window begins at the same cell, and takes in as many of its line's words as now fit. The other windows are divided afresh, and the one before may be short. If the room for text is the same as before, all of the windows stay as they are.
- A window that began partway through a long word goes back to that word's start if a change of layout makes it fit.
- If tracking is on, and the window had the caret but no longer has room for it, the reader gets the window that now holds the caret. A window that didn't have the caret doesn't go to it.
- A change of layout isn't a pan, so it neither starts nor ends the wait. The caret, the selection and the dots that mark them stay.
- The status keeps as many of its cells as fit, counting from the left. The rest are forgotten, and any new status cells are blank.
- A window that a change of layout left partway through a long word, or a short part of one, outlasts edits like any other. If an edit changes how much of the word comes before the window, the word is cut every full window from its start again. If it makes the word fit, the word is shown whole.
