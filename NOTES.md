# Notes

## Open questions
- **When has the reader stopped panning?** SPEC.md doesn't say. Tracking waits until the reader presses a button over the text or the caller asks for the caret. No timer ends the wait, since that would pull the text away from a slow reader.
- **What if the caret moves during a message?** "Following the caret" and "the earlier window returns exactly" then disagree. The earlier window wins, and tracking catches up at the caret's next move.
- **Is a space a cell that can't be skipped?** Yes. So a window can begin with a space, or hold nothing else if it falls between two words that each fill the display.

## Rules that must always hold
1. Panning forward shows me every cell once, in order, and panning back retraces the same windows.
2. A word is split only if it's too long for the cells that the status cells leave.
3. The button above a cell leads to the text that produced that cell. No other button leads to any text.
4. Once I've panned, the caret doesn't move my window until I say so. Otherwise the window shows the caret when it moves.
5. After a message I'm back at exactly the window that I was reading.
6. A row is exactly as wide as my display. Text never covers the status cells, and a mark never takes away a dot.
