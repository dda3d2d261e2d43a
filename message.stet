// A message that covers the document for a while. It has windows of its own, so reading it never
// touches the document's.

import ./braille { Dots, blank }
import ./windows { Direction, Width, Windows }

pub type Message {
  pub readonly cells: List<Dots>,
  pub readonly windows: Windows,
  pub readonly deadline: MonotonicTime?,
}
  claim @windows.cell_count() == @cells.size

// Blank cells separate the message's words.
pub fn Message.new(cells: [Dots], width: Width, deadline: MonotonicTime?) -> Message {
  require not cells.is_empty()
  claim result.cells == cells and result.deadline == deadline and result.windows.start() == 0
  claim result.fits(width)

  joined = List.filled_by(cells.size, i => i > 0 and cells[i - 1] != blank and cells[i] != blank)
  Message { cells, windows: Windows.new(joined, width), deadline }
}

pub fn Message.window(self) -> [Dots] { @cells[@windows.start()..@windows.end()] }

// Returns false if that would leave the message. Once the reader has panned within it, they're
// reading it, so it no longer times out.
pub fn Message.pan(edit self, direction: Direction) -> Bool {
  claim @cells == old @cells and @windows.edges == old @windows.edges

  if not @windows.pan(direction) { return false }
  @deadline = none
  true
}

// Whether each of the message's windows fits in this many cells.
pub spec fn Message.fits(self, width: Int) -> Bool {
  every k in 1..@windows.edges.size { @windows.edges[k] - @windows.edges[k - 1] <= width }
}
