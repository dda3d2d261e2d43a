// A message that covers the document for a while. It has windows of its own, so reading it never
// touches the document's.

import ./braille { Dots, blank }
import ./windows { Direction, Width, Windows, are_full, divides }

pub type Message {
  pub readonly cells: List<Dots>,
  pub readonly windows: Windows,
  pub readonly deadline: MonotonicTime?,
}
  claim @windows.cell_count() == @cells.size

// Blank cells separate the message's words.
pub fn Message.new(cells: [Dots], width: Width, deadline: MonotonicTime?) -> Message {
  require not cells.is_empty()
  claim result.cells == cells and result.deadline == deadline and result.windows.start() == 0
  claim result.is_divided(width) and result.is_packed(width)

  joined = List.filled_by(cells.size, i => i > 0 and cells[i - 1] != blank and cells[i] != blank)
  Message { cells, windows: Windows.from_top(joined, [], width), deadline }
}

pub fn Message.window(self) -> [Dots] {
  claim result == @cells[@start()..@end()]

  @cells[@windows.start()..@windows.end()]
}

// Returns false if that would leave the message. Once the reader has panned within it, they're
// reading it, so it no longer times out.
pub fn Message.pan(edit self, direction: Direction) -> Bool {
  claim @cells == old @cells and @windows.edges == old @windows.edges
  claim result == (old self).has_more(direction)
  claim if result { @is_pan_of(old self, direction) } else { self == old self }

  if not @windows.pan(direction) { return false }
  @deadline = none
  true
}

// What's showing is the message's cells from `start` up to `end`.
pub spec fn Message.start(self) -> Int { @windows.start() }
pub spec fn Message.end(self) -> Int { @windows.end() }

pub spec fn Message.has_more(self, direction: Direction) -> Bool {
  if direction == :forward { @end() < @cells.size } else { @start() > 0 }
}

// Whether this is the same message, one window along, and with no deadline.
pub spec fn Message.is_pan_of(self, earlier: Message, direction: Direction) -> Bool {
  @cells == earlier.cells
    and @windows.edges == earlier.windows.edges
    and @deadline is none
    and if direction == :forward { @start() == earlier.end() } else { @end() == earlier.start() }
}

// Whether each of the message's windows fits in this many cells, and ends where it may.
pub spec fn Message.is_divided(self, width: Int) -> Bool {
  divides(@windows.edges, joins(@cells), width)
}

// Whether each of the message's windows takes in as many words as fit in this many cells.
pub spec fn Message.is_packed(self, width: Int) -> Bool {
  are_full(@windows.edges, joins(@cells), [], width)
}

// Whether each cell is in the same word as the one before it.
spec fn joins(cells: [Dots]) -> [Bool] {
  range_list(0, cells.size).map(i => i > 0 and cells[i - 1] != blank and cells[i] != blank)
}
