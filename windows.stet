// Divides a run of cells into windows, and keeps track of which one is being read.
//
// The windows are fixed in advance, and not worked out from wherever the reader happens to be, so
// panning back retraces exactly the windows that panning forward showed.
//
// This module knows cells only by their index. `joined[i]` says that cell i is in the same word as
// the cell before it, so a window that began there would split that word. `line_starts` lists the
// cells that have to begin a window.

pub type Width = Size where it >= 1
pub type Direction = forward | back

// Window k runs from edges[k] up to edges[k + 1], so there's no gap or overlap between two windows.
pub type Windows { pub readonly edges: List<Size>, pub readonly current: Size }
  where current + 1 < edges.size
  claim @edges[0] == 0
  claim every k in 0..@edges.size {
    every j in 0..k { @edges[j] < @edges[k] }
  }

// Fills each window in turn, and begins at the first.
pub fn Windows.from_top(joined: [Bool], line_starts: [Size], width: Width) -> Windows {
  require not joined.is_empty()
  proved require are_word_starts(line_starts, joined)
  claim divides(result.edges, joined, width) and keeps_lines_apart(result.edges, line_starts)
  claim result.start() == 0 and are_full(result.edges, joined, line_starts, width)
  claim has_full_cuts(result.edges, joined, width)

  Windows.around(joined, line_starts, width, place: 0, stop: none, cuts_at_place: false)
}

// Begins at the window that holds the cell `place`. A window starts where that cell's word does,
// even if the one before had room for it, so that a reader's window can outlast an edit. For the
// same reason, a window that starts at `place` stops at `stop` if it may, even with room to spare.
// A word that's too long for a window is cut every full window, and also at `place` if
// `cuts_at_place` is true.
pub fn Windows.around(
  joined: [Bool],
  line_starts: [Size],
  width: Width,
  place: Size,
  stop: Size?,
  cuts_at_place: Bool,
) -> Windows {
  require place < joined.size
  proved require are_word_starts(line_starts, joined)
  claim divides(result.edges, joined, width) and keeps_lines_apart(result.edges, line_starts)
  claim result.start() <= place < result.end()
  claim if not joined[place] { result.start() == place }
  claim if cuts_at_place and may_cut(joined, width, place) { result.start() == place }
  claim if result.start() == place and stop is some(end) and is_window(joined, width, place, end) {
    is_cut_at_line(line_starts, place, end, result.end())
  }

  claim if result.start() == place and stop != result.end() {
    is_full(joined, line_starts, width, place, result.end())
  }

  claim if place == 0 and stop is none { are_full(result.edges, joined, line_starts, width) }
  claim if not may_cut(joined, width, place) { result.start() == start_of_word(joined, place) }
  claim if cuts_at_place and stop is none {
    are_full_except_before(result.edges, joined, line_starts, width, result.start())
  }

  spec is_regular = (not cuts_at_place or (place - start_of_word(joined, place)) % width == 0)
    and if stop is some(end) and splits(joined, end) { end == place + width }

  claim if is_regular { has_full_cuts(result.edges, joined, width) }
  claim terminates

  (word_start, word_end) = word_around(joined, place)
  cut = if cuts_at_place and word_end - word_start > width { place } else { word_start }
  var edges: List<Size> = [0], start: Size = 0, next_line: Size = 0
  while start < joined.size {
    decreases joined.size - start
    invariant edges.size >= 1 and edges[0] == 0 and edges[edges.size - 1] == start
    invariant next_line <= line_starts.size
      and every k in 0..line_starts.size { (k < next_line) == (line_starts[k] < start) }
    invariant start < cut or edges.has(cut)
    invariant if is_regular and word_start <= start <= cut { (cut - start) % width == 0 }
    invariant if stop is none {
      are_full_except_before(edges, joined, line_starts, width, cut)
    }

    invariant if stop is some(end) and is_window(joined, width, place, end) {
      every k in 1..edges.size {
        edges[k - 1] != place or is_cut_at_line(line_starts, place, end, edges[k])
      }
    }

    invariant every k in 1..edges.size {
      edges[k - 1] != place
        or stop == edges[k]
        or is_full(joined, line_starts, width, place, edges[k])
    }

    if line_starts.get(next_line) == start { next_line += 1 }
    line_end = line_starts.get(next_line) else joined.size
    next_fixed = if start < word_start { word_start } else { cut }
    start = if start < next_fixed <= min(start + width, line_end) {
      next_fixed
    } else if start == place and stop is some(end) and can_stop(joined, width, start, end) {
      min(end, line_end)
    } else if line_end - start <= width {
      line_end
    } else {
      window_end(joined, width, start)
    }

    edges.push(start)
  }

  var windows = Windows { edges, current: 0 }
  windows.show(place)
  windows
}

// The first cell of the word that a cell is in, and the cell after its last.
pub fn word_around(joined: [Bool], cell: Size) -> (Size, Size) {
  require cell < joined.size
  claim result.0 == start_of_word(joined, cell) and result.1 == end_of_word(joined, cell + 1)

  words_around(joined, cell, cell + 1)
}

// Widens the cells from `start` up to `end` to whole words.
pub fn words_around(joined: [Bool], start: Size, end: Size) -> (Size, Size) {
  require start < end <= joined.size
  claim result.0 == start_of_word(joined, start) and result.1 == end_of_word(joined, end)

  first = joined[..start + 1].find_last_where(is_joined => not is_joined) else 0
  rest = joined[end..]
  (first, end + (rest.find(false) else rest.size))
}

// Whether a window can run from `start` up to `end` without splitting the word that's there, unless
// that word is too long for a window and is all that this one has.
fn can_stop(joined: [Bool], width: Width, start: Size, end: Size) -> Bool {
  claim result == is_window(joined, width, start, end)

  if not (start < end <= min(start + width, joined.size)) { return false }
  if not (joined.get(end) else false) { return true }
  (word_start, word_end) = word_around(joined, start)
  end < word_end and word_end - word_start > width
}

fn window_end(joined: [Bool], width: Width, start: Size) -> Size {
  require start + width < joined.size
  claim is_window(joined, width, start, result)
  claim is_full(joined, [], width, start, result)

  for end in reverse start + 1..start + width + 1 {
    if not joined[end] { return end }
  }

  start + width
}

// The first cell of the current window.
pub fn Windows.start(self) -> Size { @edges[@current] }

// The cell after the current window's last.
pub fn Windows.end(self) -> Size { @edges[@current + 1] }

pub fn Windows.cell_count(self) -> Size { @edges[@edges.size - 1] }

// Moves to the neighboring window, or returns false if there's none on that side.
pub fn Windows.pan(edit self, direction: Direction) -> Bool {
  claim @edges == old @edges
  claim match direction {
    :forward => result == ((old self).end() < @cell_count())
    :back => result == ((old self).start() > 0)
  }

  claim if not result { @current == old @current }
  claim if result {
    @current == old @current + if direction == :forward { 1 } else { -1 }
  }

  next = match direction {
    :forward => @current + 1
    :back => @current - 1
  }

  if not (0 <= next < @edges.size - 1) { return false }
  @current = next
  true
}

// Moves to the window that holds a cell.
pub fn Windows.show(edit self, cell: Size) {
  require cell < @cell_count()
  claim @edges == old @edges
  claim @start() <= cell < @end()
  claim if (old self).start() <= cell < (old self).end() { @current == old @current }

  @current = @edges.partition_point(edge => edge <= cell) - 1
}

// Whether the windows between these edges cover all of the cells, and each ends where it may.
pub spec fn divides(edges: [Size], joined: [Bool], width: Int) -> Bool {
  edges.last() == joined.size
    and every k in 1..edges.size { is_window(joined, width, edges[k - 1], edges[k]) }
}

// Whether a window that begins at `start` may end at `end`.
pub spec fn is_window(joined: [Bool], width: Int, start: Int, end: Int) -> Bool {
  0 <= start < end <= min(start + width, joined.size)
    and may_cut(joined, width, end)
    // If it ends inside a word, it has nothing but that word.
    and if splits(joined, end) {
      every inside in start + 1..end { splits(joined, inside) }
    }
}

// Whether an edge just before this cell would be between words, or in one that's too long for a
// window.
pub spec fn may_cut(joined: [Bool], width: Int, cell: Int) -> Bool {
  not splits(joined, cell) or end_of_word(joined, cell) - start_of_word(joined, cell) > width
}

// Whether each of these cells begins a word, and they're in order.
pub spec fn are_word_starts(cells: [Size], joined: [Bool]) -> Bool {
  is_rising(cells) and every cell in cells { cell < joined.size and not joined[cell] }
}

pub spec fn is_rising(cells: [Size]) -> Bool {
  every k in 0..cells.size {
    every j in 0..k { cells[j] < cells[k] }
  }
}

// Whether none of the windows between these edges has cells from two lines.
pub spec fn keeps_lines_apart(edges: [Size], line_starts: [Size]) -> Bool {
  every k in 1..edges.size { is_in_one_line(line_starts, edges[k - 1], edges[k]) }
}

pub spec fn is_in_one_line(line_starts: [Size], start: Int, end: Int) -> Bool {
  every cell in line_starts { not (start < cell < end) }
}

// Whether `end` is where the cells from `start` up to `stop` end, or their first line if that's
// sooner.
pub spec fn is_cut_at_line(line_starts: [Size], start: Int, stop: Int, end: Int) -> Bool {
  start < end <= stop
    and is_in_one_line(line_starts, start, end)
    and (end == stop or any cell in line_starts { cell == end })
}

// Whether no further word of its line would fit in this window, nor any more of a word that it
// splits.
pub spec fn is_full(joined: [Bool], line_starts: [Size], width: Int, start: Int, end: Int) -> Bool {
  if splits(joined, end) { return end == start + width }
  (any cell in line_starts { cell == end })
    or every later in end + 1..=start + width { later > joined.size or splits(joined, later) }
}

// Whether each of the windows between these edges takes in as many words as fit.
pub spec fn are_full(edges: [Size], joined: [Bool], line_starts: [Size], width: Int) -> Bool {
  every k in 1..edges.size { is_full(joined, line_starts, width, edges[k - 1], edges[k]) }
}

// Whether they all do, except perhaps the one that ends at this edge.
pub spec fn are_full_except_before(
  edges: [Size],
  joined: [Bool],
  line_starts: [Size],
  width: Int,
  edge: Int,
) -> Bool {
  every k in 1..edges.size {
    edges[k] == edge or is_full(joined, line_starts, width, edges[k - 1], edges[k])
  }
}

// Whether each window that ends inside a word has no room to spare.
pub spec fn has_full_cuts(edges: [Size], joined: [Bool], width: Int) -> Bool {
  every k in 1..edges.size {
    not splits(joined, edges[k]) or edges[k] == edges[k - 1] + width
  }
}

// Whether an edge just before this cell would be inside a word.
pub spec fn splits(joined: [Bool], cell: Int) -> Bool { 0 <= cell < joined.size and joined[cell] }

// The first cell of the word that this cell is in.
pub spec fn start_of_word(joined: [Bool], cell: Int) -> Int {
  claim 0 <= result <= max(cell, 0) and (result == 0 or not splits(joined, result))
  claim every inside in result + 1..=cell { splits(joined, inside) }

  if cell > 0 and splits(joined, cell) { start_of_word(joined, cell - 1) } else { max(cell, 0) }
}

// The first edge, from this one on, that isn't inside a word.
pub spec fn end_of_word(joined: [Bool], edge: Int) -> Int {
  claim edge <= result <= max(edge, joined.size) and not splits(joined, result)
  claim every inside in edge..result { splits(joined, inside) }
  decreases joined.size - edge

  if splits(joined, edge) { end_of_word(joined, edge + 1) } else { edge }
}

// If no cut leaves room to spare, a long word is cut every full window from its start.
pub proof fn cuts_are_regular(edges: [Size], joined: [Bool], width: Width, k: Size) {
  require divides(edges, joined, width) and k < edges.size and edges[0] == 0
  claim if has_full_cuts(edges, joined, width) {
    (edges[k] - start_of_word(joined, edges[k])) % width == 0
  }

  if k > 0 and splits(joined, edges[k]) { cuts_are_regular(edges, joined, width, k - 1) }
}
