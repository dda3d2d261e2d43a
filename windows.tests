// Pans across some text that has a cell for each letter, and lists the windows.
fn divided(text: Str, width: Width) -> List<Text> {
  joined = List.filled_by(text.size, i => i > 0 and text[i - 1] != ' ' and text[i] != ' ')
  var windows = Windows.from_top(joined, [], width), seen = List<Text>()
  loop {
    seen.push(text[windows.start()..windows.end()])
    if not windows.pan(:forward) { return seen }
  }
}

test divided {
  "a", 1                => ["a"]
  "to be", 5            => ["to be"]
  "to be or not", 7     => ["to be ", "or not"]
  "to be or not", 8     => ["to be or", " not"]
  "a tremendous day", 4 => ["a ", "trem", "endo", "us ", "day"]
  "four five", 4        => ["four", " ", "five"]
  "a      b", 3         => ["a  ", "   ", " b"]
  "ab c", 1             => ["a", "b", " ", "c"]
}

test "panning back retraces the windows, and stops at the first" (rest: List<Bool>, width: Width) {
  var windows = Windows.from_top([false] + rest, [], width), seen: List<Size> = [0]
  while windows.pan(:forward) { seen.push(windows.start()) }
  expect windows.end() == rest.size + 1
  for start in seen.reversed() {
    expect windows.start() == start
    expect windows.pan(:back) == (start > 0)
  }
}

test "any cell can be shown" {
  var windows = Windows.from_top([false, true, false, true, true, false], [], 3)
  cell = each(0..6)
  windows.show(cell)
  expect windows.start() == [0, 0, 2, 2, 2, 5][cell]
}

test "the first window stops where it's asked to, unless that splits a word or doesn't fit" {
  joined = [false, true, false, false, true, false, false]  // "to be "
  stop = each(0..=8)
  windows = Windows.around(joined, [], 5, 0, stop, cuts_at_place: false)
  expect windows.end() == [5, 5, 2, 3, 5, 5, 5, 5, 5][stop]
}
