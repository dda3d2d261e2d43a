test "dot 1 is the lowest bit, and dot 8 the highest" {
  expect from_unicode("⠁⠂⠄⠈⠐⠠⡀⢀") == some([1, 2, 4, 8, 16, 32, dot_7, dot_8])
  expect to_unicode([blank, 0x13, 0xff]) == "\u{2800}⠓⣿"
}

test "a space is a blank cell" { expect from_unicode("⠁ \u{2800}") == some([1, blank, blank]) }

test "other characters are refused" { expect from_unicode(each("a", "⠁\n", "⟿", "⤀")) is none }

test "what's written reads back the same" (cells: List<Dots>) {
  expect from_unicode(to_unicode(cells)) == cells
}
