// Plays a short session on a display of 14 cells, and prints each row. A real program would get its
// words from a braille translator and its events from the device.

import braille { Cell, Display, Document, Dots, Options, Span, Word }

const letters = "⠁⠃⠉⠙⠑⠋⠛⠓⠊⠚⠅⠇⠍⠝⠕⠏⠟⠗⠎⠞⠥⠧⠺⠭⠽⠵"

fn dots_of(text: Str) -> List<Dots> { braille.from_unicode(text) else panic("it's braille") }

// A toy translator for small letters and spaces. It knows two words that take a single cell.
fn translate(text: Str) -> Document {
  alphabet = dots_of(letters)
  var words = List<Word>(), start = 0
  for word in text.split(' ') {
    end = start + word.size
    cells: List<Cell> = match word {
      "the" => [Cell { dots: dots_of("⠮")[0], source: Span { start, end } }]
      "and" => [Cell { dots: dots_of("⠯")[0], source: Span { start, end } }]
      else => List.filled_by(word.size, i => Cell {
        dots: alphabet[word[i] - 'a'],
        source: Span { start: start + i, end: start + i + 1 },
      })
    }

    space = Cell { dots: braille.blank, source: Span { start: end, end: end + 1 } }
    words.push(Word { cells, spaces: if end < text.size { [space] } else { [] } })
    start = end + 1
  }

  Document.new(words, text.size)
}

fn print_row(display: Display, event: Str) {
  Console.print("|{braille.to_unicode(display.row())}| {event}")
}

fn main() {
  var text = "the owl and the pussycat went to sea"
  var display = Display.new(translate(text), 14, Options { status_cells: 2 })
  display.set_status(dots_of("⠿"))
  display.set_caret(0)
  print_row(display, "the caret is on the first word")

  _ = display.pan(:forward)
  print_row(display, "the reader pans")
  display.set_caret(33)
  print_row(display, "the app moves the caret, and the window waits")

  // An event loop waits for input until display.deadline(), and then calls tick.
  display.show_message(dots_of("⠎⠁⠧⠑⠙"), Clock.monotonic() + 500ms)
  print_row(display, "a message takes over")
  if display.deadline() is some(deadline) { display.tick(deadline) }
  print_row(display, "its time is up")

  // A press only says where to go. The app moves its own caret, and then tells the display.
  if display.press(7) is :text(source) {
    display.set_caret(source.start)
    print_row(display, "button 7 leads to position {source.start}")
  }

  display.set_selection(Span.between(16, 21))
  print_row(display, "five letters are selected")

  // Whatever the reader types should bring the window to the caret, even if they had panned. Ask
  // for that first, since the other order can hide the first backspace after a pan or during a
  // message.
  display.follow_caret()
  text.add(" in a boat")
  display.set_document(translate(text), text.size)
  print_row(display, "the reader types at the end")
}
