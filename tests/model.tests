// Runs generated documents and events through a display and through a plain model of it, and
// compares the two after each event. What's drawn and the model are in tests/model/.

import braille { Display, Document, Dots, Options, Side, Span, Word }
import ./model/display as modeling { Model, ModelMessage, packed }
import ./model/drawing { DrawnWord, Event, Few, TextCells, made_words, reworded, text_size }
import ./model/edits { set_document }
import ./model/text as texts { relinked_cells }

test "a display agrees with the model" (
  drawn: List<DrawnWord>,
  first_layout: (TextCells, Few, Side),
  marks: (Dots, Dots)?,
  events: List<Event>,
) {
  var words = made_words(drawn)
  var width: Size = first_layout.0, status_cells = first_layout.1, side = first_layout.2
  var options = Options { status_cells, status_side: side }
  (caret_dots, selection_dots) = marks else (u8(0xc0), u8(0x80))
  if marks is not none { options = Options { ..options, caret_dots, selection_dots } }
  var display = Display.new(Document.new(words, text_size), width + status_cells, options)
  var model = Model.new(words, width), now = Clock.monotonic()
  var status = List.filled(status_cells, u8(0xff))
  display.set_status(status)
  for event in events {
    match event {
      :pan(direction) => {
        expect display.pan(direction) == model.pan(if direction == :forward { 1 } else { -1 })
      }
      :pan_line(direction) => {
        line = model.line() + if direction == :forward { 1 } else { -1 }
        expect display.pan_line(direction) == model.jump(model.window_lines().find(line))
      }
      :pan_paragraph(direction) => {
        window = match direction {
          :forward => model.paragraph_windows().filter(at => at > model.at).min()
          :back => model.paragraph_windows().filter(at => at < model.at).max()
        }

        expect display.pan_paragraph(direction) == model.jump(window)
      }
      :pan_to_line(line) => {
        if model.window_lines().find(line) is some(at) {
          display.pan_to_line(line)
          model = Model { ..model, at, is_waiting: true, message: none }
        } else {
          expect display.pan_to_line(line) fails :no_such_line(line)
        }
      }
      :pan_to(position) => {
        display.pan_to(position)
        at = if position == 0 { 0 } else { model.find(position).0 }
        model = Model { ..model, at, is_waiting: true, message: none }
      }
      :caret(position) => {
        display.set_caret(position.map(at => Size(at)))
        model.set_caret(position.map(at => Int(at)))
      }
      :select(a, b) => {
        display.set_selection(Span.between(a, b))
        model.selected = List.filled_by((a - b).abs(), i => min(a, b) + i)
      }
      :follow => {
        display.follow_caret()
        model = Model { ..model, is_waiting: false, message: none }
        if model.caret is some((at, _)) { model.at = at }
      }
      :press(button) => {
        index = if side == :left { button - status_cells } else { button }
        if button >= width + status_cells {
          expect display.press(button) fails :no_such_button(button)
        } else if 0 <= index < width {
          expect display.press(button) == model.press(index)
        } else {
          expect display.press(button)
            == :status(if side == :left { button } else { button - width })
        }
      }
      :message(sizes, seconds) => {
        var pieces: List<List<Dots>> = [[9]]
        for size in sizes { pieces.extend([[0], List.filled(size, u8(size))]) }
        display.show_message(
          pieces.flat_map(piece => piece),
          seconds.map(count => now + 1s * count),
        )
        model.message = ModelMessage {
          windows: packed(pieces, width),
          seconds_left: seconds.map(count => Int(count)),
        }
      }
      :dismiss => {
        display.dismiss_message()
        model.message = none
      }
      :wait_a_second => {
        now += 1s
        display.tick(now)
        if edit model.message is some(message) and message.seconds_left is some(seconds) {
          message.seconds_left = seconds - 1
          if seconds <= 1 { model.message = none }
        }
      }
      :layout(cells, for_status, new_side) => {
        if cells <= for_status {
          expect display.set_layout(cells, for_status, new_side) fails :no_room_for_text
        } else {
          display.set_layout(cells, for_status, new_side)
          width = cells - for_status
          status_cells = for_status
          side = new_side
          status = List.filled_by(for_status, i => status.get(i) else 0)
          model.set_width(width)
        }
      }
      :status(size) => {
        cells = List.filled_by(size, i => u8(i + 1))
        if size > status_cells {
          expect display.set_status(cells) fails :status_too_long
        } else {
          display.set_status(cells)
          status = cells + List.filled(status_cells - size, u8(0))
        }
      }
      :refresh => {
        display.set_document(Document.new(words, text_size), none)
        model = Model { ..model, caret: none, selected: [] }
      }
      :revise(rewordings, caret) => {
        for rewording in rewordings { words = reworded(words, rewording) }
        display.set_document(Document.new(words, text_size), caret.map(at => Size(at)))
        set_document(edit model, words, caret.map(at => Int(at)))
      }
      :revise_as_listed(listed, rewordings, caret) => {
        changes = listed.changes()
        words = words.map(word => Word {
          ..word,
          cells: relinked_cells(word.cells, changes),
          spaces: relinked_cells(word.spaces, changes),
        })

        for rewording in rewordings { words = reworded(words, rewording) }
        display.set_document(Document.new(words, text_size), caret.map(at => Size(at)), changes)
        set_document(edit model, words, caret.map(at => Int(at)), changes)
      }
    }

    for with_caret in [true, false] {
      text = model.text_row(if with_caret { caret_dots } else { 0 }, selection_dots)
      expect display.row(with_caret) == if side == :left { status + text } else { text + status }
    }

    expect display.window() == model.windows[model.at]
    expect display.is_tracking == not model.is_waiting
    (line, window_lines) = (model.line(), model.window_lines())
    expect display.line() == line and display.line_count() == model.lines.size
    expect display.begins_line() == (window_lines.get(model.at - 1) != line)
    expect display.ends_line() == (window_lines.get(model.at + 1) != line)
  }
}
