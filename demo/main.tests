import system { FakeLog, FakeStdout }

test "the demo prints each row of its session" {
  var stdout = FakeStdout.new()
  code = with Console = edit stdout, Log = FakeLog.new() { main() }
  expect code == 0

  // Blank cells are spelled as spaces here.
  expect stdout.out.utf8_lossy().replace("\u{2800}", " ").lines() == [
    "|⠿ ⣮ ⠕⠺⠇ ⠯ ⠮   | the caret is on the first word",
    "|⠿ ⠏⠥⠎⠎⠽⠉⠁⠞    | the reader pans",
    "|⠿ ⠏⠥⠎⠎⠽⠉⠁⠞    | the app moves the caret, and the window waits",
    "|⠿ ⠎⠁⠧⠑⠙       | a message takes over",
    "|⠿ ⠏⠥⠎⠎⠽⠉⠁⠞    | its time is up",
    "|⠿ ⠏⠥⠎⠎⠽⣉⠁⠞    | button 7 leads to position 21",
    "|⠿ ⢏⢥⢎⢎⢽⣉⠁⠞    | five letters are selected",
    "|⠿ ⠊⠝ ⠁ ⠃⠕⠁⠞⣀  | the reader types at the end",
  ]
}
