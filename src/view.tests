// These tests run the view with no terminal.
import ./helpers { limits, script_of }

const ctrl_p = "\x10"
const up = "\x1b[A"

type Rig { app: App, terminal: ui.Session }

// The session has just been started.
fn Rig.new(said: Str, size: (Int, Int) = (80, 24)) -> Rig {
  var rig = Rig {
    app: App { session: Session.new(script_of(said), limits) },
    terminal: ui.Session.new(size),
  }

  _ = rig.press(0s, ctrl_p)
  rig
}

// Waits, presses the keys and returns the screen.
fn Rig.press(edit self, wait: Duration, keys: Str) -> Frame {
  @terminal.advance(wait)
  @terminal.send_keys(keys, uses_alt: false)
  edit app = @app
  @terminal.render((edit provider) => with ui.View = edit provider { show(edit app) })
}

test "the top lines have the time, the delays and the counts" {
  var rig = Rig.new("so we have a big storm")
  _ = rig.press(4s, "we um have ")
  lines = rig.press(6s, "a large storm ").text().lines().map(line => line.words().list().join(" "))
  expect lines[0] == "LIVE 0:10 / 0:06 delay 4.0s mean 3.3s worst 6.0s allowed 4.0s"
  expect lines[1].starts_with("4 matched (1 late) 1 missing 1 changed 1 added")
  expect rig.press(1s, "").text().contains("ENDED")
}

test "Ctrl-P stops the clock, and starts it again" {
  var rig = Rig.new("a b c d")
  _ = rig.press(2s, ctrl_p)
  expect rig.press(1m, "").text().contains("PAUSED  0:02")
  _ = rig.press(0s, ctrl_p)
  expect rig.press(1s, "").text().contains("LIVE  0:03")
}

test "every letter, line break, backspace and paste goes to the captions" {
  var rig = Rig.new("a")
  screen = rig.press(1s, "pq es\rxy\x7f\x08é\x1b[200~ one\r\ntwo\x07\x1b[201~").text()
  expect rig.app.session.captions.text() == "pq es\né one\ntwo" and not rig.app.has_quit
  expect screen.contains("> pq es↵é one↵two")
}

test "the caption line keeps its end in view" {
  var rig = Rig.new("a", (20, 10))
  expect rig.press(1s, "one two three four five").text().contains("> …three four five")
}

// The text that's drawn in this color, below the counts.
fn text_in(frame: Frame, color: tui.Color) -> Text {
  runs = frame.runs()[2..].flat_map(row => row.filter(run => run.style.color == color))
  runs.map(run => run.text).join(" ").words().list().join(" ")
}

test "captions are drawn under their words, in a color for each kind" {
  var rig = Rig.new("so we have a big storm here now")
  _ = rig.press(4s, "we um have ")
  _ = rig.press(5s, "a large storm ")
  frame = rig.press(2500ms, "")
  expect frame.text().contains("0:01  so we ·· have a big   storm here now")
  expect frame.text().contains("    > ·· we um have a large storm ····   ")
  expect text_in(frame, :yellow) == "~ big large" and text_in(frame, :cyan) == "·· um"
  expect text_in(frame, :red).contains("so here ·· ····")
    and text_in(frame, :magenta).ends_with("a")
}

test "words that haven't been spoken aren't given away" {
  var rig = Rig.new("first second")
  screen = rig.press(1500ms, "").text()
  expect screen.contains("first") and not screen.contains("second")
}

test "the transcript scrolls with the speech" {
  var rig = Rig.new(List.filled_by(500, at => "w{at + 1}").join(" "))
  screen = rig.press(400s, "").text()
  expect screen.contains("w395") and screen.contains("w400") and not screen.contains("w100")
}

test "Up zooms the chart out to the whole program, and back" {
  var rig = Rig.new(List.filled_by(500, at => "w{at + 1}").join(" "))
  expect rig.press(400s, "").text().contains("╵6:30")
  expect rig.press(0s, up).text().contains("╵0:00")
  expect not rig.press(0s, up).text().contains("╵0:00")
}

test "a screen of any size can be drawn" (columns: u8, rows: u8, keys: Text) {
  var rig = Rig.new("so we have a big storm here now.", (Int(columns), Int(rows)))
  _ = rig.press(7s, "we um have ")
  expect rig.press(1s, keys).rows == rows
}
