// These tests run the view with no terminal.
import ./helpers { limits, script_of }

const ctrl_p = "\x10"

type Rig { app: App, terminal: ui.Session }

// The session has just been started.
fn Rig.new(said: Str, size: (Int, Int) = (80, 24)) -> Rig {
  var rig = Rig {
    app: App { session: Session.new(script_of(said), limits) },
    terminal: ui.Session.new(size),
  }

  _ = rig.press(0s, ctrl_p)
  rig
}

// Waits, presses the keys and returns the screen.
fn Rig.press(edit self, wait: Duration, keys: Str) -> Frame {
  @terminal.advance(wait)
  @terminal.send_keys(keys, uses_alt: false)
  edit app = @app
  @terminal.render((edit provider) => with ui.View = edit provider { show(edit app) })
}

test "the top lines have the time, the delays and the counts" {
  var rig = Rig.new("so we have a big storm")
  _ = rig.press(4s, "we um have ")
  lines = rig.press(6s, "a large storm ").text().lines().map(line => line.words().list().join(" "))
  expect lines[0] == "LIVE 0:10 / 0:06 delay 4.0s mean 3.3s worst 6.0s allowed 4.0s"
  expect lines[1].starts_with("4 matched (1 late) 1 missing 1 changed 1 added")
  expect rig.press(1s, "").text().contains("ENDED")
}

test "Ctrl-P stops the clock, and starts it again" {
  var rig = Rig.new("a b c d")
  _ = rig.press(2s, ctrl_p)
  expect rig.press(1m, "").text().contains("PAUSED  0:02")
  _ = rig.press(0s, ctrl_p)
  expect rig.press(1s, "").text().contains("LIVE  0:03")
}

test "every letter, line break, backspace and paste goes to the captions" {
  var rig = Rig.new("a")
  screen = rig.press(1s, "pq es\rxy\x7f\x08é\x1b[200~ one\r\ntwo\x07\x1b[201~").text()
  expect rig.app.session.captions.text() == "pq es\né one\ntwo" and not rig.app.has_quit
  expect screen.contains("> pq es↵é one↵two")
}

test "the caption line keeps its end in view" {
  var rig = Rig.new("a", (20, 10))
  expect rig.press(1s, "one two three four five").text().contains("> …three four five")
}
