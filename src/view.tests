// These tests run the view with no terminal.
import ./script { Script }
import ./testing/keys {
  backspace, ctrl_e, ctrl_g, ctrl_n, ctrl_p, ctrl_x, escape, home, left, page_down, page_up, right,
  up,
}
import ./testing/reports { report_of }
import ./testing/scripts { letter_sentences }
import ./testing/sessions { script_of, usual_limits, with_distinct_totals }
import ./timing { Limits }

type Rig { app: App, terminal: ui.Session }

fn Rig.showing(take session: Session, size: (Int, Int) = (80, 24)) -> Rig {
  Rig { app: App { session, passage_count: 5 }, terminal: ui.Session.new(size) }
}

// The session has just been started.
fn Rig.new(said: Str, size: (Int, Int) = (80, 24)) -> Rig {
  var rig = Rig.showing(Session.new(script_of(said), usual_limits), size)
  _ = rig.press(0s, ctrl_p)
  rig
}

// Waits, presses the keys and returns the screen.
fn Rig.press(edit self, wait: Duration, keys: Str) -> Frame {
  @terminal.advance(wait)
  @terminal.send_keys(keys, uses_alt: false)
  edit app = @app
  @terminal.render((edit provider) => with ui.View = edit provider { show(edit app) })
}

test "the top lines have the time, the delays and the counts" {
  var rig = Rig.new("so we have a big storm")
  _ = rig.press(4s, "we um have ")
  lines = rig.press(6s, "a large storm ").text().lines().map(line => line.words().list().join(" "))
  expect lines[0] == "LIVE 0:10 / 0:06 delay 4.0s mean 3.3s worst 6.0s allowed 4.0s"
  expect lines[1].starts_with("4 matched (1 late) 1 missing 1 changed 1 added")
  expect rig.press(1s, "").text().contains("ENDED")
}

test "each total is under its own name" {
  var rig = Rig.showing(with_distinct_totals())
  expect rig.press(0s, "").text().lines()[1].trim()
    == "7 matched (1 late)  3 missing  2 changed  4 added  5 excused"
}

test "nothing is red until the allowed delay has passed" {
  var rig = Rig.new("first second third")
  _ = rig.press(3s, "second ")
  expect text_in(rig.press(2s, ""), :red) == ""
  expect text_in(rig.press(100ms, ""), :red) == "× first ·····"
}

test "Ctrl-P stops the clock, and starts it again" {
  var rig = Rig.new("a b c d")
  _ = rig.press(2s, ctrl_p)
  expect rig.press(1m, "").text().contains("PAUSED  0:02")
  _ = rig.press(0s, ctrl_p)
  expect rig.press(1s, "").text().contains("LIVE  0:03")
}

test "Ctrl-X is offered just while paused, and finishes the session" {
  var rig = Rig.new("a b c d")
  expect not rig.press(2s, "").text().contains("^X")
  expect rig.press(0s, ctrl_p).text().contains("^X finish")
  lines = rig.press(1s, ctrl_x).text().lines().map(line => copy line.trim())
  expect lines[0].starts_with("FINISHED  0:02 / 0:04")
  expect lines[22..] == ["^N next ungraded  ^G grade", "←→ choose  ↑↓ zoom  ^S save  ^Q quit"]
}

test "Ctrl-X only says to pause first, before the start or while the clock runs" {
  var rig = Rig.showing(Session.new(script_of("a b c"), usual_limits))
  for phase in ["READY", "LIVE"] {
    screen = rig.press(1s, ctrl_x).text()
    expect screen.contains(phase) and screen.contains("pause first")
    expect not rig.press(1s, ctrl_p).text().contains("pause first")
  }

  expect rig.press(0s, "").text().contains("PAUSED  0:02")
}

test "once it's finished, Ctrl-P and Ctrl-X only say so, and the trainer can go on grading" {
  var rig = Rig.new("a big storm")
  _ = rig.press(4s, "a huge storm " + ctrl_p + home + ctrl_x)
  frame = rig.press(1s, each(ctrl_p, ctrl_x))
  expect frame.text().contains("The session is finished.") and selected_words(frame) == "big huge"
  expect rig.press(1m, up).text().contains("Delay, whole program")
  expect rig.press(0s, escape).text().contains("FINISHED  0:04")
  expect rig.press(0s, ctrl_n + ctrl_g).text().contains("91.66%, fail  0 ungraded")
  expect rig.press(0s, ctrl_e).text().contains("100.00%, pass  0 ungraded")
}

test "the first row fits in 80 columns when a long session with long delays is finished" {
  script = Script.parse("3600 a\n3601 b\n7000 c")
  var rig = Rig.showing(Session.new(script, usual_limits))
  _ = rig.press(0s, ctrl_p)
  expect rig.press(3620s, "a b " + ctrl_p + ctrl_x).text().lines()[0].trim()
    == "FINISHED  1:00:20 / 1:56:40  delay 19.0s  mean 19.5s  worst 20.0s  allowed 4.0s"
}

test "every letter, line break, backspace and paste goes to the captions" {
  var rig = Rig.new("a")
  screen = rig.press(1s, "pq es\rxy\x7f\x08é\x1b[200~ one\r\ntwo\x07\x1b[201~").text()
  expect rig.app.session.captions.text() == "pq es\né one\ntwo" and not rig.app.has_quit
  expect screen.contains("> pq es↵é one↵two")
}

test "a tab parts two words, whether it's typed or pasted" {
  var rig = Rig.new("a b c")
  expect rig.press(3s, "a\t\x1b[200~b\tc\x1b[201~").text().contains("3 matched")
}

test "the caption line keeps its end in view" {
  var rig = Rig.new("a", (20, 10))
  expect rig.press(1s, "one two three four five").text().contains("> …three four five")
}

// The text that's drawn in this color, below the counts.
fn text_in(frame: Frame, color: tui.Color) -> Text {
  runs = frame.runs()[2..].flat_map(row => row.filter(run => run.style.color == color))
  runs.map(run => run.text).join(" ").words().list().join(" ")
}

test "captions are drawn under their words, in a color for each kind" {
  var rig = Rig.new("so we have a big storm here now")
  _ = rig.press(4s, "we um have ")
  _ = rig.press(5s, "a large storm ")
  frame = rig.press(2500ms, "")
  expect frame.text().contains("0:01  so we ·· have a big   storm here now")
  expect frame.text().contains("    > ·· we um have a large storm ····   ")
  expect text_in(frame, :yellow) == "~ big large" and text_in(frame, :cyan) == "·· um"
  expect text_in(frame, :red).contains("so here ·· ····")
    and text_in(frame, :magenta).ends_with("a")
}

test "a late word that's alone isn't colored or charted, until a neighbor is matched" {
  var rig = Rig.new("one two three")
  frame = rig.press(7s, "one ")
  expect text_in(frame, :magenta) == "" and not frame.text().contains("█")
  expect frame.text().contains("1 matched (0 late)") and not frame.text().contains("worst")
  expect text_in(rig.press(0s, "two "), :magenta).ends_with("one two")
}

test "words that haven't been spoken aren't given away" {
  var rig = Rig.new("first second")
  screen = rig.press(1500ms, "").text()
  expect screen.contains("first") and not screen.contains("second")
}

test "the transcript scrolls with the speech" {
  var rig = Rig.new(List.filled_by(500, at => "w{at + 1}").join(" "))
  screen = rig.press(400s, "").text()
  expect screen.contains("w395") and screen.contains("w400") and not screen.contains("w100")
}

test "Up zooms the chart out to the whole program, and back" {
  var rig = Rig.new(List.filled_by(500, at => "w{at + 1}").join(" "))
  expect rig.press(400s, "").text().contains("╵6:30")
  expect rig.press(0s, up).text().contains("╵0:00")
  expect not rig.press(0s, up).text().contains("╵0:00")
}

// The words that are highlighted in the transcript. The first highlight is the phase, at the top.
fn selected_words(frame: Frame) -> Text { ui.highlighted_text(frame).words().list()[1..].join(" ") }

test "the arrows choose a difference, and Ctrl-E excuses it" {
  var rig = Rig.new("so a very big storm")
  _ = rig.press(6s, "a huge storm ")
  _ = rig.press(3s, ctrl_p)
  expect selected_words(rig.press(0s, left)) == "very big huge ···"
  expect selected_words(rig.press(0s, left + left)) == "so ··"

  frame = rig.press(0s, right + ctrl_e)
  expect text_in(frame, :numbered(12)) == "very big huge ≈≈≈"
  expect frame.text().contains("1 missing  0 changed  0 added  2 excused")
  expect rig.press(0s, ctrl_e).text().contains("0 excused")
  expect selected_words(rig.press(0s, each(right, escape, ctrl_p))) == ""
}

test "Page Up and Page Down move by ten differences" {
  var rig = Rig.new(List.filled_by(30, at => "w{at + 1}").join(" "))
  _ = rig.press(30s, List.filled_by(15, at => "w{2 * at + 2} ").join(""))
  _ = rig.press(10s, home)
  expect selected_words(rig.press(0s, page_down)) == "w21 ···"
  expect selected_words(rig.press(0s, right + page_up)) == "w3 ··"
}

test "Ctrl-G goes round the grades, and a grade and an excuse replace each other" {
  var rig = Rig.new("a big storm")
  _ = rig.press(4s, "a huge storm " + home)
  for (key, note) in [
    (ctrl_g, " (minor)"),
    (ctrl_g, " (standard)"),
    (ctrl_g, " (serious)"),
    (ctrl_g, ""),
    (ctrl_e, " (excused)"),
    (ctrl_g, " (minor)"),
    (ctrl_g, " (standard)"),
    (ctrl_e, " (excused)"),
    (ctrl_e, ""),
  ] {
    screen = rig.press(0s, key).text()
    expect report_of(rig.app.session).differences == ["0:02 changed: big -> huge{note}"]
    expect screen.contains(if note == " (excused)" { "0 changed" } else { "1 changed" })
  }
}

test "graded errors are on gray and not bold, and keep their colors" {
  var rig = Rig.new("so we have a big storm")
  _ = rig.press(6s, "we um have a large storm ")
  frame = rig.press(9s, home + ctrl_g + right + right + ctrl_g.repeat(each(1..=3)) + escape)
  on_gray = frame.runs()[3..].flat_map(row => row.filter(run => run.style.background is not :usual))
  expect on_gray.map(run => run.text) == ["so", "big", "··", "large"]
  expect on_gray.map(run => run.style.color) == [:red, :yellow, :red, :yellow]
  expect on_gray.all(run => not run.style.bold)
}

test "the score and the ungraded differences are kept up to date" {
  var rig = Rig.new("a b c d")
  for (wait, keys, expected) in [
    (0s, "", "no words to score  0 ungraded  0 graded"),
    (2s, "a b ", "100.00%, pass so far  0 ungraded  0 graded"),
    (1s, "x ", "66.66% to 100.00%, undecided  1 ungraded  0 graded"),
    (0s, ctrl_n + ctrl_g, "91.66%, fail so far  0 ungraded  1 graded"),
    (9s, "", "58.33% to 91.66%, fail  1 ungraded  1 graded"),
  ] {
    expect rig.press(wait, keys).text().lines()[2].trim() == "accuracy {expected}"
  }
}

test "the chosen difference's grade and cost are shown, with every key" {
  var rig = Rig.new(letter_sentences(["a b c d", "e f"]))
  _ = rig.press(6s, "a b c f ")
  expect not rig.press(9s, ctrl_p).text().contains("chosen")
  for (keys, chosen, excuse) in [
    (home, "ungraded, costs 0.00 to 2.00", "excuse"),
    (ctrl_g, "minor, costs 0.50", "excuse"),
    (ctrl_g, "standard, costs 1.00", "excuse"),
    (ctrl_g, "serious, costs 2.00", "excuse"),
    (ctrl_e, "excused, costs 0.00", "unexcuse"),
  ] {
    screen = rig.press(0s, keys).text()
    expect screen.lines()[22..].map(line => line.trim()) == [
      "^N next ungraded  ^G grade  ^X finish   chosen {chosen}",
      "^P resume  ←→ choose  ^E {excuse}  Esc back  ↑↓ zoom  ^S save  ^Q quit",
    ]
  }
}

test "Ctrl-N goes round the ungraded differences" {
  var rig = Rig.new("a b c d e f g")
  _ = rig.press(7s, "b d f ")
  _ = rig.press(9s, home + right + ctrl_g + right + ctrl_e + escape)
  for expected in ["a ·", "g ·", "a ·"] { expect selected_words(rig.press(0s, ctrl_n)) == expected }
  expect selected_words(rig.press(0s, ctrl_g + ctrl_n)) == "g ·"

  // It's the only one left.
  frame = rig.press(0s, ctrl_n)
  expect selected_words(frame) == "g ·" and not frame.text().contains("Nothing is ungraded")
}

test "Ctrl-N says so just while nothing is ungraded, and the choice stays" {
  var rig = Rig.new("a b c")
  _ = rig.press(3s, "b ")
  frame = rig.press(3s, home + ctrl_g + ctrl_n)
  expect selected_words(frame) == "a ·" and frame.text().contains("Nothing is ungraded.")
  later = rig.press(2s, "")
  expect later.text().contains("Nothing is ungraded.")
  expect not rig.press(0s, ctrl_n).text().contains("Nothing is ungraded.")
}

test "Ctrl-E and Ctrl-G say so if nothing is chosen" {
  var rig = Rig.new("a")
  expect rig.press(9s, each(ctrl_e, ctrl_g)).text().contains("Choose a difference")
  expect rig.press(notice_time, "").text().contains("quit")
}

test "the selection stays on its words as the session goes on, until they're matched" {
  var rig = Rig.new("a b c d e")
  _ = rig.press(4s, "a c ")
  expect selected_words(rig.press(3s, "")) == ""
  expect selected_words(rig.press(0s, left)) == "b ·"
  expect selected_words(rig.press(9s, "e ")) == "b ·"
  expect selected_words(rig.press(0s, backspace.repeat(4) + "b c ")) == ""
}

test "the transcript and the chart go back to the selection" {
  var rig = Rig.new(List.filled_by(500, at => "w{at + 1}").join(" "))
  _ = rig.press(3s, "w1 w3 ")
  _ = rig.press(400s, "")
  frame = rig.press(0s, home)
  expect selected_words(frame) == "w2 ··" and frame.text().contains("╵0:00")
}

test "the worst passages are listed beside the chart" {
  var rig = Rig.new("One two three four. Five six seven eight.")
  _ = rig.press(4s, "one two three four ")
  lines = rig.press(7s, "five six ").text().lines()
  expect lines[4].contains("6.0s 0:05 Five six") and lines[5].contains("3.0s 0:01 One two")
}

test "a screen of any size can be drawn" (columns: u8, rows: u8, keys: Text) {
  var rig = Rig.new("so we have a big storm here now.", (Int(columns), Int(rows)))
  _ = rig.press(7s, "we um have ")
  expect rig.press(1s, keys).rows == rows
}

test "the longest and shortest times can be drawn" {
  script = Script.parse(each("0 a", "0 a\n1152921504606 b"))
  extremes = Limits { allowed: each(0s, forever), grace: each(0s, forever) }
  var rig = Rig.showing(Session.new(script, extremes))
  expect rig.press(0s, ctrl_p + "a ").text().contains("1 matched")
  expect rig.press(1000h, "x " + up + left).text().contains("1 matched")
}

table Press | keys: Str {
  a         | "a "
  b         | "b"
  stop      | ". "
  erase     | backspace + backspace
  pause     | ctrl_p
  excuse    | ctrl_e
  grade     | ctrl_g
  next      | ctrl_n
  back      | left
  forward   | right
  first     | home
  page_back | page_up
  zoom      | up
}

fn small_rig() -> Rig {
  Rig.new(letter_sentences(["a b a c", "b b a c", "a b"]), (40, 16))
}

test "it makes no difference how long a pause is" (presses: [(Press, Bool); 20]) {
  var brief = small_rig()
  var long = small_rig()
  for (press, waits) in presses {
    wait = if waits { 1500ms } else { 0s }
    is_paused = long.app.session.stopwatch.phase is :paused
    _ = brief.press(if is_paused { 0s } else { wait }, press.keys)
    _ = long.press(if is_paused { 1h } else { wait }, press.keys)
    expect report.full(long.app.session, 5) == report.full(brief.app.session, 5)
  }
}

test "whatever is pressed, every word is counted once" (presses: [(Press, Bool); 30]) {
  var rig = small_rig()
  for (press, waits) in presses {
    _ = rig.press(if waits { 1500ms } else { 0s }, press.keys)
    expect rig.app.session.entries.all(entry => entry.kind.is_error or entry.grade is :ungraded)
  }

  if rig.app.session.stopwatch.phase is :paused { _ = rig.press(0s, ctrl_p) }
  _ = rig.press(1m, "")
  session = rig.app.session
  expect session.entries.count(entry => entry.kind.has_spoken) == 10
  expect session.entries.count(entry => entry.kind.has_captioned) == session.captions.words.size
  expect report.full(session, 5).contains("0 not yet due")
}

test "after a finish, only grading and excusing change the report" (
  earlier: [(Press, Bool); 20],
  later: [(Press, Bool); 12],
) {
  var rig = small_rig()
  for (press, waits) in earlier {
    _ = rig.press(if waits { 1500ms } else { 0s }, press.keys)
  }

  if rig.app.session.stopwatch.phase is :running { _ = rig.press(0s, ctrl_p) }
  _ = rig.press(0s, ctrl_x)
  for (press, waits) in later {
    before = report.full(rig.app.session, 5)
    _ = rig.press(if waits { 1m } else { 0s }, press.keys)
    after = report.full(rig.app.session, 5)
    expect press is :grade | :excuse or after == before
    expect after.starts_with("Finished at") and after.contains(" 0 not yet due")
    expect not after.contains("so far")
  }
}
