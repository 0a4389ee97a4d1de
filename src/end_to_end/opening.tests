// The command line, and opening and closing the meter.
import io
import ../main { run_meter, typing }
import ../testing/keys { ctrl_c, ctrl_p, ctrl_q, ctrl_s }
import ../testing/scripts { late_storm, two_sentences, welcome }

with main

test "captions are timed from Ctrl-P, Ctrl-Q quits, and the terminal is put back" {
  run = run_meter("news.txt", welcome, opened_at: -10s, meter => {
    meter.press(0s, ctrl_p)
    meter.press(3s, "good ")
    meter.press(4s, ctrl_q)
  })

  expect run.last_screen.contains("delay 2.0s")
  expect run.summary?.ranking() == ["1. At 0:01, 2.0s behind"]
}

test "a key counts from the moment at which it's pressed, wherever that falls between ticks" {
  (time, delay) = each((2995ms, "2.0s"), (3005ms, "2.1s"))
  run = run_meter("news.txt", welcome, opened_at: each(-1000ms, -1007ms, -1051ms), meter => {
    meter.press(0s, ctrl_p)
    meter.press(time, "good ")
    meter.press(4s, ctrl_q)
  })

  expect run.last_screen.contains("delay {delay}")
}

test "Ctrl-C isn't a success" {
  _ = run_meter("news.txt", welcome, exit_code: 130, meter => meter.press(0s, ctrl_c))
}

test "Ctrl-C prints the summary, but saves no report" {
  run = run_meter(typing, late_storm, exit_code: 130, meter => {
    meter.press(0s, ctrl_p)
    meter.press(2s, two_sentences)
    meter.press(3s, ctrl_c)
  })

  expect run.summary is some(summary)
    and summary.words.starts_with("8 matched")
    and summary.outcome() == "100.00%, pass so far"
  expect Fs.files.keys() == ["news.txt"]
}

test "quitting before the start prints no summary" {
  expect run_meter(typing, late_storm, meter => meter.press(0s, ctrl_q)).summary is none
}

test "the terminal is put back after SIGTERM" {
  _ = run_meter("news.txt", welcome, exit_code: 130, _ => Signals.after(1s, :term))
  expect Terminal.mode is :normal and Signals.exit_signal == :term
}

test "the allowed delay can be chosen" {
  run = run_meter("news.txt --allowed 1.5s", welcome, meter => {
    meter.press(0s, ctrl_p)
    meter.press(4s, ctrl_q)
  })

  expect run.last_screen.contains("2 missing")
}

test "the grace can be chosen" {
  run = run_meter("news.txt --grace 1.5s", welcome, meter => {
    meter.press(0s, ctrl_p)
    meter.press(7s, "good evening ")
    meter.press(9s, ctrl_q)
  })

  expect run.last_screen.contains("1 matched (0 late)  3 missing  0 changed  1 added")
}

test "the number of passages can be chosen, and the worst are the ones that are kept" {
  run = run_meter("news.txt --passages 2", "1 One\n5 Two\n9 Three\n", meter => {
    meter.press(0s, ctrl_p)
    meter.press(3s, "one ")
    meter.press(6s, "two ")
    meter.press(12s, "three " + ctrl_s + ctrl_q)
  })

  for report in run.last_report_and_summary() {
    expect report.ranking() == ["1. At 0:09, 3.0s behind", "2. At 0:01, 2.0s behind"]
  }
}

// Expects the meter to exit without opening its screen, and returns what it says.
fn refusal(command_line: Str, script: Str = welcome, exit_code: u8) -> Text {
  _ = run_meter(command_line, script, exit_code: exit_code, _ => {})
  expect Stdout.out.is_empty()
  Log.lines.join("\n")
}

test "a negative delay is refused" {
  option = each("--allowed", "--grace")
  expect refusal("news.txt {option}=-1s", exit_code: 2).contains(option)
}

test "a pass mark is refused unless it's from 0 to 100, with at most two decimals" {
  mark = each(
    "101",
    "98.125",
    "high",
    "100.01",
    "-1",
    "-0",
    "+98",
    "1e2",
    "98%",
    "98.120",
    "98.",
    ".",
    "",
    "9.8.7",
  )
  lines = refusal("news.txt --pass={mark}", exit_code: 2).lines()
  expect lines.any(line => line.contains("--pass") and line.contains("from 0 to 100"))
}

test "it says so if the script isn't there" {
  expect refusal("none.txt", exit_code: 1)
    == `captionmeter: can't read the script: "none.txt": no such file or folder`
}

test "it says what's wrong with a script" {
  expect refusal("news.txt", "2 Good\n1 evening\n", exit_code: 1)
    .contains("line 2: the time is earlier")
}

test "it says so if the captions can't be followed" {
  io.make_folders("live")
  expect refusal("news.txt --follow live", exit_code: 1).contains("can't follow the captions")
}

test "it refuses to open if --out names a file" {
  expect refusal("news.txt --out news.txt", exit_code: 1)
    .contains(`can't save reports: "news.txt": it isn't a folder`)
}

test "it says so if there's no terminal" {
  Terminal.attached = false
  expect refusal("news.txt", exit_code: 1).contains("can't use the terminal")
}
