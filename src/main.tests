// These tests run the real main on a fake terminal. Time is simulated, so waiting takes no time.
import file_details
import sockets { FakeSignals }
import system { FakeDisk, FakeEnv, FakeLog, FakeStdin, FakeStdout }
import tasks
import unix { FakeTerminal }
import extra/tui
import ./testing/keys { ctrl_e, ctrl_g, ctrl_n, ctrl_p, ctrl_q, ctrl_s, ctrl_x, home }
import ./testing/scripts { bulletin, greeting, lines_saying, two_sentences }
import ./wording

fn disk_with_script() -> FakeDisk {
  var disk = FakeDisk.new()
  disk.files["news.txt"] = copy "1 Good\n2 evening\n3 and\n4 welcome.\n".bytes
  disk
}

with Env = FakeEnv { vars: Map(), arguments: ["news.txt"] },
  Fs, Disk, FileInfo, FileControl = disk_with_script(),
  Log = FakeLog.new(),
  Signals = FakeSignals.new(),
  Stdin = FakeStdin { input: [], stays_open: true },
  Stdout, Console = FakeStdout.new(),
  Terminal = FakeTerminal.new()

// What the terminal showed just before the program left its screen.
fn last_screen() -> Text {
  var pane = tui.Pane.new(80, 24, 0)
  _ = pane.push(Stdout.out.cut_bytes("\x1b[?1049l").0)
  pane.frame(0).text()
}

fn write_captions_after(wait: Duration, text: Str) {
  _ = tasks.sleep(wait)
  Fs.files.get_or_insert("live.txt", []).extend(text)
}

test "captions are followed in a file while another program writes it" {
  run_as_written()
  Env.arguments = ["news.txt", "--follow", "live.txt"]
  Fs.files["live.txt"] = copy "good evening from yesterday ".bytes
  Stdin.after(1s, ctrl_p)
  Stdin.after(2s, "stray keys")
  Stdin.after(20s, ctrl_s + ctrl_q)
  (code, _) = tasks.all(
    () => main(),
    () => {
      write_captions_after(3920ms, "Good evenign")
      write_captions_after(5s, "\x08\x08ng\r\nwelcome")
    },
  )

  saved = io.read_text("caption-report-1.txt")
  expect code == 0 and saved.contains("1. At 0:01, 6.0s behind")
  expect saved.ends_with("0:03 missing: and\n\nFinal captions\nGood evening\nwelcome\n")
}

test "a followed file is up to date at each key, however lately it was written" {
  run_as_written()
  Env.arguments = ["news.txt", "--follow", "live.txt"]
  Stdin.after(1020ms, ctrl_p)
  Stdin.after(5020ms, ctrl_s + ctrl_q)
  (code, _) = tasks.all(
    () => main(),
    () => {
      write_captions_after(1010ms, "testing ")
      write_captions_after(2s, "Good morning")
      write_captions_after(2s, "\x08".repeat(7))
    },
  )

  expect code == 0
  expect io.read_text("caption-report-1.txt").cut_text("Final captions\n").1 == "Good \n"
}

test "an excuse is withdrawn when a followed file erases its word and writes it again" {
  run_as_written()
  Env.arguments = ["news.txt", "--follow", "live.txt"]
  Fs.files["news.txt"] = copy "1 one\n2 two\n3 three\n4 four\n".bytes
  Stdin.after(1s, ctrl_p)
  Stdin.after(7s, home + ctrl_e + ctrl_s)
  Stdin.after(9s, ctrl_s + ctrl_q)
  (code, _) = tasks.all(
    () => main(),
    () => {
      write_captions_after(6s, "one deux three four ")
      write_captions_after(2s, "\x08".repeat(16) + "deux three four ")
    },
  )

  expect code == 0
  expect io.read_text("caption-report-1.txt").contains("two -> deux (excused)\n")
  expect io.read_text("caption-report-2.txt").contains("two -> deux\n")
}

test "a caption file that's emptied doesn't take the session's words with it" {
  run_as_written()
  Env.arguments = ["news.txt", "--follow", "live.txt"]
  Stdin.after(1s, ctrl_p)
  Stdin.after(6s, ctrl_q)
  (code, _) = tasks.all(
    () => main(),
    () => {
      write_captions_after(3s, "Good ")
      _ = tasks.sleep(1s)
      Fs.files["live.txt"] = []
      write_captions_after(1s, "evening")
    },
  )

  expect code == 0 and last_screen().contains("got shorter")
  expect last_screen().contains("2 matched") and not last_screen().contains("Can't follow")
}

test "a caption file that's rewritten isn't taken for one that was added to" {
  run_as_written()
  Env.arguments = ["news.txt", "--follow", "live.txt"]
  Fs.files["live.txt"] = copy "testing ".bytes
  Stdin.after(1s, ctrl_p)
  Stdin.after(6s, ctrl_q)
  (code, _) = tasks.all(
    () => main(),
    () => {
      _ = tasks.sleep(4s)
      Fs.files["live.txt"] = copy "Good evening ".bytes
      write_captions_after(1s, "and welcome ")
    },
  )

  expect code == 0 and Stdout.out.contains("Captioned: and welcome\n")
  expect last_screen().contains("was rewritten")
}

fn rewrite_captions_after(wait: Duration, text: Str) {
  _ = tasks.sleep(wait)
  Fs.files["live.txt"] = copy text.bytes
}

fn follow_greeting() {
  Env.arguments = ["news.txt", "--follow", "live.txt", "--allowed", "2s"]
  Fs.files["news.txt"] = copy greeting.bytes
}

// What was printed after the program left its screen.
fn printed() -> Text { (Stdout.out.cut_bytes("\x1b[?1049l").1 else []).utf8_lossy() }

test "the report and the summary say when the caption file was first rewritten" {
  run_as_written()
  follow_greeting()
  Stdin.after(1s, ctrl_p)
  Stdin.after(5s, ctrl_s + ctrl_q)
  (code, _) = tasks.all(
    () => main(),
    () => {
      write_captions_after(1600ms, "Good evening too ")
      rewrite_captions_after(900ms, "Good evening to you. ")
      rewrite_captions_after(1s, "Hello ")
    },
  )

  saved = io.read_text("caption-report-1.txt")
  expect code == 0 and saved.ends_with("Final captions\nGood evening too \n")
  for text in [saved, printed()] {
    expect text.count("Warning") == 1 and text.lines()[3].starts_with("Delay:")
    expect text.lines()[4] == "Warning: the caption file was cut or rewritten, first at 0:01."
  }
}

test "a caption file that's only rewritten before the start gets no warning" {
  run_as_written()
  follow_greeting()
  Fs.files["live.txt"] = copy "testing ".bytes
  Stdin.after(1020ms, ctrl_p)
  Stdin.after(5s, ctrl_s + ctrl_q)
  (code, _) = tasks.all(() => main(), () => rewrite_captions_after(each(500ms, 1010ms), "Hello "))
  expect code == 0 and not (io.read_text("caption-report-1.txt") + printed()).contains("Warning")
}

type Happening = pause | save | add | cut | rewrite

// One thing happens each second. A key is pressed on the second, and a file is changed just after.
test "every report from a session's first rewrite on has the warning, and no other does" (
  happenings: [Happening; 8],
) {
  run_as_written()
  follow_greeting()
  Fs.files["live.txt"] = copy "testing testing ".bytes
  var is_started = false, is_running = false, time = 0s
  var warnings = List<Text>(), in_reports = List<List<Text>>()
  for at, happening in happenings {
    if is_running { time += 1s }
    match happening {
      :pause => {
        Stdin.after(1s * (at + 1), ctrl_p)
        (is_started, is_running) = (true, not is_running)
      }
      :save => {
        Stdin.after(1s * (at + 1), ctrl_s)
        in_reports.push(warnings)
      }
      :cut | :rewrite if is_started and warnings.is_empty() => warnings.push(
        "Warning: the caption file was cut or rewritten, first at {wording.clock(time)}."
      )
      else => {}
    }
  }

  Stdin.after(10s, ctrl_q)
  (code, _) = tasks.all(
    () => main(),
    () => {
      _ = tasks.sleep(200ms)
      for at, happening in happenings {
        _ = tasks.sleep(1s)
        match happening {
          :add => Fs.files["live.txt"].extend("Good evening ")
          :cut => _ = Fs.files["live.txt"].pop()
          :rewrite => Fs.files["live.txt"].insert(0, u8('0' + at))
          :pause | :save => {}
        }
      }
    },
  )

  expect code == 0 and after_totals(printed()) == warnings
  for at, expected in in_reports {
    expect after_totals(io.read_text("caption-report-{at + 1}.txt")) == expected
  }
}

// The lines between the totals and the first blank one.
fn after_totals(text: Str) -> List<Text> {
  text.cut_text("\n\n").0
    .lines()
    .filter(
      line => not ["Played", "Words:", "Accuracy:", "Delay:"].any(label => line.starts_with(label))
    )
    .map(line => copy line)
}

const four_sentences = bulletin(storm_at: 2s) + lines_saying("Stay safe out there.", from: 3s)

const perfect =
  "Good evening to you. The mayor spoke today. A storm is coming. Stay safe out there. "

// The session starts a second after the program does.
fn start_scoring(options: Str = "--pass 90") {
  run_as_written()
  Env.arguments = ["news.txt"]
  for option in options.words() { Env.arguments.push(option) }
  Fs.files["news.txt"] = copy four_sentences.bytes
  Stdin.after(1s, ctrl_p)
}

fn press_at(time: Duration, keys: Str) { Stdin.after(time + 1s, keys) }

// Quits, and returns the reports that were saved.
fn saved_reports(quit_at: Duration = 9s) -> List<Text> {
  press_at(quit_at, ctrl_q)
  expect main() == 0
  List.filled_by(
    Fs.files.count((name, _) => name.contains("caption-report")),
    at => io.read_text("caption-report-{at + 1}.txt"),
  )
}

fn accuracy_in(text: Str) -> Text { text.lines()[2] }

fn outcome_in(text: Str) -> Text { accuracy_in(text).trim_prefix("Accuracy: ").cut_text(". ").0 }

test "once the caption file has been rewritten, neither a pass nor a fail is given" {
  (captions, keys, expected) = each(
    (perfect, "", "100.00%, undecided"),
    ("Good evening to you. ", ctrl_n + ctrl_g, "81.25%, undecided"),
  )

  start_scoring("--pass 90 --follow live.txt")
  press_at(8s, keys + ctrl_s)
  (reports, _) = tasks.all(
    () => saved_reports(),
    () => {
      write_captions_after(4500ms, captions)
      rewrite_captions_after(1500ms, "Hello ")
    },
  )

  for text in [reports[0], printed()] {
    expect outcome_in(text) == expected
    expect text.lines()[3].starts_with("Delay:") and text.lines()[4].starts_with("Warning:")
  }
}

const finished_totals = """
  Finished at 0:05 of 0:20, with 2.0s of delay allowed.
  Words: 8 matched (0 late), 0 missing, 0 changed, 0 added, 0 excused, 0 not yet due.
  Accuracy: 100.00%, pass. 8 words, 0 minor, 0 standard, 0 serious, 0 ungraded, 90% to pass.

  """

fn start_sample(options: Str = "") {
  start_scoring("--allowed 2s --pass 90 {options}")
  Fs.files["news.txt"] = bulletin(storm_at: 20s).into_bytes()
}

// The captions come through the file at 2s. The trainer pauses at 5.5s, finishes and saves.
fn finish_following(meanwhile: fn() fails io.Error) -> Text {
  start_sample("--follow live.txt")
  press_at(5500ms, ctrl_p)
  press_at(6s, ctrl_x)
  press_at(8500ms, ctrl_s)
  (reports, _, _) = tasks.all(
    () => saved_reports(),
    () => write_captions_after(2980ms, two_sentences),
    () => meanwhile(),
  )

  reports[0]
}

test "after a finish, the followed file can be added to, rewritten or removed with no warning" {
  saved = finish_following(() => {
    write_captions_after(7200ms, "um ")
    for change in 0..3 {
      match change {
        0 => rewrite_captions_after(200ms, "Hello ")
        1 => _ = Fs.files["live.txt"].pop()
        else => io.remove("live.txt")
      }

      _ = tasks.sleep(200ms)
      expect last_screen().contains("FINISHED") and last_screen().contains("^Q quit")
      expect not last_screen().contains("Can't follow")
    }
  })

  expect saved.ends_with("Final captions\n{two_sentences}\n")
  for text in [saved, printed()] {
    expect text.starts_with(finished_totals) and not text.contains("Warning")
  }
}

test "a rewrite from before the finish keeps its warning, and leaves the verdict undecided" {
  (time, shown) = each((4500ms, "0:04"), (5990ms, "0:05"))
  saved = finish_following(() => rewrite_captions_after(time + 1s, "Hello "))
  for text in [saved, printed()] {
    expect text.starts_with("Finished at 0:05") and outcome_in(text) == "100.00%, undecided"
    expect text.lines()[4] == "Warning: the caption file was cut or rewritten, first at {shown}."
  }
}

test "a finish keeps what was written to the followed file just before it" {
  saved = finish_following(() => write_captions_after(6990ms, "um "))
  expect saved.ends_with("Final captions\n{two_sentences}um \n")
}
