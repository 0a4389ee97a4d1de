// The one way to run the whole program in a test, on a fake terminal and disk. The tests are in
// end_to_end/, and each of its files says `with main` to get these fakes.
//
// Every time counts from the moment at which a session is usually started, so Ctrl-P is pressed at
// 0s. Until a pause, that's the program's own time. It's simulated, so waiting costs nothing.
import file_details
import sockets { FakeSignals }
import system { FakeDisk, FakeEnv, FakeLog, FakeStdin, FakeStdout }
import tasks
import unix { FakeTerminal }
import extra/tui
import ./testing/reports { Report }

with Env = FakeEnv { vars: Map(), arguments: [] },
  Fs, Disk, FileInfo, FileControl = FakeDisk.new(),
  Log = FakeLog.new(),
  Signals = FakeSignals.new(),
  Stdin = FakeStdin { input: [], stays_open: true },
  Stdout, Console = FakeStdout.new(),
  Terminal = FakeTerminal.new()

// The usual command lines.
pub const typing = "news.txt --allowed 2s --pass 90"
pub const following = typing + " --follow live.txt"

// The program while it runs. Each of its methods first waits until the time that it's given.
pub type Meter { zero: MonotonicTime, pressed: tasks.Notify }

// What the program left behind. The reports are those in the working folder, oldest first.
pub data Run { reports: List<Report>, summary: Report?, last_screen: Text }

pub fn Run.outcomes(self) -> List<Text> { @reports.map(saved => saved.outcome()) }

// These two have the same totals and lists, if nothing changed between the save and quitting.
pub fn Run.last_report_and_summary(self) -> List<Report> {
  [@reports[@reports.size - 1], @summary else panic("a session that was started has a summary")]
}

// Opens the meter, with `script` in news.txt and any `warm_up` in live.txt, and calls `act`, which
// has to make it quit. It has to exit with `exit_code`, and put the terminal back.
pub fn run_meter(
  command_line: Str,
  script: Str,
  warm_up: Str? = none,
  opened_at: Duration = -1s,
  exit_code: u8 = 0,
  act: fn(Meter) fails io.Error,
) -> Run {
  // If a key were lost, the program would rightly keep running. With no terminal it needs none, so
  // that run can be tried with faults and damaged input.
  if Terminal.attached { run_as_written() }

  for argument in command_line.words() { Env.arguments.push(argument) }
  Fs.files["news.txt"] = copy script.bytes
  if warm_up is some(text) { Fs.files["live.txt"] = copy text.bytes }

  meter = Meter { zero: Clock.monotonic() - opened_at, pressed: tasks.Notify.new() }
  (_, code) =
    tasks.all(() => act(meter), () => with Stdin = Keyboard { pressed: meter.pressed } { main() })
  expect code == exit_code and Terminal.mode is :normal

  var saved = List<Report>()
  while Fs.files.get("caption-report-{saved.size + 1}.txt") is some(file) {
    saved.push(Report.of(file.utf8_lossy()))
  }

  printed = (Stdout.out.cut_bytes(leave_screen).1 else []).utf8_lossy()
  summary: Report? = if printed.is_empty() { none } else { Report.of(printed) }
  Run { reports: saved, summary, last_screen: screen_now() }
}

// The keys arrive together.
pub fn Meter.press(self, time: Duration, keys: Str) {
  @wait_until(time)
  Stdin.input.extend(keys)
  @pressed.wake_all()
}

// By itself, a FakeStdin that's already being read can take 100 ms to notice a key.
type Keyboard { pressed: tasks.Notify }

Keyboard is Stdin {
  forward read_into, open_file, stat_file

  fn read(self, max_bytes: Int) -> Stdin.read {
    _ = @pressed.wait_until(() => not Stdin.input.is_empty())
    Stdin.read(max_bytes)
  }
}

pub fn Meter.screen(self, time: Duration) -> Text {
  @wait_until(time)
  screen_now()
}

// What can happen to live.txt. `block` keeps it from being read, and `unblock` undoes that.
pub type FileChange =
  | add(Str)
  | rewrite(Str)
  | delete
  | move_away
  | move_back
  | block(Obstacle)
  | unblock(Obstacle)

pub type Obstacle = denied | folder | device | link_loop

pub fn Meter.change_file(self, time: Duration, change: FileChange) {
  @wait_until(time)
  apply(change)
}

// live.txt changes in one step, or the meter could find it missing halfway through.
fn apply(change: FileChange) {
  match change {
    :add(text) => Fs.files.get_or_insert("live.txt", []).extend(text)
    :rewrite(text) => Fs.files["live.txt"] = copy text.bytes
    :delete => _ = Fs.files.swap_remove("live.txt")
    :move_away => io.rename("live.txt", "moved.txt", durable: false)
    :move_back | :unblock(:device | :link_loop) =>
      io.rename("moved.txt", "live.txt", durable: false)
    :block(:denied) => Fs.denied = ["live.txt"]
    :unblock(:denied) => Fs.denied = []
    :block(:device) => replace_with_link("/dev/null")
    :block(:link_loop) => replace_with_link("live.txt")
    :block(:folder) => {
      Fs.files["moved.txt"] = Fs.files.swap_remove("live.txt") else panic("the file is there")
      Fs.folders["live.txt"] = true
    }
    :unblock(:folder) => {
      _ = Fs.folders.swap_remove("live.txt")
      Fs.files["live.txt"] = Fs.files.swap_remove("moved.txt") else panic("it was blocked")
    }
  }
}

fn replace_with_link(target: Path) {
  Fs.files["moved.txt"] = Fs.files["live.txt"]
  file_details.make_symlink(target, "link")
  io.rename("link", "live.txt", durable: false)
}

fn Meter.wait_until(self, time: Duration) {
  wait = @zero + time - Clock.monotonic()
  expect wait >= 0s
  if wait > 0s { _ = tasks.sleep(wait) }
}

const leave_screen = "\x1b[?1049l"

// What the terminal shows, or showed just before the program left its screen.
fn screen_now() -> Text {
  var pane = tui.Pane.new(Terminal.columns, Terminal.rows, 0)
  _ = pane.push(Stdout.out.cut_bytes(leave_screen).0)
  pane.frame(0).text()
}
