// captionmeter SCRIPT
//
// Lines up live captions with a timed script, to show how late they are and which words were lost.
import cli
import io
import screen_io { ScreenIo }
import terminal
import extra/term_ui as ui
import ./accuracy { Percent }
import ./app { App }
import ./feed { Feed }
import ./report
import ./report_files
import ./script { Script }
import ./session { Session }
import ./timing { Limits }
import ./view

// Files are only read or newly made, so none is ever replaced.
claim never uses files except [files.read, io.make_folders, io.save_new]

// All that's saved is a report.
claim never uses io.save_new except [report_files.save]
claim never uses report_files.save except [save_report]

// Shows how late live captions are, and which words were lost.
data Options {
  script: cli.File,  // a time and a word on each line, such as "1:23.5 Hello,"
  follow: cli.File?,  // read captions as they are added to this file, and not from the keyboard
  allowed: Wait = 4s,  // the delay after which a word is late, or missing
  grace: Wait = 30s,  // how much longer a missing word can still be matched
  passages: Size = 5,  // how many of the worst passages and errors to list
  pass: PassMark = PassMark {},  // the accuracy that passes
  out: cli.File?,  // the folder to save reports in, if not this one
}

type Wait = Duration where it >= 0s, "can't be negative"

data PassMark { percent: Percent = accuracy.usual_pass_mark }

PassMark is Shown {
  fn text(self) -> Text { @percent.text().without_trailing_zeros() }
}

// A Decimal by itself would also take a sign, an exponent or more than two decimals.
PassMark is FromText {
  misfit = "must be a number from 0 to 100, with at most two decimals"

  fn read(text: Str) -> PassMark? {
    (whole, fraction) = text.cut('.')
    if text.is_empty() or (fraction is some(digits) and not 1 <= digits.size <= 2) { return none }
    hundredths = try (whole + (fraction else "").pad_end(2, '0')).parse_digits(10)
    if hundredths > 10_000 { return none }
    PassMark { percent: Percent.units(Int(hundredths)) }
  }
}

Options is cli.Cli { script as "SCRIPT", pass as "--pass PERCENT" }

// How long the program has to finish after a signal such as SIGTERM.
const time_to_stop = 5s

// A caption in a followed file can look later than it was by this much.
const follow_interval = 50ms

// The session goes on after a failure, so that the trainer can try again.
fn save_report(edit state: App, folder: Path) {
  claim before report_files.save(_, saved) {
    saved == report.full(old state.session, old state.passage_count)
  }

  claim report_files.save.calls.size == 1

  text = report.full(state.session, state.passage_count)
  state.notice = "Saved as {report_files.save(folder, text)}." catch e { "Not saved: {e}" }
}

// Takes over the terminal, runs the view until it ends, and then puts the terminal back.
fn run_on_screen(edit state: App, report_folder: Path) -> ui.Ending {
  (ending, received) = terminal.full_screen(time_to_stop, screen => with ScreenIo = screen.io() {
    options = ui.Options { uses_mouse: false, uses_alt: false }
    ui.run(edit state, options, (edit draft, edit provider) => with ui.View = edit provider {
      // A key comes after all that has been written, even since the last time the file was read.
      ui.intercept_keys(_ => {
        draft.read_feed(ui.elapsed())
        false
      })

      view.show(edit draft)
      if draft.feed is not none and ui.every("follow", follow_interval) {
        draft.read_feed(ui.elapsed())
      }

      if ui.is_pressed(:char('s'), mods: :ctrl) { save_report(edit draft, report_folder) }
    })
  })

  // If a signal stopped the program, it exits by that signal once main has returned.
  if received is some(signal) { Signals.exit_with_signal(signal) }
  ending
}

fn main() -> u8 {
  options = cli.read<Options>("captionmeter") catch e { return cli.report(e) }
  reference = Script.parse(io.read_text(options.script.path())) catch e {
    return io.report(1, "captionmeter: can't read the script: {e}")
  }

  limits = Limits { allowed: options.allowed, grace: options.grace }
  var state = App {
    session: Session.new(reference, limits, options.pass.percent),
    passage_count: options.passages,
  }

  if options.follow is some(file) {
    state.feed = Feed.open(file.path()) catch e {
      return io.report(1, "captionmeter: can't follow the captions: {e}")
    }
  }

  if options.out is some(folder) {
    report_files.check_folder(folder.path()) catch e {
      return io.report(1, "captionmeter: can't save reports: {e}")
    }
  }

  report_folder: Path = if options.out is some(folder) { folder.path() } else { "." }
  ending = run_on_screen(edit state, report_folder) catch e {
    return io.report(1, "captionmeter: can't use the terminal: {e}")
  }

  if state.session.has_started() {
    Console.print(report.summary(state.session, state.passage_count).trim_end())
  }

  match ending {
    :quit => 0
    :interrupted => 130  // as a shell reports Ctrl-C
  }
}
