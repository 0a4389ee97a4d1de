// What the screen shows.
import unicode
import extra/term_ui as ui
import extra/tui { Frame, Run, Style }
import ./app { App }
import ./chart
import ./differences { Difference }
import ./palette
import ./report
import ./session { Session }
import ./tally { Tally }
import ./time_text
import ./transcript
import ./words

const tick = 100ms
const notice_time = 5s

// A narrower screen leaves out the list of passages.
const wide_screen = 72

// This runs several times for each key or timer, so the state only changes inside a handler.
pub fn show(edit app: App) {
  ui.intercept_keys(event => app.handle(event, ui.elapsed()))
  if ui.every("tick", tick) { app.session.tick(ui.elapsed()) }
  if app.has_quit { ui.quit() }

  totals = app.session.tally()
  ui.row(gap: 1, () => {
    clock_line(app.session)
    ui.spacer()
    delay_line(app.session, totals)
  })

  count_line(totals)
  score_line(app.session)
  ui.with_size(height: :percent(40), (columns, _) => ui.row(height: :fill, () => {
    chart_panel(app)
    if columns >= wide_screen { worst_panel(app) }
  }))

  transcript_panel(app)
  if app.session.read_error is some(error) {
    ui.label(" Can't follow the captions: {error}", style: palette.missing)
  } else {
    ui.canvas(height: :fixed(1), (edit frame) => draw_caption_line(edit frame, app.session))
  }

  grading_line(app)
  if app.notice.is_empty() { help_line(app) } else { notice_line(edit app) }
}

fn clock_line(session: Session) {
  (now, length) = (session.stopwatch.time, session.alignment.script.length())
  (title, color): (Str, tui.Color) = match session.stopwatch.phase {
    :ready => ("READY", :cyan)
    :paused => ("PAUSED", :yellow)
    :finished => ("FINISHED", :usual)
    :running if session.alignment.limits.is_late(now - length) => ("ENDED", :usual)
    :running => ("LIVE", :green)
  }

  ui.styled_text(
    [
      Run { text: " {title} ", style: Style { color, bold: true, reverse: true } },
      Run { text: " {time_text.clock(now)}", style: palette.strong },
      Run { text: " / {time_text.clock(length)}", style: palette.muted },
    ],
    wraps: false,
  )
}

fn delay_line(session: Session, totals: Tally) {
  limits = session.alignment.limits
  var runs = List<Run>()
  if totals.delays is some(delays) {
    for (name, delay) in [
      ("delay", delays.latest),
      ("mean", delays.mean),
      ("worst", delays.worst),
    ] {
      style = palette.for_delay(delay, limits)
      runs.push(Run { text: "{name} ", style: palette.muted })
      runs.push(Run { text: "{time_text.seconds(delay)}  ", style: Style { ..style, bold: true } })
    }
  }

  runs.push(Run { text: "allowed {time_text.seconds(limits.allowed)} ", style: palette.muted })
  ui.styled_text(runs, wraps: false)
}

fn count_line(totals: Tally) {
  ui.styled_text(
    [
      Run { text: " {totals.matched} matched " },
      Run { text: "({totals.late} late)  ", style: palette.late },
      Run { text: "{totals.missing} missing  ", style: palette.missing },
      Run { text: "{totals.changed} changed  ", style: palette.changed },
      Run { text: "{totals.added} added  ", style: palette.added },
      Run { text: "{totals.excused} excused", style: palette.excused },
    ],
    wraps: false,
  )
}

fn score_line(session: Session) {
  score = session.score()
  outcome = score.map(known => report.outcome(session, known)) else "no words to score"
  graded = session.differences.count(difference => difference.grade.is_graded)
  ui.styled_text(
    [
      Run { text: " accuracy ", style: palette.muted },
      Run { text: "{outcome}  ", style: palette.strong },
      Run { text: "{session.count_with(:ungraded)} ungraded  " },
      Run { text: "{graded} graded", style: palette.graded(Style { color: :white }) },
    ],
    wraps: false,
  )
}

fn chart_panel(app: App) {
  focus: Duration? = if app.charts_whole_program { none } else { app.focus_time() }
  title = if app.charts_whole_program { "Delay, whole program" } else { "Delay" }
  ui.panel(title, width: :fill, border_style: palette.muted, () => {
    ui.canvas((edit frame) => chart.draw(edit frame, app.session, focus))
  })
}

fn worst_panel(app: App) {
  session = app.session
  ui.panel("Furthest behind", width: :percent(35), border_style: palette.muted, () => {
    ui.with_size((_, rows) => {
      for passage in session.furthest_behind(min(app.passage_count, rows)) {
        delay = passage.worst else panic("only a passage with a delay is ranked")
        ui.styled_text(
          [
            Run {
              text: time_text.seconds(delay).pad_start(5),
              style: palette.for_delay(delay, session.alignment.limits),
            },
            Run { text: " {time_text.clock(passage.time)} ", style: palette.muted },
            Run { text: report.said_in(session, session.entries[passage.start..passage.end]) },
          ],
          wraps: false,
        )
      }
    })
  })
}

fn transcript_panel(app: App) {
  ui.panel(
    "Said, and > captioned",
    height: :fill,
    padding: (1, 0),
    border_style: palette.muted,
    () => {
      if app.session.stopwatch.phase is :ready {
        ui.text("Start the program that's being captioned, and press Ctrl-P at the same moment.")
      } else {
        ui.canvas(
          (edit frame) => transcript.draw(edit frame, app.session, app.focus(), app.selection())
        )
      }
    },
  )
}

// The end of the captions just as they stand, with the cursor after them.
fn draw_caption_line(edit frame: Frame, session: Session) {
  prompt = " > "
  recent = words.text_of(session.captions.chars.last_items(frame.columns))
  one_line = recent.replace("\n", "↵").replace("\t", " ")
  shown = unicode.truncate_start(one_line, frame.columns - prompt.size - 1)
  frame.put(0, 0, prompt, palette.muted)
  frame.put(prompt.size, 0, shown, palette.plain)
  frame.cursor = (prompt.size + tui.display_width(shown), 0)
}

fn grading_line(app: App) {
  var runs = key_help([("^N", "next ungraded"), ("^G", "grade")])

  // The line below has no room for this at 80 columns.
  if app.session.stopwatch.phase is :paused { runs.append(key_help([("^X", "finish")])) }
  if app.selection() is some(selected) {
    runs.push(Run { text: "  chosen ", style: palette.muted })
    runs.push(Run {
      text: "{selected.grade.name}, costs {cost_of(selected)}",
      style: palette.strong,
    })
  }

  ui.styled_text(runs, wraps: false)
}

fn cost_of(difference: Difference) -> Text {
  (least, most) = (difference.least_cost(), difference.most_cost())
  if least == most { "{most}" } else { "{least} to {most}" }
}

fn help_line(app: App) {
  var keys: List<(Str, Str)> = match app.session.stopwatch.phase {
    :ready => [("^P", "start")]
    :running => [("^P", "pause")]
    :paused => [("^P", "resume")]
    :finished => []
  }

  keys.push(("←→", "choose"))
  if app.selection() is some(selected) {
    keys.push(("^E", if selected.grade is :excused { "unexcuse" } else { "excuse" }))
    keys.push(("Esc", "back"))
  }

  keys.extend([("↑↓", "zoom"), ("^S", "save"), ("^Q", "quit")])
  ui.styled_text(key_help(keys), wraps: false)
}

fn key_help(keys: [(Str, Str)]) -> List<Run> {
  var runs = List<Run>()
  for (key, action) in keys {
    runs.push(Run { text: " {key}", style: palette.strong })
    runs.push(Run { text: " {action} ", style: palette.muted })
  }

  runs
}

fn notice_line(edit app: App) {
  ui.label(" {app.notice}", style: palette.strong)

  // The timer is named after the notice, so a new notice gets its full time.
  if ui.after(app.notice, notice_time) { app.notice.clear() }
}
