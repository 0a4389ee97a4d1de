// Draws delay against the time at which the words were spoken.
import extra/tui { Frame, Style }
import ./palette
import ./session { Session }
import ./time_text

// What happened to the words that were spoken in one column's time.
type Column { worst: Duration? = none, has_missing: Bool = false, has_changed: Bool = false }

// The first column begins at `start`, and each covers `step`.
type Axis { start: Duration, step: Duration, columns: Size }

const close_step = 1s
const margin = 6
const label_spacing = 15
const eighths = ["▁", "▂", "▃", "▄", "▅", "▆", "▇", "█"]

// Shows the time near `focus`, or with none, the whole program. Below the bars are a row that marks
// lost words, and a row of times.
pub fn draw(edit frame: Frame, session: Session, focus: Duration?) {
  if frame.columns <= margin or frame.rows <= 2 { return }
  height = frame.rows - 2
  axis = axis_for(session, frame.columns - margin, focus)
  columns = columns_of(session, axis)
  limits = session.alignment.limits
  top = max(max(limits.allowed * 2, 1s), columns.filter_map(column => column.worst).max() else 0s)

  limit_row = height - 1 - (bar_size(limits.allowed, top, height) - 1) / 8
  frame.put(0, 0, time_text.seconds(top).pad_start(margin - 1), palette.muted)
  frame.put(0, limit_row, time_text.seconds(limits.allowed).pad_start(margin - 1), palette.plain)
  frame.put(margin, limit_row, "┄".repeat(axis.columns), palette.muted)
  frame.put(1, height, "lost", palette.muted)

  for at, column in columns {
    if column.worst is some(delay) {
      style = palette.for_delay(delay, limits)
      draw_bar(edit frame, margin + at, height, bar_size(delay, top, height), style)
    }

    if column.has_changed { frame.put(margin + at, height, "~", palette.changed) }
    if column.has_missing { frame.put(margin + at, height, "×", palette.missing) }
  }

  draw_times(edit frame, height + 1, axis)
}

fn axis_for(session: Session, columns: Size, focus: Duration?) -> Axis {
  length = session.alignment.script.length()
  whole = Axis { start: 0s, step: (length / columns + 1us).round_up(close_step), columns }
  center = focus else return whole
  if whole.step == close_step { return whole }

  // The chart moves by whole columns, so that a bar keeps its height as it goes by.
  last = min(min(session.stopwatch.time, length), center + close_step * (columns / 2))
  start = max(last.round_down(close_step) - close_step * (columns - 1), 0s)
  Axis { start, step: close_step, columns }
}

fn columns_of(session: Session, axis: Axis) -> List<Column> {
  var columns = List.filled(axis.columns, Column {})
  for entry in session.entries {
    said = session.said(entry) else continue
    if said.time < axis.start { continue }
    edit column = columns.get((said.time - axis.start) / axis.step) else break
    if entry.delay is some(delay) { column.worst = max(column.worst else delay, delay) }
    if entry.is_excused() { continue }
    if entry.kind is :missing { column.has_missing = true }
    if entry.kind is :changed { column.has_changed = true }
  }

  columns
}

// In eighths of a row. Even a word with no delay gets one, to tell it from silence.
fn bar_size(delay: Duration, top: Duration, height: Size) -> Int {
  (delay.float_seconds() / top.float_seconds() * F64(height * 8)).ceil()
    .to_int_clamped(1, height * 8)
}

fn draw_bar(edit frame: Frame, column: Int, height: Size, size: Int, style: Style) {
  for level in 0..size.ceil_div(8) {
    frame.put(column, height - 1 - level, eighths[min(size - level * 8, 8) - 1], style)
  }
}

// Labels are counted from the start of the program, so that they move with the bars.
fn draw_times(edit frame: Frame, row: Int, axis: Axis) {
  for at in 0..axis.columns {
    time = axis.start + axis.step * at
    if time / axis.step % label_spacing != 0 { continue }
    label = "╵{time_text.clock(time)}"
    if at + label.char_count() <= axis.columns { frame.put(margin + at, row, label, palette.muted) }
  }
}
