// Draws what was said above what was captioned, word against word. Each passage begins a new line,
// so only those that are in view have to be laid out.
import unicode
import extra/tui { Frame, Run, Style }
import ./differences { Difference }
import ./palette
import ./passages { Passage }
import ./review { Entry }
import ./session { Session }
import ./time_text

// The entries from `start` up to `end`, which take a pair of rows.
type Line { passage: Passage, start: Size, end: Size }

// A frame this tall has room for a blank row between lines.
const roomy_rows = 14

// Keeps the entry at `focus` in view, near the middle if there's enough after it.
pub fn draw(edit frame: Frame, session: Session, focus: Size, selection: Difference?) {
  margin = time_text.clock(session.alignment.script.length()).size + 2
  (pitch, count) = if frame.rows >= roomy_rows {
    (3, (frame.rows + 1) / 3)
  } else {
    (2, frame.rows / 2)
  }

  for index, line in lines_around(session, focus, frame.columns - margin, count) {
    row = index * pitch
    if line.start == line.passage.start {
      frame.put(0, row, time_text.clock(line.passage.time).pad_start(margin - 2), palette.muted)
    }

    frame.put(margin - 2, row + 1, ">", palette.muted)
    var column = margin
    for at in line.start..line.end {
      entry = session.entries[at]
      width = width_of(session, entry)
      for level, run in runs_for(session, entry, width) {
        if selection is some(selected) and selected.start <= at < selected.end {
          // Padding joins the selected words into one block.
          padded = unicode.pad_end(run.text, if at + 1 < selected.end { width + 1 } else { width })
          frame.put(column, row + level, padded, Style { ..run.style, reverse: true })
        } else {
          frame.put(column, row + level, run.text, run.style)
        }
      }

      column += width + 1
    }
  }
}

// Returns what goes above and below. Each kind has its own shape as well as its color, since dots
// stand where one side has no word.
fn runs_for(session: Session, entry: Entry, width: Size) -> [Run; 2] {
  is_late = entry.delay is some(delay) and session.alignment.limits.is_late(delay)
  var (above, below): (Style, Style) = match entry.kind {
    _ if entry.is_excused() => (palette.excused, palette.excused)
    :matched => (palette.muted, if is_late { palette.late } else { palette.plain })
    :waiting => (palette.muted, palette.muted)
    :changed => (palette.changed, Style { ..palette.changed, underline: true })
    :missing => (palette.missing, palette.missing)
    :added => (palette.added, palette.added)
  }

  if entry.grade.is_graded {
    (above, below) = (palette.graded(above), palette.graded(below))
  }

  filler = if entry.is_excused() { "≈" } else { "·" }
  absent = if entry.kind.is_error { filler.repeat(width) } else { "" }
  [
    Run { text: session.said(entry)?.text else absent, style: above },
    Run { text: session.written(entry)?.text else absent, style: below },
  ]
}

fn width_of(session: Session, entry: Entry) -> Size {
  max(
    tui.display_width(session.said(entry)?.text else ""),
    tui.display_width(session.written(entry)?.text else ""),
  )
}

fn lines_around(session: Session, focus: Size, columns: Int, count: Size) -> List<Line> {
  home = session.passages.find_where(passage => focus < passage.end) else return []

  // Every passage has at least one line, so these are enough on each side.
  nearby = session.passages[max(home - count, 0)..].first_items(2 * count + 1)
  lines = nearby.flat_map(passage => wrap(session, passage, columns))
  at = lines.find_where(line => focus < line.end) else panic("its passage is among those wrapped")
  copy lines.first_items(max(at + (count + 1) / 2, count)).last_items(count)
}

fn wrap(session: Session, passage: Passage, columns: Int) -> List<Line> {
  var lines = List<Line>(), start = passage.start, used = 0
  for at in passage.start..passage.end {
    width = width_of(session, session.entries[at])
    if at > start and used + width > columns {
      lines.push(Line { passage, start, end: at })
      (start, used) = (at, 0)
    }

    used += width + 1
  }

  lines.push(Line { passage, start, end: passage.end })
  lines
}
