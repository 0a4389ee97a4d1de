// A session written out as plain text.
import printf
import ./accuracy { Accuracy }
import ./differences { Difference }
import ./passages { Passage }
import ./review { Entry }
import ./session { Session }
import ./time_text

// The passages, numbered from 1, and nothing else.
spec fn is_listing(text: [u8], session: Session, listed: [Passage]) -> Bool {
  if listed.is_empty() { return text == "None.\n".bytes }
  text == range_list(0, listed.size)
    .flat_map(at => describe_passage(session, at + 1, listed[at]).bytes)
}

// The totals, the passages where the captioner fell furthest behind, and the costliest errors.
pub fn summary(session: Session, passage_count: Size) -> Text {
  spec top = totals(session) + "\nFurthest behind\n"
  spec bottom = costliest_errors(session, passage_count)
  claim result.starts_with(top)
    and result.ends_with(bottom)
    and top.size + bottom.size <= result.size
    and is_listing(
      result.bytes[top.size..result.size - bottom.size],
      session,
      session.furthest_behind(passage_count),
    )

  var text = totals(session) + "\nFurthest behind\n"
  worst = session.furthest_behind(passage_count)
  for at, passage in worst { text.add(describe_passage(session, at + 1, passage)) }
  if worst.is_empty() { text.add("None.\n") }
  text + costliest_errors(session, passage_count)
}

// The summary, then every difference, and then the captions.
pub fn full(session: Session, passage_count: Size) -> Text {
  claim result.starts_with(summary(session, passage_count))
  claim result.ends_with("\nFinal captions\n{session.captions.text()}\n")

  var text = summary(session, passage_count) + "\nDifferences\n"
  for difference in session.differences { text.add(describe(session, difference)) }
  if session.differences.is_empty() { text.add("None.\n") }
  text + "\nFinal captions\n{session.captions.text()}\n"
}

pub fn said_in(session: Session, entries: [Entry]) -> Text {
  join(entries.filter_map(entry => session.said(entry)?.text))
}

// The score and its verdict, as in "92.18% to 98.43%, pass so far".
pub fn outcome(session: Session, score: Accuracy) -> Text {
  range = if score.low == score.high { "{score.low}%" } else { "{score.low}% to {score.high}%" }
  verdict = session.verdict(score)
  suffix = if verdict is not :undecided and session.has_words_to_come() { " so far" } else { "" }
  "{range}, {verdict.label}{suffix}"
}

fn written_in(session: Session, entries: [Entry]) -> Text {
  join(entries.filter_map(entry => session.written(entry)?.text))
}

fn totals(session: Session) -> Text {
  spec is_unread = session.read_error is not none and session.stopwatch.phase is not :ready
  spec last = if is_unread { "Warning: the caption file couldn't be read.\n" } else { "" }
  claim result.ends_with(last)
  claim if session.rewritten_at is some(time) {
    result.ends_with(
      "Warning: the caption file was cut or rewritten, first at {time_text.clock(time)}.\n" + last
    )
  }

  (limits, length) = (session.alignment.limits, session.alignment.script.length())
  tally = session.tally()
  opening = if session.is_finished() { "Finished at" } else { "Played" }
  played = min(session.stopwatch.time, length)
  var text = "{opening} {time_text.clock(played)} of {time_text.clock(length)}, "
    + "with {time_text.seconds(limits.allowed)} of delay allowed.\n"
    + "Words: {tally.matched} matched ({tally.late} late), {tally.missing} missing, "
    + "{tally.changed} changed, {tally.added} added, {tally.excused} excused, "
    + "{tally.waiting} not yet due.\n"
    + accuracy_line(session)

  if tally.delays is some(delays) {
    text.add(
      "Delay: {time_text.seconds(delays.mean)} mean, {time_text.seconds(delays.worst)} worst.\n"
    )
  }

  if session.rewritten_at is some(time) {
    text.add("Warning: the caption file was cut or rewritten, first at {time_text.clock(time)}.\n")
  }

  if session.has_unread_file() { text.add("Warning: the caption file couldn't be read.\n") }
  text
}

fn accuracy_line(session: Session) -> Text {
  score = session.score() else return "Accuracy: no words to score.\n"
  "Accuracy: {outcome(session, score)}. {score.word_count} words, "
    + "{session.count_with(:minor)} minor, {session.count_with(:standard)} standard, "
    + "{session.count_with(:serious)} serious, {session.count_with(:ungraded)} ungraded, "
    + "{session.pass_mark.text().without_trailing_zeros()}% to pass.\n"
}

fn costliest_errors(session: Session, count: Size) -> Text {
  var text = "\nCostliest errors\n"
  listed = accuracy.costliest(session.differences, count)
  for difference in listed {
    text.add("{difference.most_cost()} {describe(session, difference)}")
  }

  if listed.is_empty() { text.add("None.\n") }
  text
}

fn describe_passage(session: Session, rank: Int, passage: Passage) -> Text {
  entries = session.entries[passage.start..passage.end]
  delay = passage.worst else panic("only a passage with a delay is ranked")
  "{rank}. At {time_text.clock(passage.time)}, {time_text.seconds(delay)} behind\n"
    + "   Said:      {said_in(session, entries)}\n"
    + "   Captioned: {written_in(session, entries)}\n"
}

fn describe(session: Session, difference: Difference) -> Text {
  entries = session.entries[difference.start..difference.end]
  (said, written) = (said_in(session, entries), written_in(session, entries))
  what = if written.is_empty() {
    "missing: {said}"
  } else if said.is_empty() {
    "added: {written}"
  } else if has_same_words(session, entries) {
    "mistimed: {said}"
  } else {
    "changed: {said} -> {written}"
  }

  note = if difference.grade is :ungraded { "" } else { " ({difference.grade.name})" }
  "{time_text.clock(session.time_of(entries[0]))} {what}{note}\n"
}

// Whether the captions have just what was said, which can only have gone unmatched for its time.
fn has_same_words(session: Session, entries: [Entry]) -> Bool {
  entries.filter_map(entry => session.said(entry)?.key)
    == entries.filter_map(entry => session.written(entry)?.key)
}

// A report may be printed, and a script may be someone else's, so control characters are replaced.
fn join(words: [Text]) -> Text {
  var text = ""
  for word in words {
    if not text.is_empty() and not text.ends_with("-") { text.push(' ') }
    text.add(word)
  }

  printf.replace_control_chars(text)
}
