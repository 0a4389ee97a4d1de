import ./grades { Grade }
import ./testing/reports { report_of }
import ./testing/scripts { bulletin, greeting, letter_sentences }
import ./testing/sessions {
  Turn, greeted, play, started, started_on, type_at, under_way, with_distinct_totals,
}
import ./timing { Limits }

test "a report has the totals, the worst passages, the differences and the captions" {
  var session = started("Good evening to you. A very big storm came. It was well-known here.")
  type_at(edit session, 5s, "Good evening you. ")
  type_at(edit session, 13s, "A huge strom<<<<<storm came.\n")
  type_at(edit session, 16s, "It was, um, well-known")
  session.toggle_excuse(session.differences[1])
  session.set_grade(session.differences[0], :standard)
  expect full(session, 2) == """
    Played 0:13 of 0:13, with 4.0s of delay allowed.
    Words: 10 matched (3 late), 1 missing, 0 changed, 1 added, 2 excused, 1 not yet due.
    Accuracy: 86.36% to 95.45%, fail so far. 11 words, 0 minor, 1 standard, 0 serious, 1 ungraded, 98% to pass.
    Delay: 4.0s mean, 6.0s worst.

    Furthest behind
    1. At 0:10, 6.0s behind
       Said:      It was well-known here.
       Captioned: It was, um, well-known
    2. At 0:05, 5.0s behind
       Said:      A very big storm came.
       Captioned: A huge storm came.

    Costliest errors
    0.50 0:03 missing: to (standard)

    Differences
    0:03 missing: to (standard)
    0:06 changed: very big -> huge (excused)
    0:11 added: um,

    Final captions
    Good evening you. A huge storm came.
    It was, um, well-known

    """
}

test "a wrong amount is a difference, and is quoted with its signs" {
  var session = started("Lows of -5 tonight, $50 fines, .5 inches and 9% more.")
  type_at(edit session, 10s, "Lows of 5 tonight, £50 fines, 5 inches and 9 more. ")
  expect report_of(session).differences == [
    "0:03 changed: -5 -> 5",
    "0:05 changed: $50 -> £50",
    "0:07 changed: .5 -> 5",
    "0:10 changed: 9% -> 9",
  ]
}

test "each total is under its own name" {
  expect report_of(with_distinct_totals()).words
    == "7 matched (1 late), 3 missing, 2 changed, 4 added, 5 excused, 0 not yet due."
}

test "a report of nothing says so" {
  saved = report_of(started("a"))
  expect saved.passages == [] and saved.costliest == [] and saved.differences == []
}

test "a script can't put control characters in a report" {
  var session = started("a\x1b[2Jb c")
  type_at(edit session, 3s, "c")
  expect not full(session, 5).contains("\x1b")
}

fn matched_and_late(session: Session) -> (Int, Int) {
  (session.tally().matched, session.tally().late)
}

test "a stray word doesn't put a dropped sentence among the furthest behind" {
  var session = greeted(bulletin(storm_at: 6s))
  type_at(edit session, 7s, "The storm is coming. ")
  session.tick(9s)
  text = summary(session, 5)
  expect text.contains("8 matched (0 late), 4 missing") and text.contains("0.8s mean, 0.9s worst")
  expect report_of(session).ranking() == ["1. At 0:06, 0.9s behind", "2. At 0:00, 0.8s behind"]
}

test "a late word has its delay just while a neighbor is matched" {
  var session = greeted(bulletin(storm_at: 6s))
  type_at(edit session, 7s, "The ")
  expect matched_and_late(session) == (5, 0)
    and report_of(session).ranking() == ["1. At 0:00, 0.8s behind"]
  type_at(edit session, 7500ms, "mayor ")
  expect matched_and_late(session) == (6, 2)
    and report_of(session).ranking()[0] == "1. At 0:01, 6.4s behind"
  type_at(edit session, 8s, "<<<<<<spoke ")
  expect matched_and_late(session) == (6, 0)
    and report_of(session).ranking() == ["1. At 0:00, 0.8s behind"]
}

test "a word that's alone keeps its delay if it isn't late" {
  var session = greeted(bulletin(storm_at: 6s))
  type_at(edit session, 3s, "The ")
  expect matched_and_late(session) == (5, 0)
    and report_of(session).ranking()[0] == "1. At 0:01, 2.0s behind"
}

test "a word that's a passage by itself isn't alone" {
  var session = greeted(greeting + "3.0 Yes.\n")
  type_at(edit session, 8s, "Yes. ")
  expect matched_and_late(session) == (5, 1)
    and report_of(session).ranking()[0] == "1. At 0:03, 5.0s behind"
}

test "a script with end times is scored by its start times" {
  var session =
    started_on("0.2 0.5 Good\n0.5 0.9 evening\n0.9 1.2 all.\n", Limits { allowed: 2s, grace: 30s })
  type_at(edit session, 1300ms, "Good evening all. ")
  session.tick(9s)
  expect matched_and_late(session) == (3, 0) and session.differences.is_empty()
  expect summary(session, 5).contains("1.1s worst")
}

test "an ellipsis doesn't join two words, and the captions are still as they were typed" {
  var session =
    started_on("0.2 Well,\n0.3 maybe\n0.4 not\n0.5 today.\n", Limits { allowed: 2s, grace: 30s })
  type_at(edit session, 1s, "Well...maybe not…today. ")
  session.tick(9s)
  expect matched_and_late(session) == (4, 0)
  saved = report_of(session)
  expect saved.differences == [] and saved.captions == "Well...maybe not…today. "
}

test "a sentence that comes after the grace is mistimed, unless it's reworded too" {
  (keys, expected) = each(
    ("the mayor spoke today ", "0:01 mistimed: The mayor spoke today."),
    ("the mayor talked today ", "0:01 changed: The mayor spoke today. -> the mayor talked today"),
  )

  var session = greeted(bulletin(storm_at: 6s), allowed: 1s, grace: 1s)
  type_at(edit session, 4s, keys)
  session.tick(4500ms)
  expect report_of(session).differences == [expected]
  expect summary(session, 5).contains("4 matched (0 late), 4 missing, 0 changed, 4 added")
  expect report_of(session).ranking() == ["1. At 0:00, 0.8s behind"]

  session.toggle_excuse(session.differences[0])
  expect report_of(session).differences == ["{expected} (excused)"]
}

// Spellings that have the same `word` would match.
table Spelling | text: Str | word: Int {
  capital      | "Red"     | 1
  punctuated   | "red,"    | 1
  five         | "5"       | 2
  minus_five   | "-5"      | 3
}

fn quoted(run: [Spelling]) -> Text { run.map(spelling => spelling.text).join(" ") }

test "a difference is mistimed just when it has the same words in the same order" {
  spellings = Spelling.all.map(spelling => List.filled(1, spelling))
  runs = spellings + spellings.flat_map(first => spellings.map(second => first + second))
  (said, written) = (runs[each(0..runs.size)], runs[each(0..runs.size)])
  var session = started_on("100 {quoted(said)}")
  type_at(edit session, each(0s, 200s), quoted(written))  // too early to match, or too late
  session.tick(300s)
  what = if said.map(spelling => spelling.word) == written.map(spelling => spelling.word) {
    "mistimed: {quoted(said)}"
  } else {
    "changed: {quoted(said)} -> {quoted(written)}"
  }

  expect report_of(session).differences == ["1:40 {what}"]
}

test "the costliest errors are the graded ones, by cost and then by time, up to the limit" {
  var session = started(letter_sentences(["a b c d e f g h i j k l", "m n o p"]))
  type_at(edit session, 20s, "b d f h j k n o p ")
  for at, grade in [Grade.minor, :serious, :excused, :minor, :ungraded, :standard] {
    session.set_grade(session.differences[at], grade)
  }

  listed: List<Text> = [
    "1.00 0:03 missing: c (serious)",
    "1.00 0:12 missing: l! m (standard)",
    "0.25 0:01 missing: a (minor)",
    "0.25 0:07 missing: g (minor)",
  ]

  count = each(0..=5)
  expect report_of(session, count).costliest == listed.first_items(count)
}

fn finish_at(edit session: Session, clock: Duration) {
  session.toggle_pause(clock)
  session.finish()
}

test "a word is only missing from a finished session if it had the allowed delay" {
  (time, missing, expected) = each(
    (3s, 0, "100.00%, pass"),
    (3s + 1us, 1, "75.00% to 100.00%, undecided"),
    (3250ms, 3, "75.00% to 100.00%, undecided"),
    (7s, 4, "75.00% to 100.00%, undecided"),
  )

  var session = greeted(bulletin(storm_at: 6s))
  finish_at(edit session, time)
  saved = report_of(session)
  expect saved.opening
    == "Finished at 0:0{min(time.seconds(), 6)} of 0:06, with 2.0s of delay allowed."
  expect saved.words
    == "4 matched (0 late), {missing} missing, 0 changed, 0 added, 0 excused, 0 not yet due."
  expect saved.accuracy.starts_with("{expected}. 4 words,")
}

test "a recent word that the captioner has passed over isn't called missing at the finish" {
  var session = greeted(bulletin(storm_at: 6s))
  type_at(edit session, 2s, "The spoke today. ")
  finish_at(edit session, 2500ms)
  saved = report_of(session)
  expect saved.words
    == "7 matched (0 late), 0 missing, 0 changed, 0 added, 0 excused, 0 not yet due."
  expect saved.accuracy.starts_with("100.00%, pass. 7 words") and saved.differences == []
}

test "a late word that's alone gets no delay from a finish, though its neighbor counts for nothing" {
  var session = started("one two three")
  type_at(edit session, 5500ms, "one ")
  finish_at(edit session, 5500ms)
  saved = report_of(session)
  expect saved.words.starts_with("1 matched (0 late), 0 missing") and saved.passages == []
}

test "finishing changes a report only in its opening, what's not yet due and its so far" (
  turns: [Turn; 20],
) {
  var session = under_way()
  for turn in turns {
    play(edit session, turn)
    var stopped = copy session
    stopped.toggle_pause(stopped.stopwatch.time)
    expected = full(stopped, 5)
      .replace("Played", "Finished at")
      .replace("{stopped.tally().waiting} not yet due", "0 not yet due")
      .replace(" so far", "")
    stopped.finish()
    expect full(stopped, 5) == expected
  }
}
