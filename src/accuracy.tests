import ./grades { Grade }
import ./report
import ./session { Session }
import ./testing/scripts { word_a_second }
import ./testing/sessions { Turn, play, started, started_on, type_at, under_way }

fn outcome_of(session: Session) -> Text {
  report.outcome(session, session.score() else panic("there are words to score"))
}

test "the score is rounded down, and a verdict turns exactly at the mark" {
  (mark, verdict): (Percent, Str) = each((66.66, "pass"), (66.67, "fail"))
  var session = started_on(word_a_second("a b c"), pass_mark: mark)
  type_at(edit session, 3s, "a x c ")
  session.set_grade(session.differences[0], :serious)
  expect outcome_of(session) == "66.66%, {verdict}"
}

test "a high end that's just at the mark isn't a fail" {
  var session = started_on(word_a_second("a b"), pass_mark: 100)
  type_at(edit session, 3s, "a x ")
  expect outcome_of(session) == "50.00% to 100.00%, undecided"
}

test "a score is never below zero" {
  var session = started("a b c")
  type_at(edit session, 10s, "b ")
  for at in 0..2 { session.set_grade(session.differences[at], :serious) }
  expect outcome_of(session) == "0.00%, fail"
}

test "added and missing words alone give nothing to score" {
  var session = started("a")
  type_at(edit session, 1m, "a ")
  expect session.differences.size == 1 and session.score() is none
}

test "a last word that's matched early is still to come" {
  var session = started("a b")
  type_at(edit session, 1500ms, "a b ")
  expect outcome_of(session) == "100.00%, pass so far"
  session.tick(2s)
  expect outcome_of(session) == "100.00%, pass"
}

test "the range has every way of grading what's ungraded, so none overturns a verdict" (
  turns: [Turn; 25],
  choices: [Grade; 12],
  pass_mark: Percent,
) {
  var session = under_way()
  for turn in turns { play(edit session, turn) }
  before = session.score() else return
  var mixed = copy session, harsh = copy session, lenient = copy session
  for at, difference in session.differences {
    if difference.grade is not :ungraded { continue }
    mixed.set_grade(mixed.differences[at], choices[at % choices.size])
    harsh.set_grade(harsh.differences[at], :serious)
    lenient.set_grade(lenient.differences[at], :excused)
  }

  expect harsh.score() == Accuracy { ..before, high: before.low }
  expect lenient.score() == Accuracy { ..before, low: before.high }

  after = mixed.score() else panic("grading leaves the same words to score")
  expect before.low <= after.low <= after.high <= before.high
  expect before.verdict(pass_mark) is :undecided
    or after.verdict(pass_mark) == before.verdict(pass_mark)
}
