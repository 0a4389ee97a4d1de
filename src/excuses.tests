import ./helpers { limits, started, type_at }
import ./session { Session }
import ./tally { Tally }

fn Session.tally(self) -> Tally { Tally.of(@entries, limits) }

// "very big" has become "huge", and "so" is missing.
fn paraphrased() -> Session {
  var session = started("so a very big storm")
  type_at(edit session, 6s, "a huge storm")
  session.tick(20s)
  session
}

test "an excuse covers one difference, changes no match or delay, and can be taken back" {
  var session = paraphrased()
  before = session.tally()
  expect session.differences.map(each => (each.start, each.end)) == [(0, 1), (2, 4)]
  expect before.missing == 2 and before.changed == 1

  session.toggle_excuse(session.differences[1])
  expect session.tally() == Tally { ..before, missing: 1, changed: 0, excused: 2 }

  session.toggle_excuse(session.differences[1])
  expect session.tally() == before
}

test "an excuse outlasts corrections to the words after it, and new punctuation" {
  var session = paraphrased()
  session.toggle_excuse(session.differences[1])
  type_at(edit session, 21s, "<<<<<<")
  type_at(edit session, 22s, ", storm")
  expect session.tally().excused == 2
}

test "an excuse doesn't pass to a word that's typed in place of the one that was excused" {
  var session = paraphrased()
  session.toggle_excuse(session.differences[1])
  type_at(edit session, 21s, "<<<<<<<<<<tiny storm")
  expect session.tally().excused == 0 and session.tally().changed == 1
}

test "an excuse doesn't spread to words that are lost later" {
  var session = started("a b c d")
  session.tick(6500ms)
  session.toggle_excuse(session.differences[0])
  session.tick(20s)
  expect session.entries.map(entry => entry.is_excused) == [true, true, false, false]
  expect session.differences.map(each => each.is_excused) == [true, false]
}
