import ./session { Session }
import ./tally { Tally }
import ./testing/sessions { Turn, play, started, type_at, under_way }

// "very big" has become "huge", and "so" is missing.
fn paraphrased() -> Session {
  var session = started("so a very big storm")
  type_at(edit session, 6s, "a huge storm")
  session.tick(20s)
  session
}

test "an excuse covers one difference, changes no match or delay, and can be taken back" {
  var session = paraphrased()
  before = session.tally()
  expect session.differences.map(each => (each.start, each.end)) == [(0, 1), (2, 4)]
  expect before.missing == 2 and before.changed == 1

  session.toggle_excuse(session.differences[1])
  expect session.tally() == Tally { ..before, missing: 1, changed: 0, excused: 2 }

  session.toggle_excuse(session.differences[1])
  expect session.tally() == before
}

test "an excuse outlasts corrections to the words after it, and new punctuation" {
  var session = paraphrased()
  session.toggle_excuse(session.differences[1])
  type_at(edit session, 21s, "<<<<<<")
  type_at(edit session, 22s, ", storm")
  expect session.tally().excused == 2
}

test "an excuse doesn't pass to a word that's typed in place of the one that was excused" {
  var session = paraphrased()
  session.toggle_excuse(session.differences[1])
  type_at(edit session, 21s, "<<<<<<<<<<tiny storm")
  expect session.tally().excused == 0 and session.tally().changed == 1
}

test "an excuse doesn't spread to words that are lost later" {
  var session = started("a b c d")
  session.tick(6500ms)
  session.toggle_excuse(session.differences[0])
  session.tick(20s)
  expect session.entries.map(entry => entry.is_excused()) == [true, true, false, false]
  expect session.differences.map(each => each.grade) == [:excused, :ungraded]
}

// "two" has become "deux", which has been excused.
fn with_deux_excused() -> Session {
  var session = started("one two three four")
  type_at(edit session, 5s, "one deux three four ")
  session.toggle_excuse(session.differences[0])
  expect session.tally().excused == 1
  session
}

test "an excuse is withdrawn even if its word is put back in the same write" {
  var session = with_deux_excused()
  keys = each(
    "<".repeat(16) + "deux three four ",
    "<".repeat(13) + "x three four ",   // Only its last letter is erased.
    "<".repeat(12) + "s< three four ",  // It's respelled for a moment.
  )

  type_at(edit session, 6s, keys)
  expect session.captions.text() == "one deux three four "
  expect session.tally().excused == 0 and session.tally().changed == 1
}

test "an excuse outlasts a write that erases up to its word" {
  var session = with_deux_excused()
  type_at(edit session, 6s, "<".repeat(12) + ",< three four ")
  expect session.tally().excused == 1
}

table Stroke | keys: Str {
  word       | "deux"
  letter     | "x"
  accent     | "\u{301}"
  space      | " "
  dash       | "-"
  comma      | ","
  stop       | "."
  dots       | "…"
  percent    | "%"
  erase      | "<"
  erase_word | "<<<<"
}

test "it doesn't matter how the keys are grouped" (writes: [[Stroke; 3]; 4]) {
  var grouped = started("one two three")
  type_at(edit grouped, 5s, "one deux ")
  grouped.toggle_excuse(grouped.differences[0])

  var one_by_one = copy grouped, is_intact = true
  for at, strokes in writes {
    (clock, keys) = (6s + 1s * at, strokes.map(stroke => stroke.keys).join(""))
    type_at(edit grouped, clock, keys)
    for key in keys.chars {
      type_at(edit one_by_one, clock, "{key}")
      if one_by_one.captions.words.get(1)?.key != "deux" { is_intact = false }
    }

    expect grouped == one_by_one

    // A word isn't judged while it's being typed.
    var later = copy grouped
    later.tick(1m)
    expect later.entries.any(entry => entry.is_excused()) == is_intact
  }
}

test "an excused omission outlasts corrections to the words around it" {
  var session = started("one two three")
  type_at(edit session, 7s, "one three ")
  session.toggle_excuse(session.differences[0])
  type_at(edit session, 8s, "<".repeat(10))
  type_at(edit session, 9s, "One three ")
  expect session.entries.map(entry => entry.is_excused()) == [false, true, false]
}

fn grades_in(session: Session) -> List<Grade> { session.differences.map(each => each.grade) }

test "differences that were excused separately stay separate, and one can be taken back" {
  var session = started("a b c d")
  session.tick(6500ms)
  session.toggle_excuse(session.differences[0])
  session.tick(20s)
  session.toggle_excuse(session.differences[1])
  expect grades_in(session) == [:excused, :excused]
  session.toggle_excuse(session.differences[1])
  expect grades_in(session) == [:excused, :ungraded]
  session.toggle_excuse(session.differences[0])
  expect grades_in(session) == [:ungraded]
}

test "taking back the excuse for one piece of a split difference leaves the other's" {
  var session = started("a b c")
  session.tick(10s)
  session.toggle_excuse(session.differences[0])
  type_at(edit session, 11s, "b ")
  expect grades_in(session) == [:excused, :excused]
  session.toggle_excuse(session.differences[1])
  expect grades_in(session) == [:excused, :ungraded]
}

test "an omission is still excused once a wrong word for it has been excused and erased" {
  var session = started("one")
  session.tick(10s)
  session.toggle_excuse(session.differences[0])
  type_at(edit session, 11s, "x ")
  expect grades_in(session) == [:ungraded]
  session.toggle_excuse(session.differences[0])
  is_taken_back = each(false, true)
  if is_taken_back { session.toggle_excuse(session.differences[0]) }
  type_at(edit session, 12s, "<<")
  expect session.tally().excused == if is_taken_back { 0 } else { 1 }
}

test "each piece of a split difference keeps its grade, and can be graded by itself" {
  var session = started("a b c")
  session.tick(10s)
  session.set_grade(session.differences[0], :serious)
  type_at(edit session, 11s, "b ")
  expect grades_in(session) == [:serious, :serious]
  session.set_grade(session.differences[0], :minor)
  expect grades_in(session) == [:minor, :serious]

  // Only the grade that was given to both pieces had the word between them.
  type_at(edit session, 12s, "<<")
  expect session.differences.map(each => (each.start, each.end)) == [(0, 1), (1, 3)]
}

test "a grade is withdrawn from every piece when its captioned word is erased" {
  var session = started("a b c")
  type_at(edit session, 10s, "x ")
  session.set_grade(session.differences[0], :minor)
  type_at(edit session, 11s, "b ")
  expect grades_in(session) == [:minor, :minor]
  type_at(edit session, 12s, "<<<<x b ")
  expect grades_in(session) == [:ungraded, :ungraded]
}

test "words from two differences that become a pair keep a grade only if it's the same" {
  (first, second) = (each(Grade.all), each(Grade.all))
  var session = started("one storm")
  type_at(edit session, 10s, "strom one ")
  session.set_grade(session.differences[0], first)
  session.set_grade(session.differences[1], second)
  type_at(edit session, 11s, "<<<<")
  expect session.entries.map(entry => entry.kind) == [:missing, :changed]
  expect session.entries[1].grade == if first == second { first } else { :ungraded }
}

fn extents_of_ruled(found: [Difference]) -> List<(Size, Size)> {
  found.filter(each => each.grade is not :ungraded).map(each => (each.start, each.end))
}

test "a grade changes only the chosen difference, and no match or delay" (turns: [Turn; 25]) {
  var session = under_way()
  for turn in turns { play(edit session, turn) }
  for chosen in session.differences {
    others = session.differences.filter(each => each != chosen)
    for grade in Grade.all {
      var after = copy session
      after.set_grade(chosen, grade)
      expect after.entries.size == session.entries.size and after.passages == session.passages
      for at, before in session.entries {
        expected = if chosen.start <= at < chosen.end { grade } else { before.grade }
        expect after.entries[at]
          == Entry { ..before, grade: expected, ruling: after.entries[at].ruling }
      }

      own: List<(Size, Size)> = if grade is :ungraded { [] } else { [(chosen.start, chosen.end)] }
      expect extents_of_ruled(after.differences) == (extents_of_ruled(others) + own).sorted()
    }
  }
}

// What the trainer gave to some entries, and the captioned words that they had then.
type Given { grade: Grade, entries: List<Entry>, seen: List<(Size, Text)>, is_intact: Bool = true }

fn Given.has_spoken_of(self, entry: Entry) -> Bool {
  entry.kind.has_spoken
    and @entries.any(each => each.kind.has_spoken and each.spoken == entry.spoken)
}

fn Given.has_captioned_of(self, entry: Entry) -> Bool {
  entry.kind.has_captioned and @seen.any(((at, _)) => at == entry.captioned)
}

test "a grade lasts just as long as the captioned words that it was given for" (turns: [Turn; 40]) {
  var session = under_way(), history = List<Given>()
  for turn in turns {
    if turn is :give(place, grade) and not session.differences.is_empty() {
      chosen = session.differences[place % session.differences.size]
      entries = session.entries[chosen.start..chosen.end]
      seen = entries.filter_map(entry => some((entry.captioned, (try session.written(entry)).key)))
      history.push(Given { grade, entries, seen })
    }

    play(edit session, turn)
    for edit given in history {
      if given.seen.any(((at, key)) => session.captions.words.get(at)?.key != key) {
        given.is_intact = false
      }
    }

    for entry in session.entries.filter(entry => entry.kind.is_error) {
      if entry.grade is not :ungraded {
        live = history.filter(given => given.is_intact and given.grade == entry.grade)
        expect live.any(given => given.has_spoken_of(entry)) == entry.kind.has_spoken
        expect live.any(given => given.has_captioned_of(entry)) == entry.kind.has_captioned
      }

      last =
        history.last_where(given => given.has_spoken_of(entry) or given.has_captioned_of(entry))
      if last is some(given)
          and given.is_intact
          and given.has_spoken_of(entry) == entry.kind.has_spoken
          and given.has_captioned_of(entry) == entry.kind.has_captioned {
        expect entry.grade == given.grade
      }
    }
  }
}
