import ./session { Session }
import ./tally { Delays }
import ./testing/sessions { started, started_on, type_at }
import ./timing { Limits }

test "a passage is a sentence, with its longest delay" {
  var session = started(`Dr. Lee said "it works." Nobody there believed her. Then it did.`)
  type_at(edit session, 4500ms, "Dr. Lee said it works um ")
  session.tick(20s)
  expect session.passages == [
    Passage { start: 0, end: 6, time: 1s, worst: 3500ms },
    Passage { start: 6, end: 10, time: 6s, worst: none },
    Passage { start: 10, end: 13, time: 10s, worst: none },
  ]
}

test "with no punctuation, a passage ends at a silence or at 30 words" {
  var session = started_on("1 a\n3 b\n" + "4 c\n".repeat(30))
  session.tick(5s)
  expect session.passages.map(passage => passage.end) == [1, 31, 32]
}

test "captions from before any speech are in the first passage" {
  var session = started("a")
  type_at(edit session, 0s, "hello ")
  expect session.passages == [Passage { start: 0, end: 1, time: 1s, worst: none }]
}

test "passages are ranked by their longest delay, and then by time" {
  delays: List<Duration?> = [2s, none, 9s, 0s, 9s]
  all = List.filled_by(5, at => Passage {
    start: at,
    end: at + 1,
    time: 1s * at,
    worst: delays[at],
  })

  expect furthest_behind(all, 3).map(passage => passage.start) == [2, 4, 0]
  expect furthest_behind(all, 9).map(passage => passage.start) == [2, 4, 0, 3]
}

// The rest of this file works out each delay from a session's matches and passages.

type Pace = Int where 0 <= it <= 4  // in half seconds
type Step = write | drop | add_filler | erase

// The delay that each entry of a passage should have.
fn delays_in(session: Session, passage: [Entry]) -> List<Duration?> {
  said = passage.filter(entry => entry.kind.has_spoken)
  passage.map(entry => {
    if entry.kind is not :matched { return none }
    times = (session.said(entry)?.time else 0s, session.written(entry)?.time else 0s)
    delay = max(times.1 - times.0, 0s)
    is_alone = said.size > 1
      and not said.any(other => other.kind is :matched and (other.spoken - entry.spoken).abs() == 1)
    if is_alone and delay > session.alignment.limits.allowed { none } else { some(delay) }
  })
}

test "a late word that's alone has no delay, and every other matched word has its own" (
  speech: [(Pace, Bool); 16],
  steps: [(Pace, Step); 16],
  allowed: Pace,
) {
  var lines = "", ms = 0
  for at, (gap, ends_sentence) in speech {
    ms += 500 * gap
    lines.add("{ms / 1000}.{ms % 1000} w{at}{if ends_sentence { "." } else { "" }}\n")
  }

  var session = started_on(lines, Limits { allowed: 500ms * allowed, grace: 30s })
  var clock = 0s
  for at, (wait, step) in steps {
    clock += 500ms * wait
    type_at(edit session, clock, match step {
      :write => "w{at} "
      :drop => ""
      :add_filler => "um w{at} "
      :erase => "<<<"
    })

    expected =
      session.passages.map(each => delays_in(session, session.entries[each.start..each.end]))
    expect session.entries.map(entry => entry.delay) == expected.flat_map(each => each)
    expect session.passages.map(passage => passage.worst)
      == expected.map(each => each.filter_map(delay => delay).max())

    delays = expected.flat_map(each => each.filter_map(delay => delay))
    expect session.tally().late == delays.count(delay => delay > 500ms * allowed)
    expect session.tally().delays == delays.last().map(latest => Delays {
      latest,
      mean: 1us * (delays.sum(delay => delay.micros()) / delays.size),
      worst: delays.max() else latest,
    })
  }
}
