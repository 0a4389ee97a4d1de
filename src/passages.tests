import ./helpers { limits, started, type_at }
import ./script { Script }
import ./session { Session }

test "a passage is a sentence, with its longest delay" {
  var session = started(`Dr. Lee said "it works." Nobody there believed her. Then it did.`)
  type_at(edit session, 4500ms, "Dr. Lee said it works um ")
  session.tick(20s)
  expect session.passages == [
    Passage { start: 0, end: 6, time: 1s, worst: 3500ms },
    Passage { start: 6, end: 10, time: 6s, worst: none },
    Passage { start: 10, end: 13, time: 10s, worst: none },
  ]
}

test "with no punctuation, a passage ends at a silence or at 30 words" {
  var session = Session.new(Script.parse("1 a\n3 b\n" + "4 c\n".repeat(30)), limits)
  session.toggle_pause(0s)
  session.tick(5s)
  expect session.passages.map(passage => passage.end) == [1, 31, 32]
}

test "captions from before any speech are in the first passage" {
  var session = started("a")
  type_at(edit session, 0s, "hello ")
  expect session.passages == [Passage { start: 0, end: 1, time: 1s, worst: none }]
}

test "passages are ranked by their longest delay, and then by time" {
  delays: List<Duration?> = [2s, none, 9s, 0s, 9s]
  all = List.filled_by(5, at => Passage {
    start: at,
    end: at + 1,
    time: 1s * at,
    worst: delays[at],
  })

  expect furthest_behind(all, 3).map(passage => passage.start) == [2, 4, 0]
  expect furthest_behind(all, 9).map(passage => passage.start) == [2, 4, 0, 3]
}
