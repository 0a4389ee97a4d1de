import ./helpers { limits, script_of, started, type_at }
import ./tally { Delays, Tally }

test "words are counted, with their delays" {
  var session = started("so we have a big storm here now")
  type_at(edit session, 4s, "we um have ")
  type_at(edit session, 10s, "a large storm ")
  session.tick(11500ms)
  expect session.tally() == Tally {
    matched: 4,
    late: 1,
    changed: 1,
    missing: 2,
    waiting: 1,
    added: 1,
    delays: Delays { latest: 4s, mean: 3250ms, worst: 6s },
  }
}

test "nothing happens before the start" {
  var session = Session.new(script_of("a b"), limits)
  type_at(edit session, 1m, "testing ")
  session.toggle_pause(2m)
  type_at(edit session, 2m + 1500ms, "a ")
  expect session.entries.map(entry => entry.delay) == [500ms]
}

test "a pause makes no word late or missing" {
  var session = started("a b c")
  session.toggle_pause(3s)
  type_at(edit session, 10m, "a ")
  session.tick(1h)
  expect session.tally().waiting == 2

  session.toggle_pause(1h)
  type_at(edit session, 1h + 1s, "b c ")
  expect session.entries.map(entry => entry.delay) == [2s, 2s, 1s]
}

test "a word that's erased doesn't count, whether it was right or wrong" {
  var session = started("red green")
  type_at(edit session, 2s, "red blue ")
  type_at(edit session, 3s, "<<<<<<<<<green ")
  session.tick(10s)
  expect session.entries.map(entry => entry.kind) == [:missing, :matched]
}

test "half a word isn't a mistake until the captioner stops" {
  var session = started("weather")
  type_at(edit session, 2s, "wea")
  expect session.entries.map(entry => entry.kind) == [:waiting]
  match each(0, 1, 2) {
    0 => session.tick(4s)
    1 => session.toggle_pause(2s)
    else => type_at(edit session, 2s, " ")
  }

  expect session.entries.map(entry => entry.kind) == [:changed]
}

test "a word is matched without waiting for a space" {
  var session = started("weather")
  type_at(edit session, 2s, "weather")
  expect session.entries.map(entry => entry.kind) == [:matched]
}
