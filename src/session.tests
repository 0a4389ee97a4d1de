import ./tally { Delays, Tally }
import ./testing/sessions {
  Turn, play, script_of, started, started_on, type_at, under_way, usual_limits,
}

test "words are counted, with their delays" {
  var session = started("so we have a big storm here now")
  type_at(edit session, 4s, "we um have ")
  type_at(edit session, 10s, "a large storm ")
  session.tick(11500ms)
  expect session.tally() == Tally {
    matched: 4,
    late: 1,
    changed: 1,
    missing: 2,
    waiting: 1,
    added: 1,
    delays: Delays { latest: 4s, mean: 3250ms, worst: 6s },
  }
}

test "nothing happens before the start" {
  var session = Session.new(script_of("a b"), usual_limits)
  type_at(edit session, 1m, "testing ")
  session.toggle_pause(2m)
  type_at(edit session, 2m + 1500ms, "a ")
  expect session.entries.map(entry => entry.delay) == [500ms]
}

test "a pause makes no word late or missing" {
  var session = started("a b c")
  session.toggle_pause(3s)
  type_at(edit session, 10m, "a ")
  session.tick(1h)
  expect session.tally().waiting == 2

  session.toggle_pause(1h)
  type_at(edit session, 1h + 1s, "b c ")
  expect session.entries.map(entry => entry.delay) == [2s, 2s, 1s]
}

test "a word that's erased doesn't count, whether it was right or wrong" {
  var session = started("red green")
  type_at(edit session, 2s, "red blue ")
  type_at(edit session, 3s, "<<<<<<<<<green ")
  session.tick(10s)
  expect session.entries.map(entry => entry.kind) == [:missing, :matched]
}

test "half a word isn't a mistake until the captioner stops" {
  var session = started("weather")
  type_at(edit session, 2s, "wea")
  expect session.entries.map(entry => entry.kind) == [:waiting]
  match each(0, 1, 2) {
    0 => session.tick(4s)
    1 => session.toggle_pause(2s)
    else => type_at(edit session, 2s, " ")
  }

  expect session.entries.map(entry => entry.kind) == [:changed]
}

test "a word is matched without waiting for a space" {
  var session = started("weather")
  type_at(edit session, 2s, "weather")
  expect session.entries.map(entry => entry.kind) == [:matched]
}

test "only a paused session can be finished" {
  var session = each(Session.new(script_of("a b"), usual_limits), started("a b"))
  before = copy session
  session.finish()
  expect session == before
}

test "finishing changes no match, delay, grade or difference" (turns: [Turn; 25]) {
  var session = under_way()
  for turn in turns {
    play(edit session, turn)
    var paused = copy session
    paused.toggle_pause(paused.stopwatch.time)
    var finished = copy paused
    finished.finish()
    expect finished.is_finished()
    expect Session { ..finished, stopwatch: paused.stopwatch } == paused
  }
}

test "a finished session takes no time, captions, backspaces or rewrite, and can't be resumed" {
  var session = started("a b c d e f g")
  type_at(edit session, 6s, "a x c ")
  session.set_grade(session.differences[0], :minor)
  session.toggle_pause(6s)
  session.finish()
  before = copy session
  match each(0..6) {
    0 => type_at(edit session, 7s, "d ")
    1 => type_at(edit session, 7s, "<<<<<<")
    2 => session.note_rewrite(7s)
    3 => session.toggle_pause(7s)
    4 => session.note_read(io.error("live.txt", :missing))
    else => session.finish()
  }

  session.tick(1m)
  expect session == before
}

// The rest of this file compares whole sessions with a plain model, which starts again from the
// text that's left after every action.

// The script has "b!" since "b." would be an initial, which ends no sentence.
table Sound | said: Str | typed: Str {
  a         | "A"       | "a "
  b         | "b!"      | "B, "
  ab        | "ab"      | "ab "
  half      | "a"       | "a"  // This runs into whatever is typed next.
}

type Seconds = Int where 0 <= it <= 2
type Erased = Int where 1 <= it <= 6
type Action = write(Sound, Sound) | erase(Erased) | pause

// A word, or a character, and its time in seconds.
type Timed { text: Text, time: Int }

const short_limits = Limits { allowed: 2s, grace: 3s }

const punctuation = ascii_set(",!")

fn key_of(text: Str) -> Text { text.trim_chars(punctuation).lower_ascii() }

fn words_in(chars: [Timed]) -> List<Timed> {
  chars.split_where(each => each.text == " ").filter_map(run => {
    last = try run.last_where(each => each.text != ",")
    some(Timed { text: key_of(run.map(each => each.text).join("")), time: last.time })
  })
}

// The textbook longest common subsequence, one row at a time.
fn most_matches(spoken: [Timed], written: [Timed]) -> Int {
  var row = List.filled(written.size + 1, 0)
  for said in spoken {
    var next: List<Int> = [0]
    for at, word in written {
      can_match = word.text == said.text and -1 <= word.time - said.time <= 5
      next.push(max(max(next[at], row[at + 1]), row[at] + Int(can_match)))
    }

    row = next
  }

  row[written.size]
}

test "a session has the words and the matches of a plain model" (
  speech: [(Sound, Seconds); 30],
  actions: [(Seconds, Action); 30],
) {
  var lines = "", spoken = List<Timed>()
  for (sound, gap) in speech {
    time = (spoken.last()?.time else 0) + gap
    lines.add("{time} {sound.said}\n")
    spoken.push(Timed { text: key_of(sound.said), time })
  }

  var session = started_on(lines, short_limits), chars = List<Timed>()
  var clock = 0s, now = 0, is_running = true
  for (wait, action) in actions {
    clock += 1s * wait
    if is_running { now += wait }
    match action {
      :write(first, second) => {
        keys = first.typed + second.typed
        type_at(edit session, clock, keys)
        for char in keys.chars { chars.push(Timed { text: "{char}", time: now }) }
      }
      :erase(count) => {
        type_at(edit session, clock, "<".repeat(count))
        chars.truncate(max(chars.size - count, 0))
      }
      :pause => {
        session.toggle_pause(clock)
        is_running = not is_running
      }
    }

    written = words_in(chars)
    expect session.captions.words.map(word => Timed { text: word.key, time: word.time.seconds() })
      == written
    expect session.tally().matched == most_matches(spoken, written)

    // The captioner is never marked wrong for the right word.
    expect session.entries.all(
      entry => entry.kind is not :changed
        or spoken[entry.spoken].text != written[entry.captioned].text
    )
  }
}
