// Sessions for tests, and what can be done to them.
import ../accuracy { Percent }
import ../grades { Grade }
import ../script { Script }
import ../session { Session }
import ../timing { Limits }
import ./scripts { first_sentence, letter_sentences, word_a_second }

pub const usual_limits = Limits { allowed: 4s, grace: 30s }

pub fn script_of(said: Str) -> Script { Script.parse(word_a_second(said)) }

// A session on a script with these lines, which was started when the clock read 0s.
pub fn started_on(
  lines: Str,
  limits: Limits = usual_limits,
  pass_mark: Percent = accuracy.usual_pass_mark,
) -> Session {
  var session = Session.new(Script.parse(lines), limits, pass_mark)
  session.toggle_pause(0s)
  session
}

pub fn started(said: Str) -> Session { started_on(word_a_second(said)) }

// A < stands for a backspace.
pub fn type_at(edit session: Session, clock: Duration, keys: Str) {
  session.receive(keys.replace("<", "\u{8}").char_list(), clock)
}

// No two of its totals are the same, so that one can't be shown in place of another. It has 7
// matched, of which 1 is late, and 2 changed, 3 missing, 4 added, 5 excused and no waiting.
pub fn with_distinct_totals() -> Session {
  var session = started("a b c d e f g h i j k l m n o p q")
  type_at(edit session, 5500ms, "a b 1 2 3 4 c d e ")
  type_at(edit session, 10s, "5 6 h ")
  type_at(edit session, 16s, "l ")
  session.tick(30s)
  session.toggle_excuse(session.differences[3])
  session
}

// A session on a script that begins with the greeting, which has been captioned at 1s.
pub fn greeted(lines: Str, allowed: Duration = 2s, grace: Duration = 30s) -> Session {
  var session = started_on(lines, Limits { allowed, grace })
  type_at(edit session, 1s, first_sentence)
  session
}

// What the captioner writes in a random session. Only some of it is in the script.
pub table Writing | keys: Str {
  a               | "a "
  b               | "b "
  c               | "c "
  wrong           | "x "
  half            | "a"
  erase           | "<"
  erase_word      | "<<<"
}

type Place = Int where 0 <= it <= 5
pub type Turn = write(Writing) | wait | give(Place, Grade)

// It has three passages, and its first words are already missing.
pub fn under_way() -> Session {
  var session = started(letter_sentences(["a b d c", "b e a c", "f a b"]))
  session.tick(7500ms)
  session
}

// A place picks one of the differences, however many there are.
pub fn play(edit session: Session, turn: Turn) {
  match turn {
    :write(writing) => type_at(edit session, session.stopwatch.time, writing.keys)
    :wait => session.tick(session.stopwatch.time + 2s)
    :give(place, grade) => if not session.differences.is_empty() {
      session.set_grade(session.differences[place % session.differences.size], grade)
    }
  }
}
