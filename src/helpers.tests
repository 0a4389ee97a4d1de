import ./script { Script }
import ./session { Session }
import ./timing { Limits }
import ./words { Word }

pub const limits = Limits { allowed: 4s, grace: 30s }

// The first word is spoken at 1s, and the others follow a second apart.
pub fn script_of(text: Str) -> Script {
  var lines = ""
  for at, word in text.words().list() { lines.add("{at + 1} {word}\n") }
  Script.parse(lines)
}

pub fn captions_at(text: Str, time: Duration) -> List<Word> { words.words_at(text, time) }

// A session that was started when the clock read 0s.
pub fn started(said: Str) -> Session {
  var session = Session.new(script_of(said), limits)
  session.toggle_pause(0s)
  session
}

// A < stands for a backspace.
pub fn type_at(edit session: Session, clock: Duration, keys: Str) {
  session.receive(keys.replace("<", "\u{8}").char_list(), clock)
}
