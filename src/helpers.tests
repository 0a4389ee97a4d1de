import ./script { Script }
import ./timing { Limits }
import ./words { Word }

pub const limits = Limits { allowed: 4s, grace: 30s }

// The first word is spoken at 1s, and the others follow a second apart.
pub fn script_of(text: Str) -> Script {
  var lines = ""
  for at, word in text.words().list() { lines.add("{at + 1} {word}\n") }
  Script.parse(lines)
}

pub fn captions_at(text: Str, time: Duration) -> List<Word> { words.words_at(text, time) }
