// Divides a session into passages, which are roughly the speaker's sentences.
import unicode
import ./review { Entry }
import ./words { Word }

// The entries from `start` up to `end`. `time` is when the first word was spoken, and `worst` is
// the longest delay, if any word was matched.
pub data Passage { start: Size, end: Size, time: Duration, worst: Duration? }

// A very short sentence joins the next, which also keeps "Dr." with its name at the start of one.
const min_words = 4

// These divide a script that has no punctuation.
const max_words = 30
const long_silence = 2s

// A word that was added between two sentences goes with the first.
pub fn split(entries: [Entry], spoken: [Word]) -> List<Passage> {
  var found = List<Passage>(), start = 0
  for at, entry in entries {
    if entry.kind.has_spoken
        and ends_passage(spoken[entries[start].spoken..entry.spoken], spoken[entry.spoken]) {
      found.push(passage_of(entries, start, at, spoken))
      start = at
    }
  }

  if start < entries.size { found.push(passage_of(entries, start, entries.size, spoken)) }
  found
}

// Returns at most `count` passages, with the longest delay first. The earlier one wins a tie. A
// passage in which nothing was matched has no delay to be ranked by.
pub fn furthest_behind(passages: [Passage], count: Size) -> List<Passage> {
  var ranked = passages.filter(passage => passage.worst is not none)
  ranked.sort_by(passage => -(passage.worst else 0s))
  ranked.truncate(count)
  ranked
}

fn passage_of(entries: [Entry], start: Size, end: Size, spoken: [Word]) -> Passage {
  var worst: Duration? = none
  for entry in entries[start..end] {
    if entry.delay is some(delay) { worst = max(worst else delay, delay) }
  }

  Passage { start, end, time: spoken[entries[start].spoken].time, worst }
}

fn ends_passage(so_far: [Word], next: Word) -> Bool {
  last = so_far.last() else return false
  so_far.size >= max_words
    or next.time - last.time >= long_silence
    or (so_far.size >= min_words and ends_sentence(last.text))
}

fn ends_sentence(text: Str) -> Bool {
  bare = unicode.trim_where(text, char => char is '"' | '\'' | '”' | '’' | ')' | ']')
  bare.ends_with(".") or bare.ends_with("?") or bare.ends_with("!")
}
