// Says what became of every word, given the matches and the time.
import ./alignment { Alignment, Match }
import ./grades { Grade }
import ./script { Script }
import ./timing { Limits }
import ./words { Word }

// A word is `waiting` if it has no caption yet, and its allowed delay hasn't passed.
pub table Kind | has_spoken: Bool | has_captioned: Bool | is_error: Bool {
  matched      | true             | true                | false
  changed      | true             | true                | true
  missing      | true             | false               | true
  waiting      | true             | false               | false
  added        | false            | true                | true
}

// A spoken word, a captioned word or one of each. `spoken` and `captioned` count the words in the
// entries before this one, so they're also the positions of the words that it has.
// Only a matched word has a delay, and one that's both late and alone has none.
pub data Entry {
  kind: Kind,
  spoken: Size,
  captioned: Size,
  delay: Duration? = none,
  grade: Grade = :ungraded,
  ruling: Size? = none,  // which of the trainer's rulings gave it that grade
}

pub fn Entry.is_excused(self) -> Bool { @grade is :excused }

// Each entry begins where the one before it ends, so no word is left out, repeated or out of order.
pub spec fn is_in_sequence(found: [Entry]) -> Bool {
  every at, entry in found { ends_at(found[..at], entry.spoken, entry.captioned) }
}

spec fn ends_at(found: [Entry], spoken: Int, captioned: Int) -> Bool {
  spoken_count(found) == spoken and captioned_count(found) == captioned
}

pub spec fn spoken_count(found: [Entry]) -> Int {
  last = found.last() else return 0
  if last.kind is :added { last.spoken } else { last.spoken + 1 }
}

pub spec fn captioned_count(found: [Entry]) -> Int {
  last = found.last() else return 0
  if last.kind is :missing | :waiting { last.captioned } else { last.captioned + 1 }
}

// What an entry says about its words is true.
pub spec fn is_true(
  entry: Entry,
  spoken: [Word],
  captioned: [Word],
  allowed: Duration,
  now: Duration,
) -> Bool {
  (has_said, has_written) = (entry.spoken < spoken.size, entry.captioned < captioned.size)
  (entry.delay is none or entry.kind is :matched) and match entry.kind {
    :matched => has_said
      and has_written
      and spoken[entry.spoken].key == captioned[entry.captioned].key
      and (entry.delay is none or entry.delay == some(real_delay(entry, spoken, captioned)))
    :changed => has_said and has_written
    :missing => has_said and now - spoken[entry.spoken].time > allowed
    :waiting => has_said and now - spoken[entry.spoken].time <= allowed
    :added => has_written
  }
}

spec fn real_delay(entry: Entry, spoken: [Word], captioned: [Word]) -> Duration {
  said = spoken.get(entry.spoken) else return 0s
  written = captioned.get(entry.captioned) else return 0s
  max(written.time - said.time, 0s)
}

// Whether two spoken words are next to each other in one passage.
spec fn are_neighbors(first: Int, second: Int, script: Script) -> Bool {
  (first == second + 1 or second == first + 1)
    and min(first, second) >= 0
    and script.breaks_before.get(max(first, second)) == false
}

// Of the first `count` spoken words, this one's passage has others, and no neighbor is matched.
spec fn stands_alone(spoken: Int, matches: [Match], script: Script, count: Int) -> Bool {
  (are_neighbors(spoken, spoken - 1, script)
      or (spoken + 1 < count and are_neighbors(spoken, spoken + 1, script)))
    and every pair in matches { not are_neighbors(spoken, pair.spoken, script) }
}

// A matched word goes without its delay just when it's both late and alone.
pub spec fn lack_only_lone_delays(found: [Entry], alignment: Alignment, count: Int) -> Bool {
  every entry in found {
    if entry.kind is :matched {
      (entry.delay is none)
        == (real_delay(entry, alignment.script.words, alignment.captioned)
            > alignment.limits.allowed
          and stands_alone(entry.spoken, alignment.matches(), alignment.script, count))
    }
  }
}

pub spec fn are_true(found: [Entry], alignment: Alignment, now: Duration) -> Bool {
  every entry in found {
    is_true(entry, alignment.script.words, alignment.captioned, alignment.limits.allowed, now)
  }
}

// The pairs of words that are called matched, in order.
pub spec fn matched_pairs(found: [Entry]) -> [Match] {
  claim result.size == found.count(entry => entry.kind is :matched)

  found
    .filter(entry => entry.kind is :matched)
    .map(entry => Match { spoken: entry.spoken, captioned: entry.captioned })
}

// Both say the same of every word, and give it the same delay.
pub spec fn differ_only_in_grades(before: [Entry], after: [Entry]) -> Bool {
  after.size == before.size and every at, entry in after {
    entry == Entry { ..before[at], grade: entry.grade, ruling: entry.ruling }
  }
}

pub proof fn grades_change_no_match(before: [Entry], after: [Entry]) {
  require differ_only_in_grades(before, after)
  claim matched_pairs(after) == matched_pairs(before)

  if after.size > 0 {
    grades_change_no_match(before[..before.size - 1], after[..after.size - 1])
  }
}

// How many of these words were spoken more than the allowed delay ago.
pub spec fn overdue_count(spoken: [Word], allowed: Duration, now: Duration) -> Int {
  spoken.count(word => now - word.time > allowed)
}

// Each entry that's missing has an overdue word of its own.
pub proof fn missing_are_overdue(found: [Entry], alignment: Alignment, now: Duration) {
  require is_in_sequence(found) and are_true(found, alignment, now)
  claim spoken_count(found) <= alignment.script.words.size
    and found.count(entry => entry.kind is :missing)
      <= overdue_count(alignment.script.words[..spoken_count(found)], alignment.limits.allowed, now)

  if found.size > 0 { missing_are_overdue(found[..found.size - 1], alignment, now) }
}

// A point between two entries, as the number of spoken and of captioned words before it.
type Place { spoken: Size, captioned: Size }

// How many words ahead to look for the one that a misspelling was meant to be.
const lookahead = 8

// Lists, in order, every word that has been spoken or captioned by `now`. A last word that's still
// being typed is left out unless it's matched, since it isn't a mistake yet.
pub fn entries(alignment: Alignment, now: Duration, is_typing: Bool = false) -> List<Entry> {
  claim is_in_sequence(result) and are_true(result, alignment, now)
  claim matched_pairs(result) == alignment.matches()
  claim lack_only_lone_delays(result, alignment, spoken_count(result))
  claim every at, word in alignment.script.words {
    if word.time <= now { at < spoken_count(result) }
  }

  claim captioned_count(result) >= alignment.captioned.size - if is_typing { 1 } else { 0 }

  matches = alignment.matches()

  // The last match may be slightly ahead of the speech.
  spoken_end = max((matches.last()?.spoken else -1) + 1, alignment.script.spoken_by(now))
  var found = List<Entry>(), start = Place { spoken: 0, captioned: 0 }
  for at, pair in matches {
    // Each match adds one matched entry, and the words between them add none.
    invariant matched_pairs(found) == matches[..at]
    invariant lack_only_lone_delays(found, alignment, spoken_end)

    at_match = Place { spoken: pair.spoken, captioned: pair.captioned }
    add_unmatched(edit found, alignment, start, at_match, now)
    measured = timing.delay_of(
      alignment.script.words[pair.spoken].time,
      alignment.captioned[pair.captioned].time,
    )
    is_stray =
      alignment.limits.is_late(measured) and is_alone(matches, at, alignment.script, spoken_end)
    delay: Duration? = if is_stray { none } else { measured }
    found.push(Entry { kind: :matched, spoken: pair.spoken, captioned: pair.captioned, delay })
    start = Place { spoken: pair.spoken + 1, captioned: pair.captioned + 1 }
  }

  end = Place {
    spoken: spoken_end,
    captioned: max(start.captioned, alignment.captioned.size - if is_typing { 1 } else { 0 }),
  }

  add_unmatched(edit found, alignment, start, end, now)
  found
}

// Whether a match has a word beside it in its passage, but none that's matched. It may then have
// been meant for some other word, so it's too little to show that the captioner was late.
fn is_alone(matches: [Match], at: Size, script: Script, spoken_end: Size) -> Bool {
  proved require every i in 0..matches.size {
    matches[i].spoken < spoken_end and every j in 0..i { matches[j].spoken < matches[i].spoken }
  }

  claim result == stands_alone(matches[at].spoken, matches, script, spoken_end)

  spoken = matches[at].spoken
  has_previous = spoken > 0 and not script.breaks_before[spoken]
  has_next = spoken + 1 < spoken_end and not script.breaks_before[spoken + 1]
  (has_previous or has_next)
    and not (has_previous and matches.get(at - 1)?.spoken == spoken - 1)
    and not (has_next and matches.get(at + 1)?.spoken == spoken + 1)
}

// Adds the words from one place to another, none of which is matched.
fn add_unmatched(
  edit found: List<Entry>,
  alignment: Alignment,
  start: Place,
  end: Place,
  now: Duration,
) {
  proved require is_in_sequence(found) and are_true(found, alignment, now)
  proved require ends_at(found, start.spoken, start.captioned)
  require start.spoken <= end.spoken <= alignment.script.words.size
  require start.captioned <= end.captioned <= alignment.captioned.size
  claim is_in_sequence(found) and are_true(found, alignment, now)
  claim ends_at(found, end.spoken, end.captioned)
  claim matched_pairs(found) == matched_pairs(old found)
  claim every entry in found { entry.kind is not :matched or (old found).has(entry) }

  var spoken = start.spoken, captioned = start.captioned
  while spoken < end.spoken or captioned < end.captioned {
    invariant ends_at(found, spoken, captioned)
      and spoken <= end.spoken
      and captioned <= end.captioned

    said = alignment.script.words[spoken..end.spoken]
    written = alignment.captioned[captioned..end.captioned]
    kind: Kind = match next_step(said, written, alignment.limits) {
      :both => :changed
      :only_captioned => :added
      :only_spoken if alignment.limits.is_late(now - said[0].time) => :missing
      :only_spoken => :waiting
    }

    found.push(Entry { kind, spoken, captioned })
    if kind.has_spoken { spoken += 1 }
    if kind.has_captioned { captioned += 1 }
  }
}

type Step = both | only_spoken | only_captioned

// Pairs the first words of two unmatched runs, unless they're too far apart in time, or the longer
// run has a spare word that's a likelier partner.
fn next_step(said: [Word], written: [Word], limits: Limits) -> Step {
  first_said = said.first() else return :only_captioned
  first_written = written.first() else return :only_spoken
  if limits.is_too_old(first_said.time, first_written.time) { return :only_spoken }
  if timing.is_too_new(first_said.time, first_written.time) { return :only_captioned }
  if resembles(first_said, first_written) { return :both }

  if spare_words(said, written.size).any(word => resembles(word, first_written)) {
    return :only_spoken
  }

  if spare_words(written, said.size).any(word => resembles(first_said, word)) {
    return :only_captioned
  }

  :both
}

// The words that the first of this run could give way to, and still leave a partner for every word
// of the other run.
fn spare_words(run: [Word], other_size: Size) -> [Word] {
  run[1..].first_items((run.size - other_size).clamp(0, lookahead))
}

// Whether two words share most of their letters, as typos and words that sound alike do.
fn resembles(a: Word, b: Word) -> Bool {
  (first, second) = (letter_set(a), letter_set(b))
  2 * (first & second).count_ones() > (first | second).count_ones()
}

// Bytes outside ASCII share bits with others, which is close enough for a guess.
fn letter_set(word: Word) -> u64 {
  var set: u64 = 0
  for byte in word.key.bytes { set |= u64(1) << (byte % 64) }
  set
}
