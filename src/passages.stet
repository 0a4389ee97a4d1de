// Divides a session into passages, which are roughly the speaker's sentences.
import ./review { Entry }
import ./script { Script }
import ./words { Word }

// The entries from `start` up to `end`. `time` is when the first word was spoken, and `worst` is
// the longest delay, if any word has one.
pub data Passage { start: Size, end: Size, time: Duration, worst: Duration? }

spec fn is_worst(worst: Duration?, entries: [Entry]) -> Bool {
  longest = worst else return every entry in entries { entry.delay is none }
  (any entry in entries { entry.delay == worst })
    and every entry in entries { (entry.delay else longest) <= longest }
}

spec fn are_measured(found: [Passage], entries: [Entry]) -> Bool {
  every at, passage in found {
    passage.start == (if at == 0 { 0 } else { found[at - 1].end })
      and passage.start <= passage.end <= entries.size
      and is_worst(passage.worst, entries[passage.start..passage.end])
  }
}

// Each entry is in one passage, which has the longest delay of its entries.
pub spec fn are_passages_of(found: [Passage], entries: [Entry]) -> Bool {
  are_measured(found, entries) and (found.last()?.end else 0) == entries.size
}

// No word outside these passages has a longer delay than the worst word in any one of them. There
// are only fewer than `count` if they have every word that has a delay.
pub spec fn have_worst_words(listed: [Passage], entries: [Entry], count: Int) -> Bool {
  every at, entry in entries {
    if entry.delay is some(delay)
        and not any passage in listed { passage.start <= at < passage.end } {
      listed.size == count and every passage in listed { (passage.worst else 0s) >= delay }
    }
  }
}

pub proof fn is_in_a_passage(found: [Passage], entries: [Entry], at: Int) {
  require are_measured(found, entries) and 0 <= at < (found.last()?.end else 0)
  claim any passage in found { passage.start <= at < passage.end }

  if at < found[found.size - 1].start { is_in_a_passage(found[..found.size - 1], entries, at) }
}

// A word that was added between two sentences goes with the first.
pub fn split(entries: [Entry], script: Script) -> List<Passage> {
  claim are_passages_of(result, entries) and result.size <= entries.size

  var found = List<Passage>(), start = 0
  for at, entry in entries {
    invariant are_measured(found, entries) and (found.last()?.end else 0) == start <= at

    if at > start and entry.kind.has_spoken and script.breaks_before[entry.spoken] {
      found.push(passage_of(entries, start, at, script.words))
      start = at
    }
  }

  if start < entries.size {
    found.push(passage_of(entries, start, entries.size, script.words))
  }

  found
}

// Returns at most `count` passages, with the longest delay first. The earlier one wins a tie. A
// passage in which no word has a delay has nothing to be ranked by.
pub fn furthest_behind(passages: [Passage], count: Size) -> List<Passage> {
  claim result.size == min(count, passages.count(passage => passage.worst is not none))
  claim every chosen in result { passages.has(chosen) and chosen.worst is not none }
  claim every at in 1..result.size { (result[at - 1].worst else 0s) >= (result[at].worst else 0s) }

  // No passage that's left out was further behind than one that's chosen.
  claim every passage in passages {
    if passage.worst is some(delay) and not result.has(passage) {
      result.size == count and every chosen in result { (chosen.worst else 0s) >= delay }
    }
  }

  var ranked = passages.filter(passage => passage.worst is not none)
  ranked.sort_by(passage => -(passage.worst else 0s))
  ranked.truncate(count)
  ranked
}

fn passage_of(entries: [Entry], start: Size, end: Size, spoken: [Word]) -> Passage {
  require start <= end <= entries.size
  claim result.start == start and result.end == end and is_worst(result.worst, entries[start..end])

  var worst: Duration? = none
  for at in start..end {
    if entries[at].delay is some(delay) { worst = max(worst else delay, delay) }
  }

  Passage { start, end, time: spoken[entries[start].spoken].time, worst }
}
