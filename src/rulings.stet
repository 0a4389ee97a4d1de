// The differences between the speech and the captions, and those that the trainer has excused.
import ./grades { Grade }
import ./review { Entry }
import ./words { Word }

type Range { start: Size, end: Size }

spec fn Range.has(self, at: Int) -> Bool { @start <= at < @end }

fn Range.overlaps(self, other: Range) -> Bool { max(@start, other.start) < min(@end, other.end) }

// A run of errors that are all excused, or all not, which is the entries from `start` up to `end`.
// Entries come and go, so `shares_words` is how to find it again later.
pub type Difference {
  pub readonly start: Size,
  pub readonly end: Size,
  pub readonly grade: Grade,
  spoken: Range,
  captioned: Range,
}

pub fn Difference.shares_words(self, other: Difference) -> Bool {
  @spoken.overlaps(other.spoken) or @captioned.overlaps(other.captioned)
}

// A difference has only errors, so a word that's matched or still waiting is never shown in one.
spec fn has_only_errors(difference: Difference, entries: [Entry]) -> Bool {
  difference.start < difference.end <= entries.size
    and every at in difference.start..difference.end {
      entries[at].kind.is_error and entries[at].grade == difference.grade
    }
}

spec fn covers_errors(found: [Difference], entries: [Entry], end: Int) -> Bool {
  every at, entry in entries {
    if at < end and entry.kind.is_error {
      any difference in found { difference.start <= at < difference.end }
    }
  }
}

pub spec fn are_differences_of(found: [Difference], entries: [Entry]) -> Bool {
  (every difference in found { has_only_errors(difference, entries) })
    and (every at in 1..found.size { found[at - 1].end <= found[at].start })
    and covers_errors(found, entries, entries.size)
}

pub fn differences(entries: [Entry]) -> List<Difference> {
  claim are_differences_of(result, entries)

  var found = List<Difference>(), start = 0
  runs = entries.chunks_by(entry => (entry.kind.is_error, entry.grade))
  for at, run in runs {
    invariant 0 <= start <= entries.size and entries[start..] == runs[at..].flat_map(each => each)
    invariant every difference in found {
      difference.end <= start and has_only_errors(difference, entries)
    }

    invariant covers_errors(found, entries, start)

    prove entries[start..] == run + runs[at + 1..].flat_map(each => each)

    // So the first entry of a run can speak for all of it.
    prove every entry in run {
      entry.kind.is_error == run[0].kind.is_error and entry.grade == run[0].grade
    }

    (first, last) = (run[0], run[run.size - 1])
    if first.kind.is_error {
      found.push(Difference {
        start,
        end: start + run.size,
        grade: first.grade,
        spoken: Range { start: first.spoken, end: last.spoken + Int(last.kind.has_spoken) },
        captioned: Range {
          start: first.captioned,
          end: last.captioned + Int(last.kind.has_captioned),
        },
      })
    }

    start += run.size
  }

  found
}

// `wording` has the keys of the captioned words that the trainer accepted.
type Ruling { difference: Difference, wording: List<Text> }

pub type Rulings { given: List<Ruling> = [] }

// Whether the captions still have the words that the trainer accepted, where they were.
spec fn Ruling.stands(self, captioned: [Word]) -> Bool {
  start = @difference.captioned.start
  every at, key in @wording {
    start + at < captioned.size and captioned[start + at].key == key
  }
}

pub spec fn Rulings.all_stand(self, captioned: [Word]) -> Bool {
  every excuse in @given { excuse.stands(captioned) }
}

// Whether the trainer has excused each word that the entry has.
spec fn Rulings.cover(self, entry: Entry) -> Bool {
  (not entry.kind.has_spoken or any excuse in @given { excuse.difference.spoken.has(entry.spoken) })
    and (not entry.kind.has_captioned
      or any excuse in @given { excuse.difference.captioned.has(entry.captioned) })
}

pub spec fn Rulings.are_marked(self, entries: [Entry]) -> Bool {
  every entry in entries {
    entry.is_excused() == (entry.kind.is_error and @cover(entry))
  }
}

pub fn Rulings.new() -> Rulings { Rulings {} }

// Excuses a difference, or takes its excuse back.
pub fn Rulings.toggle(edit self, difference: Difference, captioned: [Word]) {
  claim if (old self).all_stand(captioned) { @all_stand(captioned) }

  if difference.grade is :excused {
    @given.retain(excuse => not excuse.difference.shares_words(difference))
  } else {
    wording = wording_of(difference, captioned) else panic("the difference is in these captions")
    @given.push(Ruling { difference, wording })
  }
}

// An excuse is for what the trainer saw, so it doesn't pass to words that are typed in its place.
// One for an omission has no words to lose, however far back the captions are erased.
pub fn Rulings.withdraw_erased(edit self, captioned: [Word]) {
  claim @all_stand(captioned)

  @given.retain(
    excuse => excuse.wording.is_empty()
      or wording_of(excuse.difference, captioned) == excuse.wording
  )
}

// Marks each error whose words have all been excused.
pub fn Rulings.mark(self, edit entries: [Entry]) {
  claim every at, entry in entries { entry == Entry { ..(old entries)[at], grade: entry.grade } }

  claim @are_marked(entries)
  claim review.matched_pairs(entries) == review.matched_pairs(old entries) by {
    review.grades_change_no_match(old entries, entries)
  }

  spoken = positions_in(@given.map(excuse => excuse.difference.spoken))
  captioned = positions_in(@given.map(excuse => excuse.difference.captioned))
  for edit entry in entries {
    is_covered = entry.kind.is_error
      and (not entry.kind.has_spoken or spoken.has(entry.spoken))
      and (not entry.kind.has_captioned or captioned.has(entry.captioned))
    entry.grade = if is_covered { :excused } else { :ungraded }
  }
}

fn positions_in(ranges: [Range]) -> Set<Int> {
  claim every at: Int {
    result.has(at) == any range in ranges { range.has(at) }
  }

  var positions = Set<Int>()
  for range in ranges {
    spec before = positions
    for next in range.start..range.end {
      invariant every at: Int {
        positions.has(at) == (before.has(at) or range.start <= at < min(next, range.end))
      }

      positions.add(next)
    }
  }

  positions
}

fn wording_of(difference: Difference, captioned: [Word]) -> List<Text>? {
  if difference.captioned.end > captioned.size { return none }
  captioned[difference.captioned.start..difference.captioned.end].map(word => word.key)
}
