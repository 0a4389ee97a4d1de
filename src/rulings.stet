// The differences between the speech and the captions, and the trainer's rulings on them.
import ./grades { Cost, Grade }
import ./review { Entry }
import ./script { Script }
import ./words { Word }

type Range { start: Size, end: Size }

fn Range.has(self, at: Int) -> Bool { @start <= at < @end }

fn Range.positions(self) -> List<Int> { List.filled_by(@end - @start, at => @start + at) }

fn Range.overlaps(self, other: Range) -> Bool { max(@start, other.start) < min(@end, other.end) }

// A run of errors that have one ruling, or all have none, which is the entries from `start` up to
// `end`. Entries come and go, so `shares_words` is how to find it again later.
pub type Difference {
  pub readonly start: Size,
  pub readonly end: Size,
  pub readonly grade: Grade,
  pub readonly passage_count: Size,  // how many it has a spoken word in
  ruling: Size?,
  spoken: Range,
  captioned: Range,
}

pub fn Difference.shares_words(self, other: Difference) -> Bool {
  @spoken.overlaps(other.spoken) or @captioned.overlaps(other.captioned)
}

// A difference costs its weight once for each of its passages, and at least once.
pub fn Difference.least_cost(self) -> Cost { @grade.least * max(@passage_count, 1) }

pub fn Difference.most_cost(self) -> Cost { @grade.most * max(@passage_count, 1) }

// A difference has only errors, so a word that's matched or still waiting is never shown in one.
spec fn has_only_errors(difference: Difference, entries: [Entry]) -> Bool {
  difference.start < difference.end <= entries.size
    and every at in difference.start..difference.end {
      entries[at].kind.is_error
        and entries[at].grade == difference.grade
        and entries[at].ruling == difference.ruling
    }
}

spec fn covers_errors(found: [Difference], entries: [Entry], end: Int) -> Bool {
  every at, entry in entries {
    if at < end and entry.kind.is_error {
      any difference in found { difference.start <= at < difference.end }
    }
  }
}

pub spec fn are_differences_of(found: [Difference], entries: [Entry]) -> Bool {
  (every difference in found { has_only_errors(difference, entries) })
    and (every at in 1..found.size { found[at - 1].end <= found[at].start })
    and covers_errors(found, entries, entries.size)
}

pub fn differences(entries: [Entry], script: Script) -> List<Difference> {
  claim are_differences_of(result, entries)

  var found = List<Difference>(), start = 0
  runs = entries.chunks_by(entry => (entry.kind.is_error, entry.grade, entry.ruling))
  for at, run in runs {
    invariant 0 <= start <= entries.size and entries[start..] == runs[at..].flat_map(each => each)
    invariant every difference in found {
      difference.end <= start and has_only_errors(difference, entries)
    }

    invariant covers_errors(found, entries, start)

    prove entries[start..] == run + runs[at + 1..].flat_map(each => each)

    // So the first entry of a run can speak for all of it.
    prove every entry in run {
      entry.kind.is_error == run[0].kind.is_error
        and entry.grade == run[0].grade
        and entry.ruling == run[0].ruling
    }

    (first, last) = (run[0], run[run.size - 1])
    if first.kind.is_error {
      found.push(Difference {
        start,
        end: start + run.size,
        grade: first.grade,
        passage_count: passages_in(run, script),
        ruling: first.ruling,
        spoken: Range { start: first.spoken, end: last.spoken + Int(last.kind.has_spoken) },
        captioned: Range {
          start: first.captioned,
          end: last.captioned + Int(last.kind.has_captioned),
        },
      })
    }

    start += run.size
  }

  found
}

// Each passage is counted at the first of its spoken words in the run.
fn passages_in(run: [Entry], script: Script) -> Size {
  run.count(
    entry => entry.kind.has_spoken
      and (entry.spoken == run[0].spoken or script.breaks_before[entry.spoken])
  )
}

// A grade that the trainer gave to a difference. `wording` has the keys of the captioned words that
// it was given for, from `start` on. `spoken` and `captioned` are the positions of the words that
// it covers, which are fewer if a piece of the difference has since been ruled on again.
type Ruling {
  grade: Grade,
  start: Size,
  wording: List<Text>,
  spoken: List<Int>,
  captioned: List<Int>,
}

// The oldest comes first. Of those that cover a word, the latest is in force.
pub type Rulings { given: List<Ruling> = [] }
  claim every ruling in @given {
    ruling.grade is not :ungraded and ruling.covers_only_its_wording()
  }

spec fn Ruling.covers_only_its_wording(self) -> Bool {
  every at in @captioned { @start <= at < @start + @wording.size }
}

// Whether the captions still have the words that the trainer saw, where they were.
spec fn Ruling.stands(self, captioned: [Word]) -> Bool {
  every at, key in @wording {
    @start + at < captioned.size and captioned[@start + at].key == key
  }
}

pub spec fn Rulings.all_stand(self, captioned: [Word]) -> Bool {
  every ruling in @given { ruling.stands(captioned) }
}

spec fn Rulings.on_spoken(self, at: Int) -> Int? {
  @given.find_last_where(ruling => ruling.spoken.has(at))
}

spec fn Rulings.on_captioned(self, at: Int) -> Int? {
  @given.find_last_where(ruling => ruling.captioned.has(at))
}

spec fn Rulings.grade_of(self, ruling: Int?) -> Grade {
  @given.get(ruling else -1)?.grade else :ungraded
}

// An error has the grade that's in force for each of its words. Anything else has none.
spec fn Rulings.is_marked(self, entry: Entry) -> Bool {
  (above, below) = (@on_spoken(entry.spoken), @on_captioned(entry.captioned))
  ruling: Int? = match entry.kind {
    :missing => above
    :added => below
    :changed if @grade_of(above) == @grade_of(below) => above
    else => none
  }

  (entry.ruling else -1) == (ruling else -1) and entry.grade == @grade_of(ruling)
}

pub spec fn Rulings.are_marked(self, entries: [Entry]) -> Bool {
  every entry in entries { @is_marked(entry) }
}

pub fn Rulings.new() -> Rulings { Rulings {} }

// Gives a difference a grade in place of the one that it has. Its words may also be under an older
// ruling on an omission, which is kept in case they're erased, unless they're being made ungraded.
pub fn Rulings.give(edit self, difference: Difference, grade: Grade, captioned: [Word]) {
  claim if (old self).all_stand(captioned) { @all_stand(captioned) }

  for index, edit ruling in @given {
    if grade is :ungraded or difference.ruling == index {
      ruling.spoken.retain(at => not difference.spoken.has(at))
      ruling.captioned.retain(at => not difference.captioned.has(at))
    }
  }

  @given.retain(ruling => not ruling.spoken.is_empty() or not ruling.captioned.is_empty())
  if grade is :ungraded { return }
  @given.push(Ruling {
    grade,
    start: difference.captioned.start,
    wording: wording_of(difference.captioned, captioned)
      else panic("the difference is in these captions"),
    spoken: difference.spoken.positions(),
    captioned: difference.captioned.positions(),
  })
}

// A ruling is for what the trainer saw, so it doesn't pass to words that are typed in its place.
// One on an omission has no words to lose, however far back the captions are erased.
pub fn Rulings.withdraw_erased(edit self, captioned: [Word]) {
  claim @all_stand(captioned)

  @given.retain(ruling => {
    given_for = Range { start: ruling.start, end: ruling.start + ruling.wording.size }
    ruling.wording.is_empty() or wording_of(given_for, captioned) == ruling.wording
  })
}

// Gives each error the grade that all of its words have.
pub fn Rulings.mark(self, edit entries: [Entry]) {
  claim review.differ_only_in_grades(old entries, entries)
  claim @are_marked(entries)
  claim review.matched_pairs(entries) == review.matched_pairs(old entries) by {
    review.grades_change_no_match(old entries, entries)
  }

  spoken = latest_with(@given.map(ruling => ruling.spoken[..]))
  captioned = latest_with(@given.map(ruling => ruling.captioned[..]))
  for edit entry in entries {
    entry.ruling = match entry.kind {
      :matched | :waiting => none
      :missing => spoken.get(entry.spoken)
      :added => captioned.get(entry.captioned)
      :changed => @if_agreed(spoken.get(entry.spoken), captioned.get(entry.captioned))
    }

    entry.grade = if entry.ruling is some(index) { @given[index].grade } else { :ungraded }
  }
}

// Returns the first of two rulings, if they give the same grade.
fn Rulings.if_agreed(self, first: Size?, second: Size?) -> Size? {
  if @given[try first].grade == @given[try second].grade { first } else { none }
}

// Finds the last of these lists that has each position.
fn latest_with(lists: [[Int]]) -> Map<Int, Size> {
  claim every at: Int {
    (result.get(at) else -1) == (lists.find_last_where(positions => positions.has(at)) else -1)
  }

  var latest = Map<Int, Size>()
  for index, positions in lists {
    for at in positions { latest[at] = index }
  }

  latest
}

fn wording_of(range: Range, captioned: [Word]) -> List<Text>? {
  if range.end > captioned.size { return none }
  captioned[range.start..range.end].map(word => word.key)
}
