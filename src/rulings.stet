// The grades and excuses that the trainer has given, and which words each still covers.
import ./differences { Difference }
import ./grades { Grade }
import ./review { Entry }
import ./words { Span, Word }

// A grade that the trainer gave to a difference. `seen` has the keys of the captioned words that it
// was given for, from `start` on. `spoken` and `captioned` are the positions of the words that
// it covers, which are fewer if a piece of the difference has since been ruled on again.
type Ruling { grade: Grade, start: Size, seen: List<Text>, spoken: List<Int>, captioned: List<Int> }

// The oldest comes first. Of those that cover a word, the latest is in force.
pub type Rulings { given: List<Ruling> = [] }
  claim every ruling in @given {
    ruling.grade is not :ungraded and ruling.covers_only_what_was_seen()
  }

spec fn Ruling.covers_only_what_was_seen(self) -> Bool {
  every at in @captioned { @start <= at < @start + @seen.size }
}

// Whether the captions still have the words that the trainer saw, where they were.
spec fn Ruling.stands(self, captioned: [Word]) -> Bool {
  every at, key in @seen {
    @start + at < captioned.size and captioned[@start + at].key == key
  }
}

pub spec fn Rulings.all_stand(self, captioned: [Word]) -> Bool {
  every ruling in @given { ruling.stands(captioned) }
}

spec fn Rulings.on_spoken(self, at: Int) -> Int? {
  @given.find_last_where(ruling => ruling.spoken.has(at))
}

spec fn Rulings.on_captioned(self, at: Int) -> Int? {
  @given.find_last_where(ruling => ruling.captioned.has(at))
}

spec fn Rulings.grade_of(self, ruling: Int?) -> Grade {
  @given.get(ruling else -1)?.grade else :ungraded
}

// An error has the grade that's in force for each of its words. Anything else has none.
spec fn Rulings.is_marked(self, entry: Entry) -> Bool {
  (above, below) = (@on_spoken(entry.spoken), @on_captioned(entry.captioned))
  ruling: Int? = match entry.kind {
    :missing => above
    :added => below
    :changed if @grade_of(above) == @grade_of(below) => above
    else => none
  }

  (entry.ruling else -1) == (ruling else -1) and entry.grade == @grade_of(ruling)
}

pub spec fn Rulings.are_marked(self, entries: [Entry]) -> Bool {
  every entry in entries { @is_marked(entry) }
}

pub fn Rulings.new() -> Rulings { Rulings {} }

// Gives a difference a grade in place of the one that it has. Its words may also be under an older
// ruling on an omission, which is kept in case they're erased, unless they're being made ungraded.
pub fn Rulings.give(edit self, difference: Difference, grade: Grade, captioned: [Word]) {
  claim if (old self).all_stand(captioned) { @all_stand(captioned) }

  for index, edit ruling in @given {
    if grade is :ungraded or difference.ruling == index {
      ruling.spoken.retain(at => not difference.spoken.has(at))
      ruling.captioned.retain(at => not difference.captioned.has(at))
    }
  }

  @given.retain(ruling => not ruling.spoken.is_empty() or not ruling.captioned.is_empty())
  if grade is :ungraded { return }
  @given.push(Ruling {
    grade,
    start: difference.captioned.start,
    seen: keys_in(difference.captioned, captioned)
      else panic("the difference is in these captions"),
    spoken: difference.spoken.positions(),
    captioned: difference.captioned.positions(),
  })
}

// A ruling is for what the trainer saw, so it doesn't pass to words that are typed in its place.
// One on an omission has no words to lose, however far back the captions are erased.
pub fn Rulings.withdraw_erased(edit self, captioned: [Word]) {
  claim @all_stand(captioned)

  @given.retain(ruling => {
    given_for = Span { start: ruling.start, end: ruling.start + ruling.seen.size }
    ruling.seen.is_empty() or keys_in(given_for, captioned) == ruling.seen
  })
}

// Gives each error the grade that all of its words have.
pub fn Rulings.mark(self, edit entries: [Entry]) {
  claim review.differ_only_in_grades(old entries, entries)
  claim @are_marked(entries)
  claim review.matched_pairs(entries) == review.matched_pairs(old entries) by {
    review.grades_change_no_match(old entries, entries)
  }

  spoken = latest_with(@given.map(ruling => ruling.spoken[..]))
  captioned = latest_with(@given.map(ruling => ruling.captioned[..]))
  for edit entry in entries {
    entry.ruling = match entry.kind {
      :matched | :waiting => none
      :missing => spoken.get(entry.spoken)
      :added => captioned.get(entry.captioned)
      :changed => @if_agreed(spoken.get(entry.spoken), captioned.get(entry.captioned))
    }

    entry.grade = if entry.ruling is some(index) { @given[index].grade } else { :ungraded }
  }
}

// Returns the first of two rulings, if they give the same grade.
fn Rulings.if_agreed(self, first: Size?, second: Size?) -> Size? {
  if @given[try first].grade == @given[try second].grade { first } else { none }
}

// Finds the last of these lists that has each position.
fn latest_with(lists: [[Int]]) -> Map<Int, Size> {
  claim every at: Int {
    (result.get(at) else -1) == (lists.find_last_where(positions => positions.has(at)) else -1)
  }

  var latest = Map<Int, Size>()
  for index, positions in lists {
    for at in positions { latest[at] = index }
  }

  latest
}

fn keys_in(span: Span, captioned: [Word]) -> List<Text>? {
  if span.end > captioned.size { return none }
  captioned[span.start..span.end].map(word => word.key)
}
