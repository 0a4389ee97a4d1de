// The differences between the speech and the captions, and what each costs.
import ./grades { Cost, Grade }
import ./review { Entry }
import ./script { Script }
import ./words { Span }

// A run of errors that have one ruling, or all have none, which is the entries from `start` up to
// `end`. Entries come and go, so `shares_words` is how to find it again later.
pub type Difference {
  pub readonly start: Size,
  pub readonly end: Size,
  pub readonly grade: Grade,
  pub readonly passage_count: Size,  // how many it has a spoken word in
  pub readonly ruling: Size?,
  pub readonly spoken: Span,
  pub readonly captioned: Span,
}

pub fn Difference.shares_words(self, other: Difference) -> Bool {
  @spoken.overlaps(other.spoken) or @captioned.overlaps(other.captioned)
}

// A difference costs its weight once for each of its passages, and at least once.
pub fn Difference.least_cost(self) -> Cost { @grade.least * max(@passage_count, 1) }

pub fn Difference.most_cost(self) -> Cost { @grade.most * max(@passage_count, 1) }

// A difference has only errors, so a word that's matched or still waiting is never shown in one.
spec fn has_only_errors(difference: Difference, entries: [Entry]) -> Bool {
  difference.start < difference.end <= entries.size
    and every at in difference.start..difference.end {
      entries[at].kind.is_error
        and entries[at].grade == difference.grade
        and entries[at].ruling == difference.ruling
    }
}

spec fn covers_errors(found: [Difference], entries: [Entry], end: Int) -> Bool {
  every at, entry in entries {
    if at < end and entry.kind.is_error {
      any difference in found { difference.start <= at < difference.end }
    }
  }
}

pub spec fn are_differences_of(found: [Difference], entries: [Entry]) -> Bool {
  (every difference in found { has_only_errors(difference, entries) })
    and (every at in 1..found.size { found[at - 1].end <= found[at].start })
    and covers_errors(found, entries, entries.size)
}

pub fn find(entries: [Entry], script: Script) -> List<Difference> {
  claim are_differences_of(result, entries)

  var found = List<Difference>(), start = 0
  runs = entries.chunks_by(entry => (entry.kind.is_error, entry.grade, entry.ruling))
  for at, run in runs {
    invariant 0 <= start <= entries.size and entries[start..] == runs[at..].flat_map(each => each)
    invariant every difference in found {
      difference.end <= start and has_only_errors(difference, entries)
    }

    invariant covers_errors(found, entries, start)

    prove entries[start..] == run + runs[at + 1..].flat_map(each => each)

    // So the first entry of a run can speak for all of it.
    prove every entry in run {
      entry.kind.is_error == run[0].kind.is_error
        and entry.grade == run[0].grade
        and entry.ruling == run[0].ruling
    }

    (first, last) = (run[0], run[run.size - 1])
    if first.kind.is_error {
      found.push(Difference {
        start,
        end: start + run.size,
        grade: first.grade,
        passage_count: passages_in(run, script),
        ruling: first.ruling,
        spoken: Span { start: first.spoken, end: last.spoken + Int(last.kind.has_spoken) },
        captioned: Span {
          start: first.captioned,
          end: last.captioned + Int(last.kind.has_captioned),
        },
      })
    }

    start += run.size
  }

  found
}

// Each passage is counted at the first of its spoken words in the run.
fn passages_in(run: [Entry], script: Script) -> Size {
  run.count(
    entry => entry.kind.has_spoken
      and (entry.spoken == run[0].spoken or script.breaks_before[entry.spoken])
  )
}
