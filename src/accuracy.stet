// The accuracy score, its verdict, and the errors that cost it the most.
import ./differences { Difference }
import ./grades { Cost, Grade }
import ./review { Entry }

pub type Percent = Decimal(2) where 0 <= it <= 100

pub const usual_pass_mark: Percent = 98

pub table Verdict | label: Str {
  passed          | "pass"
  failed          | "fail"
  undecided       | "undecided"
}

// `low` takes every ungraded difference as serious, and `high` takes it as excused.
pub data Accuracy { word_count: Size, low: Percent, high: Percent }

// In hundredths of a word.
spec fn total_cost(differences: [Difference], ungraded_as: Grade) -> Int {
  differences.sum(each => {
    times = max(each.passage_count, 1)
    match if each.grade is :ungraded { ungraded_as } else { each.grade } {
      :minor => 25 * times
      :standard => 50 * times
      :serious => 100 * times
      :excused | :ungraded => 0
    }
  })
}

// Whether a percentage is (N - cost) / N rounded down, or zero if that's negative.
spec fn is_share(share: Percent, word_count: Int, cost: Int) -> Bool {
  share.units * word_count <= 100 * max(100 * word_count - cost, 0) < (share.units + 1) * word_count
}

// There's no score until a captioned word is matched or changed.
pub fn Accuracy.of(entries: [Entry], differences: [Difference]) -> Accuracy? {
  spec scored = entries.count(entry => entry.kind is :matched | :changed)
  claim (result is none) == (scored == 0)
  claim if result is some(score) {
    score.word_count == scored
      and is_share(score.low, scored, total_cost(differences, :serious))
      and is_share(score.high, scored, total_cost(differences, :excused))
  }

  word_count = entries.count(entry => entry.kind is :matched | :changed)
  if word_count == 0 { return none }

  var least: Cost = 0, most: Cost = 0
  for at, difference in differences {
    invariant least.units == total_cost(differences[..at], :excused)
      and most.units == total_cost(differences[..at], :serious)

    least += difference.least_cost()
    most += difference.most_cost()
  }

  Accuracy { word_count, low: share_left(word_count, most), high: share_left(word_count, least) }
}

// A mark has only two decimals, so rounding the score down never takes it below one that it
// reached.
pub fn Accuracy.verdict(self, pass_mark: Percent) -> Verdict {
  claim (result is :passed) == (@low >= pass_mark)
  claim if @low <= @high { (result is :failed) == (@high < pass_mark) }

  if @low >= pass_mark { :passed } else if @high < pass_mark { :failed } else { :undecided }
}

// They're the same differences, but some that were ungraded may have been graded or excused.
spec fn is_further_graded(before: [Difference], after: [Difference]) -> Bool {
  after.size == before.size and every at, each in before {
    after[at].passage_count == each.passage_count
      and (each.grade is :ungraded or after[at].grade == each.grade)
  }
}

// Grading what's ungraded can only narrow the score, so it never overturns a pass or a fail.
pub proof fn verdict_stands(
  entries: [Entry],
  before: [Difference],
  after: [Difference],
  pass_mark: Percent,
) {
  require is_further_graded(before, after)
  claim if Accuracy.of(entries, before) is some(first)
      and Accuracy.of(entries, after) is some(second) {
    first.low <= second.low <= second.high <= first.high
      and (first.verdict(pass_mark) is :undecided
        or second.verdict(pass_mark) == first.verdict(pass_mark))
  }

  costs_narrow(before, after)
}

proof fn costs_narrow(before: [Difference], after: [Difference]) {
  require is_further_graded(before, after)
  claim total_cost(before, :excused)
    <= total_cost(after, :excused)
    <= total_cost(after, :serious)
    <= total_cost(before, :serious)

  if before.size > 0 {
    costs_narrow(before[..before.size - 1], after[..after.size - 1])
  }
}

// This is rounded down.
fn share_left(word_count: Size, cost: Cost) -> Percent {
  Percent.units(max(100 * word_count - cost.units, 0) * 100 / word_count)
}

// Returns at most `count` graded differences, with the highest cost first. The earlier wins a tie.
pub fn costliest(differences: [Difference], count: Size) -> List<Difference> {
  claim result.size == min(count, differences.count(each => each.grade.is_graded))
  claim every chosen in result { differences.has(chosen) and chosen.grade.is_graded }
  claim every at in 1..result.size { result[at - 1].most_cost() >= result[at].most_cost() }

  // No graded difference that's left out cost more than one that's chosen.
  claim every each in differences {
    if each.grade.is_graded and not result.has(each) {
      every chosen in result { chosen.most_cost() >= each.most_cost() }
    }
  }

  var ranked = differences.filter(each => each.grade.is_graded)
  ranked.sort_by(each => -each.most_cost().units)
  ranked.truncate(count)
  ranked
}
