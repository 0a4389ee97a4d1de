// The score: how much of the captions is left once their errors have been paid for.
import ./grades { Cost }
import ./review { Entry }
import ./rulings { Difference }

pub type Percent = Decimal(2) where 0 <= it <= 100

pub const usual_pass_mark: Percent = 98

pub table Verdict | label: Str {
  passed          | "pass"
  failed          | "fail"
  undecided       | "undecided"
}

// `low` takes every ungraded difference as serious, and `high` takes it as excused.
pub data Accuracy { word_count: Size, low: Percent, high: Percent }

// There's no score until a captioned word is matched or changed.
pub fn Accuracy.of(entries: [Entry], differences: [Difference]) -> Accuracy? {
  word_count = entries.count(entry => entry.kind is :matched | :changed)
  if word_count == 0 { return none }

  var least: Cost = 0, most: Cost = 0
  for difference in differences {
    least += difference.least_cost()
    most += difference.most_cost()
  }

  Accuracy { word_count, low: share_left(word_count, most), high: share_left(word_count, least) }
}

// A mark has only two decimals, so rounding the score down never takes it below one that it
// reached.
pub fn Accuracy.verdict(self, pass_mark: Percent) -> Verdict {
  if @low >= pass_mark { :passed } else if @high < pass_mark { :failed } else { :undecided }
}

// This is rounded down.
fn share_left(word_count: Size, cost: Cost) -> Percent {
  Percent.units(max(100 * word_count - cost.units, 0) * 100 / word_count)
}

// Returns at most `count` graded differences, with the highest cost first. The earlier wins a tie.
pub fn costliest(differences: [Difference], count: Size) -> List<Difference> {
  claim result.size == min(count, differences.count(each => each.grade.is_graded))
  claim every chosen in result { differences.has(chosen) and chosen.grade.is_graded }
  claim every at in 1..result.size { result[at - 1].most_cost() >= result[at].most_cost() }

  // No graded difference that's left out cost more than one that's chosen.
  claim every each in differences {
    if each.grade.is_graded and not result.has(each) {
      every chosen in result { chosen.most_cost() >= each.most_cost() }
    }
  }

  var ranked = differences.filter(each => each.grade.is_graded)
  ranked.sort_by(each => -each.most_cost().units)
  ranked.truncate(count)
  ranked
}
