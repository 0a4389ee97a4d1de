// The score: how much of the captions is left once their errors have been paid for.
import ./rulings { Difference }

// Returns at most `count` graded differences, with the highest cost first. The earlier wins a tie.
pub fn costliest(differences: [Difference], count: Size) -> List<Difference> {
  claim result.size == min(count, differences.count(each => each.grade.is_graded))
  claim every chosen in result { differences.has(chosen) and chosen.grade.is_graded }
  claim every at in 1..result.size { result[at - 1].most_cost() >= result[at].most_cost() }

  // No graded difference that's left out cost more than one that's chosen.
  claim every each in differences {
    if each.grade.is_graded and not result.has(each) {
      every chosen in result { chosen.most_cost() >= each.most_cost() }
    }
  }

  var ranked = differences.filter(each => each.grade.is_graded)
  ranked.sort_by(each => -each.most_cost().units)
  ranked.truncate(count)
  ranked
}
