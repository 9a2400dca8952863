// Iterative proportional fitting: rescales each margin in turn, round after round.
//
// The factors are applied to an uncapped weight, and a record's real weight is that one held to its
// range. So a record that reaches a cap in an early round leaves no trace of it if later rounds
// bring it back. That makes the answer the same for any order of the groupings, which it wouldn't
// be if the weights themselves were trimmed.

import math
import ./input { Options }
import ./margin { ByGroup, Group, Margin }
import ./problem { Problem }
import ./scaling { Item, Range }

pub data Solution { weights: List<F64>, rounds: Size }

pub fn fit(problem: Problem, options: Options) -> Solution {
  aims = problem.margins.map(margin => margin.aims(problem.ranges))
  var uncapped = copy problem.starts, rounds: Size = 0
  var weights = capped(uncapped, problem.ranges)
  while rounds < options.max_rounds {
    // This asks for half the tolerance, so that the rounding in its sums can't stop a fit that the
    // exact sums would then reject.
    if are_near(totals(problem.margins, weights), aims, options.tolerance / 2.0) { break }

    for m, margin in problem.margins {
      for g, group in margin.groups { rescale(group, aims[m][g], problem.ranges, edit uncapped) }
    }

    weights = capped(uncapped, problem.ranges)
    rounds += 1
  }

  Solution { weights, rounds }
}

fn capped(uncapped: [F64], ranges: [Range]) -> List<F64> {
  List.filled_by(ranges.size, record => ranges[record].hold(uncapped[record]))
}

fn rescale(group: Group, aim: F64, ranges: [Range], edit uncapped: [F64]) {
  items = group.members.map(record => Item { uncapped: uncapped[record], range: ranges[record] })
  factor = scaling.factor_for(items, aim)
  for record in group.members {
    // Targets that can't be met push an uncapped weight further in every round. At zero or at
    // infinity, no factor could bring it back.
    uncapped[record] = (uncapped[record] * factor).clamp(F64.smallest_normal(), F64.max_value())
  }
}

fn totals(margins: [Margin], weights: [F64]) -> ByGroup {
  margins.map(margin => {
    margin.groups.map(group => math.sum_of(group.members, record => weights[record]))
  })
}

fn are_near(actual: ByGroup, expected: ByGroup, share: F64) -> Bool {
  for m, row in expected {
    for g, value in row {
      if not actual[m][g].is_near(value, share * value) { return false }
    }
  }

  true
}
