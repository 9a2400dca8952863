// Iterative proportional fitting: rescales each margin in turn, round after round.
//
// The factors are applied to an uncapped weight, and a record's real weight is that one held to its
// range. So a record that reaches a cap in an early round leaves no trace of it if later rounds
// bring it back. That makes the answer the same for any order of the groupings, which it wouldn't
// be if the weights themselves were trimmed.

import math
import ./input { Options }
import ./margin { ByGroup, Group, Margin }
import ./problem { Problem }
import ./scaling { Item, Range }
import ./tangles

// `pulls` has the logarithm of each group's factor in the last round.
pub data Solution { weights: List<F64>, rounds: Size, pulls: ByGroup }

// The fit has settled when a round moves no total by more than this share of the tolerance.
const settled_share = 1e-3

pub fn fit(problem: Problem, options: Options) -> Solution {
  Problem { margins, ranges, .. } = problem
  aims = margins.map(margin => margin.aims(ranges))
  var uncapped = copy problem.starts, weights = capped(uncapped, ranges)
  var reached = totals(margins, weights), rounds: Size = 0
  var pulls = aims.map(row => List.filled(row.size, 0.0))

  // This asks for half the tolerance, so that the rounding in its sums can't stop a fit that the
  // exact sums would then reject.
  while rounds < options.max_rounds and not are_near(reached, aims, options.tolerance / 2.0) {
    for m, margin in margins {
      for g, group in margin.groups {
        pulls[m][g] = rescale(group, aims[m][g], ranges, edit uncapped).ln()
      }
    }

    rounds += 1
    weights = capped(uncapped, ranges)
    before = replace(edit reached, totals(margins, weights))

    // Settling isn't enough, as weights can stand still while an uncapped one returns to its range.
    has_settled = are_near(reached, before, options.tolerance * settled_share)
    if has_settled and tangles.rules_out(margins, ranges, aims, pulls) { break }
  }

  Solution { weights, rounds, pulls }
}

fn capped(uncapped: [F64], ranges: [Range]) -> List<F64> {
  List.filled_by(ranges.size, record => ranges[record].hold(uncapped[record]))
}

// Brings a group to its aim, and returns the factor that did so.
fn rescale(group: Group, aim: F64, ranges: [Range], edit uncapped: [F64]) -> F64 {
  items = group.members.map(record => Item { uncapped: uncapped[record], range: ranges[record] })
  factor = scaling.factor_for(items, aim)
  for record in group.members {
    // Targets that can't be met push an uncapped weight further in every round. At zero or at
    // infinity, no factor could bring it back.
    uncapped[record] = (uncapped[record] * factor).clamp(F64.smallest_normal(), F64.max_value())
  }

  factor
}

fn totals(margins: [Margin], weights: [F64]) -> ByGroup {
  margins.map(margin => {
    margin.groups.map(group => math.sum_of(group.members, record => weights[record]))
  })
}

fn are_near(actual: ByGroup, expected: ByGroup, share: F64) -> Bool {
  for m, row in expected {
    for g, value in row {
      if not actual[m][g].is_near(value, share * value) { return false }
    }
  }

  true
}
