// Says when more rounds would do nothing for a fit that has a target out of reach.
//
// Such a fit needn't come to rest. A factor that takes a group to its caps can be any that's large
// enough, so the weights can go around in a short cycle, in which no one round's pulls show that
// the aims can't be met.

import ./by_group { largest_gap }
import ./input { Options }
import ./margin { ByGroup, Margin, is_by_group }
import ./problem { Problem }

// The weights are compared this many rounds apart, which finds a cycle of 1, 2, 3, 4 or 6.
pub const span = 12

// A fit that can't match works to this share of the tolerance. An aim can be nearly the tolerance
// away from its target, so a grouping that's only that near to its aims may still miss.
pub fn precision(options: Options) -> F64 { options.tolerance / 100.0 }

// `earlier` has the uncapped weights of a span ago, and `rounds` is how many there have been.
pub fn has_settled(
  problem: Problem,
  options: Options,
  earlier: [F64],
  uncapped: [F64],
  rounds: Int,
) -> Bool {
  proved require problem.is_well_formed(), 0 <= rounds <= options.max_rounds
  proved require earlier.size == problem.ranges.size, uncapped.size == problem.ranges.size

  totals = totals_at(problem, uncapped)
  if largest_gap(totals_at(problem, earlier), totals) > precision(options) { return false }
  if meets_all_in_reach(problem, totals, options.tolerance) { return true }

  // The weights can stand still while an uncapped one returns to its range, and another grouping
  // may match once it has. So this carries each one on at its pace, to the last round.
  spans_left = F64(options.max_rounds - rounds) / F64(span)
  last = List.filled_by(uncapped.size, at => {
    uncapped[at] * (uncapped[at] / earlier[at]).pow(spans_left)
  })

  largest_gap(totals_at(problem, last), totals) <= precision(options)
}

fn totals_at(problem: Problem, uncapped: [F64]) -> ByGroup {
  proved require problem.is_well_formed(), uncapped.size == problem.ranges.size

  claim is_by_group(result, problem.margins)

  weights = List.filled_by(uncapped.size, at => problem.ranges[at].hold(uncapped[at]))
  by_group.totals(problem.margins, weights)
}

// Says whether each margin is met, apart from those with a target that's out of reach.
fn meets_all_in_reach(problem: Problem, totals: ByGroup, tolerance: F64) -> Bool {
  proved require problem.is_well_formed(), is_by_group(totals, problem.margins)

  for m, each in problem.margins {
    is_met = largest_gap([totals[m]], [each.totals()]) <= tolerance
    if not is_met and each.is_in_reach(problem.ranges, tolerance) { return false }
  }

  true
}
