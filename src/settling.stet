// Says when more rounds would do nothing for a fit that has a target out of reach.
//
// Such a fit needn't come to rest. A factor that takes a group to its caps can be any that's large
// enough, so the weights can go around in a short cycle, in which no one round's pulls show that
// the aims can't be met.

import ./aiming
import ./by_group { ByGroup, is_by_group, largest_gap }
import ./input { Options }
import ./problem { Problem }
import ./rounds { Rounds }
import ./scaling { capped }

// The weights are compared this many rounds apart, which finds a cycle of 1, 2, 3, 4 or 6.
pub const span = 12

// `earlier` is how things stood a span ago.
pub fn has_settled(problem: Problem, options: Options, earlier: Rounds, now: Rounds) -> Bool {
  proved require problem.is_well_formed(), earlier.is_for(problem), now.is_for(problem)
  proved require now.count <= options.max_rounds

  if not are_still(earlier.totals, now.totals, options.tolerance) { return false }
  if meets_all_in_reach(problem, now.totals, options.tolerance) { return true }

  // The weights can stand still while an uncapped one returns to its range, and another grouping
  // may match once it has. So this carries each one on at its pace, to the last round.
  spans_left = F64(options.max_rounds - now.count) / F64(span)
  last = List.filled_by(now.uncapped.size, at => {
    now.uncapped[at] * (now.uncapped[at] / earlier.uncapped[at]).pow(spans_left)
  })

  last_totals = by_group.totals(problem.margins, capped(last, problem.ranges))
  are_still(last_totals, now.totals, options.tolerance)
}

// Totals count as still if they differ by too little to matter to the tolerance.
fn are_still(other: ByGroup, totals: ByGroup, tolerance: F64) -> Bool {
  proved require by_group.are_alike(other, totals)

  largest_gap(other, totals) <= tolerance / 100.0
}

// Says whether each margin is met, apart from those with a target that's out of reach.
fn meets_all_in_reach(problem: Problem, totals: ByGroup, tolerance: F64) -> Bool {
  proved require problem.is_well_formed(), is_by_group(totals, problem.margins)

  for m, each in problem.margins {
    is_met = largest_gap([totals[m]], [each.target_totals()]) <= tolerance
    if not is_met and aiming.is_in_reach(each, problem.ranges, tolerance) { return false }
  }

  true
}
