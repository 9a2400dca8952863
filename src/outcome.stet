// What a caller gets back.

part proofs/outcome

import math
import ./input { Grouping, Record }
import ./margin { Margin, Target }
import ./merging { Merge }
import ./obstacles { Obstacle }
import ./rules

// The weights are inside a case, so that nobody uses them without seeing whether they match.
pub type Outcome =
  // Every target is met, within the tolerance.
  | matched(Fit)
  // No weights could meet the targets, for the reasons given. There's at least one.
  | unreachable(Fit, List<Obstacle>)
  // A target is still missed, but no obstacle was found. More rounds may help.
  | unconverged(Fit)

pub data Fit {
  // One for each record, in the records' order.
  weights: List<F64>,
  // One for each target, met or not, in the order of the groupings and their totals. Merged
  // categories share one.
  gaps: List<Gap>,
  // Every merge, in the order that they were made.
  merges: List<Merge>,
  effective_sample_size: F64,
  rounds: Size,
}

// How near the weights came to one target. `records` leaves out those that started at zero.
pub data Gap { target: Target, achieved: F64, records: Size }

// Returns the fit, whether or not it meets the targets.
pub fn Outcome.best_effort(self) -> read Fit {
  match self {
    :matched(fit) | :unreachable(fit, _) | :unconverged(fit) => fit
  }
}

// This is positive if the weights add up to too much, and negative if they fall short.
pub fn Gap.difference(self) -> F64 { @achieved - @target.total }

// Says whether the gap is at most the share `tolerance` of its target. So a target of zero has to
// be met exactly.
pub fn Gap.is_within(self, tolerance: F64) -> Bool {
  claim result == rules.is_met(self, tolerance)

  @achieved == @target.total or @difference().abs() / @target.total <= tolerance
}

pub spec fn are_gaps_of(gaps: [Gap], source: Margin, weights: [F64]) -> Bool {
  gaps.size == source.groups.size and every g, group in source.groups {
    identical(gaps[g].target, group.target) and rules.is_tally_of(gaps[g], group.members, weights)
  }
}

pub fn gaps_in(source: Margin, weights: [F64]) -> List<Gap> {
  proved require source.is_within(weights.size)

  claim are_gaps_of(result, source, weights)

  source.groups.map(group => {
    Gap { target: group.target, achieved: group.total(weights), records: group.members.size }
  })
}

// Kish's measure, (sum of weights)^2 / (sum of squared weights), or 0 if no record has any weight.
pub fn effective_sample_size(weights: [F64]) -> F64 {
  largest = weights.max() else return 0.0
  if largest == 0.0 { return 0.0 }

  // The measure ignores scale, and the squares of shares can't overflow.
  shares = weights.map(weight => weight / largest)
  total = math.exact_sum(shares)
  measure = total * total / math.exact_dot(shares, shares)

  // With nearly equal weights, rounding could put it just above the number of records that count.
  min(measure, F64(weights.count(weight => weight > 0.0)))
}
