// What a caller gets back.

part proofs/outcome

import math
import ./input { Grouping, Record }
import ./margin { Margin }
import ./merging { Merge }
import ./obstacles { Obstacle }
import ./promises
import ./target { Target }

// The weights are inside a case, so that nobody uses them without seeing whether they match.
pub type Outcome =
  // Every target is met, within the tolerance.
  | matched(Fit)
  // No weights have exactly these targets, for the reasons given, of which there's at least one.
  // None were found within the tolerance either.
  | unreachable(Fit, List<Obstacle>)
  // A target is still missed, but no obstacle was found. More rounds may help.
  | unconverged(Fit)

pub data Fit {
  // One for each record, in the records' order.
  weights: List<F64>,
  // One for each target, met or not, in the order of the groupings and their totals. Merged
  // categories share one. If a grouping has unanswered records, its last gap is theirs.
  gaps: List<Gap>,
  // Every merge, in the order that they were made.
  merges: List<Merge>,
  effective_sample_size: F64,
  rounds: Int,
}

// How near the weights came to one target. `records` leaves out those that started at zero.
pub data Gap { target: Target, achieved: F64, records: Size }

// Returns the fit, whether or not it meets the targets.
pub fn Outcome.best_effort(self) -> read Fit {
  match self {
    :matched(fit) | :unreachable(fit, _) | :unconverged(fit) => fit
  }
}

// This is positive if the weights add up to too much, and negative if they fall short.
pub fn Gap.difference(self) -> F64 { @achieved - @target.total }

// Says whether the gap is at most the share `tolerance` of its target. So a target of zero has to
// be met exactly.
pub fn Gap.is_within(self, tolerance: F64) -> Bool {
  claim result == promises.is_met(self, tolerance)
  claim if @achieved == 0.0 and @target.total > 0.0 and tolerance < 1.0 { not result }

  @achieved == @target.total or @difference().abs() / @target.total <= tolerance
}

// Reports how near the weights come to the margins' targets. The last three arguments are what the
// margins were made from.
pub fn report(
  margins: [Margin],
  take weights: List<F64>,
  rounds: Int,
  records: ProofOnly<[Record]>,
  groupings: ProofOnly<[Grouping]>,
  average_one: ProofOnly<Bool>,
) -> Fit {
  spec counted = margin.counted_in(margins, records, average_one)

  proved require promises.have_distinct_names(groupings),
    margin.stand_for(margins, records, groupings, counted)
  proved require margin.have_members_below(margins, weights.size)

  claim identical(result.weights, weights), result.rounds == rounds
  claim promises.has_true_gaps(result, records, groupings, counted)
  claim if average_one {
    counted == promises.records_that_count(result, records, groupings)
  }

  claim promises.has_true_merges(result, records, groupings)
  claim every gap in result.gaps { gap.records > 0 or is_of_empty_group(gap, margins) }

  gaps_by_margin = margins.map(each => gaps_in(each, weights))
  fit = Fit {
    gaps: gaps_by_margin.flat_map(gaps => gaps),
    merges: margins.flat_map(each => each.merges),
    effective_sample_size: effective_sample_size(weights),
    weights,
    rounds,
  }

  proof reports_gaps(fit, gaps_by_margin, margins, records, groupings, counted)
  proof reports_merges(fit, margins, records, groupings, counted)
  proof reports_count(fit, margins, records, groupings, counted)
  proof reports_empty_groups(fit, gaps_by_margin, margins)
  fit
}

pub spec fn is_of_empty_group(gap: Gap, margins: [Margin]) -> Bool {
  gap.achieved == 0.0 and any each in margins {
    any group in each.groups {
      group.members.is_empty() and identical(group.target, gap.target)
    }
  }
}

spec fn are_gaps_of(gaps: [Gap], source: Margin, weights: [F64]) -> Bool {
  opaque

  gaps.size == source.groups.size and every g, group in source.groups {
    identical(gaps[g].target, group.target)
      and promises.is_tally_of(gaps[g], group.members, weights)
  }
}

fn gaps_in(source: Margin, weights: [F64]) -> List<Gap> {
  proved require source.has_members_below(weights.size)

  claim are_gaps_of(result, source, weights)

  source.groups.map(group => {
    Gap { target: group.target, achieved: group.total(weights), records: group.members.size }
  })
}

// Kish's measure, (sum of weights)^2 / (sum of squared weights), or 0 if no record has any weight.
fn effective_sample_size(weights: [F64]) -> F64 {
  largest = weights.max() else return 0.0
  if largest == 0.0 { return 0.0 }

  // The measure ignores scale, and the squares of shares can't overflow.
  shares = weights.map(weight => weight / largest)
  total = math.exact_sum(shares)
  measure = total * total / math.exact_dot(shares, shares)

  // With nearly equal weights, rounding could put it just above the number of records that count.
  min(measure, F64(weights.count(weight => weight > 0.0)))
}
