// Iterative proportional fitting: rescales each margin in turn, round after round.
//
// The factors are applied to an uncapped weight, and a record's real weight is that one held to its
// range. So a record that reaches a cap in an early round leaves no trace of it if later rounds
// bring it back. That makes the answer the same for any order of the groupings, which it wouldn't
// be if the weights themselves were trimmed.

import math
import ./by_group { ByGroup, is_by_group, largest_gap }
import ./margin { Group, Margin, have_members_below }
import ./problem { Problem }
import ./scaling { Item, Range, are_finite, are_in_range, capped }

// The rounds have stalled when one leaves more than this share of the largest gap.
const stalled_share = 0.99

// Where the rounds so far have taken the weights, on their way to an aim for each group.
pub type Rounds {
  pub readonly count: Int,
  pub readonly uncapped: List<F64>,
  pub readonly weights: List<F64>,
  // What each group weighs.
  pub readonly totals: ByGroup,
  // The furthest that any group is from its aim, as a share of that aim.
  pub readonly gap: F64,
  // The logarithm of each group's factor in the last round.
  pub readonly pulls: ByGroup,
  pub readonly has_stalled: Bool,
}

pub spec fn Rounds.is_for(self, problem: Problem) -> Bool {
  @count >= 0
    and @uncapped.size == problem.ranges.size
    and are_finite(@uncapped)
    and are_in_range(@weights, problem.ranges)
    and is_by_group(@totals, problem.margins)
    and is_by_group(@pulls, problem.margins)
}

pub fn Rounds.new(problem: Problem, aims: ByGroup) -> Rounds {
  proved require problem.is_well_formed(), is_by_group(aims, problem.margins)

  claim result.is_for(problem), result.count == 0

  weights = capped(problem.starts, problem.ranges)
  totals = by_group.totals(problem.margins, weights)
  Rounds {
    count: 0,
    uncapped: problem.starts,
    gap: largest_gap(totals, aims),
    weights,
    totals,
    pulls: by_group.zeros(problem.margins),
    has_stalled: false,
  }
}

// Runs the next round, which is number `round` from 1, and brings each group in turn to within the
// share `slack` of its aim.
pub fn Rounds.run(edit self, round: Int, problem: Problem, aims: ByGroup, slack: F64) {
  proved require problem.is_well_formed(), is_by_group(aims, problem.margins)
  proved require @is_for(problem), round >= 1

  claim @is_for(problem), @count == round

  @pulls = rescale_all(problem.margins, aims, slack, problem.ranges, edit @uncapped)
  @count = round
  @weights = capped(@uncapped, problem.ranges)
  @totals = by_group.totals(problem.margins, @weights)
  gap_before = replace(edit @gap, largest_gap(@totals, aims))
  @has_stalled = @gap > stalled_share * gap_before
}

// Rescales each group in turn, and returns their pulls.
fn rescale_all(
  margins: [Margin],
  aims: ByGroup,
  slack: F64,
  ranges: [Range],
  edit uncapped: [F64],
) -> ByGroup {
  proved require are_finite(uncapped), uncapped.size == ranges.size
  proved require have_members_below(margins, ranges.size), is_by_group(aims, margins)

  claim are_finite(uncapped), is_by_group(result, margins)

  var pulls = by_group.zeros(margins)
  for m, margin in margins {
    for g, group in margin.groups {
      pulls[m][g] = rescale(group, aims[m][g], slack, ranges, edit uncapped).ln()
    }
  }

  pulls
}

// Brings a group to within the share `slack` of its aim, and returns the factor that did so.
fn rescale(group: Group, aim: F64, slack: F64, ranges: [Range], edit uncapped: [F64]) -> F64 {
  proved require are_finite(uncapped),
    uncapped.size == ranges.size,
    group.has_members_below(ranges.size)

  claim are_finite(uncapped)

  items = group.members.map(record => Item { uncapped: uncapped[record], range: ranges[record] })
  wanted = if slack == 0.0 {
    aim
  } else {
    math.exact_sum(items.map(item => item.at(1.0))).clamp(aim * (1.0 - slack), aim * (1.0 + slack))
  }

  factor = scaling.factor_for(items, wanted)
  for record in group.members {
    // Targets that can't be met push an uncapped weight further in every round. At zero or at
    // infinity, no factor could bring it back.
    uncapped[record] = (uncapped[record] * factor).clamp(F64.smallest_normal(), F64.max_value())
  }

  factor
}
