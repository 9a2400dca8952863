// Iterative proportional fitting: rescales each margin in turn, round after round.
//
// The factors are applied to an uncapped weight, and a record's real weight is that one held to its
// range. So a record that reaches a cap in an early round leaves no trace of it if later rounds
// bring it back. That makes the answer the same for any order of the groupings, which it wouldn't
// be if the weights themselves were trimmed. If no weights have the exact totals, there's no one
// answer, and the fit takes the first that it finds within the tolerance.
//
// If the rounds are slow, a search by Newton's method runs beside them. It has its own copy of the
// weights, so it can end the fit with a match, but can't spoil one that the rounds would find.

import math
import ./by_group { largest_gap }
import ./input { Options }
import ./margin { ByGroup, Group, Margin, are_within, is_by_group }
import ./newton { Search }
import ./problem { Problem }
import ./scaling { Item, Range, are_finite, are_in_range, capped }
import ./settling
import ./tangles

// `pulls` has the logarithm of each group's factor in the last round.
pub data Solution { weights: List<F64>, rounds: Int, pulls: ByGroup }

// The fit has stalled when a round leaves more than this share of the largest gap.
const stalled_share = 0.99

// Most fits end within this many rounds, and have no need of the search.
const rounds_before_search = 30

pub fn fit(problem: Problem, options: Options) -> Solution {
  proved require problem.is_well_formed()

  claim are_in_range(result.weights, problem.ranges), is_by_group(result.pulls, problem.margins)
  claim 0 <= result.rounds <= max(options.max_rounds, 0)

  Problem { margins, ranges, .. } = problem

  // Making up for one target takes others off theirs, so it's only done if there can be no match.
  may_match = margins.all(each => each.is_in_reach(ranges, options.tolerance))
  aims = margins.map(each => if may_match { each.totals() } else { each.nearest_totals(ranges) })

  var uncapped = copy problem.starts, weights = capped(uncapped, ranges)
  var gap = largest_gap(by_group.totals(margins, weights), aims), rounds = 0
  var pulls = by_group.zeros(margins), slack = 0.0
  var search: Search? = none, earlier = copy uncapped

  while rounds < options.max_rounds and gap > options.tolerance {
    invariant if search is some(started) { started.is_for(problem) }

    pulls = run_round(margins, aims, slack, ranges, edit uncapped)
    rounds += 1
    weights = capped(uncapped, ranges)
    gap_before = replace(edit gap, largest_gap(by_group.totals(margins, weights), aims))
    if gap <= options.tolerance { break }

    if rounds == rounds_before_search {
      tolerance = if may_match { options.tolerance } else { settling.precision(options) }
      search = Search(problem, aims, tolerance, uncapped)
    }

    if edit search is some(started) and started.advance(rounds) is some(found) {
      return Solution { weights: found, rounds, pulls }
    }

    // Until the search is over, it may yet meet the aims, however still the weights are.
    if not may_match and rounds % settling.span == 0 {
      if search?.is_over == true
          and settling.has_settled(problem, options, earlier, uncapped, rounds) {
        break
      }

      earlier = uncapped
    }

    // More rounds toward aims that can't be met would only drive more weights to their caps. But a
    // stall isn't proof, as weights can stand still while an uncapped one returns to its range.
    has_stalled = gap > stalled_share * gap_before
    if not has_stalled or not tangles.rules_out(margins, ranges, aims, pulls, slack) { continue }
    if not may_match or tangles.rules_out(margins, ranges, aims, pulls, options.tolerance) { break }

    // There may still be weights within the tolerance. A margin that's met exactly leaves the whole
    // gap to the others, so from here on each is let off more.
    slack = (slack + options.tolerance) / 2.0
  }

  Solution { weights, rounds, pulls }
}

// Rescales each group in turn, and returns their pulls.
fn run_round(
  margins: [Margin],
  aims: ByGroup,
  slack: F64,
  ranges: [Range],
  edit uncapped: [F64],
) -> ByGroup {
  proved require are_finite(uncapped), uncapped.size == ranges.size
  proved require are_within(margins, ranges.size), is_by_group(aims, margins)

  claim are_finite(uncapped), is_by_group(result, margins)

  var pulls = by_group.zeros(margins)
  for m, margin in margins {
    for g, group in margin.groups {
      pulls[m][g] = rescale(group, aims[m][g], slack, ranges, edit uncapped).ln()
    }
  }

  pulls
}

// Brings a group to within the share `slack` of its aim, and returns the factor that did so.
fn rescale(group: Group, aim: F64, slack: F64, ranges: [Range], edit uncapped: [F64]) -> F64 {
  proved require are_finite(uncapped), uncapped.size == ranges.size, group.is_within(ranges.size)

  claim are_finite(uncapped)

  items = group.members.map(record => Item { uncapped: uncapped[record], range: ranges[record] })
  wanted = if slack == 0.0 {
    aim
  } else {
    math.exact_sum(items.map(item => item.at(1.0))).clamp(aim * (1.0 - slack), aim * (1.0 + slack))
  }

  factor = scaling.factor_for(items, wanted)
  for record in group.members {
    // Targets that can't be met push an uncapped weight further in every round. At zero or at
    // infinity, no factor could bring it back.
    uncapped[record] = (uncapped[record] * factor).clamp(F64.smallest_normal(), F64.max_value())
  }

  factor
}
