// Runs a fit, and decides when it stops.
//
// There are two kinds of fit. Both make an Attempt at some aims, and stop once it meets them or
// runs out of rounds. Each has its own reasons to give up before that.

import ./aiming
import ./by_group { ByGroup, is_by_group }
import ./input { Options }
import ./newton { Search }
import ./problem { Problem }
import ./rounds { Rounds }
import ./scaling { are_in_range }
import ./settling
import ./tangles

// `pulls` has the logarithm of each group's factor in the last round.
pub data Solution { weights: List<F64>, rounds: Int, pulls: ByGroup }

spec fn Solution.is_for(self, problem: Problem, options: Options) -> Bool {
  are_in_range(@weights, problem.ranges)
    and is_by_group(@pulls, problem.margins)
    and 0 <= @rounds <= max(options.max_rounds, 0)
}

pub fn fit(problem: Problem, options: Options) -> Solution {
  proved require problem.is_well_formed()

  claim are_in_range(result.weights, problem.ranges), is_by_group(result.pulls, problem.margins)
  claim 0 <= result.rounds <= max(options.max_rounds, 0)

  // Making up for one target takes others off theirs, so it's only done if there can be no match.
  if problem.margins.all(each => aiming.is_in_reach(each, problem.ranges, options.tolerance)) {
    fit_to_targets(problem, options)
  } else {
    fit_to_nearest(problem, options)
  }
}

// Looks for a match, when each target is in reach by itself. It only gives up if the rounds show
// that no weights are within the tolerance.
//
// If no weights have the exact targets, some may still be within the tolerance, and the fit takes
// the first that it finds. The rounds give way to them by `slack`, and the search by its `leeway`.
// Neither would do alone:
// - Slack only grows once the rounds are stuck, and they can creep or cycle for good without
//   showing that. The search gives way from its first step, so it doesn't wait for them.
// - The search starts late, and leaves the last 1% of the tolerance unused. Slack works from the
//   first stall, and comes ever nearer to the whole tolerance. If there's no match, it also helps
//   the rounds to show that sooner.
fn fit_to_targets(problem: Problem, options: Options) -> Solution {
  proved require problem.is_well_formed()

  claim result.is_for(problem, options)

  aims = problem.margins.map(each => each.target_totals())
  var attempt = Attempt(problem, options, aims, search_tolerance: options.tolerance), slack = 0.0
  for round in 1..=options.max_rounds {
    if attempt.advance(round, slack) { break }
    if not attempt.is_stuck(slack) { continue }
    if attempt.is_stuck(options.tolerance) { break }

    // A margin that's met exactly leaves the whole gap to the others, so each is let off more.
    slack = (slack + options.tolerance) / 2.0
  }

  attempt.solution()
}

// Comes as near as it can, when a target is out of reach by itself. It gives up once the weights
// have settled, or the rounds show that no weights have even the nearest totals. There's no match
// to save, so the rounds get no slack.
fn fit_to_nearest(problem: Problem, options: Options) -> Solution {
  proved require problem.is_well_formed()

  claim result.is_for(problem, options)

  // An aim can be nearly the tolerance away from its target, so a grouping that's only that near to
  // its aims may still miss.
  search_tolerance = options.tolerance / 100.0

  aims = problem.margins.map(each => aiming.nearest_totals(each, problem.ranges))
  var attempt = Attempt(problem, options, aims, search_tolerance), earlier = copy attempt.rounds
  for round in 1..=options.max_rounds {
    if attempt.advance(round, slack: 0.0) { break }
    if round % settling.span == 0 {
      // Until the search is over, it may yet meet the aims, however still the weights are.
      is_search_over = attempt.search?.is_over == true
      if is_search_over and settling.has_settled(problem, options, earlier, attempt.rounds) {
        break
      }

      earlier = attempt.rounds
    }

    if attempt.is_stuck(0.0) { break }
  }

  attempt.solution()
}

// Most fits end within this many rounds, and have no need of the search.
const rounds_before_search = 30

// Rounds toward some aims, and if they're slow, a search by Newton's method beside them. The search
// has its own copy of the weights, so it can't spoil an answer that the rounds would find.
type Attempt {
  problem: read Problem,
  options: Options,
  aims: read ByGroup,
  search_tolerance: F64,
  rounds: Rounds,
  search: Search? = none,
  // The search's weights, if it was first to meet the aims.
  found: List<F64>? = none,
}

spec fn Attempt.is_for(self, problem: Problem, options: Options) -> Bool {
  identical(@problem, problem)
    and identical(@options, options)
    and problem.is_well_formed()
    and is_by_group(@aims, problem.margins)
    and @rounds.is_for(problem)
    and @rounds.count <= max(options.max_rounds, 0)
    and (if @search is some(started) { started.is_for(problem) })
    and (if @found is some(weights) { are_in_range(weights, problem.ranges) })
}

fn Attempt.new(
  problem: Problem,
  options: Options,
  aims: ByGroup,
  search_tolerance: F64,
) -> Attempt {
  proved require problem.is_well_formed(), is_by_group(aims, problem.margins)

  claim result.is_for(problem, options)

  Attempt { problem, options, aims, search_tolerance, rounds: Rounds(problem, aims) }
}

// Runs the next round unless there's no gap to close, and then lets the search take a step. Returns
// whether the attempt is done, as the rounds or the search have met the aims.
fn Attempt.advance(edit self, round: Int, slack: F64) -> Bool {
  proved require @is_for(@problem, @options), 1 <= round <= @options.max_rounds

  claim @is_for(old @problem, old @options)

  if not @rounds.gap > @options.tolerance { return true }
  @rounds.run(round, @problem, @aims, slack)
  if @rounds.gap <= @options.tolerance { return true }

  if round == rounds_before_search {
    @search = Search(@problem, @aims, @search_tolerance, @rounds.uncapped)
  }

  if edit @search is some(started) { @found = started.advance(round) }
  @found is not none
}

// Says whether the rounds have stalled, and the last one shows that no weights come within the
// share `allowance` of the aims. More rounds toward that would only drive more weights to their
// caps. A stall alone isn't proof, as weights can stand still while an uncapped one returns to its
// range.
fn Attempt.is_stuck(self, allowance: F64) -> Bool {
  proved require @is_for(@problem, @options)

  @rounds.has_stalled
    and tangles.rules_out(@problem.margins, @problem.ranges, @aims, @rounds.pulls, allowance)
}

fn Attempt.solution(self) -> Solution {
  proved require @is_for(@problem, @options)

  claim result.is_for(@problem, @options)

  Solution { weights: @found else @rounds.weights, rounds: @rounds.count, pulls: @rounds.pulls }
}
