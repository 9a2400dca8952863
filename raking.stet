// Adjusts record weights by iterative proportional fitting, until several sets of category totals
// match.

pub module

must terminate

import ./src/fitting
import ./src/input
import ./src/margin
import ./src/merging
import ./src/obstacles
import ./src/outcome
import ./src/problem { Problem }
import ./src/rules

pub type Record = input.Record
pub type Grouping = input.Grouping
pub type Fallback = input.Fallback
pub type Options = input.Options
pub type Caps = input.Caps

pub type Refusal = input.Refusal
pub type GrandTotal = input.GrandTotal

pub type Outcome = outcome.Outcome
pub type Fit = outcome.Fit
pub type Gap = outcome.Gap
pub type Target = margin.Target
pub type Merge = merging.Merge
pub type Obstacle = obstacles.Obstacle

// Finds new weights for the records, so that each category of each grouping adds up to its total.
// It fails, before any fitting, if the input is malformed or the groupings' grand totals disagree.
pub fn rake(records: [Record], groupings: [Grouping], options: Options = Options {}) -> Outcome
    fails Refusal {
  // Each record has the weight at its own position, which is zero if it started at zero, and
  // otherwise finite, not negative, and within the caps.
  claim if succeeds { result.best_effort().weights.size == records.size }
  claim if succeeds {
    every index in 0..records.size {
      input.is_allowed(result.best_effort().weights[index], records[index].weight, options.caps)
    }
  }

  // Nothing is fitted to grand totals that disagree.
  claim if succeeds { input.totals_agree(groupings) }

  // Each category has a gap, which is between its total and the weights of its records, and there
  // are no other gaps.
  claim if succeeds {
    every column, grouping in groupings {
      rules.are_true_gaps(
        rules.gaps_of(result.best_effort(), grouping),
        result.best_effort().weights,
        records,
        grouping,
        column,
      )
    }
  }

  claim if succeeds {
    every gap in result.best_effort().gaps {
      any grouping in groupings { grouping.name == gap.target.grouping }
    }
  }

  // The merges that are reported are just those that the fallbacks call for, and categories share a
  // target exactly when those merges join them.
  claim if succeeds {
    every column, grouping in groupings {
      rules.are_right_merges(
        rules.merges_of(result.best_effort(), grouping),
        grouping,
        rules.record_counts(records, grouping, column),
      )
        and every gap in rules.gaps_of(result.best_effort(), grouping) {
          rules.follows_merges(
            gap.target,
            rules.merges_of(result.best_effort(), grouping),
            grouping,
          )
        }
    }
  }

  claim if succeeds {
    every merge in result.best_effort().merges {
      any grouping in groupings { grouping.name == merge.grouping }
    }
  }

  // It's called a match exactly when no gap is over the tolerance.
  claim if succeeds {
    (result is :matched(_))
      == every gap in result.best_effort().gaps { rules.is_met(gap, options.tolerance) }
  }

  claim if succeeds and result is :unreachable(_, reasons) { reasons.size > 0 }

  problem = Problem(records, groupings, options)
  solution = fitting.fit(problem, options)
  gaps_by_margin = problem.margins.map(each => outcome.gaps_in(each, solution.weights))
  fit = Fit {
    weights: solution.weights,
    gaps: gaps_by_margin.flat_map(gaps => gaps),
    merges: problem.margins.flat_map(each => each.merges),
    effective_sample_size: outcome.effective_sample_size(solution.weights),
    rounds: solution.rounds,
  }

  proof outcome.reports_gaps(fit, gaps_by_margin, problem.margins, records, groupings)
  proof outcome.reports_merges(fit, problem.margins, records, groupings)

  if fit.gaps.all(gap => gap.is_within(options.tolerance)) { return :matched(fit) }

  found = obstacles.find(problem, solution.pulls)
  if found.is_empty() { :unconverged(fit) } else { :unreachable(fit, found) }
}
