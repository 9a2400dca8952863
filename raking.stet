// Adjusts record weights by iterative proportional fitting, until several sets of category totals
// match.

pub module

must only panic explicitly
must terminate

import ./src/diagnosis
import ./src/fitting
import ./src/input
import ./src/merging
import ./src/obstacles
import ./src/outcome
import ./src/problem { Problem }
import ./src/promises
import ./src/target

pub type Record = input.Record
pub type Grouping = input.Grouping
pub type Fallback = input.Fallback
pub type Options = input.Options
pub type Caps = input.Caps

pub type Refusal = input.Refusal
pub type GrandTotal = input.GrandTotal

pub type Outcome = outcome.Outcome
pub type Fit = outcome.Fit
pub type Gap = outcome.Gap
pub type Target = target.Target
pub type Merge = merging.Merge
pub type Obstacle = obstacles.Obstacle

// Finds new weights for the records, so that each category of each grouping adds up to its total.
// It fails, before any fitting, if the input is malformed or the groupings' grand totals disagree.
// With `average_one`, it also fails if there are no groupings, or their grand total is zero.
pub fn rake(records: [Record], groupings: [Grouping], options: Options = Options {}) -> Outcome
    fails Refusal {
  // Each record has the weight at its own position, which is zero if it started at zero, and
  // otherwise finite, not negative, and within the caps.
  claim if succeeds { result.best_effort().weights.size == records.size }
  claim if succeeds {
    every index in 0..records.size {
      promises.is_allowed(result.best_effort().weights[index], records[index].weight, options.caps)
    }
  }

  // Malformed input is refused, as are grand totals that disagree, and `average_one` with no shares
  // to go by. All other input gets an outcome.
  claim succeeds == promises.is_valid(records, groupings, options)

  // Each category has a gap, with its known total and the weights of its records, and so do each
  // grouping's unanswered, if there are any. If there aren't, the targets are the known totals,
  // or with `average_one` their shares of the number of records that count, if any do.
  claim if succeeds {
    promises.has_true_gaps(
      result.best_effort(),
      records,
      groupings,
      if options.average_one {
        promises.records_that_count(result.best_effort(), records, groupings)
      } else {
        0
      },
    )
  }

  // The merges that are reported are just those that the fallbacks call for, and categories share a
  // target exactly when those merges join them.
  claim if succeeds {
    promises.has_true_merges(result.best_effort(), records, groupings)
  }

  // It's called a match exactly when no gap is over the tolerance.
  claim if succeeds {
    (result is :matched(_))
      == every gap in result.best_effort().gaps { promises.is_met(gap, options.tolerance) }
  }

  // A positive target or known total with no records is never passed over, however wide the
  // tolerance is, and however many are unanswered.
  claim if succeeds {
    every gap in result.best_effort().gaps {
      if gap.records == 0 and (gap.target.total > 0.0 or gap.target.known_total > 0.0) {
        result is :unreachable(_, reasons) and promises.names_as_empty(reasons, gap.target)
      }
    }
  }

  claim if succeeds and result is :unreachable(_, reasons) { reasons.size > 0 }

  // The caller's limit on rounds is kept to.
  claim if succeeds { 0 <= result.best_effort().rounds <= options.max_rounds }

  problem = Problem(records, groupings, options)
  solution = fitting.fit(problem, options)
  fit = outcome.report(
    problem.margins,
    solution.weights,
    solution.rounds,
    proof_only(records),
    proof_only(groupings),
    proof_only(options.average_one),
  )
  if fit.gaps.all(gap => gap.is_within(options.tolerance)) { return :matched(fit) }

  found = diagnosis.find_obstacles(problem, solution.pulls)
  if found.is_empty() { :unconverged(fit) } else { :unreachable(fit, found) }
}
