// Adjusts record weights by iterative proportional fitting, until several sets of category totals
// match.

pub module

import ./src/fitting
import ./src/input
import ./src/margin { Margin }
import ./src/outcome

pub type Record = input.Record
pub type Grouping = input.Grouping
pub type Options = input.Options

pub type Refusal = input.Refusal
pub type GrandTotal = input.GrandTotal

pub type Outcome = outcome.Outcome
pub type Fit = outcome.Fit
pub type Gap = outcome.Gap
pub type Target = margin.Target

// Finds new weights for the records, so that each category of each grouping adds up to its total.
// It fails, before any fitting, if the input is malformed or the groupings' grand totals disagree.
pub fn rake(records: [Record], groupings: [Grouping], options: Options = Options {}) -> Outcome
    fails Refusal {
  input.check_options(options)
  input.check_groupings(groupings)
  input.check_records(records, groupings.size)

  var margins = List<Margin>()
  for column, grouping in groupings { margins.push(Margin(records, grouping, column)) }

  solution = fitting.fit(records.map(record => record.weight), margins, options)
  fit = Fit {
    weights: solution.weights,
    gaps: outcome.gaps(margins, solution.weights),
    effective_sample_size: outcome.effective_sample_size(solution.weights),
    rounds: solution.rounds,
  }

  if fit.gaps.all(gap => gap.is_within(options.tolerance)) {
    :matched(fit)
  } else {
    :unconverged(fit)
  }
}
