// The terms in which `rake` claims that its report is true. They only read what the caller passed
// in and got back, and share no code with the fit.

import math
import ./input { Grouping, Record }
import ./margin { Target }
import ./outcome { Fit, Gap }

// The positions of a category's records, apart from those that start at zero. `column` is the
// grouping's position.
pub spec fn records_in(records: [Record], column: Int, category: Text) -> [Int] {
  claim every index in result { 0 <= index < records.size }

  range_list(0, records.size).filter(index => is_in(records, index, column, category))
}

pub spec fn is_in(records: [Record], index: Int, column: Int, category: Text) -> Bool {
  records.get(index) is some(record)
    and record.weight != 0.0
    and record.categories.get(column) == category
}

pub spec fn records_toward(records: [Record], column: Int, target: Target) -> [Int] {
  target.categories.flat_map(category => records_in(records, column, category))
}

// Says whether the target has some of the grouping's categories, each once and in their order, and
// the sum of the caller's totals for them.
pub spec fn is_target_of(target: Target, grouping: Grouping) -> Bool {
  rows = grouping.totals.filter(row => target.categories.has(row.0))
  target.grouping == grouping.name
    and rows.size > 0
    and target.categories == rows.map(row => row.0)
    and identical(target.total, math.exact_sum(rows.map(row => row.1)))
}

pub spec fn gaps_of(fit: Fit, grouping: Grouping) -> [Gap] {
  fit.gaps.filter(gap => gap.target.grouping == grouping.name)
}

// Says whether each of the grouping's categories is in just one of the gaps, and each gap sets the
// caller's totals against the weights of just those categories' records.
pub spec fn are_true_gaps(
  gaps: [Gap],
  weights: [F64],
  records: [Record],
  grouping: Grouping,
  column: Int,
) -> Bool {
  (every row in grouping.totals { gaps.count(gap => gap.target.categories.has(row.0)) == 1 })
    and every gap in gaps {
      is_target_of(gap.target, grouping)
        and is_tally_of(gap, records_toward(records, column, gap.target), weights)
    }
}

pub spec fn is_tally_of(gap: Gap, members: [Int], weights: [F64]) -> Bool {
  gap.records == members.size
    and (every index in members { 0 <= index < weights.size })
    and identical(gap.achieved, math.exact_sum(members.map(index => weights[index])))
}

pub spec fn is_met(gap: Gap, tolerance: F64) -> Bool {
  total = gap.target.total
  gap.achieved == total or (gap.achieved - total).abs() / total <= tolerance
}
