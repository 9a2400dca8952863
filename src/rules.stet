// The terms in which `rake` claims that its report is true. They only read what the caller passed
// in and got back, and share no code with the fit.

import math
import ./input { Grouping, Record }
import ./margin { Target }

// The positions of a category's records, apart from those that start at zero. `column` is the
// grouping's position.
pub spec fn records_in(records: [Record], column: Int, category: Text) -> [Int] {
  claim every index in result { 0 <= index < records.size }

  range_list(0, records.size).filter(index => is_in(records, index, column, category))
}

pub spec fn is_in(records: [Record], index: Int, column: Int, category: Text) -> Bool {
  records.get(index) is some(record)
    and record.weight != 0.0
    and record.categories.get(column) == category
}

pub spec fn records_toward(records: [Record], column: Int, target: Target) -> [Int] {
  target.categories.flat_map(category => records_in(records, column, category))
}

// Says whether the target has some of the grouping's categories, each once and in their order, and
// the sum of the caller's totals for them.
pub spec fn is_target_of(target: Target, grouping: Grouping) -> Bool {
  rows = grouping.totals.filter(row => target.categories.has(row.0))
  target.grouping == grouping.name
    and rows.size > 0
    and target.categories == rows.map(row => row.0)
    and identical(target.total, math.exact_sum(rows.map(row => row.1)))
}
