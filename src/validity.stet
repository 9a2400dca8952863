// The terms in which `rake` claims that it refuses malformed input, and nothing else. They share no
// code with the checks in input.stet.

import math
import ./input { Caps, Grouping, Options, Record }

pub spec fn is_valid(records: [Record], groupings: [Grouping], options: Options) -> Bool {
  are_valid_options(options)
    and are_valid_groupings(groupings)
    and (not options.average_one or have_shares(groupings))
    and are_valid_records(records, groupings.size)
    and leaves_room(options.caps, records)
    and every column, grouping in groupings {
      knows_records(grouping, records, column) and knows_fallbacks(grouping)
    }
}

pub spec fn are_valid_options(options: Options) -> Bool {
  caps = options.caps
  0.0 <= options.tolerance < 1.0
    and options.max_rounds >= 1
    and caps.min_weight.is_finite()
    and caps.min_factor.is_finite()
    and 0.0 <= caps.min_weight <= caps.max_weight
    and 0.0 <= caps.min_factor <= caps.max_factor
}

pub spec fn are_valid_groupings(groupings: [Grouping]) -> Bool {
  input.have_distinct_names(groupings)
    and input.totals_agree(groupings)
    and every grouping in groupings { grouping.min_records >= 1 and has_valid_totals(grouping) }
}

pub spec fn has_valid_totals(grouping: Grouping) -> Bool {
  input.has_distinct_categories(grouping)
    and every row in grouping.totals { row.1.is_finite() and row.1 >= 0.0 }
    and every code in grouping.unanswered_codes { not has_total(grouping, code) }
}

pub spec fn have_shares(groupings: [Grouping]) -> Bool {
  groupings.size > 0 and every grouping in groupings { input.sum_of_totals(grouping) != 0.0 }
}

pub spec fn are_valid_records(records: [Record], grouping_count: Int) -> Bool {
  every record in records {
    record.weight.is_finite() and record.weight >= 0.0 and record.categories.size == grouping_count
  }
}

// Says whether each record's floor is an allowed weight for it, and the floors have a finite sum.
pub spec fn leaves_room(caps: Caps, records: [Record]) -> Bool {
  opaque

  (every record in records { input.is_allowed(floor(caps, record), record.weight, caps) })
    and records.size <= Size.max_items()
    and math.exact_sum(records.map(record => floor(caps, record))).is_finite()
}

pub spec fn floor(caps: Caps, record: Record) -> F64 {
  if record.weight == 0.0 { 0.0 } else { max(caps.min_weight, caps.min_factor * record.weight) }
}

pub spec fn knows_records(grouping: Grouping, records: [Record], column: Int) -> Bool {
  opaque

  every record in records {
    record.weight == 0.0
      or (record.categories.get(column) is some(name)
        and (has_total(grouping, name) or grouping.unanswered_codes.has(name)))
  }
}

pub spec fn knows_fallbacks(grouping: Grouping) -> Bool {
  opaque

  every each in grouping.fallbacks {
    has_total(grouping, each.from) and has_total(grouping, each.into)
  }
}

pub spec fn has_total(grouping: Grouping, category: Text) -> Bool {
  any row in grouping.totals { row.0 == category }
}
