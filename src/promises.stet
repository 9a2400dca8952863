// All the terms in which `rake` makes its claims, in the order of those claims. They only read what
// the caller passed in and got back. They take types from the other modules, but share no code with
// the checks or the fit, so that one slip can't change both.

import math
import ./input { Caps, Grouping, Options, Record }
import ./merging { Merge }
import ./obstacles { Obstacle }
import ./outcome { Fit, Gap }
import ./target { Target }

// The weights

// Says whether a record that starts at `start` may end at `weight`.
pub spec fn is_allowed(weight: F64, start: F64, caps: Caps) -> Bool {
  if start == 0.0 { return weight == 0.0 }
  weight.is_finite()
    and weight >= 0.0
    and caps.min_weight <= weight <= caps.max_weight
    and caps.min_factor * start <= weight <= caps.max_factor * start
}

// The input that gets an outcome

pub spec fn is_valid(records: [Record], groupings: [Grouping], options: Options) -> Bool {
  are_valid_options(options)
    and are_valid_groupings(groupings)
    and (not options.average_one or have_shares(groupings))
    and are_valid_records(records, groupings.size)
    and leaves_room(options.caps, records)
    and every column, grouping in groupings {
      knows_records(grouping, records, column) and knows_fallbacks(grouping)
    }
}

pub spec fn are_valid_options(options: Options) -> Bool {
  caps = options.caps
  0.0 <= options.tolerance < 1.0
    and options.max_rounds >= 1
    and caps.min_weight.is_finite()
    and caps.min_factor.is_finite()
    and 0.0 <= caps.min_weight <= caps.max_weight
    and 0.0 <= caps.min_factor <= caps.max_factor
}

pub spec fn are_valid_groupings(groupings: [Grouping]) -> Bool {
  have_distinct_names(groupings)
    and totals_agree(groupings)
    and every grouping in groupings { grouping.min_records >= 1 and has_valid_totals(grouping) }
}

// Says whether the grand totals are finite, and none is over another by more than rounding.
pub spec fn totals_agree(groupings: [Grouping]) -> Bool {
  every a in groupings {
    sum_of_totals(a).is_finite()
      and every b in groupings { not sum_of_totals(a) * (1.0 - 1e-12) > sum_of_totals(b) }
  }
}

pub spec fn sum_of_totals(grouping: Grouping) -> F64 {
  math.exact_sum(grouping.totals.map(each => each.1))
}

pub spec fn have_distinct_names(groupings: [Grouping]) -> Bool {
  every j in 0..groupings.size {
    every i in 0..j { groupings[i].name != groupings[j].name }
  }
}

pub spec fn has_distinct_categories(grouping: Grouping) -> Bool {
  every j in 0..grouping.totals.size {
    every i in 0..j { grouping.totals[i].0 != grouping.totals[j].0 }
  }
}

pub spec fn has_valid_totals(grouping: Grouping) -> Bool {
  has_distinct_categories(grouping)
    and every row in grouping.totals { row.1.is_finite() and row.1 >= 0.0 }
    and every code in grouping.unanswered_codes { not has_total(grouping, code) }
}

pub spec fn have_shares(groupings: [Grouping]) -> Bool {
  groupings.size > 0 and every grouping in groupings { sum_of_totals(grouping) != 0.0 }
}

pub spec fn are_valid_records(records: [Record], grouping_count: Int) -> Bool {
  every record in records {
    record.weight.is_finite() and record.weight >= 0.0 and record.categories.size == grouping_count
  }
}

// Says whether each record's floor is an allowed weight for it, and the floors have a finite sum.
pub spec fn leaves_room(caps: Caps, records: [Record]) -> Bool {
  opaque

  (every record in records { is_allowed(floor(caps, record), record.weight, caps) })
    and records.size <= Size.max_items()
    and math.exact_sum(records.map(record => floor(caps, record))).is_finite()
}

pub spec fn floor(caps: Caps, record: Record) -> F64 {
  if record.weight == 0.0 { 0.0 } else { max(caps.min_weight, caps.min_factor * record.weight) }
}

pub spec fn knows_records(grouping: Grouping, records: [Record], column: Int) -> Bool {
  opaque

  every record in records {
    record.weight == 0.0
      or (record.categories.get(column) is some(name)
        and (has_total(grouping, name) or grouping.unanswered_codes.has(name)))
  }
}

pub spec fn knows_fallbacks(grouping: Grouping) -> Bool {
  opaque

  every each in grouping.fallbacks {
    has_total(grouping, each.from) and has_total(grouping, each.into)
  }
}

pub spec fn has_total(grouping: Grouping, category: Text) -> Bool {
  any row in grouping.totals { row.0 == category }
}

// The gaps and their targets

// The positions of a category's records, apart from those that start at zero. `column` is the
// grouping's position.
pub spec fn records_in(records: [Record], column: Int, category: Text) -> [Int] {
  claim every index in result { 0 <= index < records.size }

  range_list(0, records.size).filter(index => is_in(records, index, column, category))
}

pub spec fn is_in(records: [Record], index: Int, column: Int, category: Text) -> Bool {
  records.get(index) is some(record)
    and record.weight != 0.0
    and record.categories.get(column) == category
}

pub spec fn records_toward(records: [Record], column: Int, target: Target) -> [Int] {
  claim every index in result { 0 <= index < records.size }

  target.categories.flat_map(category => records_in(records, column, category))
}

// The positions of the grouping's unanswered, apart from those that start at zero.
pub spec fn unanswered_in(records: [Record], grouping: Grouping, column: Int) -> [Int] {
  claim every index in result { 0 <= index < records.size }

  range_list(0, records.size).filter(index => is_unanswered(records, index, grouping, column))
}

pub spec fn is_unanswered(records: [Record], index: Int, grouping: Grouping, column: Int) -> Bool {
  records.get(index) is some(record)
    and record.weight != 0.0
    and record.categories.get(column) is some(name)
    and grouping.unanswered_codes.has(name)
}

// Says whether the target has some of the grouping's categories, each once and in their order, and
// the sum of the caller's totals for them.
pub spec fn is_target_of(target: Target, grouping: Grouping) -> Bool {
  rows = grouping.totals.filter(row => target.categories.has(row.0))
  target.grouping == grouping.name
    and rows.size > 0
    and target.categories == rows.map(row => row.0)
    and identical(target.known_total, math.exact_sum(rows.map(row => row.1)))
    and not target.includes_unanswered
}

pub spec fn is_for_unanswered(target: Target, grouping: Grouping) -> Bool {
  target.grouping == grouping.name
    and target.includes_unanswered
    and target.categories.size == 0
    and target.known_total == 0.0
}

// Says whether the target is its known total, or that total's share of `counted` if that isn't 0.
// Beside unanswered records it may be scaled further, but never to or from zero.
pub spec fn follows_known_total(
  target: Target,
  grouping: Grouping,
  counted: Int,
  has_unanswered: Bool,
) -> Bool {
  if counted == 0 and not has_unanswered { return identical(target.total, target.known_total) }
  if target.known_total == 0.0 { return target.total == 0.0 }
  if has_unanswered { return not target.known_total > 0.0 or target.total > 0.0 }
  0 < counted <= Size.max_items()
    and target.total > 0.0
    and target.total == share_of_count(target.known_total, grouping, counted)
}

// This is the count times the known total, over the grand total, unless that rounds to zero.
pub spec fn share_of_count(known_total: F64, grouping: Grouping, counted: Size) -> F64 {
  opaque

  (count, grand_total) = (F64(counted), sum_of_totals(grouping))
  amount = if (count * known_total).is_finite() {
    count * known_total / grand_total
  } else {
    count * (known_total / grand_total)
  }

  if amount > 0.0 { amount } else { 5e-324 }
}

// How many records neither start at zero, nor are held down by a known total of zero.
pub spec fn records_that_count(fit: Fit, records: [Record], groupings: [Grouping]) -> Int {
  opaque

  range_list(0, records.size).count(index => {
    starts_above_zero(records, index)
      and not is_held_down_by_known_total(fit, records, groupings, index)
  })
}

pub spec fn is_among(index: Int, members: [Int]) -> Bool { members.has(index) }

pub spec fn starts_above_zero(records: [Record], index: Int) -> Bool {
  records.get(index) is some(record) and record.weight != 0.0
}

pub spec fn is_held_down_by_known_total(
  fit: Fit,
  records: [Record],
  groupings: [Grouping],
  index: Int,
) -> Bool {
  opaque

  any column, grouping in groupings {
    any gap in gaps_of(fit, grouping) {
      not gap.target.known_total > 0.0
        and is_among(index, records_toward(records, column, gap.target))
    }
  }
}

// Says whether each grouping's gaps are true, and there are no others. `counted` is the number that
// takes the grand total's place, or 0 if none does.
pub spec fn has_true_gaps(
  fit: Fit,
  records: [Record],
  groupings: [Grouping],
  counted: Int,
) -> Bool {
  opaque

  (every gap in fit.gaps { is_named(gap.target.grouping, groupings) })
    and every column, grouping in groupings {
      are_true_gaps(gaps_of(fit, grouping), fit.weights, records, grouping, column, counted)
    }
}

pub spec fn is_named(name: Text, groupings: [Grouping]) -> Bool {
  any grouping in groupings { grouping.name == name }
}

pub spec fn gaps_of(fit: Fit, grouping: Grouping) -> [Gap] {
  fit.gaps.filter(gap => gap.target.grouping == grouping.name)
}

// Says whether each of the grouping's categories is in just one of the gaps, and each gap sets the
// caller's totals against the weights of just those categories' records. If any are unanswered, one
// more gap comes last, which has just their weights.
pub spec fn are_true_gaps(
  gaps: [Gap],
  weights: [F64],
  records: [Record],
  grouping: Grouping,
  column: Int,
  counted: Int,
) -> Bool {
  opaque

  unanswered = unanswered_in(records, grouping, column)
  (every row in grouping.totals { gaps.count(gap => gap.target.categories.has(row.0)) == 1 })
    and (unanswered.size == 0 or gaps.size > 0)
    and every at, gap in gaps {
      if unanswered.size > 0 and at == gaps.size - 1 {
        is_for_unanswered(gap.target, grouping) and is_tally_of(gap, unanswered, weights)
      } else {
        is_target_of(gap.target, grouping)
          and follows_known_total(gap.target, grouping, counted, unanswered.size > 0)
          and is_tally_of(gap, records_toward(records, column, gap.target), weights)
      }
    }
}

pub spec fn is_tally_of(gap: Gap, members: [Int], weights: [F64]) -> Bool {
  gap.records == members.size
    and members.size <= Size.max_items()
    and (every index in members { 0 <= index < weights.size })
    and identical(
      gap.achieved,
      if members.size == 0 { 0.0 } else { math.exact_sum(members.map(index => weights[index])) },
    )
}

pub spec fn is_met(gap: Gap, tolerance: F64) -> Bool {
  total = gap.target.total
  gap.achieved == total or (gap.achieved - total).abs() / total <= tolerance
}

// The merges

// Says whether some chain of the merges leads from one category to the other.
pub spec fn are_joined(merges: [Merge], a: Text, b: Text) -> Bool {
  last = merges.last() else return a == b
  earlier = merges[..merges.size - 1]
  are_joined(earlier, a, b)
    or (are_joined(earlier, a, last.from) and are_joined(earlier, b, last.into))
    or (are_joined(earlier, a, last.into) and are_joined(earlier, b, last.from))
}

// How many records a category has, along with those that the merges join it to. `counts` has each
// category's own, in the order of the totals.
pub spec fn joined_records(
  grouping: Grouping,
  counts: [Int],
  merges: [Merge],
  category: Text,
) -> Int {
  range_list(0, grouping.totals.size)
    .sum(at => count_if_joined(grouping, counts, merges, category, at))
}

// The count of the category at position `at`, or 0 if the merges don't join it to `category`.
pub spec fn count_if_joined(
  grouping: Grouping,
  counts: [Int],
  merges: [Merge],
  category: Text,
  at: Int,
) -> Int {
  row = grouping.totals.get(at) else return 0
  if are_joined(merges, category, row.0) { counts.get(at) else 0 } else { 0 }
}

pub spec fn has_joined_total(grouping: Grouping, merges: [Merge], category: Text) -> Bool {
  any row in grouping.totals { are_joined(merges, category, row.0) and row.1 > 0.0 }
}

// Says whether, after these merges, `from` is thin and still apart from `into`.
pub spec fn needs_merge(
  grouping: Grouping,
  counts: [Int],
  merges: [Merge],
  from: Text,
  into: Text,
) -> Bool {
  records = joined_records(grouping, counts, merges, from)
  not are_joined(merges, from, into)
    and records < grouping.min_records
    and (records > 0 or has_joined_total(grouping, merges, from))
}

// Says whether each merge is on the fallback list, was needed when it was made, and has the right
// count of records.
pub spec fn are_called_for(merges: [Merge], grouping: Grouping, counts: [Int]) -> Bool {
  merge = merges.last() else return true
  earlier = merges[..merges.size - 1]
  are_called_for(earlier, grouping, counts)
    and grouping.fallbacks.any(each => each.from == merge.from and each.into == merge.into)
    and needs_merge(grouping, counts, earlier, merge.from, merge.into)
    and merge.records == joined_records(grouping, counts, earlier, merge.from)
}

// Says whether the merges are just those that the grouping's fallbacks call for.
pub spec fn are_right_merges(merges: [Merge], grouping: Grouping, counts: [Int]) -> Bool {
  opaque

  are_called_for(merges, grouping, counts)
    and (every merge in merges { merge.grouping == grouping.name })
    and every each in grouping.fallbacks {
      not needs_merge(grouping, counts, merges, each.from, each.into)
    }
}

// Says whether each grouping's merges are right, there are no others, and they account for which
// categories share a gap.
pub spec fn has_true_merges(fit: Fit, records: [Record], groupings: [Grouping]) -> Bool {
  opaque

  (every merge in fit.merges { is_named(merge.grouping, groupings) })
    and every column, grouping in groupings {
      are_right_merges(merges_of(fit, grouping), grouping, record_counts(records, grouping, column))
        and every gap in gaps_of(fit, grouping) {
          follows_merges(gap.target, merges_of(fit, grouping), grouping)
        }
    }
}

pub spec fn merges_of(fit: Fit, grouping: Grouping) -> [Merge] {
  fit.merges.filter(merge => merge.grouping == grouping.name)
}

pub spec fn record_counts(records: [Record], grouping: Grouping, column: Int) -> [Int] {
  grouping.totals.map(row => records_in(records, column, row.0).size)
}

// Says whether the target's categories are joined to each other by the merges, and to no others.
pub spec fn follows_merges(target: Target, merges: [Merge], grouping: Grouping) -> Bool {
  opaque

  every category in target.categories {
    every row in grouping.totals {
      target.categories.has(row.0) == are_joined(merges, category, row.0)
    }
  }
}

// The obstacles

pub spec fn names_as_empty(obstacles: [Obstacle], target: Target) -> Bool {
  any obstacle in obstacles { obstacle is :no_records(named) and identical(named, target) }
}
