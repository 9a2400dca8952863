// What a caller passes in, and the checks that it has to pass before any fitting starts.

part proofs/input

import math
import ./promises
import ./scaling { Range }

pub data Record {
  // One category for each grouping, in the order of the groupings.
  categories: List<Text>,
  // The starting weight. A record that starts at zero takes no part, and stays at zero.
  weight: F64 = 1.0,
}

// One way of grouping the records, such as by age, with the known total of each of its categories.
pub data Grouping {
  name: Text,
  totals: List<(Text, F64)>,
  // The merges that are allowed, in the order that they should be tried.
  fallbacks: List<Fallback> = [],
  // A category is thin if it has fewer records than this, apart from those of weight zero.
  min_records: Int = 1,
  // The codes that mean "no answer", such as "" and "refused". The records that have one keep their
  // share of the sample, and the totals are scaled to fill the rest.
  unanswered_codes: List<Text> = [],
}

// Allows the category `from`, if it's thin, to share its records and its total with `into`.
pub data Fallback { from: Text, into: Text }

// Limits on each new weight, all of which apply. A factor is a multiple of the record's own
// starting weight. A record that starts at zero stays there, whatever the floors are.
pub data Caps {
  min_weight: F64 = 0.0,
  max_weight: F64 = F64.infinity(),
  min_factor: F64 = 0.0,
  max_factor: F64 = F64.infinity(),
}

pub data Options {
  caps: Caps = Caps {},
  // A target is met if its gap is at most this share of it. This is at least 0, and less than 1.
  tolerance: F64 = 1e-6,
  // A round rescales each grouping once. This is at least 1.
  max_rounds: Int = 1_000,
  // Has the weights add up to the number of records that count, in place of the grand total. A
  // record counts unless it starts at zero, or a known total of zero holds it down. The caps apply
  // to the weights on that scale.
  average_one: Bool = false,
}

pub data GrandTotal { grouping: Text, total: F64 }

// Why nothing was fitted. `record` is a position in the caller's list, counted from 0.
pub type Refusal =
  | totals_disagree(smallest: GrandTotal, largest: GrandTotal)
  | bad_total(grouping: Text, category: Text)
  | total_overflows(grouping: Text)
  | repeated_grouping(grouping: Text)
  | repeated_category(grouping: Text, category: Text)
  | code_has_total(grouping: Text, code: Text)
  | unknown_fallback(grouping: Text, category: Text)
  | bad_min_records(grouping: Text)
  | bad_weight(record: Int)
  | wrong_category_count(record: Int)
  | unknown_category(record: Int, grouping: Text, category: Text)
  | bad_caps
  | caps_contradict(record: Int)
  | floors_overflow
  | bad_tolerance
  | bad_max_rounds
  // These two are only refused with `average_one`.
  | no_groupings
  | zero_grand_total

Refusal is Shown {
  fn text(self) -> Text {
    match self {
      :totals_disagree(smallest, largest) =>
        "the totals for {smallest.grouping} add up to {smallest.total}, "
          + "but those for {largest.grouping} add up to {largest.total}"
      :bad_total(grouping, category) =>
        "the total for {grouping} '{category}' is negative or isn't a finite number"
      :total_overflows(grouping) => "the totals for {grouping} add up to more than an F64 holds"
      :repeated_grouping(grouping) => "two groupings are named {grouping}"
      :repeated_category(grouping, category) => "{grouping} '{category}' has two totals"
      :code_has_total(grouping, code) => "{grouping} '{code}' means no answer, but has a total"
      :unknown_fallback(grouping, category) =>
        "a fallback names {grouping} '{category}', which has no total"
      :bad_min_records(grouping) => "min_records for {grouping} has to be at least 1"
      :bad_weight(record) => "the weight of record {record} is negative or isn't a finite number"
      :wrong_category_count(record) => "record {record} doesn't have one category for each grouping"
      :unknown_category(record, grouping, category) =>
        "record {record} is in {grouping} '{category}', which has no total"
      :bad_caps => "each minimum in the caps has to be finite, at least 0, and at most its maximum"
      :caps_contradict(record) =>
        "no weight for record {record} is within both the weight caps and the factor caps"
      :floors_overflow => "the least weights that the caps allow add up to more than an F64 holds"
      :bad_tolerance => "the tolerance has to be at least 0 and less than 1"
      :bad_max_rounds => "max_rounds has to be at least 1"
      :no_groupings => "weights that average 1 need shares to go by, but there are no groupings"
      :zero_grand_total =>
        "weights that average 1 need shares to go by, but the grand total is zero"
    }
  }
}

// Grand totals may differ by this share, since 0.1 + 0.2 isn't 0.3 in floating point. It's well
// under one person in the world's population.
const rounding_allowance = 1e-12

pub fn check_options(options: Options) {
  claim succeeds == promises.are_valid_options(options)

  // With a tolerance of 1, a category with no weight at all would meet its target.
  if not 0.0 <= options.tolerance < 1.0 { fail Refusal.bad_tolerance }
  if options.max_rounds < 1 { fail Refusal.bad_max_rounds }

  caps = options.caps
  if not is_range(caps.min_weight, caps.max_weight) { fail Refusal.bad_caps }
  if not is_range(caps.min_factor, caps.max_factor) { fail Refusal.bad_caps }
}

pub fn check_groupings(groupings: [Grouping]) {
  claim succeeds == promises.are_valid_groupings(groupings)

  var names = Set<Str>()
  for grouping in groupings {
    if not names.add(grouping.name) { fail Refusal.repeated_grouping(grouping.name) }
    if grouping.min_records < 1 { fail Refusal.bad_min_records(grouping.name) }
    check_totals(grouping)
  }

  check_agreement(groupings)
}

fn check_totals(grouping: Grouping) {
  claim succeeds == promises.has_valid_totals(grouping)

  var categories = Set<Str>()
  for at, (category, total) in grouping.totals {
    invariant every name in categories {
      any row in grouping.totals[..at] { row.0 == name }
    }

    if not categories.add(category) { fail Refusal.repeated_category(grouping.name, category) }
    if not is_amount(total) { fail Refusal.bad_total(grouping.name, category) }
  }

  for code in grouping.unanswered_codes {
    if categories.has(code) { fail Refusal.code_has_total(grouping.name, code) }
  }
}

fn check_agreement(groupings: [Grouping]) {
  claim succeeds == promises.totals_agree(groupings)

  totals = groupings.map(grand_total)
  if totals.first_where(each => not each.total.is_finite()) is some(huge) {
    fail Refusal.total_overflows(huge.grouping)
  }

  smallest = totals.min_by(each => each.total) else return
  too_large = totals.filter(each => each.total * (1.0 - rounding_allowance) > smallest.total)
  largest = too_large.max_by(each => each.total) else return
  fail Refusal.totals_disagree(smallest, largest)
}

// Weights that average 1 go by each total's share of its grand total.
pub fn check_shares(groupings: [Grouping]) {
  claim succeeds == promises.have_shares(groupings)

  if groupings.is_empty() { fail Refusal.no_groupings }
  if groupings.any(each => grand_total(each).total == 0.0) { fail Refusal.zero_grand_total }
}

pub fn grand_total(grouping: Grouping) -> GrandTotal {
  claim identical(result.total, promises.sum_of_totals(grouping))

  total = math.exact_sum(grouping.totals.map(((_, each)) => each))
  GrandTotal { grouping: grouping.name, total }
}

pub fn check_records(records: [Record], grouping_count: Size) {
  claim succeeds == promises.are_valid_records(records, grouping_count)

  for index, record in records {
    if not is_amount(record.weight) { fail Refusal.bad_weight(index) }
    if record.categories.size != grouping_count { fail Refusal.wrong_category_count(index) }
  }
}

// Returns the weights that each record may have.
pub fn allowed_ranges(records: [Record], caps: Caps) -> List<Range> {
  proved require caps.min_weight >= 0.0

  claim succeeds == promises.leaves_room(caps, records)
  claim if succeeds { result.size == records.size }
  claim if succeeds {
    every index in 0..records.size { is_allowed_range(result[index], records[index].weight, caps) }
  }

  ranges = records.map(record => caps.range_for(record.weight))
  prove every index, record in records {
    promises.is_allowed(promises.floor(caps, record), record.weight, caps)
      == (ranges[index].low <= ranges[index].high and ranges[index].low.is_finite())
  }

  if ranges.find_where(range => not range.low <= range.high) is some(index) {
    fail Refusal.caps_contradict(index)
  }

  // An infinite floor would make the sum infinite too, but `exact_sum` has no claim that says so.
  floors = ranges.map(range => range.low)
  if not floors.all(floor => floor.is_finite()) or not math.exact_sum(floors).is_finite() {
    fail Refusal.floors_overflow
  }

  ranges
}

internal fn Caps.range_for(self, start: F64) -> Range {
  if start == 0.0 { return Range { low: 0.0, high: 0.0 } }
  Range { low: max(@min_weight, @min_factor * start), high: min(@max_weight, @max_factor * start) }
}

// Returns the positions of each category's records, in the order of the grouping's totals. `column`
// is the grouping's position. A record of weight zero is left out, so its category needs no total,
// and so are the unanswered.
pub fn members_by_category(
  records: [Record],
  grouping: Grouping,
  column: Size,
) -> List<List<Size>> {
  proved require promises.has_distinct_categories(grouping)
  proved require every record in records { column < record.categories.size }

  claim succeeds == promises.knows_records(grouping, records, column)
  claim if succeeds { result.sum(each => each.size) <= records.size }
  claim if succeeds {
    result.size == grouping.totals.size and every at, row in grouping.totals {
      result[at] == promises.records_in(records, column, row.0)
    }
  }

  positions = grouping.positions()
  codes = Set.of(grouping.unanswered_codes)
  var members = List.filled(grouping.totals.size, List<Size>())
  for index, record in records {
    invariant members.size == grouping.totals.size and members.sum(each => each.size) <= index
    invariant every at, row in grouping.totals {
      members[at] == range_list(0, index).filter(i => promises.is_in(records, i, column, row.0))
    }

    if record.weight == 0.0 { continue }
    category = record.categories[column]
    if positions.get(category) is some(position) {
      members[position].push(index)
    } else if not codes.has(category) {
      fail Refusal.unknown_category(index, grouping.name, category)
    }
  }

  members
}

// Returns where each category is among the totals.
internal fn Grouping.positions(self) -> Map<Text, Size> {
  proved require promises.has_distinct_categories(self)

  claim @totals.size < 1 << 32  // A Map has no room for more.
  claim every row in @totals { result.has(row.0) }
  claim every category, position in result {
    position < @totals.size and @totals[position].0 == category
  }

  var positions = Map<Text, Size>()
  for position, (category, _) in @totals {
    invariant positions.size == position
    invariant every name, at in positions { at < position and @totals[at].0 == name }

    positions[category] = position
  }

  positions
}

fn is_amount(number: F64) -> Bool { number.is_finite() and number >= 0.0 }

fn is_range(low: F64, high: F64) -> Bool { is_amount(low) and low <= high }
