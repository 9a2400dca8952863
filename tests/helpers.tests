// Small samples and groupings for the tests that are written by hand, and ways to read an outcome.

import raking { Fallback, Fit, Grouping, Options, Outcome, Record }

pub const averaged = Options { average_one: true }

// Makes records from rows such as ("young north", 1.5).
pub fn sample(rows: [(Str, F64)]) -> List<Record> {
  rows.map(((names, weight)) => Record {
    categories: names.words().map(name => Text(name)),
    weight,
  })
}

// All of the young are in the north, so they can't outweigh it.
pub fn triangle() -> List<Record> { people(["young north", "old north", "old south"]) }

// One record of weight 1 for each combination of age and region.
pub fn square() -> List<Record> {
  sample([("young north", 1.0), ("young south", 1.0), ("old north", 1.0), ("old south", 1.0)])
}

pub fn age(young: F64, elderly: F64) -> Grouping {
  Grouping { name: "age", totals: [("young", young), ("old", elderly)] }
}

pub fn three_ages(teen: F64, young: F64, elderly: F64) -> Grouping {
  Grouping { name: "age", totals: [("teen", teen), ("young", young), ("old", elderly)] }
}

pub fn with_fallback(grouping: Grouping, from: Str, into: Str, min_records: Int = 1) -> Grouping {
  Grouping { ..grouping, fallbacks: grouping.fallbacks + [Fallback { from, into }], min_records }
}

pub fn region(north: F64, south: F64) -> Grouping {
  Grouping { name: "region", totals: [("north", north), ("south", south)] }
}

pub fn state(a: F64, b: F64, c: F64, d: F64) -> Grouping {
  Grouping { name: "state", totals: [("A", a), ("B", b), ("C", c), ("D", d)] }
}

// Rows for `crowd`, in which each state lies inside one region.
pub const state_rows: List<(Text, Size)> = [
  ("north A", 300),
  ("north B", 300),
  ("south C", 200),
  ("south D", 200),
]

// Its total of zero holds down whoever is abroad.
pub fn residence(home: F64) -> Grouping {
  Grouping { name: "residence", totals: [("home", home), ("abroad", 0.0)] }
}

pub fn yes_no(name: Str, yes: F64, no: F64) -> Grouping {
  Grouping { name, totals: [("yes", yes), ("no", no)] }
}

pub fn pets(yes: F64, no: F64) -> List<Grouping> {
  ["cat", "dog", "fish"].map(pet => yes_no(pet, yes, no))
}

// Rows for `pets`, in which nobody has more than one. If 40% are to have each kind, any two kinds
// fit in the grand total, but three don't.
pub const pet_rows: List<Text> = ["yes no no", "no yes no", "no no yes", "no no no"]

pub fn matched(outcome: Outcome) -> Fit {
  :matched(fit) = outcome else panic("expected a match, but got {outcome}")
  fit
}

pub fn explanations(outcome: Outcome) -> List<Text> {
  :unreachable(_, obstacles) = outcome else panic("expected obstacles, but got {outcome}")
  obstacles.map(obstacle => "{obstacle}")
}

pub fn is_met(fit: Fit, name: Str, tolerance: F64) -> Bool {
  fit.gaps.all(gap => gap.target.grouping != name or gap.is_within(tolerance))
}

pub fn are_near(actual: [F64], expected: [F64], tolerance: F64 = 1e-4) -> Bool {
  if actual.size != expected.size { return false }
  for i, value in expected {
    if not actual[i].is_near(value, tolerance * value) { return false }
  }

  true
}

// Makes records that start at 1, from rows such as "young north". A "-" stands for "".
pub fn people(rows: [Str]) -> List<Record> {
  var records = sample(rows.map(row => (row, 1.0)))
  for edit record in records {
    for edit category in record.categories {
      if category == "-" { category.clear() }
    }
  }

  records
}

pub fn skippable(grouping: Grouping) -> Grouping { Grouping { ..grouping, unanswered_codes: [""] } }

pub fn skippable_age() -> Grouping { skippable(age(60.0, 40.0)) }

// Each gap's name, target, known total and count of records.
pub fn targets(fit: Fit) -> List<Text> {
  fit.gaps.map(gap => {
    "{gap.target} {gap.target.total.round_to(9)} {gap.target.known_total} {gap.records}"
  })
}

// Makes `count` records of each row, as `people` would.
pub fn crowd(rows: [(Text, Size)]) -> List<Record> {
  rows.flat_map(((row, count)) => List.filled(count, people([row])[0]))
}

// Rakes with the groupings in the opposite order, if `is_reversed`.
pub fn rake_in_order(
  records: [Record],
  groupings: [Grouping],
  options: Options,
  is_reversed: Bool,
) -> Outcome {
  if not is_reversed { return raking.rake(records, groupings, options) }
  swapped = records.map(record => Record { ..record, categories: record.categories.reversed() })
  raking.rake(swapped, groupings.reversed(), options)
}
