// Made-up surveys, for the tests that try many.

import raking { Caps, Fallback, Grouping, Options, Outcome, Record }
import random { Rng }

pub data Survey {
  records: List<Record>,
  groupings: List<Grouping>,
  caps: Caps,
  average_one: Bool = false,
}

// Many of these surveys can't be matched, so they get fewer rounds than a caller's would.
pub fn Survey.rake(self, max_rounds: Int = 100, tolerance: F64 = Options {}.tolerance) -> Outcome {
  options = Options { caps: @caps, tolerance, max_rounds, average_one: @average_one }
  raking.rake(@records, @groupings, options)
}

pub const names: List<Text> = ["a", "b", "c"]
pub const codes: List<Text> = ["", "refused"]

pub fn some_records(edit rng: Rng, count: Size, columns: Size, starts: [F64]) -> List<Record> {
  List.filled_by(count, _ => Record {
    categories: List.filled_by(columns, _ => names[rng.below(names.size)]),
    weight: starts[rng.below(starts.size)],
  })
}

pub fn some_caps(edit rng: Rng) -> Caps {
  var caps = Caps {}
  if rng.chance(0.4) { caps.min_weight = 1.0 }
  if rng.chance(0.4) { caps.max_weight = 4.0 }
  if rng.chance(0.4) { caps.min_factor = 0.5 }
  if rng.chance(0.4) { caps.max_factor = 3.0 }
  caps
}

pub fn least(caps: Caps, start: F64) -> F64 { max(caps.min_weight, caps.min_factor * start) }
pub fn most(caps: Caps, start: F64) -> F64 { min(caps.max_weight, caps.max_factor * start) }

pub fn total_of(records: [Record], weights: [F64], column: Size, categories: [Text]) -> F64 {
  var total = 0.0
  for index, record in records {
    if categories.has(record.categories[column]) { total += weights[index] }
  }

  total
}

pub fn known_total(grouping: Grouping, categories: [Text]) -> F64 {
  grouping.totals.sum(((name, total)) => if categories.has(name) { total } else { 0.0 })
}

// The groupings that these weights match. Each has a total for the `listed` categories, and for any
// others that its records are in.
pub fn totals_of(
  records: [Record],
  weights: [F64],
  columns: Size,
  listed: [Text] = names,
) -> List<Grouping> {
  List.filled_by(columns, column => {
    categories = Set.of(listed + records.map(record => record.categories[column])).keys()
    totals = categories.map(name => (name, total_of(records, weights, column, [name])))
    Grouping { name: "g{column}", totals }
  })
}

// A survey whose totals come from hidden weights, each a `share` of the way up its range.
pub fn reachable(edit rng: Rng, shares: [F64]) -> Survey {
  columns = rng.between(1, 4)
  records = some_records(edit rng, rng.below(30), columns, [0.0, 0.5, 1.0, 1.0, 2.0, 5.0])
  caps = some_caps(edit rng)
  hidden = records.map(record => {
    if record.weight == 0.0 { return 0.0 }
    (low, high) = (least(caps, record.weight), min(most(caps, record.weight), 20.0))
    low + (high - low) * shares[rng.below(shares.size)]
  })

  Survey { records, groupings: totals_of(records, hidden, columns), caps }
}

// Groupings that each share out `total` at random, in whole numbers.
pub fn any_totals(edit rng: Rng, columns: Size, total: Int) -> List<Grouping> {
  List.filled_by(columns, column => {
    var totals = names.map(name => (name, 0.0))
    for _ in 0..total { totals[rng.below(names.size)].1 += 1.0 }
    Grouping { name: "g{column}", totals }
  })
}

// A survey with fallbacks, which most likely can't be matched.
pub fn any_survey(edit rng: Rng) -> Survey {
  columns = rng.between(1, 3)
  records = some_records(edit rng, rng.below(12), columns, [0.0, 0.5, 1.0, 2.0])
  var groupings = any_totals(edit rng, columns, rng.below(24))
  for edit grouping in groupings { allow_merges(edit rng, edit grouping) }
  Survey { records, groupings, caps: some_caps(edit rng) }
}

pub fn allow_merges(edit rng: Rng, edit grouping: Grouping) {
  grouping.min_records = rng.between(1, 3)
  for _ in 0..rng.below(4) {
    grouping.fallbacks.push(Fallback { from: names[rng.below(3)], into: names[rng.below(3)] })
  }
}

// Leaves each question unanswered by none, some or all of the records.
pub fn skip_questions(edit rng: Rng, edit survey: Survey) {
  for column, edit grouping in survey.groupings {
    grouping.unanswered_codes = codes
    rate = [0.0, 0.1, 0.1, 0.2, 0.2, 0.5, 0.9, 1.0][rng.below(8)]
    for edit record in survey.records {
      if rng.chance(rate) { record.categories[column] = codes[rng.below(codes.size)] }
    }
  }
}

// Half of these could be matched before their questions were skipped.
pub fn survey_with_skips(edit rng: Rng) -> Survey {
  var survey = if rng.chance(0.5) { any_survey(edit rng) } else { reachable(edit rng, [0.2, 0.5]) }

  skip_questions(edit rng, edit survey)
  survey
}

// A survey that asks for weights that average 1, or none if it has no shares to go by.
pub fn averaged_survey(edit rng: Rng) -> Survey? {
  var survey = Survey { ..survey_with_skips(edit rng), average_one: true }
  if rng.chance(0.5) { survey.caps = Caps { max_weight: [2.0, 4.0][rng.below(2)] } }
  if known_total(survey.groupings[0], names) > 0.0 { return survey }
  expect survey.rake() fails :zero_grand_total
  none
}
