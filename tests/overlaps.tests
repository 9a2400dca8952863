// Groupings that nearly repeat each other, so that only a few records tell them apart.

import raking { Caps, Grouping, Options, Record, rake }
import random { Rng }
import ./helpers { are_near, crowd, matched, rake_in_order, region, skippable, state, state_rows }
import ./surveys { least, most }

// `expected` has the weight of each row's records.
fn expect_quick_match(rows: [(Text, Size)], groupings: [Grouping], caps: Caps, expected: [F64]) {
  options = Options { caps, max_rounds: 100 }
  fit = matched(rake_in_order(crowd(rows), groupings, options, each(false, true)))
  weights = List.filled_by(rows.size, row => List.filled(rows[row].1, expected[row]))
  expect are_near(fit.weights, weights.flat_map(row => row), 0.005)
}

test "people who drop out, and one who skips a single question, don't spoil a match" {
  rows: List<(Text, Size)> = [
    ("low school", 500),
    ("low college", 500),
    ("high school", 500),
    ("high college", 500),
    ("- -", 400),
    ("- school", 1),
  ]

  income = Grouping { name: "income", totals: [("low", 6e5), ("high", 4e5)] }
  education = Grouping { name: "education", totals: [("school", 7e5), ("college", 3e5)] }
  expected = [699.56, 300.02, 466.37, 200.02, 416.49, 416.49]
  expect_quick_match(rows, [skippable(income), skippable(education)], Caps {}, expected)
}

test "a few blanks in a grouping that lies inside another don't spoil a match" {
  expect_quick_match(
    state_rows + [("north -", 1), ("south -", 1)],
    [region(5e5, 5e5), skippable(state(2e5, 3e5, 2.5e5, 2.5e5))],
    each(Caps {}, Caps { min_weight: 300.0, max_weight: 3_000.0 }),
    [665.34, 998.0, 1_247.5, 1_247.5, 998.0, 998.0],
  )
}

test "one record of a state that's in another region doesn't spoil a match" {
  expect_quick_match(
    state_rows + [("south B", 1)],
    [region(5e5, 5e5), state(2e5, 3.01e5, 2.5e5, 2.49e5)],
    Caps {},
    [666.67, 1_000.0, 1_250.0, 1_245.0, 1_000.0],
  )
}

// Most groupings are bands of one trait, so they repeat or lie inside each other. A few light
// records break that pattern, as a few records do in a large sample.
fn overlapping_records(edit rng: Rng, columns: Size) -> List<Record> {
  widths = List.filled_by(columns, _ => [1, 1, 2, 4, 6][rng.below(5)])
  is_apart = widths.map(_ => rng.chance(0.2))
  strays = rng.between(1, 5)
  List.filled_by(rng.between(20, 50), index => {
    is_stray = index < strays
    level = rng.below(12)
    categories = List.filled_by(columns, column => {
      "c{(if is_stray or is_apart[column] { rng.below(12) } else { level }) / widths[column]}"
    })

    Record { categories, weight: (0.5 + rng.float()) * if is_stray { 0.002 } else { 1.0 } }
  })
}

// Weights of this form are the raking answer for their own totals.
fn raked_weights(edit rng: Rng, records: [Record], caps: Caps) -> List<F64> {
  var factors = Map<(Int, Text), F64>()
  records.map(record => {
    var weight = record.weight
    for column, category in record.categories {
      weight *= factors.get_or_insert((column, category), 0.8 + 0.4 * rng.float())
    }

    weight.clamp(least(caps, record.weight), most(caps, record.weight))
  })
}

test "however the groupings overlap, the raking answer is found within 100 rounds" (seed: u32) {
  var rng = random.new(seed)
  for caps in [Caps {}, Caps { min_factor: 0.25, max_factor: 3.0 }] {
    columns = rng.between(2, 5)
    records = overlapping_records(edit rng, columns)
    expected = raked_weights(edit rng, records, caps)
    groupings = surveys.totals_of(records, expected, columns, listed: [])
    fit = matched(rake(records, groupings, Options { caps, tolerance: 1e-10, max_rounds: 100 }))
    expect are_near(fit.weights, expected)
  }
}
