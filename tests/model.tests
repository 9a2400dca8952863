// Compares the package with slow, plain ways to get the same answers.

import raking { Caps, Grouping, Options, Record, rake }
import random { Rng }
import ./helpers { are_near, matched, rake_in_order }
import ./models { has_whole_answer, model_weights }
import ./surveys { Survey, names }

const inside = [0.2, 0.35, 0.5, 0.8]

fn close_fit(survey: Survey) -> List<F64> {
  matched(survey.rake(max_rounds: 20_000, tolerance: 1e-10)).weights
}

test "the weights are those of a plain model" (seed: u32) {
  set_time_limit(120s)
  var rng = random.new(seed)
  survey = surveys.reachable(edit rng, inside)
  expect are_near(close_fit(survey), model_weights(survey))
}

test "reversing the records and the groupings only reverses the weights" (seed: u32) {
  var rng = random.new(seed)
  survey = surveys.reachable(edit rng, inside)
  reversed = Survey {
    records: survey.records.reversed()
      .map(record => Record { ..record, categories: record.categories.reversed() }),
    groupings: survey.groupings.reversed(),
    caps: survey.caps,
  }

  expect are_near(close_fit(reversed).reversed(), close_fit(survey), 1e-6)
}

test "totals that some weights have are never called unreachable" (seed: u32) {
  // Most hidden weights are at a cap or at zero, so that the totals are only just in reach.
  var rng = random.new(seed)
  survey = surveys.reachable(edit rng, [0.0, 0.0, 0.1, 1.0, 1.0])
  expect survey.rake(max_rounds: rng.between(1, 60), tolerance: 0.0) is not :unreachable(..)
}

// With two groupings and whole caps and totals, there's a whole answer if there's any at all.
test "two groupings are called unreachable exactly when no weights meet them" (seed: u32) {
  set_time_limit(120s)
  var rng = random.new(seed)
  records = surveys.some_records(edit rng, 6, 2, [1.0, 2.0])
  low = rng.below(2)

  // The totals come from two sets of weights, so that each grouping can be reached by itself.
  var hidden = records.map(_ => F64(low + rng.below(3)))
  first = surveys.totals_of(records, hidden, 2)[0]
  rng.shuffle(edit hidden)
  groupings = [first, surveys.totals_of(records, hidden, 2)[1]]

  caps = Caps { min_weight: F64(low), max_weight: F64(low + 2) }
  outcome = rake(records, groupings, Options { caps, max_rounds: 2 })
  expect (outcome is :unreachable(..)) != has_whole_answer(records, groupings, low, low + 2, [])
}

// Weights that are equal round the same way, so the errors in a plain sum of them don't cancel.
test "how near the fit can come doesn't depend on the number of records" (seed: u32) {
  var rng = random.new(seed)
  columns = rng.between(1, 2)
  records = surveys.some_records(edit rng, rng.between(200, 3_000), columns, [0.1, 1.0])
  hidden = records.map(_ => F64(rng.between(1, 3)))
  caps = if rng.chance(0.5) { Caps {} } else { Caps { min_weight: 0.7, max_weight: 3.3 } }
  options = Options { caps, tolerance: 10.0 * F64.epsilon() }
  expect rake(records, surveys.totals_of(records, hidden, columns), options) is :matched(_)
}

// Groupings whose totals these weights meet within the tolerance, but not exactly.
fn totals_near(
  edit rng: Rng,
  records: [Record],
  weights: [F64],
  columns: Size,
  tolerance: F64,
) -> List<Grouping> {
  nudged = weights.map(weight => weight * (1.0 + 0.9 * tolerance * (2.0 * rng.float() - 1.0)))
  surveys.totals_of(records, nudged, columns)
}

fn some_tolerance(edit rng: Rng) -> F64 { [1e-6, 1e-3, 0.01, 0.05][rng.below(4)] }

test "starting weights that meet the targets are returned as they are" (seed: u32) {
  var rng = random.new(seed)
  for _ in 0..20 {
    // Most of the weights are at a cap, so that the exact totals are often out of reach.
    caps = Caps { min_weight: 1.0, max_weight: 100.0 }
    columns = rng.between(1, 3)
    records = surveys.some_records(edit rng, rng.below(8), columns, [1.0, 1.0, 2.0, 100.0])
    starts = records.map(record => record.weight)
    tolerance = some_tolerance(edit rng)
    groupings = totals_near(edit rng, records, starts, columns, tolerance)
    outcome = rake(records, groupings, Options { caps, tolerance })
    expect outcome is :matched(fit) and fit.weights == starts
  }
}

test "one grouping is matched exactly when the caps let each target be met" (seed: u32) {
  var rng = random.new(seed)
  for _ in 0..20 {
    tolerance = some_tolerance(edit rng)
    records = surveys.some_records(edit rng, rng.below(12), 1, [0.5, 1.0, 2.0])
    caps = Caps { min_weight: 1.0, max_weight: 100.0 }

    // Each target is up to twice the tolerance away from its floor, its cap or a total in between.
    var totals = List<(Text, F64)>(), can_be_met = true
    for name in names {
      count = F64(records.count(record => record.categories[0] == name))
      total =
        count * [1.0, 2.0, 100.0][rng.below(3)] * (1.0 + tolerance * (4.0 * rng.float() - 2.0))
      totals.push((name, total))
      if (total.clamp(count, 100.0 * count) - total).abs() > tolerance * total {
        can_be_met = false
      }
    }

    outcome = rake(records, [Grouping { name: "g", totals }], Options { caps, tolerance })
    expect (outcome is :matched(_)) == can_be_met
  }
}

test "the fit never gives up early on totals that some weights meet within the tolerance" (
  seed: u32,
) {
  var rng = random.new(seed)
  for _ in 0..20 {
    // Each hidden weight is at a cap, so the fit is slow, and the exact totals are often out of
    // reach.
    caps = Caps { min_weight: [0.0, 1.0][rng.below(2)], max_weight: 100.0 }
    columns = rng.between(2, 4)
    records = surveys.some_records(edit rng, rng.below(10), columns, [1.0, 2.0, 50.0])
    hidden = records.map(_ => if rng.chance(0.5) { caps.min_weight } else { caps.max_weight })
    tolerance = some_tolerance(edit rng)
    groupings = totals_near(edit rng, records, hidden, columns, tolerance)
    outcome = rake(records, groupings, Options { caps, tolerance, max_rounds: 150 })
    expect outcome is :matched(_) or outcome.best_effort().rounds == 150
  }
}

test "totals that some weights meet well within the tolerance are matched, in either order" (
  seed: u32,
) {
  var rng = random.new(seed)
  for _ in 0..20 {
    // Most of the hidden weights are at a cap, and the totals are a little beyond them.
    caps = Caps { min_weight: [0.0, 1.0][rng.below(2)], max_weight: 100.0 }
    columns = rng.between(2, 4)
    records = surveys.some_records(edit rng, rng.between(3, 10), columns, [1.0, 2.0, 50.0])
    hidden = records.map(_ => [caps.min_weight, 30.0, 100.0, 100.0][rng.below(4)])
    tolerance = some_tolerance(edit rng)
    groupings = totals_near(edit rng, records, hidden, columns, tolerance)
    for is_reversed in [false, true] {
      outcome = rake_in_order(records, groupings, Options { caps, tolerance }, is_reversed)
      expect outcome is :matched(_)
    }
  }
}
