// What the tolerance lets a fit match, when no weights have the exact totals.

import raking { Caps, Grouping, Options, Record, rake }
import random { Rng }
import ./helpers {
  age, are_near, explanations, people, rake_in_order, region, sample, square, triangle,
}
import ./surveys { names }

test "a target that the caps allow within the tolerance doesn't spoil the rest of its grouping" {
  // The young fall short by one part in ten million, which would be one in 100,000 of the old.
  records = sample([("young", 1.0), ("young", 1.0), ("young", 1.0), ("old", 1.0)])
  options = Options { caps: Caps { max_weight: 333.3333 } }
  expect rake(records, [age(1_000.0, 10.0)], options) is :matched(fit) and fit.weights[3] == 10.0
}

test "a shortfall that's too small to be an obstacle doesn't spoil the rest of its grouping" {
  records = sample([("young", 1.0), ("old", 1.0)])
  options = Options { caps: Caps { max_weight: 1e9 - 0.05 } }
  expect rake(records, [age(1e9, 1.0)], options) is :matched(fit) and fit.weights[1] == 1.0
}

test "a target that's over the cap by less than the tolerance doesn't lose the match" {
  (young, mid, elderly, north, south, max_weight, tolerance) = each(
    (300.0, 1_808.0, 1_005.0, 1_308.0, 1_805.0, 1_000.0, 0.01),
    (3e6, 18_000_008.0, 10_000_005.0, 13_000_008.0, 18_000_005.0, 1e7, 1e-6),
  )

  records = people(["young north", "mid north", "mid south", "old south"])
  by_age = Grouping { name: "age", totals: [("young", young), ("mid", mid), ("old", elderly)] }
  options = Options { caps: Caps { max_weight }, tolerance }
  expect rake_in_order(records, [by_age, region(north, south)], options, each(false, true))
    is :matched(_)
}

test "a target that's just over the cap doesn't lose a match in which a weight is near zero" {
  // The weights 3,000,000, 10,000,000, 0 and 10,000,000 are within half of the tolerance.
  groupings = [age(13_000_005.0, 10_000_005.0), region(3e6, 20_000_010.0)]
  options = Options { caps: Caps { max_weight: 1e7 } }
  expect rake_in_order(square(), groupings, options, each(false, true)) is :matched(_)
}

test "the rest of a grouping takes up a shortfall that's only just over the tolerance" {
  options = Options { caps: Caps { max_weight: 98.5 }, tolerance: 0.01 }
  outcome = rake(sample([("young", 1.0), ("old", 1.0)]), [age(100.0, 1.0)], options)
  expect outcome is :unreachable(fit, [:too_high(..)]) and are_near(fit.weights, [98.5, 2.5])
}

test "a conflict that's within the tolerance doesn't stop the fit short of a match" {
  // The young can only reach 50, which is near enough, but the rounds only creep toward that.
  records = triangle()
  groupings = [age(50.001, 49.999), region(50.0, 50.0)]
  expect rake(records, groupings, Options { tolerance: 1e-3 }) is :matched(_)
}

test "groupings share a gap that's too much for one of them, and give up if it's too much for all" {
  records = triangle()
  options = Options { tolerance: 0.01 }
  expect rake(records, [age(50.8, 49.2), region(50.0, 50.0)], options) is :matched(_)
  expect rake(records, [age(51.2, 48.8), region(50.0, 50.0)], options)
      is :unreachable(fit, [:conflict(..)])
    and fit.rounds < 300
}

test "the rounds' slack shares a gap between groupings before the search would start" {
  groupings = [age(50.8, 49.2), region(50.0, 50.0)]
  options = Options { tolerance: 0.01, max_rounds: 20 }
  expect rake(people(["young north", "old south"]), groupings, options) is :matched(_)
}

test "a fit that runs out of rounds is unreachable if its exact targets are, though more would do" {
  records = triangle()
  groupings = [age(50.8, 49.2), region(50.0, 50.0)]
  outcome = rake(records, groupings, Options { tolerance: 0.01, max_rounds: 1 })
  expect are_near(outcome.best_effort().weights, [33.687, 16.313, 50.0])
  expect explanations(outcome)
    == ["age 'young' needs 50.8, but can reach at most 50 while region 'north' totals 50"]
  expect rake(records, groupings, Options { tolerance: 0.01 }) is :matched(_)
}

// Groupings whose totals these weights meet within the tolerance, but not exactly.
fn totals_near(
  edit rng: Rng,
  records: [Record],
  weights: [F64],
  columns: Size,
  tolerance: F64,
) -> List<Grouping> {
  nudged = weights.map(weight => weight * (1.0 + 0.9 * tolerance * (2.0 * rng.float() - 1.0)))
  surveys.totals_of(records, nudged, columns)
}

fn some_tolerance(edit rng: Rng) -> F64 { [1e-6, 1e-3, 0.01, 0.05][rng.below(4)] }

test "starting weights that meet the targets are returned as they are" (seed: u32) {
  var rng = random.new(seed)
  for _ in 0..20 {
    // Most of the weights are at a cap, so that the exact totals are often out of reach.
    caps = Caps { min_weight: 1.0, max_weight: 100.0 }
    columns = rng.between(1, 3)
    records = surveys.some_records(edit rng, rng.below(8), columns, [1.0, 1.0, 2.0, 100.0])
    starts = records.map(record => record.weight)
    tolerance = some_tolerance(edit rng)
    groupings = totals_near(edit rng, records, starts, columns, tolerance)
    outcome = rake(records, groupings, Options { caps, tolerance })
    expect outcome is :matched(fit) and fit.weights == starts
  }
}

test "one grouping is matched exactly when the caps let each target be met" (seed: u32) {
  var rng = random.new(seed)
  for _ in 0..20 {
    tolerance = some_tolerance(edit rng)
    records = surveys.some_records(edit rng, rng.below(12), 1, [0.5, 1.0, 2.0])
    caps = Caps { min_weight: 1.0, max_weight: 100.0 }

    // Each target is up to twice the tolerance away from its floor, its cap or a total in between.
    var totals = List<(Text, F64)>(), can_be_met = true
    for name in names {
      count = F64(records.count(record => record.categories[0] == name))
      total =
        count * [1.0, 2.0, 100.0][rng.below(3)] * (1.0 + tolerance * (4.0 * rng.float() - 2.0))
      totals.push((name, total))
      if (total.clamp(count, 100.0 * count) - total).abs() > tolerance * total {
        can_be_met = false
      }
    }

    outcome = rake(records, [Grouping { name: "g", totals }], Options { caps, tolerance })
    expect (outcome is :matched(_)) == can_be_met
  }
}

test "the fit never gives up early on totals that some weights meet within the tolerance" (
  seed: u32,
) {
  var rng = random.new(seed)
  for _ in 0..20 {
    // Each hidden weight is at a cap, so the fit is slow, and the exact totals are often out of
    // reach.
    caps = Caps { min_weight: [0.0, 1.0][rng.below(2)], max_weight: 100.0 }
    columns = rng.between(2, 4)
    records = surveys.some_records(edit rng, rng.below(10), columns, [1.0, 2.0, 50.0])
    hidden = records.map(_ => if rng.chance(0.5) { caps.min_weight } else { caps.max_weight })
    tolerance = some_tolerance(edit rng)
    groupings = totals_near(edit rng, records, hidden, columns, tolerance)
    outcome = rake(records, groupings, Options { caps, tolerance, max_rounds: 150 })
    expect outcome is :matched(_) or outcome.best_effort().rounds == 150
  }
}

test "totals that some weights meet well within the tolerance are matched, in either order" (
  seed: u32,
) {
  var rng = random.new(seed)
  for _ in 0..20 {
    // Most of the hidden weights are at a cap, and the totals are a little beyond them.
    caps = Caps { min_weight: [0.0, 1.0][rng.below(2)], max_weight: 100.0 }
    columns = rng.between(2, 4)
    records = surveys.some_records(edit rng, rng.between(3, 10), columns, [1.0, 2.0, 50.0])
    hidden = records.map(_ => [caps.min_weight, 30.0, 100.0, 100.0][rng.below(4)])
    tolerance = some_tolerance(edit rng)
    groupings = totals_near(edit rng, records, hidden, columns, tolerance)
    for is_reversed in [false, true] {
      outcome = rake_in_order(records, groupings, Options { caps, tolerance }, is_reversed)
      expect outcome is :matched(_)
    }
  }
}
