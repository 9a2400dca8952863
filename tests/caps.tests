// How the caps shape the weights of a match.

import raking { Caps, Grouping, Options, rake }
import ./helpers { age, are_near, matched, people, rake_in_order, region, sample, square }

test "what a capped record can't carry goes to the rest of its category" {
  records = sample([("young", 1.0), ("young", 1.0), ("young", 8.0), ("old", 1.0)])
  fit = matched(rake(records, [age(20.0, 1.0)], Options { caps: Caps { max_weight: 10.0 } }))
  expect fit.weights == [5.0, 5.0, 10.0, 1.0]
}

test "a factor cap follows each record's starting weight" {
  var records = square()
  records[3].weight = 2.0
  groupings = [age(4.0, 4.0), region(4.0, 4.0)]
  expect matched(rake(records, groupings)).weights[0] > 2.3

  fit = matched(rake(records, groupings, Options { caps: Caps { max_factor: 2.25 } }))
  expect are_near(fit.weights, [2.25, 1.75, 1.75, 2.25]) and fit.weights[0] == 2.25
}

test "a floor lifts every record but one that starts at zero" {
  records = sample([("young", 0.0), ("young", 1.0), ("young", 9.0), ("old", 4.0)])
  caps = each(Caps { min_weight: 0.75 }, Caps { min_factor: 0.25, min_weight: 0.75 })
  fit = matched(rake(records, [age(3.0, 1.0)], Options { caps }))
  expect fit.weights == [0.0, 0.75, 2.25, 1.0]
}

test "weights that match but break a cap are moved" {
  records = sample([("young", 1.0), ("young", 9.0)])
  fit = matched(rake(records, [age(10.0, 0.0)], Options { caps: Caps { max_weight: 6.0 } }))
  expect fit.weights == [4.0, 6.0]
}

test "a cap that's only reached on the way leaves no trace" {
  // The first rescaling takes the first record to 34.3, and it ends at 30.
  var records = square()
  records[0].weight = 6.0
  records.extend(sample([("old south", 1.0)]))
  records[3].weight = 0.5
  records[4].weight = 0.5
  options = Options { caps: Caps { max_weight: 31.0 } }
  fit = matched(rake(records, [age(40.0, 60.0), region(50.0, 50.0)], options))
  expect are_near(fit.weights, [30.0, 10.0, 20.0, 20.0, 20.0])
}

test "a target can take every record to its cap" {
  options = Options { caps: Caps { max_weight: 0.1 } }
  fit = matched(rake(square(), [age(0.2, 0.1), region(0.15, 0.15)], options))
  expect are_near(fit.weights, [0.1, 0.1, 0.05, 0.05])
}

test "starting weights and totals can be of any size" {
  start = each(5e-324, 1e-300, 1.0, F64.max_value())
  unit = each(1e-300, 1.0, 1e307)
  var records = square()
  for edit record in records { record.weight = start }

  fit = matched(rake(records, [age(unit, 3.0 * unit), region(2.0 * unit, 2.0 * unit)]))
  expect are_near(fit.weights, [0.5, 0.5, 1.5, 1.5].map(share => share * unit))
}

test "with no groupings, the starting weights are only held to the caps" {
  records = sample([("", 0.5), ("", 0.0), ("", 2.0), ("", 9.0)])
  options = Options { caps: Caps { min_weight: 1.0, max_weight: 4.0 } }
  expect matched(rake(records, [], options)).weights == [1.0, 0.0, 2.0, 4.0]
}

test "a target that the caps allow within the tolerance doesn't spoil the rest of its grouping" {
  // The young fall short by one part in ten million, which would be one in 100,000 of the old.
  records = sample([("young", 1.0), ("young", 1.0), ("young", 1.0), ("old", 1.0)])
  options = Options { caps: Caps { max_weight: 333.3333 } }
  expect rake(records, [age(1_000.0, 10.0)], options) is :matched(fit) and fit.weights[3] == 10.0
}

test "nor does a shortfall that's too small to be an obstacle" {
  records = sample([("young", 1.0), ("old", 1.0)])
  options = Options { caps: Caps { max_weight: 1e9 - 0.05 } }
  expect rake(records, [age(1e9, 1.0)], options) is :matched(fit) and fit.weights[1] == 1.0
}

test "a target that's over the cap by less than the tolerance doesn't lose the match" {
  (young, mid, elderly, north, south, max_weight, tolerance) = each(
    (300.0, 1_808.0, 1_005.0, 1_308.0, 1_805.0, 1_000.0, 0.01),
    (3e6, 18_000_008.0, 10_000_005.0, 13_000_008.0, 18_000_005.0, 1e7, 1e-6),
  )

  records = people(["young north", "mid north", "mid south", "old south"])
  by_age = Grouping { name: "age", totals: [("young", young), ("mid", mid), ("old", elderly)] }
  options = Options { caps: Caps { max_weight }, tolerance }
  expect rake_in_order(records, [by_age, region(north, south)], options, each(false, true))
    is :matched(_)
}

test "nor does it when another weight has to be near zero" {
  // The weights 3,000,000, 10,000,000, 0 and 10,000,000 are within half of the tolerance.
  groupings = [age(13_000_005.0, 10_000_005.0), region(3e6, 20_000_010.0)]
  options = Options { caps: Caps { max_weight: 1e7 } }
  expect rake_in_order(square(), groupings, options, each(false, true)) is :matched(_)
}
