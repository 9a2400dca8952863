// How the caps shape the weights of a match.

import raking { Caps, Options, rake }
import ./helpers { age, are_near, matched, region, sample, square }

test "what a capped record can't carry goes to the rest of its category" {
  records = sample([("young", 1.0), ("young", 1.0), ("young", 8.0), ("old", 1.0)])
  fit = matched(rake(records, [age(20.0, 1.0)], Options { caps: Caps { max_weight: 10.0 } }))
  expect fit.weights == [5.0, 5.0, 10.0, 1.0]
}

test "a factor cap follows each record's starting weight" {
  var records = square()
  records[3].weight = 2.0
  groupings = [age(4.0, 4.0), region(4.0, 4.0)]
  expect matched(rake(records, groupings)).weights[0] > 2.3

  fit = matched(rake(records, groupings, Options { caps: Caps { max_factor: 2.25 } }))
  expect are_near(fit.weights, [2.25, 1.75, 1.75, 2.25]) and fit.weights[0] == 2.25
}

test "a floor lifts every record but one that starts at zero" {
  records = sample([("young", 0.0), ("young", 1.0), ("young", 9.0), ("old", 4.0)])
  caps = each(Caps { min_weight: 0.75 }, Caps { min_factor: 0.25, min_weight: 0.75 })
  fit = matched(rake(records, [age(3.0, 1.0)], Options { caps }))
  expect fit.weights == [0.0, 0.75, 2.25, 1.0]
}

test "weights that match but break a cap are moved" {
  records = sample([("young", 1.0), ("young", 9.0)])
  fit = matched(rake(records, [age(10.0, 0.0)], Options { caps: Caps { max_weight: 6.0 } }))
  expect fit.weights == [4.0, 6.0]
}

test "a cap that's only reached on the way leaves no trace" {
  // The first rescaling takes the first record to 34.3, and it ends at 30.
  var records = square()
  records[0].weight = 6.0
  records.extend(sample([("old south", 1.0)]))
  records[3].weight = 0.5
  records[4].weight = 0.5
  options = Options { caps: Caps { max_weight: 31.0 } }
  fit = matched(rake(records, [age(40.0, 60.0), region(50.0, 50.0)], options))
  expect are_near(fit.weights, [30.0, 10.0, 20.0, 20.0, 20.0])
}

test "a target can take every record to its cap" {
  options = Options { caps: Caps { max_weight: 0.1 } }
  fit = matched(rake(square(), [age(0.2, 0.1), region(0.15, 0.15)], options))
  expect are_near(fit.weights, [0.1, 0.1, 0.05, 0.05])
}

test "with no groupings, the starting weights are only held to the caps" {
  records = sample([("", 0.5), ("", 0.0), ("", 2.0), ("", 9.0)])
  options = Options { caps: Caps { min_weight: 1.0, max_weight: 4.0 } }
  expect matched(rake(records, [], options)).weights == [1.0, 0.0, 2.0, 4.0]
}
