// Targets that are out of reach by themselves: how they're named, and how the rest make up for
// them.

import raking { Caps, Options, rake }
import random
import ./helpers {
  age, are_near, averaged, explanations, is_met, people, rake_in_order, region, sample, square,
  state, three_ages,
}
import ./surveys

test "a positive target with no records is named, and the other groupings still match" {
  records = sample([("young north", 0.0), ("old north", 1.0), ("old south", 1.0)])
  outcome = rake(records, [age(40.0, 60.0), region(25.0, 75.0)])
  expect explanations(outcome) == ["age 'young' needs 40, but has no records"]

  fit = outcome.best_effort()
  expect fit.weights == [0.0, 25.0, 75.0] and fit.rounds == 1
  expect fit.gaps.map(gap => gap.difference()) == [-40.0, 40.0, 0.0, 0.0]
}

test "a target with no records is named, however small it is" {
  outcome = rake(sample([("old", 1.0)]), [age(5e-324, 1e9)], Options { tolerance: 0.99 })
  expect outcome is :unreachable(_, [:no_records(_)])
}

test "with no records at all, every positive target is named" {
  expect explanations(rake([], [age(0.0, 3.0), region(1.0, 2.0)])).size == 3
}

test "a target above the caps is named, and the rest of its grouping takes up the shortfall" {
  by_age = three_ages(16.0, 1.0, 3.0)
  records = sample([("teen", 1.0), ("young", 1.0), ("old", 1.0)])
  outcome = rake(records, [by_age], Options { caps: Caps { max_weight: 12.0 } })
  expect explanations(outcome) == ["age 'teen' needs 16, but the caps allow at most 12"]
  expect outcome.best_effort().weights == [12.0, 2.0, 6.0]
}

test "a target below the floors is named" {
  options = Options { caps: Caps { min_factor: 0.5 } }
  outcome = rake(square(), [age(0.0, 10.0), region(5.0, 5.0)], options)
  expect explanations(outcome) == ["age 'young' needs 0, but the caps allow no less than 1"]
  expect are_near(outcome.best_effort().weights, [0.5, 0.5, 4.5, 4.5])
}

test "caps that can't carry the grand total leave every record at its cap" {
  options = Options { caps: Caps { max_factor: 2.0 } }
  outcome = rake(square(), [age(3.0, 7.0), region(5.0, 5.0)], options)
  expect explanations(outcome).size == 3
  expect outcome.best_effort().weights == [2.0, 2.0, 2.0, 2.0]
}

test "a target whose records are all held down is named" {
  records = sample([("young north", 1.0), ("old south", 1.0)])
  expect explanations(rake(records, [age(0.0, 10.0), region(4.0, 6.0)])) == [
    "region 'north' needs 4, but can reach at most 0, as a target of zero holds down 1 of its records",
  ]
}

test "an empty state leaves gaps in the regions around it too, unless the states come first" {
  records = people(["north A", "north B", "south C"])
  groupings = [region(500.0, 500.0), state(200.0, 300.0, 400.0, 100.0)]
  (is_state_first, weights) = each((false, [222.22, 333.33, 444.44]), (true, [200.0, 300.0, 500.0]))
  outcome = rake_in_order(records, groupings, Options {}, is_state_first)
  expect explanations(outcome) == ["state 'D' needs 100, but has no records"]

  fit = outcome.best_effort()
  regions = fit.gaps.filter(gap => gap.target.grouping == "region")
  expect are_near(fit.weights, weights)
  expect regions.map(gap => gap.is_within(1e-6)) == [is_state_first, is_state_first]
}

test "the rest of a grouping makes up the number of records, if a target is over the caps" {
  records = people(["young", "old", "old", "old", "old"])
  outcome =
    rake(records, [age(600.0, 400.0)], Options { ..averaged, caps: Caps { max_weight: 2.0 } })
  expect explanations(outcome)
    == ["age 'young' needs 3, of a known total of 600, but the caps allow at most 2"]
  expect are_near(outcome.best_effort().weights, [2.0, 0.75, 0.75, 0.75, 0.75])
}

// The rest of the spoiled grouping makes up its grand total, which brings back the hidden totals.
test "a category with no records doesn't keep the other groupings from matching" (seed: u32) {
  var rng = random.new(seed)
  for _ in 0..5 {
    var survey = surveys.reachable(edit rng, [0.0, 0.1, 0.5, 1.0])
    edit spoiled = survey.groupings[rng.below(survey.groupings.size)]
    for edit row in spoiled.totals { row.1 /= 2.0 }
    spoiled.totals.push(("nobody", spoiled.totals.sum(row => row.1)))
    name = copy spoiled.name

    fit = survey.rake(max_rounds: 1_000).best_effort()
    expect survey.groupings.all(each => each.name == name or is_met(fit, each.name, 1e-6))
  }
}
