import raking { Caps, Grouping, Options, rake }
import ./helpers {
  age, are_near, explanations, people, pet_rows, pets, rake_in_order, region, sample, square, state,
  three_ages, triangle, with_fallback, yes_no,
}

test "a positive target with no records is named, and the other groupings still match" {
  records = sample([("young north", 0.0), ("old north", 1.0), ("old south", 1.0)])
  outcome = rake(records, [age(40.0, 60.0), region(25.0, 75.0)])
  expect explanations(outcome) == ["age 'young' needs 40, but has no records"]

  fit = outcome.best_effort()
  expect fit.weights == [0.0, 25.0, 75.0] and fit.rounds == 1
  expect fit.gaps.map(gap => gap.difference()) == [-40.0, 40.0, 0.0, 0.0]
}

test "a target is named however small it is" {
  outcome = rake(sample([("old", 1.0)]), [age(5e-324, 1e9)], Options { tolerance: 0.99 })
  expect outcome is :unreachable(_, [:no_records(_)])
}

test "with no records at all, every positive target is named" {
  expect explanations(rake([], [age(0.0, 3.0), region(1.0, 2.0)])).size == 3
}

test "a target above the caps is named, and the rest of its grouping takes up the shortfall" {
  by_age = three_ages(16.0, 1.0, 3.0)
  records = sample([("teen", 1.0), ("young", 1.0), ("old", 1.0)])
  outcome = rake(records, [by_age], Options { caps: Caps { max_weight: 12.0 } })
  expect explanations(outcome) == ["age 'teen' needs 16, but the caps allow at most 12"]
  expect outcome.best_effort().weights == [12.0, 2.0, 6.0]
}

test "a target below the floors is named" {
  options = Options { caps: Caps { min_factor: 0.5 } }
  outcome = rake(square(), [age(0.0, 10.0), region(5.0, 5.0)], options)
  expect explanations(outcome) == ["age 'young' needs 0, but the caps allow no less than 1"]
  expect are_near(outcome.best_effort().weights, [0.5, 0.5, 4.5, 4.5])
}

test "caps that can't carry the grand total leave every record at its cap" {
  options = Options { caps: Caps { max_factor: 2.0 } }
  outcome = rake(square(), [age(3.0, 7.0), region(5.0, 5.0)], options)
  expect explanations(outcome).size == 3
  expect outcome.best_effort().weights == [2.0, 2.0, 2.0, 2.0]
}

test "a target whose records are all held down is named" {
  records = sample([("young north", 1.0), ("old south", 1.0)])
  expect explanations(rake(records, [age(0.0, 10.0), region(4.0, 6.0)])) == [
    "region 'north' needs 4, but can reach at most 0, as a target of zero holds down 1 of its records",
  ]
}

test "targets of two groupings that the same records have to carry are named together" {
  // All the young are in the north, which has too little for them.
  records = triangle()
  expect explanations(rake(records, [age(60.0, 40.0), region(50.0, 50.0)]))
    == ["age 'young' needs 60, but can reach at most 50 while region 'north' totals 50"]
}

test "caps and floors count toward a conflict" {
  records = square() + sample([("young north", 1.0), ("old south", 1.0)])
  groupings = [age(70.0, 30.0), region(30.0, 70.0)]
  expect rake(records, groupings) is :matched(_)

  outcome = rake(records, groupings, Options { caps: Caps { min_weight: 2.0, max_weight: 41.0 } })
  expect explanations(outcome)
    == ["age 'young' needs 70, but can reach at most 69 while region 'north' totals 30"]
}

test "a conflict can take several categories, and is told from its shorter side" {
  records = sample([("a north", 1.0), ("b north", 1.0), ("c north", 1.0), ("c south", 1.0)])
  types = Grouping { name: "type", totals: [("a", 3.0), ("b", 3.0), ("c", 4.0)] }
  expect explanations(rake(records, [types, region(5.0, 5.0)]))
    == ["region 'south' needs 5, but can reach at most 4 while type 'c' totals 4"]

  more = sample([("d south", 1.0), ("e south", 1.0)])
  more_types = Grouping { ..types, totals: types.totals + [("d", 1.0), ("e", 1.0)] }
  expect explanations(rake(records + more, [more_types, region(5.0, 7.0)]))
    == ["type 'a' + 'b' needs 6, but can reach at most 5 while region 'north' totals 5"]
}

test "targets that are only met in the limit aren't called unreachable" {
  // The second record has to go to zero, which each round only brings nearer.
  records = triangle()
  groupings = [age(50.0, 50.0), region(50.0, 50.0)]
  expect rake(records, groupings, Options { max_rounds: 20 }) is :unconverged(_)
  expect rake(records, groupings, Options { tolerance: 0.0 }) is not :unreachable(..)
  expect rake(records, groupings) is :matched(_)
  expect rake(records, groupings, Options { tolerance: 1e-3 }) is :matched(_)
}

test "three groupings that only conflict all together are named, and a fourth isn't" {
  rows = ["north", "south"].flat_map(place => pet_rows.map(row => "{place} {row}"))
  outcome = rake(people(rows), [region(30.0, 70.0)] + pets(40.0, 60.0))
  expect explanations(outcome) == [
    "the totals for cat, dog, fish can't all be met together; "
      + "the hardest to reach are cat 'yes', dog 'yes', fish 'yes'",
  ]
}

test "a fit stops once it has stalled short of targets that can't be met" {
  // Each round matches the regions, and takes the young nearer to the 50 that they can reach.
  records = triangle()
  fit = rake(records, [age(60.0, 40.0), region(50.0, 50.0)]).best_effort()
  expect fit.rounds == 10
  expect 49.8 < fit.weights[0] < 50.0 and fit.weights[2].is_near(50.0, 1e-6)
}

test "a conflict says so when it's down to a target of zero" {
  // Age and region could be matched, were it not that the only young southerner is a visitor.
  records = sample([
    ("young north yes", 1.0),
    ("young south no", 1.0),
    ("old north yes", 1.0),
    ("old south yes", 1.0),
  ])
  groupings = [age(60.0, 40.0), region(50.0, 50.0), yes_no("resident", 100.0, 0.0)]
  expect explanations(rake(records, groupings)) == [
    "age 'young' needs 60, but can reach at most 50 while region 'north' totals 50, "
      + "as a target of zero holds down 1 of its records",
  ]
}

test "a tangle names a grouping whose target of zero is part of it" {
  // The pets could be matched, were it not that the only person with all three is a visitor.
  rows = pet_rows.map(row => "{row} yes") + ["yes yes yes no"]
  outcome = rake(people(rows), pets(40.0, 60.0) + [yes_no("resident", 100.0, 0.0)])
  expect outcome is :unreachable(_, [:tangle(hardest)])
    and hardest.map(target => target.grouping) == ["cat", "dog", "fish", "resident"]
}

test "categories that are only just met aren't dragged into a conflict" {
  // Two ages fill one region, or one age fills two. Their shares of the grand total have to be
  // rounded for the flow.
  size = F64(each(1..=9))
  (rows, age_totals, region_totals) = each(
    (["a x", "b x"], [size, size], [2.0 * size, 0.0]),
    (["a x", "a y"], [2.0 * size, 0.0], [size, size]),
  )
  records = triangle() + people(rows)
  by_age = Grouping {
    name: "age",
    totals: age(60.0, 40.0).totals + [("a", age_totals[0]), ("b", age_totals[1])],
  }

  by_region = Grouping {
    name: "region",
    totals: region(50.0, 50.0).totals + [("x", region_totals[0]), ("y", region_totals[1])],
  }

  expect explanations(rake(records, [by_age, by_region]))
    == ["age 'young' needs 60, but can reach at most 50 while region 'north' totals 50"]
}

test "nor is a category that just reaches its total at the cap" {
  cap = F64(each(61..=69))
  rows = ["young north", "old north", "old south", "a x", "a y", "b x", "b y"]
  by_age = Grouping { name: "age", totals: age(60.0, 40.0).totals + [("a", 2.0 * cap), ("b", 2.0)] }
  by_region = Grouping {
    name: "region",
    totals: region(50.0, 50.0).totals + [("x", cap + 1.0), ("y", cap + 1.0)],
  }

  options = Options { caps: Caps { max_weight: cap } }
  expect explanations(rake(people(rows), [by_age, by_region], options))
    == ["age 'young' needs 60, but can reach at most 50 while region 'north' totals 50"]
}

test "a tangle is found when the totals are only a little out" {
  // Everyone has just one pet, so the three totals have to add up to 100.
  groupings = pets(30.0, 70.0)[..2] + [yes_no("fish", 40.002, 59.998)]
  expect rake(people(pet_rows[..3]), groupings) is :unreachable(_, [:tangle(_)])
}

test "a grouping that the fit pushed on is left out of a tangle that doesn't need it" {
  rows = ["north yes no no", "south no no yes", "north no yes yes", "south no yes no"]
  outcome = rake(people(rows), [region(6.0, 4.0)] + pets(3.0, 7.0))
  expect outcome is :unreachable(_, [:tangle(hardest)])
    and hardest.map(target => target.grouping) == ["cat", "dog", "fish"]
}

test "an empty state leaves gaps in the regions around it too, unless the states come first" {
  records = people(["north A", "north B", "south C"])
  groupings = [region(500.0, 500.0), state(200.0, 300.0, 400.0, 100.0)]
  (is_state_first, weights) = each((false, [222.22, 333.33, 444.44]), (true, [200.0, 300.0, 500.0]))
  outcome = rake_in_order(records, groupings, Options {}, is_state_first)
  expect explanations(outcome) == ["state 'D' needs 100, but has no records"]

  fit = outcome.best_effort()
  regions = fit.gaps.filter(gap => gap.target.grouping == "region")
  expect are_near(fit.weights, weights)
  expect regions.map(gap => gap.is_within(1e-6)) == [is_state_first, is_state_first]
}

test "separate shortfalls between two groupings are added up into one conflict" {
  regions = Grouping {
    name: "region",
    totals: [("a", 110.0), ("b", 90.0), ("c", 101.0), ("d", 99.0)],
  }

  outcome = rake(people(["a A", "b B", "c C", "d D"]), [regions, state(100.0, 100.0, 100.0, 100.0)])
  expect are_near(outcome.best_effort().weights, [100.0; 4])
  expect explanations(outcome)
    == ["region 'a' + 'c' needs 211, but can reach at most 200 while state 'A' + 'C' totals 200"]
}

test "a grouping with an obstacle of its own shows its conflict only once that's mended" {
  records = triangle()
  apart = three_ages(5.0, 55.0, 40.0)
  expect explanations(rake(records, [apart, region(50.0, 50.0)]))
    == ["age 'teen' needs 5, but has no records"]

  mended = with_fallback(apart, "teen", "young")
  outcome = rake(records, [mended, region(50.0, 50.0)])
  expect outcome.best_effort().merges.map(merge => "{merge}")
    == ["age 'teen' had 0 records, and was merged with 'young'"]
  expect explanations(outcome)
    == ["region 'south' needs 50, but can reach at most 40 while age 'old' totals 40"]
}
