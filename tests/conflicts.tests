// Targets of two groupings that can each be reached, but not together.

import raking { Caps, Grouping, Options, Record, rake }
import ./helpers {
  age, are_near, averaged, explanations, people, region, sample, skippable, skippable_age, square,
  state, three_ages, triangle, with_fallback, yes_no,
}

test "targets of two groupings that the same records have to carry are named together" {
  // All the young are in the north, which has too little for them.
  records = triangle()
  expect explanations(rake(records, [age(60.0, 40.0), region(50.0, 50.0)]))
    == ["age 'young' needs 60, but can reach at most 50 while region 'north' totals 50"]
}

test "caps and floors count toward a conflict" {
  records = square() + sample([("young north", 1.0), ("old south", 1.0)])
  groupings = [age(70.0, 30.0), region(30.0, 70.0)]
  expect rake(records, groupings) is :matched(_)

  outcome = rake(records, groupings, Options { caps: Caps { min_weight: 2.0, max_weight: 41.0 } })
  expect explanations(outcome)
    == ["age 'young' needs 70, but can reach at most 69 while region 'north' totals 30"]
}

test "a conflict can take several categories, and is told from its shorter side" {
  records = sample([("a north", 1.0), ("b north", 1.0), ("c north", 1.0), ("c south", 1.0)])
  types = Grouping { name: "type", totals: [("a", 3.0), ("b", 3.0), ("c", 4.0)] }
  expect explanations(rake(records, [types, region(5.0, 5.0)]))
    == ["region 'south' needs 5, but can reach at most 4 while type 'c' totals 4"]

  more = sample([("d south", 1.0), ("e south", 1.0)])
  more_types = Grouping { ..types, totals: types.totals + [("d", 1.0), ("e", 1.0)] }
  expect explanations(rake(records + more, [more_types, region(5.0, 7.0)]))
    == ["type 'a' + 'b' needs 6, but can reach at most 5 while region 'north' totals 5"]
}

test "separate shortfalls between two groupings are added up into one conflict" {
  regions = Grouping {
    name: "region",
    totals: [("a", 110.0), ("b", 90.0), ("c", 101.0), ("d", 99.0)],
  }

  outcome = rake(people(["a A", "b B", "c C", "d D"]), [regions, state(100.0, 100.0, 100.0, 100.0)])
  expect are_near(outcome.best_effort().weights, [100.0; 4])
  expect explanations(outcome)
    == ["region 'a' + 'c' needs 211, but can reach at most 200 while state 'A' + 'C' totals 200"]
}

test "a conflict says so when it's down to a target of zero" {
  // Age and region could be matched, were it not that the only young southerner is a visitor.
  records = sample([
    ("young north yes", 1.0),
    ("young south no", 1.0),
    ("old north yes", 1.0),
    ("old south yes", 1.0),
  ])
  groupings = [age(60.0, 40.0), region(50.0, 50.0), yes_no("resident", 100.0, 0.0)]
  expect explanations(rake(records, groupings)) == [
    "age 'young' needs 60, but can reach at most 50 while region 'north' totals 50, "
      + "as a target of zero holds down 1 of its records",
  ]
}

test "categories that are only just met aren't dragged into a conflict" {
  // Two ages fill one region, or one age fills two. Their shares of the grand total have to be
  // rounded for the flow.
  size = F64(each(1..=9))
  (rows, age_totals, region_totals) = each(
    (["a x", "b x"], [size, size], [2.0 * size, 0.0]),
    (["a x", "a y"], [2.0 * size, 0.0], [size, size]),
  )
  records = triangle() + people(rows)
  by_age = Grouping {
    name: "age",
    totals: age(60.0, 40.0).totals + [("a", age_totals[0]), ("b", age_totals[1])],
  }

  by_region = Grouping {
    name: "region",
    totals: region(50.0, 50.0).totals + [("x", region_totals[0]), ("y", region_totals[1])],
  }

  expect explanations(rake(records, [by_age, by_region]))
    == ["age 'young' needs 60, but can reach at most 50 while region 'north' totals 50"]
}

test "a category that just reaches its total at the cap isn't dragged into a conflict" {
  cap = F64(each(61..=69))
  rows = ["young north", "old north", "old south", "a x", "a y", "b x", "b y"]
  by_age = Grouping { name: "age", totals: age(60.0, 40.0).totals + [("a", 2.0 * cap), ("b", 2.0)] }
  by_region = Grouping {
    name: "region",
    totals: region(50.0, 50.0).totals + [("x", cap + 1.0), ("y", cap + 1.0)],
  }

  options = Options { caps: Caps { max_weight: cap } }
  expect explanations(rake(people(rows), [by_age, by_region], options))
    == ["age 'young' needs 60, but can reach at most 50 while region 'north' totals 50"]
}

test "a grouping with an obstacle of its own shows its conflict only once that's mended" {
  records = triangle()
  apart = three_ages(5.0, 55.0, 40.0)
  expect explanations(rake(records, [apart, region(50.0, 50.0)]))
    == ["age 'teen' needs 5, but has no records"]

  mended = with_fallback(apart, "teen", "young")
  outcome = rake(records, [mended, region(50.0, 50.0)])
  expect outcome.best_effort().merges.map(merge => "{merge}")
    == ["age 'teen' had 0 records, and was merged with 'young'"]
  expect explanations(outcome)
    == ["region 'south' needs 50, but can reach at most 40 while age 'old' totals 40"]
}

test "a conflict is found between groupings that aren't next to each other" {
  records = sample([("young all north", 1.0), ("old all north", 1.0), ("old all south", 1.0)])
  everyone = Grouping { name: "everyone", totals: [("all", 100.0)] }
  outcome = rake(records, [age(60.0, 40.0), everyone, region(50.0, 50.0)])
  expect outcome is :unreachable(_, [:conflict(wanted, limit, _, _)])
    and (wanted.grouping, limit.grouping) == ("age", "region")
}

test "the unanswered can be on either side of a conflict" {
  records = people(["young north", "old north", "old south", "- south"])
  expect explanations(rake(records, [skippable_age(), region(80.0, 20.0)]))
    == ["age unanswered needs 25, but can reach at most 20 while region 'south' totals 20"]

  apart = people(["north young", "north old", "north -", "south -"])
  expect explanations(rake(apart, [region(40.0, 60.0), skippable_age()]))
    == ["region 'south' needs 60, but can reach at most 50 while age unanswered totals 50"]
}

test "a conflict can take in both a category and the unanswered, who count as one name" {
  records = people(["a north", "- north", "b north", "b south", "c south"])
  types = skippable(Grouping { name: "type", totals: [("a", 50.0), ("b", 25.0), ("c", 25.0)] })
  expect explanations(rake(records, [types, region(55.0, 45.0)])) == [
    "type 'a' + unanswered needs 60, for the unanswered and a known total of 50, "
      + "but can reach at most 55 while region 'north' totals 55; "
      + "the unanswered in type keep their share",
  ]

  swapped = records.map(record => Record { categories: record.categories.reversed() })
  expect explanations(rake(swapped, [region(55.0, 45.0), types])) == [
    "region 'south' needs 45, "
      + "but can reach at most 40 while type 'b' + 'c' totals 40, of a known total of 50; "
      + "the unanswered in type keep their share",
  ]
}

test "a conflict is found when the weights average 1, however large the population is" {
  unit = each(1.0, 1e12)
  records = triangle()
  groupings = [age(600.0 * unit, 400.0 * unit), region(500.0 * unit, 500.0 * unit)]
  expect explanations(rake(records, groupings, averaged)) == [
    "age 'young' needs 1.8, of a known total of {600.0 * unit}, "
      + "but can reach at most 1.5 while region 'north' totals 1.5, of a known total of {500.0 * unit}",
  ]
}
