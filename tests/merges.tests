// Which categories are merged, and how that's reported.

import raking { Caps, Fallback, Grouping, Options, rake }
import random
import ./helpers {
  are_near, crowd, explanations, matched, people, region, residence, sample, three_ages,
  with_fallback,
}
import ./models { model_merges }
import ./surveys { Survey }

fn mergeable_age(min_records: Int = 1) -> Grouping {
  Grouping {
    name: "age",
    totals: [("teen", 10.0), ("old", 60.0), ("young", 30.0)],
    fallbacks: [Fallback { from: "teen", into: "young" }, Fallback { from: "old", into: "young" }],
    min_records,
  }
}

test "a target with no records joins its fallback, and the merge is reported" {
  // The only teen has a weight of zero, which can't carry a target.
  records =
    sample([("teen north", 0.0), ("young north", 1.0), ("old north", 1.0), ("old south", 1.0)])
  fit = matched(rake(records, [mergeable_age(), region(75.0, 25.0)]))
  expect are_near(fit.weights, [0.0, 40.0, 35.0, 25.0])
  expect fit.merges.map(merge => "{merge}")
    == ["age 'teen' had 0 records, and was merged with 'young'"]
  expect fit.gaps[..2].map(gap => "{gap.target} {gap.target.total}")
    == ["age 'teen' + 'young' 40", "age 'old' 60"]
}

test "min_records says what's thin" {
  records = sample([("teen", 1.0), ("young", 3.0), ("old", 1.0), ("old", 1.0)])
  apart = matched(rake(records, [mergeable_age()]))
  expect apart.weights == [10.0, 30.0, 30.0, 30.0] and apart.merges.is_empty()

  merged = matched(rake(records, [mergeable_age(2)]))
  expect merged.merges.map(merge => merge.from) == ["teen"]
  expect merged.gaps.map(gap => gap.records) == [2, 2]
  expect matched(rake(records, [mergeable_age(3)])).merges.map(merge => merge.from)
    == ["teen", "old"]
  expect rake(records, [mergeable_age(0)]) fails :bad_min_records("age")
}

fn teen_or_young(min_records: Int = 1) -> Grouping {
  Grouping {
    name: "age",
    totals: [("teen", 100.0), ("young", 900.0)],
    fallbacks: [Fallback { from: "teen", into: "young" }],
    min_records,
  }
}

test "a category whose records are all held down isn't thin, so it's named and not merged" {
  outcome = rake(people(["teen abroad", "young home"]), [teen_or_young(), residence(1_000.0)])
  expect outcome.best_effort().merges.is_empty()
  expect are_near(outcome.best_effort().weights, [0.0, 1_000.0])
  expect explanations(outcome) == [
    "age 'teen' needs 100, but can reach at most 0, as a target of zero holds down 1 of its records",
  ]
}

test "a category that's beyond the caps is only merged if it's thin" {
  records = crowd([("teen", 1), ("young", 19)])
  options = Options { caps: Caps { max_weight: 60.0 } }
  outcome = rake(records, [teen_or_young()], options)
  expect outcome.best_effort().merges.is_empty()
  expect explanations(outcome) == ["age 'teen' needs 100, but the caps allow at most 60"]

  fit = matched(rake(records, [teen_or_young(min_records: 2)], options))
  expect fit.merges.map(merge => "{merge}")
    == ["age 'teen' had 1 record, and was merged with 'young'"]
  expect are_near(fit.weights, [50.0; 20])
}

test "the smallest positive total is still positive once it's merged with a zero" {
  by_age = with_fallback(three_ages(5e-324, 0.0, 1.0), "teen", "young")

  expect rake(sample([("old", 1.0)]), [by_age]) is :unreachable(_, [:no_records(_)])
}

test "a merge that finds no records is reported, and both its categories are named" {
  by_age = with_fallback(three_ages(1.0, 2.0, 3.0), "teen", "young")

  outcome = rake(sample([("old", 1.0)]), [by_age])
  expect explanations(outcome) == ["age 'teen' + 'young' needs 3, but has no records"]
  expect outcome.best_effort().merges.size == 1
}

test "fallbacks are tried in order, and the report follows the order of the groupings" (seed: u32) {
  var rng = random.new(seed)
  for _ in 0..10 {
    survey = Survey { ..surveys.any_survey(edit rng), caps: Caps {} }
    fit = survey.rake(max_rounds: 1).best_effort()
    expect fit.merges == model_merges(survey)
    expect fit.gaps.map(gap => (gap.target.grouping, gap.target.categories)).is_sorted()
  }
}
