import raking { Fallback, Grouping, Options, Record, rake }
import ./helpers {
  age, are_near, explanations, matched, people, region, sample, skippable, square, targets,
}

const averaged = Options { average_one: true }

fn ages() -> Grouping { age(600.0, 400.0) }

fn residence() -> Grouping {
  Grouping { name: "residence", totals: [("home", 1_000.0), ("abroad", 0.0)] }
}

test "the weights add up to the number of records, and the gaps keep the known totals" {
  records = people(["young", "old", "old", "old", "old"])
  fit = matched(rake(records, [ages()], averaged))
  expect are_near(fit.weights, [3.0, 0.5, 0.5, 0.5, 0.5])
  expect fit.effective_sample_size.is_near(2.5, 1e-9)
  expect targets(fit) == ["age 'young' 3 600 1", "age 'old' 2 400 4"]
  expect are_near(fit.gaps.map(gap => gap.achieved), [3.0, 2.0])

  plain = matched(rake(records, [ages()]))
  expect are_near(plain.weights, [600.0, 100.0, 100.0, 100.0, 100.0])
  expect plain.effective_sample_size.is_near(2.5, 1e-9)
}

test "a record that starts at zero doesn't count" {
  records = sample([("young", 10.0), ("young", 30.0), ("old", 20.0), ("old", 20.0), ("old", 0.0)])
  expect are_near(matched(rake(records, [ages()], averaged)).weights, [0.6, 1.8, 0.8, 0.8, 0.0])
}

test "each grouping shares out the same number" {
  fit = matched(rake(square(), [ages(), region(750.0, 250.0)], averaged))
  expect are_near(fit.weights, [1.8, 0.6, 1.2, 0.4])
  expect fit.gaps.map(gap => gap.target.total) == [2.4, 1.6, 3.0, 1.0]
}

test "the unanswered count, and have their share" {
  fit = matched(rake(people(["young", "old", "old", "-"]), [skippable(ages())], averaged))
  expect are_near(fit.weights, [1.8, 0.6, 0.6, 1.0])
  expect targets(fit) == ["age 'young' 1.8 600 1", "age 'old' 1.2 400 2", "age unanswered 1 0 1"]
}

test "a record that a known total of zero holds down doesn't count" {
  (row, grouping) = each(("old abroad", ages()), ("- abroad", skippable(ages())))
  fit = matched(rake(people(["young home", "old home", row]), [grouping, residence()], averaged))
  expect are_near(fit.weights, [1.2, 0.8, 0.0])
}

test "a merged set has its share, and a category with no records is named with its own" {
  records = people(["young", "old"])
  grouping = Grouping { name: "age", totals: [("teen", 100.0), ("young", 500.0), ("old", 400.0)] }
  fallbacks: List<Fallback> = [Fallback { from: "teen", into: "young" }]
  fit = matched(rake(records, [Grouping { ..grouping, fallbacks }], averaged))
  expect fit.merges.map(merge => "{merge}")
    == ["age 'teen' had 0 records, and was merged with 'young'"]
  expect are_near(fit.weights, [1.2, 0.8])
  expect targets(fit) == ["age 'teen' + 'young' 1.2 600 1", "age 'old' 0.8 400 1"]

  outcome = rake(records, [grouping], averaged)
  expect explanations(outcome)
    == ["age 'teen' needs 0.2, of a known total of 100, but has no records"]
  expect are_near(outcome.best_effort().weights, [10.0 / 9.0, 8.0 / 9.0])
}

test "if no record counts, the answer is the same as with the option off" {
  records =
    each(List<Record>(), sample([("young home", 0.0)]), people(["young abroad", "- abroad"]))
  groupings = [skippable(ages()), residence()]
  expect rake(records, groupings, averaged) == rake(records, groupings)
}

test "a call with no groupings has no shares to go by" {
  records = [Record { categories: [] }]
  expect rake(records, [], averaged) fails :no_groupings
  expect rake([], [], averaged) fails :no_groupings
  expect matched(rake(records, [])).weights == [1.0]
}

test "nor has one with a grand total of zero" {
  records = sample([("young", 1.0), ("old", 1.0)])
  zero = each(0.0, -0.0)
  expect rake(records, [age(zero, zero)], averaged) fails :zero_grand_total
  expect rake([], [Grouping { name: "age", totals: [] }], averaged) fails :zero_grand_total
  expect matched(rake(records, [age(zero, zero)])).weights == [0.0, 0.0]
}

test "grand totals still have to agree, though their shares would" {
  other = each(region(60.0, 40.0), region(0.0, 0.0))
  expect rake(square(), [age(600.0, 400.0), other], averaged) fails :totals_disagree(..)
}
