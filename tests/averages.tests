// The targets and weights that `average_one` gives.

import raking { Caps, Options, Record, rake }
import random
import ./helpers {
  age, are_near, averaged, explanations, matched, people, region, residence, sample, skippable,
  square, targets, three_ages, with_fallback,
}
import ./models { counts }
import ./surveys { Survey, averaged_survey, known_total, names }

test "weights that average 1 add up to the number of records, and the gaps keep the known totals" {
  records = people(["young", "old", "old", "old", "old"])
  fit = matched(rake(records, [age(600.0, 400.0)], averaged))
  expect are_near(fit.weights, [3.0, 0.5, 0.5, 0.5, 0.5])
  expect fit.effective_sample_size.is_near(2.5, 1e-9)
  expect targets(fit) == ["age 'young' 3 600 1", "age 'old' 2 400 4"]
  expect are_near(fit.gaps.map(gap => gap.achieved), [3.0, 2.0])

  plain = matched(rake(records, [age(600.0, 400.0)]))
  expect are_near(plain.weights, [600.0, 100.0, 100.0, 100.0, 100.0])
  expect plain.effective_sample_size.is_near(2.5, 1e-9)
}

test "a record that starts at zero doesn't count toward the mean" {
  records = sample([("young", 10.0), ("young", 30.0), ("old", 20.0), ("old", 20.0), ("old", 0.0)])
  expect are_near(matched(rake(records, [age(600.0, 400.0)], averaged)).weights, [
    0.6, 1.8, 0.8, 0.8, 0.0,
  ])
}

test "each grouping shares out the same number of records" {
  fit = matched(rake(square(), [age(600.0, 400.0), region(750.0, 250.0)], averaged))
  expect are_near(fit.weights, [1.8, 0.6, 1.2, 0.4])
  expect fit.gaps.map(gap => gap.target.total) == [2.4, 1.6, 3.0, 1.0]
}

test "the unanswered count toward the mean, and have their share" {
  fit = matched(
    rake(people(["young", "old", "old", "-"]), [skippable(age(600.0, 400.0))], averaged)
  )
  expect are_near(fit.weights, [1.8, 0.6, 0.6, 1.0])
  expect targets(fit) == ["age 'young' 1.8 600 1", "age 'old' 1.2 400 2", "age unanswered 1 0 1"]
}

test "a record that a known total of zero holds down doesn't count toward the mean" {
  (row, grouping) =
    each(("old abroad", age(600.0, 400.0)), ("- abroad", skippable(age(600.0, 400.0))))
  fit = matched(
    rake(people(["young home", "old home", row]), [grouping, residence(1_000.0)], averaged)
  )
  expect are_near(fit.weights, [1.2, 0.8, 0.0])
}

test "a merged set has its share, and a category with no records is named with its own" {
  records = people(["young", "old"])
  grouping = three_ages(100.0, 500.0, 400.0)
  fit = matched(rake(records, [with_fallback(grouping, "teen", "young")], averaged))
  expect fit.merges.map(merge => "{merge}")
    == ["age 'teen' had 0 records, and was merged with 'young'"]
  expect are_near(fit.weights, [1.2, 0.8])
  expect targets(fit) == ["age 'teen' + 'young' 1.2 600 1", "age 'old' 0.8 400 1"]

  outcome = rake(records, [grouping], averaged)
  expect explanations(outcome)
    == ["age 'teen' needs 0.2, of a known total of 100, but has no records"]
  expect are_near(outcome.best_effort().weights, [10.0 / 9.0, 8.0 / 9.0])
}

test "if no record counts, the answer is the same as with average_one off" {
  records =
    each(List<Record>(), sample([("young home", 0.0)]), people(["young abroad", "- abroad"]))
  groupings = [skippable(age(600.0, 400.0)), residence(1_000.0)]
  expect rake(records, groupings, averaged) == rake(records, groupings)
}

fn capped(caps: Caps) -> Options { Options { ..averaged, caps } }

test "the caps apply to the weights that average 1" {
  records = sample([("young", 1.0), ("young", 9.0), ("old", 1.0), ("old", 1.0), ("old", 1.0)])
  fit = matched(rake(records, [age(600.0, 400.0)], capped(Caps {
    min_weight: 0.5,
    max_weight: 2.0,
  })))

  expect are_near(fit.weights, [1.0, 2.0, 2.0 / 3.0, 2.0 / 3.0, 2.0 / 3.0])
}

test "a factor is a multiple of the starting weight as it was given" {
  options = capped(Caps { min_factor: 0.5, max_factor: 2.0 })
  expect are_near(matched(rake(people(["young", "old"]), [age(600.0, 400.0)], options)).weights, [
    1.2, 0.8,
  ])
  expect explanations(rake(sample([("young", 500.0), ("old", 1.0)]), [age(600.0, 400.0)], options))
    == ["age 'young' needs 1.2, of a known total of 600, but the caps allow no less than 250"]
}

test "a record that's held down doesn't count, even if it has a floor" {
  records = people(["young home", "old home", "old abroad"])
  outcome = rake(records, [age(600.0, 400.0), residence(1_000.0)], capped(Caps { min_weight: 0.1 }))
  expect explanations(outcome)
    == ["residence 'abroad' needs 0, but the caps allow no less than 0.1"]
  expect are_near(outcome.best_effort().weights, [1.2, 0.7, 0.1])
}

test "a record counts if its total of zero is merged with a positive one" {
  groupings = [
    age(600.0, 400.0),
    with_fallback(residence(1_000.0), "abroad", "home", min_records: 2),
  ]
  fit = matched(rake(people(["young home", "old home", "old abroad"]), groupings, averaged))
  expect are_near(fit.weights, [1.8, 0.6, 0.6])
}

test "the unanswered's target is moved for the caps on the scale of weights that average 1" {
  var records = people(["young", "young", "old", "old", "-"])
  records[4].weight = 4.0
  fit = matched(rake(records, [skippable(age(600.0, 400.0))], capped(Caps { max_weight: 1.5 })))
  expect targets(fit) == ["age 'young' 2.1 600 2", "age 'old' 1.4 400 2", "age unanswered 1.5 0 1"]
}

test "the unanswered count even if their share rounds to zero" {
  records =
    sample([("young", 1e300), ("old", 1e300)]) + [Record { categories: [""], weight: 1e-300 }]
  expect are_near(matched(rake(records, [skippable(age(600.0, 400.0))], averaged)).weights, [
    1.8, 1.2, 0.0,
  ])
}

test "if nobody answered, the known totals are named on the same scale as the weights" {
  outcome = rake(
    people(["- north", "- south"]),
    [skippable(age(600.0, 400.0)), region(700.0, 300.0)],
    averaged,
  )
  expect explanations(outcome) == [
    "age 'young' needs 1.2, of a known total of 600, but has no records",
    "age 'old' needs 0.8, of a known total of 400, but has no records",
  ]
  expect are_near(outcome.best_effort().weights, [1.4, 0.6])
}

test "weights that average 1 are right for totals of any size" {
  unit = each(5e-324, 1e-300, 1e300, 3e307)
  fit = matched(rake(people(["young", "old", "old"]), [age(3.0 * unit, 2.0 * unit)], averaged))
  expect are_near(fit.weights, [1.8, 0.6, 0.6], 1e-12)
}

test "weights that average 1 are right if a merge rounds up a grand total that only just fits" {
  (half, step) = (F64(2).powi(1023), F64(2).powi(971))
  grouping = with_fallback(three_ages(0.75 * step, half, half - 1.5 * step), "teen", "young")

  fit = matched(rake(people(["young", "old", "old"]), [grouping], averaged))
  expect are_near(fit.weights, [1.5, 0.75, 0.75])
}

test "a positive known total with no records is named, however small its share is" {
  outcome = rake(people(["old"]), [age(1e-300, 1e300)], averaged)
  expect outcome is :unreachable(_, [:no_records(target)]) and target.known_total == 1e-300
}

test "a record counts however small its category's share is" {
  outcome = rake(people(["young", "old"]), [age(1e-300, 1e300)], averaged)
  expect outcome.best_effort().weights[1] == 2.0
}

test "whole totals that add up to the number of records are left as they are" {
  records = people(["young"]) + List.filled(48, Record { categories: ["old"] })
  expect rake(records, [age(1.0, 48.0)], averaged) == rake(records, [age(1.0, 48.0)])
}

test "the unanswered's target isn't moved to the whole number of records" {
  records = people(["young", "old", "-", "-"])
  outcome = rake(records, [skippable(age(600.0, 400.0))], capped(Caps { min_weight: 2.0 }))
  expect targets(outcome.best_effort())
    == ["age 'young' 1.2 600 1", "age 'old' 0.8 400 1", "age unanswered 2 0 2"]
}

test "averaging 1 changes no merge, and nothing at all if no record counts" (seed: u32) {
  var rng = random.new(seed)
  for _ in 0..10 {
    survey = averaged_survey(edit rng) else continue
    (outcome, plain) = (survey.rake(), Survey { ..survey, average_one: false }.rake())
    fit = plain.best_effort()
    expect outcome.best_effort().merges == fit.merges
    if not survey.records.any(record => counts(survey, fit, record)) { expect outcome == plain }
  }
}

test "averaging 1 gives the same answer as totals that are scaled down by hand" (seed: u32) {
  var rng = random.new(seed)
  for _ in 0..10 {
    survey = averaged_survey(edit rng) else continue
    outcome = survey.rake()
    fit = outcome.best_effort()
    counted = survey.records.count(record => counts(survey, fit, record))
    if counted == 0 { continue }

    var by_hand = Survey { ..survey, average_one: false }
    for edit grouping in by_hand.groupings {
      grand_total = known_total(grouping, names)
      for edit row in grouping.totals { row.1 = row.1 / grand_total * F64(counted) }
    }

    expected = by_hand.rake()
    expect (outcome is :matched(_)) == (expected is :matched(_))
    expect (outcome is :unreachable(..)) == (expected is :unreachable(..))
    if outcome is :matched(_) { expect are_near(fit.weights, expected.best_effort().weights) }
  }
}
