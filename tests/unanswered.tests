// The targets and weights of a grouping with unanswered records.

import raking { Caps, Grouping, Options, Record, rake }
import random
import ./helpers {
  age, are_near, explanations, matched, people, region, residence, sample, skippable, skippable_age,
  targets, three_ages, with_fallback,
}
import ./surveys { codes, known_total, names }

test "the unanswered keep their share, and the known mix applies to the rest" {
  fit = matched(rake(people(["young", "old", "old", "-"]), [skippable_age()]))
  expect are_near(fit.weights, [45.0, 15.0, 15.0, 25.0])
  expect targets(fit) == ["age 'young' 45 60 1", "age 'old' 30 40 2", "age unanswered 25 0 1"]
  expect fit.gaps.map(gap => gap.target.includes_unanswered) == [false, false, true]
  expect fit.gaps.map(gap => gap.target.makes_room_for_unanswered) == [true, true, false]
  expect are_near(fit.gaps.map(gap => gap.achieved), [45.0, 30.0, 25.0])
}

test "several codes share one gap, and a record that starts at zero takes no part" {
  records = people(["young", "old", "-"]) + sample([("refused", 2.0), ("refused", 0.0)])
  fit = matched(rake(records, [
    Grouping { ..skippable_age(), unanswered_codes: ["", "refused", ""] },
  ]))
  expect are_near(fit.weights, [24.0, 16.0, 20.0, 40.0, 0.0])
  expect targets(fit) == ["age 'young' 24 60 1", "age 'old' 16 40 1", "age unanswered 60 0 2"]

  expect matched(rake(records[..2] + records[4..], [
    Grouping { ..skippable_age(), unanswered_codes: ["refused"] },
  ])).gaps.size == 2
}

test "a record that's unanswered in one grouping is fitted as usual in the others" {
  records = people(["young north", "young south", "old north", "old south", "- north"])
  fit = matched(rake(records, [skippable_age(), skippable(region(50.0, 50.0))]))
  expect are_near(fit.weights, [18.0, 30.0, 12.0, 20.0, 20.0])
  expect targets(fit)[2..]
    == ["age unanswered 20 0 1", "region 'north' 50 50 3", "region 'south' 50 50 2"]
}

test "a record may be unanswered in every grouping" {
  records = people(["young north", "young south", "old north", "old south", "- -"])
  fit = matched(rake(records, [skippable_age(), skippable(region(50.0, 50.0))]))
  expect are_near(fit.weights, [24.0, 24.0, 16.0, 16.0, 20.0])
}

test "records that a total of zero holds down count on neither side of the share" {
  (row, count) = each(("- abroad", 2), ("old abroad", 1))
  var records = people(["young home", "old home", "old home", "- home", row])
  records[4].weight = 5.0
  fit = matched(rake(records, [skippable_age(), residence(100.0)]))
  expect are_near(fit.weights, [45.0, 15.0, 15.0, 25.0, 0.0])
  expect targets(fit)[2] == "age unanswered 25 0 {count}"
}

test "a total of zero that's merged with a positive one holds nobody down" {
  records = people(["young home", "old home", "old home", "- abroad"])
  fit = matched(rake(records, [
    skippable_age(),
    with_fallback(residence(100.0), "abroad", "home", min_records: 2),
  ]))
  expect are_near(fit.weights, [45.0, 15.0, 15.0, 25.0])
}

test "the unanswered count toward no category's size, and are never merged" {
  grouping = skippable(with_fallback(three_ages(10.0, 50.0, 40.0), "teen", "young", min_records: 2))
  fit = matched(rake(people(["teen", "young", "old", "old", "-"]), [grouping]))
  expect fit.merges.map(merge => "{merge}")
    == ["age 'teen' had 1 record, and was merged with 'young'"]
  expect are_near(fit.weights, [24.0, 24.0, 16.0, 16.0, 20.0])
  expect targets(fit)
    == ["age 'teen' + 'young' 48 60 2", "age 'old' 32 40 2", "age unanswered 20 0 1"]
}

test "no category can be taken for the unanswered" {
  grouping = Grouping {
    name: "age",
    totals: [("", 60.0), ("unanswered", 40.0)],
    unanswered_codes: ["refused"],
  }

  fit = matched(rake(people(["-", "unanswered", "unanswered", "refused"]), [grouping]))
  expect fit.gaps.map(gap => gap.target.includes_unanswered) == [false, false, true]
  expect targets(fit) == ["age '' 45 60 1", "age 'unanswered' 30 40 2", "age unanswered 25 0 1"]
}

test "the unanswered's share is right for starting weights of any size" {
  start = each(5e-324, 1e-300, F64.max_value())
  var records = people(["young", "old", "old", "-"])
  for edit record in records { record.weight = start }
  expect are_near(matched(rake(records, [skippable_age()])).weights, [45.0, 15.0, 15.0, 25.0])
}

test "those who answered keep the known mix, however little they weigh" {
  var records = people(["young", "old", "-"])
  records[2].weight = 2e20
  expect are_near(matched(rake(records, [skippable_age()])).weights, [6e-19, 4e-19, 100.0])
}

test "a positive known total with no records is named, however small it's scaled" {
  (known, start) = each((5e-324, 3.0), (1e-300, 1e300), (60.0, F64.max_value()))
  records = sample([("old", 1e-30)]) + [Record { categories: [""], weight: start }]
  outcome = rake(records, [skippable(age(known, 40.0))])
  expect outcome is :unreachable(_, [:no_records(target)]) and target.known_total == known
}

test "the unanswered's share is moved down to the caps, if it's over them" {
  var records = people(["young", "young", "old", "old", "-"])
  records[4].weight = 4.0
  fit = matched(rake(records, [skippable_age()], Options { caps: Caps { max_weight: 30.0 } }))
  expect targets(fit) == ["age 'young' 42 60 2", "age 'old' 28 40 2", "age unanswered 30 0 1"]
  expect are_near(fit.weights, [21.0, 21.0, 14.0, 14.0, 30.0])
}

test "the unanswered's share is moved up to the floors, if it's under them" {
  var records = people(["young", "old", "-"])
  records[2].weight = 0.01
  fit = matched(rake(records, [skippable_age()], Options { caps: Caps { min_weight: 10.0 } }))
  expect are_near(fit.weights, [54.0, 36.0, 10.0])
}

test "a record that's held down adds only its floor to what the unanswered can weigh" {
  var records = people(["young home", "young home", "old home", "old home", "- home", "- abroad"])
  records[4].weight = 4.0
  fit = matched(rake(records, [skippable_age(), residence(100.0)], Options {
    caps: Caps { max_weight: 30.0 },
  }))

  expect are_near(fit.weights, [21.0, 21.0, 14.0, 14.0, 30.0, 0.0])
}

test "the unanswered's share isn't moved to the whole grand total, or past it" {
  options = Options { caps: Caps { min_weight: each(50.0, 51.0) } }
  outcome = rake(people(["young", "old", "-", "-"]), [skippable_age()], options)
  expect targets(outcome.best_effort())
    == ["age 'young' 30 60 1", "age 'old' 20 40 1", "age unanswered 50 0 2"]
  expect outcome is :unreachable(_, [_, _, :too_low(target, _)]) and target.includes_unanswered
}

test "if nobody answered, the known totals are named, and the other groupings are fitted" {
  outcome = rake(people(["- north", "- south"]), [skippable_age(), region(70.0, 30.0)])
  expect explanations(outcome)
    == ["age 'young' needs 60, but has no records", "age 'old' needs 40, but has no records"]

  fit = outcome.best_effort()
  expect are_near(fit.weights, [70.0, 30.0]) and fit.rounds == 1
  expect targets(fit)[..3] == ["age 'young' 60 60 0", "age 'old' 40 40 0", "age unanswered 100 0 2"]
}

test "if nobody answered, the groupings that come earlier are fitted too" {
  outcome = rake(people(["north -", "south -"]), [region(70.0, 30.0), skippable_age()])
  expect are_near(outcome.best_effort().weights, [70.0, 30.0])
}

test "nobody answered if those who did are all held down" {
  outcome = rake(people(["young abroad", "- home", "- home"]), [skippable_age(), residence(100.0)])
  expect explanations(outcome) == [
    "age 'young' needs 60, but can reach at most 0, as a target of zero holds down 1 of its records",
    "age 'old' needs 40, but has no records",
  ]
  expect are_near(outcome.best_effort().weights, [0.0, 50.0, 50.0])
}

test "if nobody answered, the known totals don't fill what the caps take from the unanswered" {
  outcome = rake(people(["-", "-"]), [skippable_age()], Options { caps: Caps { max_weight: 30.0 } })
  expect explanations(outcome).size == 2
  expect targets(outcome.best_effort())
    == ["age 'young' 60 60 0", "age 'old' 40 40 0", "age unanswered 60 0 2"]
}

test "if every record is held down, the unanswered have no share" {
  outcome = rake(people(["young abroad", "- abroad"]), [skippable_age(), residence(100.0)])
  expect targets(outcome.best_effort())[..3]
    == ["age 'young' 60 60 1", "age 'old' 40 40 0", "age unanswered 0 0 1"]
}

test "a grand total of zero takes the unanswered to zero too" {
  expect matched(rake(people(["young", "-"]), [skippable(age(0.0, 0.0))])).weights == [0.0, 0.0]
}

test "the unanswered are fitted as one more category would be" (seed: u32) {
  var rng = random.new(seed)
  for _ in 0..5 {
    var survey = surveys.reachable(edit rng, [0.2, 0.5])
    surveys.skip_questions(edit rng, edit survey)
    outcome = survey.rake()
    fit = outcome.best_effort()

    var plain = copy survey
    for edit record in plain.records {
      for edit category in record.categories {
        if codes.has(category) { category = "none" }
      }
    }

    for edit grouping in plain.groupings {
      totals = fit.gaps
        .filter(gap => gap.target.grouping == grouping.name)
        .map(gap => (Text(gap.target.categories.first() else "none"), gap.target.total))

      // If nobody answered, no plain grouping has these targets.
      if not totals.sum(row => row.1).is_near(known_total(grouping, names), 1e-11) {
        expect outcome is :unreachable(..)
        return
      }

      grouping = Grouping { name: grouping.name, totals }
    }

    expected = plain.rake()
    expect (outcome is :matched(_)) == (expected is :matched(_))
    expect (outcome is :unreachable(..)) == (expected is :unreachable(..))
    if outcome is :matched(_) { expect are_near(fit.weights, expected.best_effort().weights) }
  }
}

test "codes change nothing if only records that start at zero have them" (seed: u32) {
  var rng = random.new(seed)
  for _ in 0..10 {
    var survey = surveys.any_survey(edit rng)
    expected = survey.rake()
    for edit grouping in survey.groupings { grouping.unanswered_codes = codes }
    for edit record in survey.records {
      if record.weight == 0.0 { record.categories[0] = codes[0] }
    }

    expect survey.rake() == expected
  }
}
