// What an obstacle's message says about known totals and the unanswered.

import raking { Caps, Fit, Options, Record, Target, rake }
import random
import ./helpers {
  age, are_near, averaged, crowd, explanations, people, pet_rows, pets, region, sample, skippable,
  skippable_age, state, state_rows, three_ages,
}
import ./surveys

test "an obstacle gives a scaled target's known total" {
  options = Options { caps: Caps { max_weight: 40.0 } }
  outcome = rake(people(["young", "old", "old", "-"]), [skippable_age()], options)
  expect explanations(outcome)
    == ["age 'young' needs 45, of a known total of 60, but the caps allow at most 40"]
  expect outcome is :unreachable(fit, [:too_high(target, most, 0)])
    and (target.total, target.known_total, most) == (45.0, 60.0, 40.0)
    and are_near(fit.weights, [40.0, 180.0 / 11.0, 180.0 / 11.0, 300.0 / 11.0])
}

test "a conflict gives the known totals of both its sides" {
  records = people(["young north", "old north", "old south", "old -", "- south"])
  expect explanations(rake(records, [skippable_age(), skippable(region(50.0, 50.0))])) == [
    "age 'young' needs 48, of a known total of 60, "
      + "but can reach at most 40 while region 'north' totals 40, of a known total of 50; "
      + "the unanswered in age, region keep their share",
  ]
}

test "a known total that would read the same as its target is left out" {
  grouping = three_ages(0.1, 0.9, 2.0)
  expect explanations(rake(people(["young", "old", "old"]), [grouping], averaged))
    == ["age 'teen' needs 0.1, but has no records"]
}

test "an obstacle gives the known total just when it reads differently from the target" (
  seed: u32,
) {
  var rng = random.new(seed)
  for _ in 0..20 {
    // The totals add up to the number of records, or nearly, or not at all.
    count = rng.between(2, 9)
    scale = [1.0, 1.0, 1.0 + 1e-14, 1.0 + 1e-9, 300.0][rng.below(5)]
    young = F64(rng.between(1, 19)) / 10.0
    records = sample([("old", 1.0)]).flat_map(record => List.filled(count, record))
    grouping = age(young * scale, (F64(count) - young) * scale)
    [text] = explanations(rake(records, [grouping], Options { average_one: true }))
      else panic("expected one obstacle")

    numbers = text.words().filter_map(word => word.trim_suffix(",").to_float())
    expect numbers.size == if scale < 1.0 + 1e-12 { 1 } else { 2 }
    expect numbers[0] == young and numbers[numbers.size - 1].is_near(young * scale, 1e-11 * scale)
  }
}

test "an obstacle says so if it's about the unanswered" {
  outcome = rake(people(["young", "-", "-", "-"]), [skippable_age()], Options {
    caps: Caps { min_weight: 40.0 },
  })

  expect explanations(outcome) == [
    "age 'young' needs 15, of a known total of 60, but the caps allow no less than 40; "
      + "the unanswered in age keep their share",
    "age 'old' needs 10, of a known total of 40, but has no records",
    "age unanswered needs 75, but the caps allow no less than 120",
  ]
}

test "a conflict says so when it's the unanswered that made a target smaller" {
  var records = people(["north -"]) + crowd(state_rows)
  states = skippable(state(2e5, 3e5, 2.5e5, 2.5e5))
  expect explanations(rake(records, [region(5e5, 5e5), states])) == [
    "region 'south' needs 500000, but can reach at most 499500.4995 "
      + "while state 'C' + 'D' totals 499500.4995, of a known total of 500000; "
      + "the unanswered in state keep their share",
  ]

  // These are the ways out that README.md gives.
  expect rake(records, [region(5e5, 5e5), states], Options { tolerance: 0.001 }) is :matched(_)
  by_state = records.map(record => Record { categories: [record.categories[1]] })
  expect rake(by_state, [states]) is :matched(_)
  expect rake(people(["north A"]) + records[1..], [region(5e5, 5e5), states]) is :matched(_)
  records[0].weight = 0.0
  expect rake(records, [region(5e5, 5e5), states]) is :matched(_)
}

test "a too-low obstacle says so when it's the unanswered that took its target below the floors" {
  options = Options { caps: Caps { min_weight: 24.0 } }
  expect explanations(rake(people(["young", "young", "old", "-"]), [skippable_age()], options)) == [
    "age 'young' needs 45, of a known total of 60, but the caps allow no less than 48; "
      + "the unanswered in age keep their share",
  ]
}

fn is_made_smaller(fit: Fit, target: Target) -> Bool {
  fit.gaps.any(gap => {
    gap.target.grouping == target.grouping
      and gap.target.categories.any(category => target.categories.has(category))
      and gap.target.total < gap.target.known_total
  })
}

test "a conflict or a too-low target ends by naming just the groupings that made room" (seed: u32) {
  var rng = random.new(seed)
  for _ in 0..20 {
    var survey = surveys.any_survey(edit rng)
    surveys.skip_questions(edit rng, edit survey)
    :unreachable(fit, obstacles) = survey.rake(max_rounds: 1) else continue
    for obstacle in obstacles {
      quoted: List<Target> = match obstacle {
        :too_low(target, _) => [target]
        :conflict(wanted, limit, _, _) => [wanted, limit]
        :no_records(_) | :too_high(..) | :tangle(_) => []
      }

      names = quoted.filter(target => is_made_smaller(fit, target)).map(target => target.grouping)
      if names.is_empty() {
        expect not "{obstacle}".contains("; the unanswered")
      } else {
        expect "{obstacle}".ends_with("; the unanswered in {names.join(", ")} keep their share")
      }
    }
  }
}

test "a tangle says which of its groupings have unanswered records" {
  records = people(pet_rows + ["- no no"])
  expect explanations(rake(records, pets(40.0, 60.0).map(skippable))) == [
    "the totals for cat, dog, fish can't all be met together "
      + "while the unanswered in cat keep their share; "
      + "the hardest to reach are cat unanswered, dog 'yes', fish 'yes'",
  ]
}

test "a tangle says that a grouping has unanswered records, even if it names a category of it" {
  records = people(pet_rows + ["- yes no"])
  expect explanations(rake(records, pets(40.0, 60.0).map(skippable))) == [
    "the totals for cat, dog, fish can't all be met together "
      + "while the unanswered in cat keep their share; "
      + "the hardest to reach are cat 'yes', dog 'yes', fish 'yes'",
  ]
}

test "a tangle only speaks of the unanswered where there are some" {
  records = people(pet_rows)
  groupings = pets(400.0, 600.0).map(skippable)
  expect explanations(rake(records, groupings, averaged)) == [
    "the totals for cat, dog, fish can't all be met together; "
      + "the hardest to reach are cat 'yes', dog 'yes', fish 'yes'",
  ]
  expect explanations(rake(records + people(["- yes no"]), groupings, averaged)) == [
    "the totals for cat, dog, fish can't all be met together "
      + "while the unanswered in cat keep their share; "
      + "the hardest to reach are cat 'yes', dog 'yes', fish 'yes'",
  ]
}
