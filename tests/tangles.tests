// Groupings that can't be matched together, though no simpler obstacle is found.

import raking { Record, rake }
import ./helpers { explanations, people, pet_rows, pets, region, residence, skippable, yes_no }

test "three groupings that only conflict all together are named, and a fourth isn't" {
  rows = ["north", "south"].flat_map(place => pet_rows.map(row => "{place} {row}"))
  outcome = rake(people(rows), [region(30.0, 70.0)] + pets(40.0, 60.0))
  expect explanations(outcome) == [
    "the totals for cat, dog, fish can't all be met together; "
      + "the hardest to reach are cat 'yes', dog 'yes', fish 'yes'",
  ]
}

test "a tangle is found when the totals are only a little out" {
  // Everyone has just one pet, so the three totals have to add up to 100.
  groupings = pets(30.0, 70.0)[..2] + [yes_no("fish", 40.002, 59.998)]
  expect rake(people(pet_rows[..3]), groupings) is :unreachable(_, [:tangle(_)])
}

test "a grouping that the fit pushed on is left out of a tangle that doesn't need it" {
  rows = ["north yes no no", "south no no yes", "north no yes yes", "south no yes no"]
  outcome = rake(people(rows), [region(6.0, 4.0)] + pets(3.0, 7.0))
  expect outcome is :unreachable(_, [:tangle(hardest)])
    and hardest.map(target => target.grouping) == ["cat", "dog", "fish"]
}

test "a tangle names a grouping whose target of zero is part of it" {
  // The pets could be matched, were it not that the only person with all three is a visitor.
  rows = pet_rows.map(row => "{row} yes") + ["yes yes yes no"]
  outcome = rake(people(rows), pets(40.0, 60.0) + [yes_no("resident", 100.0, 0.0)])
  expect outcome is :unreachable(_, [:tangle(hardest)])
    and hardest.map(target => target.grouping) == ["cat", "dog", "fish", "resident"]
}

test "a tangle names the grouping that holds down all of the unanswered" {
  // The pets could be matched, were it not that the only person with two of them is abroad.
  rows = pet_rows.map(row => "{row} home")
  (records, groupings) = (people(rows), pets(40.0, 60.0).map(skippable) + [residence(100.0)])
  expect rake(records + people(["- yes yes home"]), groupings) is :matched(_)
  expect rake(records + people(["- yes yes abroad"]), groupings)
      is :unreachable(_, [:tangle(hardest)])
    and hardest.map(target => target.grouping) == ["cat", "dog", "fish", "residence"]
}

test "a tangle names what holds down the unanswered, if the others can't meet their share of zero" {
  rows = ["no no no", "yes yes yes", "no no yes", "no yes no", "no no yes"]
  records = people(rows).map(record => Record { categories: record.categories + ["home"] })
    + people(["- yes yes abroad", "- - yes abroad"])
  groupings = [
    skippable(yes_no("cat", 20.0, 80.0)),
    skippable(yes_no("dog", 90.0, 10.0)),
    yes_no("fish", 50.0, 50.0),
    residence(100.0),
  ]

  expect rake(records, groupings) is :unreachable(_, [:tangle(hardest)])
    and hardest.map(target => target.grouping) == ["cat", "dog", "fish", "residence"]
}
