// Whatever its kind, an obstacle is true: its numbers are right, and targets that can be reached
// never get one, even by rounding.

import math
import raking { Caps, Fit, Obstacle, Options, Record, Target, rake }
import random
import ./helpers { age, region, sample, triangle }
import ./models { has_whole_answer }
import ./surveys { Survey, codes, least, most }

fn counts_toward(survey: Survey, record: Record, target: Target) -> Bool {
  column =
    survey.groupings.find_where(each => each.name == target.grouping) else panic("no grouping")
  category = record.categories[column]
  record.weight > 0.0
    and (target.categories.has(category) or (target.includes_unanswered and codes.has(category)))
}

fn is_held_down_by_target(survey: Survey, fit: Fit, record: Record) -> Bool {
  fit.gaps.any(gap => gap.target.total == 0.0 and counts_toward(survey, record, gap.target))
}

fn ceiling(survey: Survey, fit: Fit, record: Record) -> F64 {
  if is_held_down_by_target(survey, fit, record) {
    least(survey.caps, record.weight)
  } else {
    most(survey.caps, record.weight)
  }
}

fn expect_true_total(survey: Survey, fit: Fit, target: Target) {
  grouping =
    survey.groupings.first_where(each => each.name == target.grouping) else panic("no grouping")
  rows = grouping.totals.filter(row => target.categories.has(row.0))
  expect rows.size == target.categories.size and rows.sum(row => row.1) == target.known_total

  gaps = fit.gaps.filter(gap => gap.target.grouping == grouping.name)
  if survey.average_one or gaps.any(gap => gap.target.includes_unanswered) {
    covered = gaps.filter(gap => match gap.target.categories.first() {
      some(category) => target.categories.has(category)
      none => target.includes_unanswered
    })

    expect math.exact_sum(covered.map(gap => gap.target.total)) == target.total
  } else {
    expect target.total == target.known_total and not target.includes_unanswered
  }
}

// The weights and caps are halves and quarters, so these sums are exact.
test "the numbers in an obstacle come from the caller's records, caps and totals" (seed: u32) {
  var rng = random.new(seed)
  (has_skips, wants_average) = (each(false, true), each(false, true))
  for _ in 0..20 {
    var survey = surveys.any_survey(edit rng)
    if has_skips { surveys.skip_questions(edit rng, edit survey) }
    survey.average_one = wants_average and survey.groupings[0].totals.any(row => row.1 > 0.0)
    :unreachable(fit, obstacles) = survey.rake() else continue
    for obstacle in obstacles { expect_true_obstacle(survey, fit, obstacle) }
    if obstacles.any(each => each is :tangle(_)) { expect obstacles.size == 1 }
  }
}

fn expect_true_obstacle(survey: Survey, fit: Fit, obstacle: Obstacle) {
  inside = survey.records.filter(record => record.weight > 0.0)
  match obstacle {
    :no_records(target) => {
      expect_true_total(survey, fit, target)
      expect target.total > 0.0 and not inside.any(record => counts_toward(survey, record, target))
    }
    :too_high(target, reach, held_down) => {
      expect_true_total(survey, fit, target)
      members = inside.filter(record => counts_toward(survey, record, target))
      expect reach == members.sum(record => ceiling(survey, fit, record)) and reach < target.total
      expect held_down == members.count(record => is_held_down_by_target(survey, fit, record))
    }
    :too_low(target, reach) => {
      expect_true_total(survey, fit, target)
      members = inside.filter(record => counts_toward(survey, record, target))
      expect reach == members.sum(record => least(survey.caps, record.weight))
        and reach > target.total
    }
    :conflict(wanted, limit, reach, held_down) => {
      expect_true_total(survey, fit, wanted)
      expect_true_total(survey, fit, limit)
      var gain = 0.0, loss = 0.0, count = 0
      for record in inside {
        match (counts_toward(survey, record, wanted), counts_toward(survey, record, limit)) {
          (true, false) => {
            gain += ceiling(survey, fit, record)
            count += Int(is_held_down_by_target(survey, fit, record))
          }
          (false, true) => loss += least(survey.caps, record.weight)
          else => {}
        }
      }

      expect reach == limit.total + gain - loss and reach < wanted.total and held_down == count
    }
    :tangle(hardest) => for target in hardest {
      expect_true_total(survey, fit, target)
      expect target.total > 0.0
    }
  }
}

// The other groupings can be met together, so an obstacle that only speaks of them would be false.
test "when one grouping spoils a survey, each obstacle points to it" (seed: u32) {
  var rng = random.new(seed)
  for _ in 0..20 {
    columns = rng.between(3, 5)
    records = surveys.some_records(edit rng, rng.between(8, 24), columns, [1.0])
    hidden = records.map(_ => F64(rng.between(1, 9)))
    var groupings = surveys.totals_of(records, hidden, columns)

    // Half or all of one category's total moves to another.
    edit spoiled = groupings[rng.below(columns)]
    moved = spoiled.totals[0].1 * [0.5, 1.0][rng.below(2)]
    spoiled.totals[0].1 -= moved
    spoiled.totals[1].1 += moved
    name = copy spoiled.name

    caps = [Caps {}, Caps { max_weight: 12.0 }][rng.below(2)]
    outcome = rake(records, groupings, Options { caps, max_rounds: 100 })
    :unreachable(_, obstacles) = outcome else continue
    for obstacle in obstacles {
      expect "{obstacle}".contains(name) or "{obstacle}".contains("a target of zero")
    }
  }
}

const exactly = Options { tolerance: 0.0, max_rounds: 50 }

test "a target that the caps only miss by rounding isn't called unreachable" {
  // Three times 0.7 comes to just under 2.1, and three times 0.1 to just over 0.3.
  (total, caps) = each((2.1, Caps { max_weight: 0.7 }), (0.3, Caps { min_weight: 0.1 }))
  records = sample([("young", 1.0), ("young", 1.0), ("young", 1.0)])
  expect rake(records, [age(total, 0.0)], Options { ..exactly, caps }) is :unconverged(_)
  expect rake(records, [age(total, 0.0)], Options { caps }) is :matched(_)
}

test "grand totals that only differ by rounding aren't called unreachable" {
  records = sample([("young north", 1.0), ("old south", 1.0)])
  nudge = each(1.0 + 9e-13, 1.0 - 9e-13)
  groupings = [age(1.0, 3.0), region(nudge, 3.0 * nudge)]
  expect rake(records, groupings, exactly) is :unconverged(_)
  expect rake(records, groupings) is :matched(_)
}

test "a shortfall of one in a hundred million is named" {
  one = sample([("young", 1.0)])
  capped = Options { ..exactly, caps: Caps { min_weight: 1e8, max_weight: 1e8 } }
  expect rake(one, [age(1e8 + 1.0, 0.0)], capped) is :unreachable(_, [:too_high(..)])
  expect rake(one, [age(1e8 - 1.0, 0.0)], capped) is :unreachable(_, [:too_low(..)])

  records = triangle()
  groupings = [age(3e7 + 1.0, 7e7 - 1.0), region(3e7, 7e7)]
  expect rake(records, groupings, exactly) is :unreachable(_, [:conflict(..)])
}

test "totals that some weights have are never called unreachable" (seed: u32) {
  // Most hidden weights are at a cap or at zero, so that the totals are only just in reach.
  var rng = random.new(seed)
  survey = surveys.reachable(edit rng, [0.0, 0.0, 0.1, 1.0, 1.0])
  expect survey.rake(max_rounds: rng.between(1, 60), tolerance: 0.0) is not :unreachable(..)
}

test "totals that some weights have are never called unreachable, at any scale or after merges" (
  seed: u32,
) {
  var rng = random.new(seed)
  for unit in [1e-290, 0.1, 1.0 / 3.0, 7e9, 1e290] {
    var survey = surveys.reachable(edit rng, [0.0, 0.0, 0.1, 1.0, 1.0])
    for edit record in survey.records { record.weight *= unit }
    survey.caps.min_weight *= unit
    survey.caps.max_weight *= unit
    for edit grouping in survey.groupings {
      for edit row in grouping.totals { row.1 *= unit }
      surveys.allow_merges(edit rng, edit grouping)
    }

    expect survey.rake(max_rounds: rng.between(1, 60), tolerance: 0.0) is not :unreachable(..)
  }
}

test "shares that some weights have are never called unreachable with average_one" (seed: u32) {
  var rng = random.new(seed)
  for unit in [1e-290, 0.1, 1.0 / 3.0, 7e9, 1e290] {
    var survey = surveys.reachable(edit rng, [0.0, 0.0, 0.1, 1.0, 1.0])
    if survey.groupings[0].totals.all(row => row.1 == 0.0) { continue }
    for edit grouping in survey.groupings {
      for edit row in grouping.totals { row.1 *= unit }
      surveys.allow_merges(edit rng, edit grouping)
    }

    // The survey's caps are on the scale of its totals.
    averaged = Survey { ..survey, caps: Caps {}, average_one: true }
    expect averaged.rake(max_rounds: rng.between(1, 60), tolerance: 0.0) is not :unreachable(..)
  }
}

// With two groupings and whole caps and totals, there's a whole answer if there's any at all.
test "two groupings are called unreachable exactly when no weights meet them" (seed: u32) {
  set_time_limit(120s)
  var rng = random.new(seed)
  records = surveys.some_records(edit rng, 6, 2, [1.0, 2.0])
  low = rng.below(2)

  // The totals come from two sets of weights, so that each grouping can be reached by itself.
  var hidden = records.map(_ => F64(low + rng.below(3)))
  first = surveys.totals_of(records, hidden, 2)[0]
  rng.shuffle(edit hidden)
  groupings = [first, surveys.totals_of(records, hidden, 2)[1]]

  caps = Caps { min_weight: F64(low), max_weight: F64(low + 2) }
  outcome = rake(records, groupings, Options { caps, max_rounds: 2 })
  expect (outcome is :unreachable(..)) != has_whole_answer(records, groupings, low, low + 2, [])
}

test "targets that are only met in the limit aren't called unreachable" {
  // The second record has to go to zero, which each round only brings nearer.
  records = triangle()
  groupings = [age(50.0, 50.0), region(50.0, 50.0)]
  expect rake(records, groupings, Options { max_rounds: 20 }) is :unconverged(_)
  expect rake(records, groupings, Options { tolerance: 0.0 }) is not :unreachable(..)
  expect rake(records, groupings) is :matched(_)
  expect rake(records, groupings, Options { tolerance: 1e-3 }) is :matched(_)
}
