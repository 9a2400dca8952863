// Tries the rules in NOTES.md on surveys of any kind, most of which can't be matched.

import raking { Caps, Fallback, Fit, Outcome }
import random
import ./models { model_merges }
import ./surveys { Survey, least, most, names, total_of }

fn expect_caps(survey: Survey, weights: [F64]) {
  expect weights.size == survey.records.size
  for index, record in survey.records {
    weight = weights[index]
    if record.weight == 0.0 {
      expect weight.bits() == 0
    } else {
      expect weight.is_finite()
      expect least(survey.caps, record.weight) <= weight <= most(survey.caps, record.weight)
    }
  }
}

fn expect_true_gaps(survey: Survey, outcome: Outcome) {
  fit = outcome.best_effort()
  for column, grouping in survey.groupings {
    gaps = fit.gaps.filter(gap => gap.target.grouping == grouping.name)
    expect gaps.flat_map(gap => gap.target.categories).sorted() == names

    for gap in gaps {
      categories = gap.target.categories
      target =
        grouping.totals.sum(((name, total)) => if categories.has(name) { total } else { 0.0 })
      achieved = total_of(survey.records, fit.weights, column, categories)
      count =
        survey.records.count(each => each.weight > 0.0 and categories.has(each.categories[column]))
      expect gap.target.total == target and gap.records == count
      expect gap.achieved.is_near(achieved, 1e-12)
      if outcome is :matched(_) { expect achieved.is_near(target, 1e-6 * target) }
      if count == 0 and target > 0.0 {
        expect outcome is :unreachable(_, obstacles) and obstacles.has(:no_records(gap.target))
      }
    }
  }
}

// Replays the reported merges, which have to be allowed, needed, and all that happened.
fn expect_true_merges(survey: Survey, fit: Fit) {
  for column, grouping in survey.groupings {
    var sets = names.map(name => List.filled(1, name))
    for merge in fit.merges.filter(each => each.grouping == grouping.name) {
      expect grouping.fallbacks.has(Fallback { from: merge.from, into: merge.into })
      from = sets.remove(sets.find_where(set => set.has(merge.from)) else panic("no such category"))
      count = survey.records.count(each => each.weight > 0.0 and from.has(each.categories[column]))
      expect merge.records == count and count < grouping.min_records
      sets[sets.find_where(set => set.has(merge.into)) else panic("merged twice")].extend(from)
    }

    gaps = fit.gaps.filter(
      gap => gap.target.grouping == grouping.name and not gap.target.includes_unanswered
    )
    expect gaps.map(gap => gap.target.categories) == sets.map(set => set.sorted()).sorted()

    // Whatever is still thin has no fallback left.
    for gap in gaps {
      if gap.records >= grouping.min_records or (gap.records == 0 and gap.target.total == 0.0) {
        continue
      }

      inside = gap.target.categories
      expect grouping.fallbacks.all(each => inside.has(each.into) or not inside.has(each.from))
    }
  }
}

test "fallbacks are tried in order, and the report follows the order of the groupings" (seed: u32) {
  var rng = random.new(seed)
  for _ in 0..10 {
    survey = Survey { ..surveys.any_survey(edit rng), caps: Caps {} }
    fit = survey.rake(max_rounds: 1).best_effort()
    expect fit.merges == model_merges(survey)
    expect fit.gaps.map(gap => (gap.target.grouping, gap.target.categories)).is_sorted()
  }
}

test "a target of zero takes its records to their floors" (seed: u32) {
  var rng = random.new(seed)
  survey = surveys.any_survey(edit rng)
  fit = survey.rake(max_rounds: 1).best_effort()
  for column, grouping in survey.groupings {
    zeros = fit.gaps.filter(gap => gap.target.grouping == grouping.name and gap.target.total == 0.0)
    for index, record in survey.records {
      if record.weight > 0.0
          and zeros.any(gap => gap.target.categories.has(record.categories[column])) {
        expect fit.weights[index] == least(survey.caps, record.weight)
      }
    }
  }
}

fn expect_true_sample_size(fit: Fit) {
  (total, squares) = (fit.weights.sum(), fit.weights.sum(weight => weight * weight))
  expected = if total == 0.0 { 0.0 } else { total * total / squares }
  expect fit.effective_sample_size.is_near(expected, 1e-12)
}

test "the rules hold, whatever the outcome" (seed: u32) {
  var rng = random.new(seed)
  survey = surveys.any_survey(edit rng)
  outcome = survey.rake()
  expect_caps(survey, outcome.best_effort().weights)
  expect_true_gaps(survey, outcome)
  expect_true_merges(survey, outcome.best_effort())
  expect_true_sample_size(outcome.best_effort())
}

// shares.tests checks these surveys' gaps.
test "the rules for caps and merges hold when questions are skipped" (seed: u32) {
  var rng = random.new(seed)
  var survey = surveys.any_survey(edit rng)
  surveys.skip_questions(edit rng, edit survey)
  fit = survey.rake().best_effort()
  expect_caps(survey, fit.weights)
  expect_true_merges(survey, fit)
  expect fit.merges == model_merges(survey)
  expect_true_sample_size(fit)
}

const extremes = [0.0, -0.0, 5e-324, 1e-300, 1e-17, 1.0, 1e17, 1e300, F64.max_value()]

test "numbers at the ends of an F64's range give finite weights within the caps" (seed: u32) {
  var rng = random.new(seed)
  records = surveys.some_records(edit rng, rng.below(10), 3, extremes)
  var totals = names.map(_ => extremes[rng.below(extremes.size - 1)])
  var groupings = surveys.any_totals(edit rng, 3, 0)
  for edit grouping in groupings {
    rng.shuffle(edit totals)
    for position, total in totals { grouping.totals[position].1 = total }
  }

  caps = [
    Caps {},
    Caps { max_weight: 1e17 },
    Caps { min_factor: 1e-17, max_factor: 1e300 },
  ][rng.below(3)]
  var survey = Survey { records, groupings, caps }
  if each(false, true) { surveys.skip_questions(edit rng, edit survey) }
  survey.average_one = each(false, true) and totals.any(total => total > 0.0)
  fit = survey.rake(max_rounds: 10).best_effort()
  expect_caps(survey, fit.weights)
  expect fit.gaps.all(gap => gap.target.total.is_finite() and gap.target.total >= 0.0)
  expect 0.0 <= fit.effective_sample_size <= F64(records.size)
}
