// Tries the rules that must always hold, from NOTES.md, on drawn surveys of every kind.

import raking { Caps, Fallback, Fit, Outcome }
import random
import ./helpers { are_near }
import ./models { counts, merged_sets, model_merges, model_targets }
import ./surveys {
  Survey, averaged_survey, codes, known_total, least, most, names, survey_with_skips, total_of,
}

fn expect_caps(survey: Survey, weights: [F64]) {
  expect weights.size == survey.records.size
  for index, record in survey.records {
    weight = weights[index]
    if record.weight == 0.0 {
      expect weight.bits() == 0
    } else {
      expect weight.is_finite()
      expect least(survey.caps, record.weight) <= weight <= most(survey.caps, record.weight)
    }
  }
}

fn expect_true_gaps(survey: Survey, outcome: Outcome) {
  fit = outcome.best_effort()
  for column, grouping in survey.groupings {
    gaps = fit.gaps.filter(gap => gap.target.grouping == grouping.name)
    expect gaps.flat_map(gap => gap.target.categories).sorted() == names
    expect are_near(gaps.map(gap => gap.target.total), model_targets(survey, fit, column), 1e-11)

    is_scaled = survey.average_one
      or survey.records.any(each => each.weight > 0.0 and codes.has(each.categories[column]))
    for index, gap in gaps {
      target = gap.target
      categories = if target.includes_unanswered { codes } else { target.categories }
      if target.includes_unanswered {
        expect index == gaps.size - 1 and target.categories.is_empty()
      }

      expect target.known_total == known_total(grouping, categories)
      if not is_scaled { expect target.total == target.known_total }

      achieved = total_of(survey.records, fit.weights, column, categories)
      count =
        survey.records.count(each => each.weight > 0.0 and categories.has(each.categories[column]))
      expect gap.achieved.is_near(achieved, 1e-14 * achieved) and gap.records == count
      if outcome is :matched(_) { expect achieved.is_near(target.total, 1e-6 * target.total) }
      if count == 0 and target.known_total > 0.0 {
        expect outcome is :unreachable(_, obstacles) and obstacles.has(:no_records(target))
      }
    }
  }
}

// A set's weight and that of all who answered can each be out by the tolerance.
fn expect_known_mix(survey: Survey, fit: Fit) {
  for column, grouping in survey.groupings {
    grand_total = known_total(grouping, names)
    if grand_total == 0.0 { continue }

    answered = total_of(survey.records, fit.weights, column, names)
    for set in merged_sets(fit, grouping) {
      share = known_total(grouping, set) / grand_total
      achieved = total_of(survey.records, fit.weights, column, set) / answered
      expect achieved.is_near(share, 2.001e-6 * share)
    }
  }
}

// Replays the reported merges, which have to be allowed, needed, and all that happened.
fn expect_true_merges(survey: Survey, fit: Fit) {
  for column, grouping in survey.groupings {
    var sets = names.map(name => List.filled(1, name))
    for merge in fit.merges.filter(each => each.grouping == grouping.name) {
      expect grouping.fallbacks.has(Fallback { from: merge.from, into: merge.into })
      from = sets.remove(sets.find_where(set => set.has(merge.from)) else panic("no such category"))
      count = survey.records.count(each => each.weight > 0.0 and from.has(each.categories[column]))
      expect merge.records == count and count < grouping.min_records
      sets[sets.find_where(set => set.has(merge.into)) else panic("merged twice")].extend(from)
    }

    gaps = fit.gaps.filter(
      gap => gap.target.grouping == grouping.name and not gap.target.includes_unanswered
    )
    expect gaps.map(gap => gap.target.categories) == sets.map(set => set.sorted()).sorted()

    // Whatever is still thin has no fallback left.
    for gap in gaps {
      if gap.records >= grouping.min_records or (gap.records == 0 and gap.target.total == 0.0) {
        continue
      }

      inside = gap.target.categories
      expect grouping.fallbacks.all(each => inside.has(each.into) or not inside.has(each.from))
    }
  }
}

test "a target of zero takes its records to their floors" (seed: u32) {
  var rng = random.new(seed)
  survey = surveys.any_survey(edit rng)
  fit = survey.rake(max_rounds: 1).best_effort()
  for column, grouping in survey.groupings {
    zeros = fit.gaps.filter(gap => gap.target.grouping == grouping.name and gap.target.total == 0.0)
    for index, record in survey.records {
      if record.weight > 0.0
          and zeros.any(gap => gap.target.categories.has(record.categories[column])) {
        expect fit.weights[index] == least(survey.caps, record.weight)
      }
    }
  }
}

fn expect_true_sample_size(fit: Fit) {
  (total, squares) = (fit.weights.sum(), fit.weights.sum(weight => weight * weight))
  expected = if total == 0.0 { 0.0 } else { total * total / squares }
  expect fit.effective_sample_size.is_near(expected, 1e-12)
}

test "the rules hold, whatever the outcome" (seed: u32) {
  var rng = random.new(seed)
  survey = surveys.any_survey(edit rng)
  outcome = survey.rake()
  expect_caps(survey, outcome.best_effort().weights)
  expect_true_gaps(survey, outcome)
  expect_true_merges(survey, outcome.best_effort())
  expect_true_sample_size(outcome.best_effort())
}

test "when questions are skipped, the targets are a plain model's, and the gaps are true" (
  seed: u32,
) {
  var rng = random.new(seed)
  for _ in 0..10 {
    survey = survey_with_skips(edit rng)
    expect_true_gaps(survey, survey.rake())
  }
}

test "when the weights average 1, the targets are a plain model's, and the gaps are true" (
  seed: u32,
) {
  var rng = random.new(seed)
  for _ in 0..10 {
    survey = averaged_survey(edit rng) else continue
    expect_true_gaps(survey, survey.rake())
  }
}

test "a match has the grand total, and the known mix among those who answered" (seed: u32) {
  var rng = random.new(seed)
  for _ in 0..10 {
    survey = survey_with_skips(edit rng)
    :matched(fit) = survey.rake() else continue
    expect_known_mix(survey, fit)
    for grouping in survey.groupings {
      grand_total = known_total(grouping, names)
      expect fit.weights.sum().is_near(grand_total, 1.001e-6 * grand_total)
    }
  }
}

test "in a match, the records that count average 1, and have the known mix" (seed: u32) {
  var rng = random.new(seed)
  for _ in 0..10 {
    survey = averaged_survey(edit rng) else continue
    :matched(fit) = survey.rake() else continue
    expect_known_mix(survey, fit)

    var weights = List<F64>()
    for index, record in survey.records {
      if counts(survey, fit, record) {
        weights.push(fit.weights[index])
      } else {
        expect fit.weights[index] == 0.0
      }
    }

    expect (weights.sum() / F64(weights.size)).is_near(1.0, 1.001e-6)
  }
}

test "a positive known total with no records is named, however many are unanswered" (seed: u32) {
  var rng = random.new(seed)
  for _ in 0..10 {
    outcome = survey_with_skips(edit rng).rake()
    for gap in outcome.best_effort().gaps {
      if gap.records == 0 and gap.target.known_total > 0.0 {
        expect outcome is :unreachable(_, obstacles) and obstacles.has(:no_records(gap.target))
      }
    }
  }
}

test "the rules for caps and merges hold when questions are skipped" (seed: u32) {
  var rng = random.new(seed)
  var survey = surveys.any_survey(edit rng)
  surveys.skip_questions(edit rng, edit survey)
  fit = survey.rake().best_effort()
  expect_caps(survey, fit.weights)
  expect_true_merges(survey, fit)
  expect fit.merges == model_merges(survey)
  expect_true_sample_size(fit)
}

const extremes = [0.0, -0.0, 5e-324, 1e-300, 1e-17, 1.0, 1e17, 1e300, F64.max_value()]

test "numbers at the ends of an F64's range give finite weights within the caps" (seed: u32) {
  var rng = random.new(seed)
  records = surveys.some_records(edit rng, rng.below(10), 3, extremes)
  var totals = names.map(_ => extremes[rng.below(extremes.size - 1)])
  var groupings = surveys.any_totals(edit rng, 3, 0)
  for edit grouping in groupings {
    rng.shuffle(edit totals)
    for position, total in totals { grouping.totals[position].1 = total }
  }

  caps = [
    Caps {},
    Caps { max_weight: 1e17 },
    Caps { min_factor: 1e-17, max_factor: 1e300 },
  ][rng.below(3)]
  var survey = Survey { records, groupings, caps }
  if each(false, true) { surveys.skip_questions(edit rng, edit survey) }
  survey.average_one = each(false, true) and totals.any(total => total > 0.0)
  fit = survey.rake(max_rounds: 10).best_effort()
  expect_caps(survey, fit.weights)
  expect fit.gaps.all(gap => gap.target.total.is_finite() and gap.target.total >= 0.0)
  expect 0.0 <= fit.effective_sample_size <= F64(records.size)
}
