// Tries the rules for the unanswered, and for weights that average 1, on made-up surveys, against a
// plain model of the targets.

import raking { Grouping }
import random
import ./helpers { are_near }
import ./models { counts, merged_sets, model_targets }
import ./surveys { Survey, averaged_survey, codes, known_total, names, survey_with_skips, total_of }

fn expect_true_gaps(survey: Survey) {
  fit = survey.rake().best_effort()
  for column, grouping in survey.groupings {
    gaps = fit.gaps.filter(gap => gap.target.grouping == grouping.name)
    expect are_near(gaps.map(gap => gap.target.total), model_targets(survey, fit, column), 1e-11)
    for index, gap in gaps {
      is_theirs = gap.target.includes_unanswered
      categories = if is_theirs { codes } else { gap.target.categories }
      expect not is_theirs or (index == gaps.size - 1 and gap.target.categories.is_empty())
      expect gap.target.known_total.is_near(known_total(grouping, categories), 1e-12)
      expect gap.achieved.is_near(total_of(survey.records, fit.weights, column, categories), 1e-11)
      expect gap.records == survey.records.count(
        each => each.weight > 0.0 and categories.has(each.categories[column])
      )
    }
  }
}

test "the targets are those of a plain model, and the gaps are true" (seed: u32) {
  var rng = random.new(seed)
  for _ in 0..10 { expect_true_gaps(survey_with_skips(edit rng)) }
}

test "so are they when the weights average 1" (seed: u32) {
  var rng = random.new(seed)
  for _ in 0..10 { expect_true_gaps(averaged_survey(edit rng) else continue) }
}

test "a match has the grand total, and the known mix among those who answered" (seed: u32) {
  var rng = random.new(seed)
  for _ in 0..10 {
    survey = survey_with_skips(edit rng)
    :matched(fit) = survey.rake() else continue
    for column, grouping in survey.groupings {
      grand_total = known_total(grouping, names)
      expect fit.weights.sum().is_near(grand_total, 1.001e-6 * grand_total)
      if grand_total == 0.0 { continue }

      // A set's weight and that of all who answered can each be out by the tolerance.
      answered = total_of(survey.records, fit.weights, column, names)
      for set in merged_sets(fit, grouping) {
        share = known_total(grouping, set) / grand_total
        expect (total_of(survey.records, fit.weights, column, set) / answered).is_near(
          share,
          2.001e-6 * share,
        )
      }
    }
  }
}

test "a positive known total with no records is named, however many are unanswered" (seed: u32) {
  var rng = random.new(seed)
  for _ in 0..10 {
    outcome = survey_with_skips(edit rng).rake()
    for gap in outcome.best_effort().gaps {
      if gap.records == 0 and gap.target.known_total > 0.0 {
        expect outcome is :unreachable(_, obstacles) and obstacles.has(:no_records(gap.target))
      }
    }
  }
}

test "the unanswered are fitted as one more category would be" (seed: u32) {
  var rng = random.new(seed)
  for _ in 0..5 {
    var survey = surveys.reachable(edit rng, [0.2, 0.5])
    surveys.skip_questions(edit rng, edit survey)
    outcome = survey.rake()
    fit = outcome.best_effort()

    var plain = copy survey
    for edit record in plain.records {
      for edit category in record.categories {
        if codes.has(category) { category = "none" }
      }
    }

    for edit grouping in plain.groupings {
      totals = fit.gaps
        .filter(gap => gap.target.grouping == grouping.name)
        .map(gap => (Text(gap.target.categories.first() else "none"), gap.target.total))

      // If nobody answered, no plain grouping has these targets.
      if not totals.sum(row => row.1).is_near(known_total(grouping, names), 1e-11) {
        expect outcome is :unreachable(..)
        return
      }

      grouping = Grouping { name: grouping.name, totals }
    }

    expected = plain.rake()
    expect (outcome is :matched(_)) == (expected is :matched(_))
    expect (outcome is :unreachable(..)) == (expected is :unreachable(..))
    if outcome is :matched(_) { expect are_near(fit.weights, expected.best_effort().weights) }
  }
}

test "codes change nothing if only records that start at zero have them" (seed: u32) {
  var rng = random.new(seed)
  for _ in 0..10 {
    var survey = surveys.any_survey(edit rng)
    expected = survey.rake()
    for edit grouping in survey.groupings { grouping.unanswered_codes = codes }
    for edit record in survey.records {
      if record.weight == 0.0 { record.categories[0] = codes[0] }
    }

    expect survey.rake() == expected
  }
}

test "in a match, the records that count average 1, and have the known mix" (seed: u32) {
  var rng = random.new(seed)
  for _ in 0..10 {
    survey = averaged_survey(edit rng) else continue
    :matched(fit) = survey.rake() else continue
    var weights = List<F64>()
    for index, record in survey.records {
      if counts(survey, fit, record) {
        weights.push(fit.weights[index])
      } else {
        expect fit.weights[index] == 0.0
      }
    }

    expect (weights.sum() / F64(weights.size)).is_near(1.0, 1.001e-6)
    for column, grouping in survey.groupings {
      answered = total_of(survey.records, fit.weights, column, names)
      for set in merged_sets(fit, grouping) {
        share = known_total(grouping, set) / known_total(grouping, names)
        expect (total_of(survey.records, fit.weights, column, set) / answered).is_near(
          share,
          2.001e-6 * share,
        )
      }
    }
  }
}

test "averaging 1 changes no merge, and nothing at all if no record counts" (seed: u32) {
  var rng = random.new(seed)
  for _ in 0..10 {
    survey = averaged_survey(edit rng) else continue
    (outcome, plain) = (survey.rake(), Survey { ..survey, average_one: false }.rake())
    fit = plain.best_effort()
    expect outcome.best_effort().merges == fit.merges
    if not survey.records.any(record => counts(survey, fit, record)) { expect outcome == plain }
  }
}

test "averaging 1 gives the same answer as totals that are scaled down by hand" (seed: u32) {
  var rng = random.new(seed)
  for _ in 0..10 {
    survey = averaged_survey(edit rng) else continue
    outcome = survey.rake()
    fit = outcome.best_effort()
    counted = survey.records.count(record => counts(survey, fit, record))
    if counted == 0 { continue }

    var by_hand = Survey { ..survey, average_one: false }
    for edit grouping in by_hand.groupings {
      grand_total = known_total(grouping, names)
      for edit row in grouping.totals { row.1 = row.1 / grand_total * F64(counted) }
    }

    expected = by_hand.rake()
    expect (outcome is :matched(_)) == (expected is :matched(_))
    expect (outcome is :unreachable(..)) == (expected is :unreachable(..))
    if outcome is :matched(_) { expect are_near(fit.weights, expected.best_effort().weights) }
  }
}
