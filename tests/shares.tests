// Tries the rules for the unanswered, and for weights that average 1, on made-up surveys.

import raking { Grouping }
import random
import ./helpers { are_near }
import ./models { counts }
import ./surveys { Survey, averaged_survey, codes, known_total, names }

test "the unanswered are fitted as one more category would be" (seed: u32) {
  var rng = random.new(seed)
  for _ in 0..5 {
    var survey = surveys.reachable(edit rng, [0.2, 0.5])
    surveys.skip_questions(edit rng, edit survey)
    outcome = survey.rake()
    fit = outcome.best_effort()

    var plain = copy survey
    for edit record in plain.records {
      for edit category in record.categories {
        if codes.has(category) { category = "none" }
      }
    }

    for edit grouping in plain.groupings {
      totals = fit.gaps
        .filter(gap => gap.target.grouping == grouping.name)
        .map(gap => (Text(gap.target.categories.first() else "none"), gap.target.total))

      // If nobody answered, no plain grouping has these targets.
      if not totals.sum(row => row.1).is_near(known_total(grouping, names), 1e-11) {
        expect outcome is :unreachable(..)
        return
      }

      grouping = Grouping { name: grouping.name, totals }
    }

    expected = plain.rake()
    expect (outcome is :matched(_)) == (expected is :matched(_))
    expect (outcome is :unreachable(..)) == (expected is :unreachable(..))
    if outcome is :matched(_) { expect are_near(fit.weights, expected.best_effort().weights) }
  }
}

test "codes change nothing if only records that start at zero have them" (seed: u32) {
  var rng = random.new(seed)
  for _ in 0..10 {
    var survey = surveys.any_survey(edit rng)
    expected = survey.rake()
    for edit grouping in survey.groupings { grouping.unanswered_codes = codes }
    for edit record in survey.records {
      if record.weight == 0.0 { record.categories[0] = codes[0] }
    }

    expect survey.rake() == expected
  }
}

test "averaging 1 changes no merge, and nothing at all if no record counts" (seed: u32) {
  var rng = random.new(seed)
  for _ in 0..10 {
    survey = averaged_survey(edit rng) else continue
    (outcome, plain) = (survey.rake(), Survey { ..survey, average_one: false }.rake())
    fit = plain.best_effort()
    expect outcome.best_effort().merges == fit.merges
    if not survey.records.any(record => counts(survey, fit, record)) { expect outcome == plain }
  }
}

test "averaging 1 gives the same answer as totals that are scaled down by hand" (seed: u32) {
  var rng = random.new(seed)
  for _ in 0..10 {
    survey = averaged_survey(edit rng) else continue
    outcome = survey.rake()
    fit = outcome.best_effort()
    counted = survey.records.count(record => counts(survey, fit, record))
    if counted == 0 { continue }

    var by_hand = Survey { ..survey, average_one: false }
    for edit grouping in by_hand.groupings {
      grand_total = known_total(grouping, names)
      for edit row in grouping.totals { row.1 = row.1 / grand_total * F64(counted) }
    }

    expected = by_hand.rake()
    expect (outcome is :matched(_)) == (expected is :matched(_))
    expect (outcome is :unreachable(..)) == (expected is :unreachable(..))
    if outcome is :matched(_) { expect are_near(fit.weights, expected.best_effort().weights) }
  }
}
