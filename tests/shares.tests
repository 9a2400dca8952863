// Tries the rules for the unanswered on made-up surveys, against a plain model of the targets.

import raking { Fit, Grouping, Options, Outcome, Record, rake }
import random { Rng }
import ./helpers { are_near }
import ./surveys { Survey, codes, least, most, names, total_of }

// Half of these could be matched before their questions were skipped.
fn some_survey(edit rng: Rng) -> Survey {
  var survey = if rng.chance(0.5) {
    surveys.any_survey(edit rng)
  } else {
    surveys.reachable(edit rng, [0.2, 0.5])
  }

  surveys.skip_questions(edit rng, edit survey)
  survey
}

fn raked(survey: Survey) -> Outcome {
  rake(survey.records, survey.groupings, Options { caps: survey.caps, max_rounds: 100 })
}

fn known_total(grouping: Grouping, categories: [Text]) -> F64 {
  grouping.totals.sum(((name, total)) => if categories.has(name) { total } else { 0.0 })
}

// The categories that share each target. rules.tests checks the merges that these come from.
fn merged_sets(fit: Fit, grouping: Grouping) -> List<List<Text>> {
  fit.gaps
    .filter(gap => gap.target.grouping == grouping.name and not gap.target.includes_unanswered)
    .map(gap => gap.target.categories)
}

fn is_held_down(survey: Survey, fit: Fit, record: Record) -> Bool {
  for column, grouping in survey.groupings {
    for set in merged_sets(fit, grouping) {
      if set.has(record.categories[column]) and known_total(grouping, set) == 0.0 { return true }
    }
  }

  false
}

// Returns a grouping's targets, with the unanswered's last if there are any.
fn model_targets(survey: Survey, fit: Fit, column: Size) -> List<F64> {
  grouping = survey.groupings[column]
  known = merged_sets(fit, grouping).map(set => known_total(grouping, set))
  var count = 0, unanswered = 0.0, answered = 0.0, low = 0.0, high = 0.0
  for record in survey.records.filter(each => each.weight > 0.0) {
    is_held = is_held_down(survey, fit, record)
    start = if is_held { 0.0 } else { record.weight }
    if codes.has(record.categories[column]) {
      count += 1
      unanswered += start
      low += least(survey.caps, record.weight)
      high += if is_held {
        least(survey.caps, record.weight)
      } else {
        most(survey.caps, record.weight)
      }
    } else {
      answered += start
    }
  }

  if count == 0 { return known }
  grand_total = known.sum()
  var target = if unanswered == 0.0 {
    0.0
  } else {
    grand_total * unanswered / (unanswered + answered)
  }

  if target.clamp(low, high) < grand_total { target = target.clamp(low, high) }
  if answered == 0.0 or grand_total == 0.0 { return known + [target] }
  known.map(total => total * (grand_total - target) / grand_total) + [target]
}

test "the targets are those of a plain model, and the gaps are true" (seed: u32) {
  var rng = random.new(seed)
  for _ in 0..10 {
    survey = some_survey(edit rng)
    fit = raked(survey).best_effort()
    for column, grouping in survey.groupings {
      gaps = fit.gaps.filter(gap => gap.target.grouping == grouping.name)
      expect are_near(gaps.map(gap => gap.target.total), model_targets(survey, fit, column), 1e-11)
      for index, gap in gaps {
        is_theirs = gap.target.includes_unanswered
        categories = if is_theirs { codes } else { gap.target.categories }
        expect not is_theirs or (index == gaps.size - 1 and gap.target.categories.is_empty())
        expect gap.target.known_total.is_near(known_total(grouping, categories), 1e-12)
        expect gap.achieved.is_near(
          total_of(survey.records, fit.weights, column, categories),
          1e-11,
        )
        expect gap.records == survey.records.count(
          each => each.weight > 0.0 and categories.has(each.categories[column])
        )
      }
    }
  }
}

test "a match has the grand total, and the known mix among those who answered" (seed: u32) {
  var rng = random.new(seed)
  for _ in 0..10 {
    survey = some_survey(edit rng)
    :matched(fit) = raked(survey) else continue
    for column, grouping in survey.groupings {
      grand_total = known_total(grouping, names)
      expect fit.weights.sum().is_near(grand_total, 1.001e-6 * grand_total)
      if grand_total == 0.0 { continue }

      // A set's weight and that of all who answered can each be out by the tolerance.
      answered = total_of(survey.records, fit.weights, column, names)
      for set in merged_sets(fit, grouping) {
        share = known_total(grouping, set) / grand_total
        expect (total_of(survey.records, fit.weights, column, set) / answered).is_near(
          share,
          2.001e-6 * share,
        )
      }
    }
  }
}

test "a positive known total with no records is named, however many are unanswered" (seed: u32) {
  var rng = random.new(seed)
  for _ in 0..10 {
    outcome = raked(some_survey(edit rng))
    for gap in outcome.best_effort().gaps {
      if gap.records == 0 and gap.target.known_total > 0.0 {
        expect outcome is :unreachable(_, obstacles) and obstacles.has(:no_records(gap.target))
      }
    }
  }
}

test "the unanswered are fitted as one more category would be" (seed: u32) {
  var rng = random.new(seed)
  for _ in 0..5 {
    var survey = surveys.reachable(edit rng, [0.2, 0.5])
    surveys.skip_questions(edit rng, edit survey)
    outcome = raked(survey)
    fit = outcome.best_effort()

    var plain = copy survey
    for edit record in plain.records {
      for edit category in record.categories {
        if codes.has(category) { category = "none" }
      }
    }

    for edit grouping in plain.groupings {
      totals = fit.gaps
        .filter(gap => gap.target.grouping == grouping.name)
        .map(gap => (Text(gap.target.categories.first() else "none"), gap.target.total))

      // If nobody answered, no plain grouping has these targets.
      if not totals.sum(row => row.1).is_near(known_total(grouping, names), 1e-11) {
        expect outcome is :unreachable(..)
        return
      }

      grouping = Grouping { name: grouping.name, totals }
    }

    expected = raked(plain)
    expect (outcome is :matched(_)) == (expected is :matched(_))
    expect (outcome is :unreachable(..)) == (expected is :unreachable(..))
    if outcome is :matched(_) { expect are_near(fit.weights, expected.best_effort().weights) }
  }
}

test "codes change nothing if only records that start at zero have them" (seed: u32) {
  var rng = random.new(seed)
  for _ in 0..10 {
    var survey = surveys.any_survey(edit rng)
    expected = raked(survey)
    for edit grouping in survey.groupings { grouping.unanswered_codes = codes }
    for edit record in survey.records {
      if record.weight == 0.0 { record.categories[0] = codes[0] }
    }

    expect raked(survey) == expected
  }
}
