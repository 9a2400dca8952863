// Slow, plain ways to get the package's answers, for tests to compare it with. They call none of
// its code.

import raking { Fit, Grouping, Merge, Record }
import ./surveys { Survey, codes, known_total, least, most, names, total_of }

// A weight is its start times one multiplier for each of its categories, held within the caps.
fn weights_at(survey: Survey, multipliers: [List<F64>]) -> List<F64> {
  survey.records.map(record => {
    if record.weight == 0.0 { return 0.0 }
    var weight = record.weight
    for column, category in record.categories {
      weight *= multipliers[column][names.find(category) else panic("a known category")]
    }

    weight.clamp(least(survey.caps, record.weight), most(survey.caps, record.weight))
  })
}

// Each multiplier is found in turn by bisection, until a round changes nothing.
pub fn model_weights(survey: Survey) -> List<F64> {
  var multipliers = survey.groupings.map(_ => names.map(_ => 1.0))
  loop {
    var has_changed = false
    for column, grouping in survey.groupings {
      for position, (name, target) in grouping.totals {
        var low = multipliers[column][position] / 4.0, high = low * 16.0
        for _ in 0..40 {
          total = total_of(survey.records, weights_at(survey, multipliers), column, [name])
          if total.is_near(target, 1e-7) { break }
          if total < target {
            low = multipliers[column][position]
          } else {
            high = multipliers[column][position]
          }

          multipliers[column][position] = (low + high) / 2.0
          has_changed = true
        }
      }
    }

    if not has_changed { return weights_at(survey, multipliers) }
  }
}

// Tries every whole weight from `low` to `high` for each record after those in `weights`.
pub fn has_whole_answer(
  records: [Record],
  groupings: [Grouping],
  low: Int,
  high: Int,
  weights: [F64],
) -> Bool {
  if weights.size == records.size {
    return surveys.totals_of(records, weights, groupings.size) == groupings
  }

  for weight in low..=high {
    if has_whole_answer(records, groupings, low, high, weights + [F64(weight)]) { return true }
  }

  false
}

// Reads the fallback lists from the top, one grouping after another, until nothing changes.
pub fn model_merges(survey: Survey) -> List<Merge> {
  var merges = List<Merge>()
  for column, grouping in survey.groupings {
    var homes = Map.of(names, name => (name, name))
    for _ in names {
      for fallback in grouping.fallbacks {
        (from, into) = (homes[fallback.from], homes[fallback.into])
        set = names.filter(name => homes[name] == from)
        records =
          survey.records.count(each => each.weight > 0.0 and set.has(each.categories[column]))
        is_wanted = records > 0 or grouping.totals.any(row => set.has(row.0) and row.1 > 0.0)
        if from == into or records >= grouping.min_records or not is_wanted { continue }

        for name in set { homes[name] = into }
        merges.push(Merge {
          grouping: grouping.name,
          from: fallback.from,
          into: fallback.into,
          records,
        })
      }
    }
  }

  merges
}

// The categories that share each target. rules.tests checks the merges that these come from.
pub fn merged_sets(fit: Fit, grouping: Grouping) -> List<List<Text>> {
  fit.gaps
    .filter(gap => gap.target.grouping == grouping.name and not gap.target.includes_unanswered)
    .map(gap => gap.target.categories)
}

fn is_held_down_by_known_total(survey: Survey, fit: Fit, record: Record) -> Bool {
  for column, grouping in survey.groupings {
    for set in merged_sets(fit, grouping) {
      if set.has(record.categories[column]) and known_total(grouping, set) == 0.0 { return true }
    }
  }

  false
}

pub fn counts(survey: Survey, fit: Fit, record: Record) -> Bool {
  record.weight > 0.0 and not is_held_down_by_known_total(survey, fit, record)
}

// Returns a grouping's targets, with the unanswered's last if there are any.
pub fn model_targets(survey: Survey, fit: Fit, column: Size) -> List<F64> {
  grouping = survey.groupings[column]
  var known = merged_sets(fit, grouping).map(set => known_total(grouping, set))
  var grand_total = known.sum()
  counted = survey.records.count(record => counts(survey, fit, record))
  if survey.average_one and counted > 0 {
    known = known.map(total => total / grand_total * F64(counted))
    grand_total = F64(counted)
  }

  var count = 0, unanswered = 0.0, answered = 0.0, low = 0.0, high = 0.0
  for record in survey.records.filter(each => each.weight > 0.0) {
    is_held_down = is_held_down_by_known_total(survey, fit, record)
    start = if is_held_down { 0.0 } else { record.weight }
    if codes.has(record.categories[column]) {
      count += 1
      unanswered += start
      low += least(survey.caps, record.weight)
      high += if is_held_down {
        least(survey.caps, record.weight)
      } else {
        most(survey.caps, record.weight)
      }
    } else {
      answered += start
    }
  }

  if count == 0 { return known }
  var target = if unanswered == 0.0 {
    0.0
  } else {
    grand_total * unanswered / (unanswered + answered)
  }

  if target.clamp(low, high) < grand_total { target = target.clamp(low, high) }
  if answered == 0.0 or grand_total == 0.0 { return known + [target] }
  known.map(total => total * (grand_total - target) / grand_total) + [target]
}
