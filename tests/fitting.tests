// The weights that a plain fit gives, and what it reports about them.

import raking { Caps, Options, Record, rake }
import random
import ./helpers { age, are_near, matched, region, sample, square }
import ./models { model_weights }
import ./surveys { Survey }

test "one grouping is rescaled in one round, and the records keep their order" {
  records = sample([("old", 1.0), ("young", 2.0), ("old", 3.0)])
  fit = matched(rake(records, [age(10.0, 20.0)]))
  expect fit.weights == [5.0, 10.0, 15.0] and fit.rounds == 1
  expect fit.effective_sample_size.is_near(900.0 / 350.0, 1e-12)
  expect fit.gaps.map(gap => "{gap.target} {gap.achieved} {gap.records}")
    == ["age 'young' 10 1", "age 'old' 20 2"]
}

test "two groupings are matched, and the sample's odds ratio is kept" {
  // The starting weights have the odds ratio 6, and so does [30, 10, 20, 40].
  var records = square()
  records[0].weight = 6.0
  fit = matched(rake(records, [age(40.0, 60.0), region(50.0, 50.0)]))
  expect are_near(fit.weights, [30.0, 10.0, 20.0, 40.0])
}

test "weights that already match are left alone" {
  records = sample([("young", 0.1), ("young", 0.2), ("old", 0.7)])
  fit = matched(rake(records, [age(0.3, 0.7)]))
  expect fit.weights == [0.1, 0.2, 0.7] and fit.rounds == 0
}

test "a zero weight stays exactly zero" {
  records = sample([("young", 0.0), ("young", 1.0), ("unknown", 0.0), ("old", 1.0)])
  expect matched(rake(records, [age(10.0, 20.0)])).weights == [0.0, 10.0, 0.0, 20.0]
}

expect matched(rake(sample([("", -0.0)]), [])).weights[0].bits() == 0

test "a target of zero takes its records to zero" {
  fit = matched(rake(square(), [age(0.0, 100.0), region(25.0, 75.0)]))
  expect fit.weights == [0.0, 0.0, 25.0, 75.0]
}

test "with nothing to match, nothing changes" {
  expect matched(rake(sample([("", 2.0)]), [])).weights == [2.0]
  expect matched(rake([], [age(0.0, 0.0)])).effective_sample_size == 0.0
}

test "a fit that runs out of rounds says so, and shows what's left" {
  var records = square()
  records[0].weight = 3.0
  outcome = rake(records, [age(40.0, 60.0), region(30.0, 70.0)], Options { max_rounds: 1 })
  expect outcome is :unconverged(_)

  fit = outcome.best_effort()
  expect fit.rounds == 1 and are_near(fit.weights, [15.0, 17.5, 15.0, 52.5], 1e-12)
  expect fit.gaps.map(gap => gap.difference()) == [-7.5, 7.5, 0.0, 0.0]
}

// The claims take `math.exact_sum` to be the sum, so this tries it where plain addition goes wrong.
test "a gap is worked out with no rounding until the end" {
  records = sample([("young", 1e16), ("young", 1.0), ("young", 1.0)])
  fit = matched(rake(records, [age(1e16, 0.0)]))
  expect fit.rounds == 0 and fit.gaps[0].difference() == 2.0
}

test "a target of minus zero is a target of zero" {
  outcome =
    rake(sample([("young", 1.0)]), [age(-0.0, 0.0)], Options { caps: Caps { min_weight: 1.0 } })
  expect outcome is :unreachable(_, [:too_low(..)])
}

test "a large sample meets a tight tolerance" {
  records = List.filled_by(20_000, index => Record {
    categories: [if index % 5 < 2 { "young" } else { "old" }, ["north", "south"][index % 3 / 2]],
  })

  options = Options { tolerance: 1e-14, max_rounds: 20 }
  expect rake(records, [age(4e7, 2e7), region(2.5e7, 3.5e7)], options) is :matched(_)
}

test "a weight that one grouping takes below the smallest F64 is brought back by the next" {
  records = sample([("young north", 1e300), ("young south", 1e-300)])
  fit = matched(rake(records, [age(2.0, 0.0), region(1.0, 1.0)]))
  expect are_near(fit.weights, [1.0, 1.0])
}

test "starting weights and totals can be of any size" {
  start = each(5e-324, 1e-300, 1.0, F64.max_value())
  unit = each(1e-300, 1.0, 1e307)
  var records = square()
  for edit record in records { record.weight = start }

  fit = matched(rake(records, [age(unit, 3.0 * unit), region(2.0 * unit, 2.0 * unit)]))
  expect are_near(fit.weights, [0.5, 0.5, 1.5, 1.5].map(share => share * unit))
}

const inside = [0.2, 0.35, 0.5, 0.8]

fn close_fit(survey: Survey) -> List<F64> {
  matched(survey.rake(max_rounds: 20_000, tolerance: 1e-10)).weights
}

test "the weights are those of a plain model" (seed: u32) {
  set_time_limit(120s)
  var rng = random.new(seed)
  survey = surveys.reachable(edit rng, inside)
  expect are_near(close_fit(survey), model_weights(survey))
}

test "reversing the records and the groupings only reverses the weights" (seed: u32) {
  var rng = random.new(seed)
  survey = surveys.reachable(edit rng, inside)
  reversed = Survey {
    records: survey.records.reversed()
      .map(record => Record { ..record, categories: record.categories.reversed() }),
    groupings: survey.groupings.reversed(),
    caps: survey.caps,
  }

  expect are_near(close_fit(reversed).reversed(), close_fit(survey), 1e-6)
}

// Weights that are equal round the same way, so the errors in a plain sum of them don't cancel.
test "how near the fit can come doesn't depend on the number of records" (seed: u32) {
  var rng = random.new(seed)
  columns = rng.between(1, 2)
  records = surveys.some_records(edit rng, rng.between(200, 3_000), columns, [0.1, 1.0])
  hidden = records.map(_ => F64(rng.between(1, 3)))
  caps = if rng.chance(0.5) { Caps {} } else { Caps { min_weight: 0.7, max_weight: 3.3 } }
  options = Options { caps, tolerance: 10.0 * F64.epsilon() }
  expect rake(records, surveys.totals_of(records, hidden, columns), options) is :matched(_)
}
