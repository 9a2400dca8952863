import raking { Grouping, Options, Record, rake }
import ./helpers { age, matched, region, sample, square }

const averaged = Options { average_one: true }

test "a call with no groupings has no shares to go by" {
  records = [Record { categories: [] }]
  expect rake(records, [], averaged) fails :no_groupings
  expect rake([], [], averaged) fails :no_groupings
  expect matched(rake(records, [])).weights == [1.0]
}

test "nor has one with a grand total of zero" {
  records = sample([("young", 1.0), ("old", 1.0)])
  zero = each(0.0, -0.0)
  expect rake(records, [age(zero, zero)], averaged) fails :zero_grand_total
  expect rake([], [Grouping { name: "age", totals: [] }], averaged) fails :zero_grand_total
  expect matched(rake(records, [age(zero, zero)])).weights == [0.0, 0.0]
}

test "grand totals still have to agree, though their shares would" {
  other = each(region(60.0, 40.0), region(0.0, 0.0))
  expect rake(square(), [age(600.0, 400.0), other], averaged) fails :totals_disagree(..)
}
