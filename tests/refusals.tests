// The calls that `rake` refuses. src/input.tests tries each check by itself.

import raking { Caps, Fallback, Grouping, Options, Record, rake }
import ./helpers { age, averaged, matched, people, region, sample, skippable_age, square }

test "bad input is refused" {
  expect rake(square(), [age(40.0, 60.0), region(50.0, 51.0)]) fails :totals_disagree(..)
  expect rake(square(), [age(40.0, 60.0)]) fails :wrong_category_count(0)
  expect rake(square(), [region(1.0, 1.0), age(1.0, 1.0)]) fails :unknown_category(
    0,
    "region",
    "young",
  )
  expect rake([], [], Options { tolerance: 2.0 }) fails :bad_tolerance
}

fn refusal_of(options: Options) -> Text {
  _ = rake(sample([("", 1.0), ("", 1.0)]), [], options) catch refusal { return "{refusal}" }
  "not refused"
}

test "a refusal of the options says what they have to be" {
  expect refusal_of(Options { caps: Caps { min_weight: 2.0, max_weight: 1.0 } })
    == "each minimum in the caps has to be finite, at least 0, and at most its maximum"
  expect refusal_of(Options { caps: Caps { min_weight: 1e308 } })
    == "the least weights that the caps allow add up to more than an F64 holds"
  expect refusal_of(Options { tolerance: 1.0 })
    == "the tolerance has to be at least 0 and less than 1"
  expect refusal_of(Options { max_rounds: 0 }) == "max_rounds has to be at least 1"
}

test "caps that allow no weight are refused" {
  caps = each(
    Caps { min_weight: -1.0 },
    Caps { min_weight: F64.infinity() },
    Caps { max_weight: F64.nan() },
    Caps { min_weight: 2.0, max_weight: 1.0 },
    Caps { min_factor: 2.0, max_factor: 1.0 },
  )
  expect rake([], [], Options { caps }) fails :bad_caps
}

test "caps that one record can't meet are refused" {
  records = sample([("", 0.0), ("", 5.0), ("", 1.0)])
  expect rake(records, [], Options {
    caps: Caps { min_weight: 3.0, max_factor: 2.0 },
  }) fails :caps_contradict(2)

  expect rake(records, [], Options { caps: Caps { min_weight: 1e308 } }) fails :floors_overflow
}

test "a floor that's too large for an F64 is refused, even with no cap" {
  options = Options { caps: Caps { min_factor: 1e300 } }
  expect rake(sample([("", 1e300)]), [], options) fails :floors_overflow
}

test "only a listed code stands for no answer, and it can't have a total or a fallback" {
  records = people(["young", "old", "old", "-"])
  expect rake(records, [age(60.0, 40.0)]) fails :unknown_category(3, "age", "")
  expect rake(records + people(["teen"]), [skippable_age()]) fails :unknown_category(
    4,
    "age",
    "teen",
  )

  clashing = Grouping { ..skippable_age(), unanswered_codes: ["", "old"] }
  expect rake(records, [clashing]) fails :code_has_total("age", "old")

  fallback = each(Fallback { from: "", into: "old" }, Fallback { from: "old", into: "" })
  expect rake(records, [
    Grouping { ..skippable_age(), fallbacks: [fallback] },
  ]) fails :unknown_fallback("age", "")
}

test "average_one is refused with no groupings" {
  records = [Record { categories: [] }]
  expect rake(records, [], averaged) fails :no_groupings
  expect rake([], [], averaged) fails :no_groupings
  expect matched(rake(records, [])).weights == [1.0]
}

test "average_one is refused with a grand total of zero" {
  records = sample([("young", 1.0), ("old", 1.0)])
  zero = each(0.0, -0.0)
  expect rake(records, [age(zero, zero)], averaged) fails :zero_grand_total
  expect rake([], [Grouping { name: "age", totals: [] }], averaged) fails :zero_grand_total
  expect matched(rake(records, [age(zero, zero)])).weights == [0.0, 0.0]
}

test "with average_one, grand totals that disagree are refused, though their shares would agree" {
  other = each(region(60.0, 40.0), region(0.0, 0.0))
  expect rake(square(), [age(600.0, 400.0), other], averaged) fails :totals_disagree(..)
}
