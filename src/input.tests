fn grouping(name: Str, totals: [F64]) -> Grouping {
  Grouping { name, totals: List.filled_by(totals.size, i => ("c{i}", totals[i])) }
}

const bad_amounts = [-1.0, F64.nan(), F64.infinity(), -F64.infinity()]

test "grand totals that disagree are refused, and the two furthest apart are named" {
  groupings = [grouping("age", [60.0, 41.0]), grouping("sex", [102.0]), grouping("type", [100.0])]
  expect check_groupings(groupings) fails :totals_disagree(
    GrandTotal { grouping: "type", .. },
    GrandTotal { grouping: "sex", .. },
  )
}

test "one person in eight billion is a disagreement, and rounding isn't" {
  expect check_groupings([grouping("a", [8e9]), grouping("b", [8e9, 1.0])]) fails :totals_disagree(
    ..
  )
  expect check_groupings([grouping("a", [0.1, 0.2]), grouping("b", [0.3])]) succeeds
}

test "a grouping with no categories has a grand total of zero" {
  expect check_groupings([grouping("a", []), grouping("b", [0.0])]) succeeds
  expect check_groupings([grouping("a", []), grouping("b", [1e-300])]) fails :totals_disagree(..)
}

test "totals and weights have to be finite, and can't be negative" {
  bad = each(bad_amounts)
  expect check_groupings([grouping("age", [1.0, bad])]) fails :bad_total("age", "c1")

  records = [Record { categories: [] }, Record { categories: [], weight: bad }]
  expect check_records(records, 0) fails :bad_weight(1)
}

expect check_groupings([grouping("age", [1e308, 1e308])]) fails :total_overflows("age")
expect check_groupings([grouping("a", [1.0]), grouping("a", [1.0])]) fails :repeated_grouping("a")
expect check_records([Record { categories: ["x"] }], each(0, 2)) fails :wrong_category_count(0)
expect check_options(Options { tolerance: each(-0.1, 1.0, F64.nan()) }) fails :bad_tolerance
expect check_options(Options { max_rounds: 0 }) fails :bad_max_rounds

test "a category can't have two totals" {
  repeated = Grouping { name: "age", totals: [("old", 1.0), ("old", 2.0)] }
  expect check_groupings([repeated]) fails :repeated_category("age", "old")
}

test "a code for no answer can't have a total" {
  age = Grouping { ..grouping("age", [1.0, 0.0]), unanswered_codes: ["", "c1"] }
  expect check_groupings([age]) fails :code_has_total("age", "c1")
  expect check_groupings([Grouping { ..age, unanswered_codes: ["", "refused", ""] }]) succeeds
}

test "a record's category needs a total, unless its weight is zero" {
  age = grouping("age", [1.0, 1.0, 1.0])
  var records: List<Record> = [
    Record { categories: ["c2"] },
    Record { categories: ["no answer"], weight: 0.0 },
    Record { categories: ["c0"] },
    Record { categories: ["c2"] },
  ]
  expect members_by_category(records, age, 0) == [[2], [], [0, 3]]

  records[1].weight = 1.0
  expect members_by_category(records, age, 0) fails :unknown_category(1, "age", "no answer")
}

test "a refusal says where the fault is" {
  smallest = GrandTotal { grouping: "age", total: 100.0 }
  largest = GrandTotal { grouping: "sex", total: 100.5 }
  expect "{Refusal.totals_disagree(smallest, largest)}"
    == "the totals for age add up to 100, but those for sex add up to 100.5"
  expect "{Refusal.unknown_category(7, "age", "teen")}"
    == "record 7 is in age 'teen', which has no total"
}

fn message(refusal: Refusal) -> Text { "{refusal}" }

test message {
  :bad_total("age", "old")         => "the total for age 'old' is negative or isn't a finite number"
  :total_overflows("age")          => "the totals for age add up to more than an F64 holds"
  :repeated_grouping("age")        => "two groupings are named age"
  :repeated_category("age", "old") => "age 'old' has two totals"
  :code_has_total("age", "old")    => "age 'old' means no answer, but has a total"
  :unknown_fallback("age", "teen") => "a fallback names age 'teen', which has no total"
  :bad_min_records("age")          => "min_records for age has to be at least 1"
  :bad_weight(7)                   => "the weight of record 7 is negative or isn't a finite number"
  :wrong_category_count(7)         => "record 7 doesn't have one category for each grouping"
  :caps_contradict(7)              => "no weight for record 7 is within both the weight caps and the factor caps"
}

expect message(:no_groupings)
  == "weights that average 1 need shares to go by, but there are no groupings"

expect message(:zero_grand_total)
  == "weights that average 1 need shares to go by, but the grand total is zero"
