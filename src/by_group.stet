// A number for each group of each margin, and arithmetic on those.

import math
import ./margin { Margin, have_members_below }

pub type ByGroup = List<List<F64>>

pub spec fn is_by_group(numbers: ByGroup, margins: [Margin]) -> Bool {
  numbers.size == margins.size and every m, each in margins { numbers[m].size == each.groups.size }
}

pub spec fn are_alike(a: ByGroup, b: ByGroup) -> Bool {
  a.size == b.size and every m, row in a { row.size == b[m].size }
}

pub fn zeros(margins: [Margin]) -> ByGroup {
  claim is_by_group(result, margins)

  margins.map(each => List.filled(each.groups.size, 0.0))
}

// Returns what each group weighs, by the same sums as the caller's gaps.
pub fn totals(margins: [Margin], weights: [F64]) -> ByGroup {
  proved require have_members_below(margins, weights.size)

  claim is_by_group(result, margins)

  margins.map(each => each.groups.map(group => group.total(weights)))
}

// Returns, for each record, the sum of its groups' numbers.
pub fn spread(margins: [Margin], numbers: ByGroup, record_count: Size) -> List<F64> {
  proved require have_members_below(margins, record_count), is_by_group(numbers, margins)

  claim result.size == record_count

  var sums = List.filled(record_count, 0.0)
  for m, each in margins {
    for g, group in each.groups {
      number = numbers[m][g]
      for record in group.members { sums[record] += number }
    }
  }

  sums
}

pub fn combine(a: ByGroup, b: ByGroup, f: pure fn(F64, F64) -> F64) -> ByGroup {
  proved require are_alike(a, b)

  claim are_alike(result, a)

  List.filled_by(a.size, m => List.filled_by(a[m].size, g => f(a[m][g], b[m][g])))
}

pub fn plus(a: ByGroup, b: ByGroup, times: F64 = 1.0) -> ByGroup {
  proved require are_alike(a, b)

  claim are_alike(result, a)

  combine(a, b, (x, y) => x + times * y)
}

pub fn dot(a: ByGroup, b: ByGroup) -> F64 {
  proved require are_alike(a, b)

  math.sum_of(combine(a, b, (x, y) => x * y), row => math.sum(row))
}

// How far `achieved` is from `wanted`, as a share of that.
pub fn relative_gap(achieved: F64, wanted: F64) -> F64 {
  if achieved == wanted { 0.0 } else { (achieved - wanted).abs() / wanted }
}

// The furthest that any group is from its aim, as a share of that aim.
pub fn largest_gap(achieved: ByGroup, aims: ByGroup) -> F64 {
  proved require are_alike(achieved, aims)

  var largest = 0.0
  for row in combine(achieved, aims, relative_gap) {
    for gap in row { largest = max(largest, gap) }
  }

  largest
}
