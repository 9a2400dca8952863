// The lemmas that the proofs about a margin use.

part of margin

// Filtering a list keeps the items at the positions that pass the same test.
proof fn filters_by_position<T: Exact>(
  items: [T],
  keeps: fn(T) -> Bool,
  positions: [Int],
  size: Int,
) {
  require 0 <= size <= items.size
  require every k in 0..size { keeps(items[k]) == positions.has(k) }
  decreases size

  spec kept = range_list(0, size).filter(k => merging.holds(positions, k))
  claim items[..size].filter(keeps).size == kept.size
  claim every i, k in kept {
    0 <= k < size and identical(items[..size].filter(keeps)[i], items[k])
  }

  if size > 0 { filters_by_position(items, keeps, positions, size - 1) }
}

// Two lists have the same count if their items pass their tests at the same positions.
proof fn counts_alike<A: Exact, B: Exact>(a: [A], f: fn(A) -> Bool, b: [B], g: fn(B) -> Bool) {
  require a.size == b.size, every i in 0..a.size { f(a[i]) == g(b[i]) }

  claim a.count(f) == b.count(g)
}

proof fn has_its_records(
  group: Group,
  set: [Size],
  members: [List<Size>],
  records: [Record],
  grouping: Grouping,
  column: Int,
) {
  require members.size == grouping.totals.size, every k in set { k < members.size }
  require every k, row in grouping.totals {
    members[k] == promises.records_in(records, column, row.0)
  }

  require group.target.categories == set.map(category => grouping.totals[category].0)
  require group.members == set.flat_map(category => members[category])

  claim group.members == promises.records_toward(records, column, group.target)
  claim group.has_members_below(records.size)

  flat_map_same(
    set,
    category => members[category],
    group.target.categories,
    category => promises.records_in(records, column, category),
  )
}
