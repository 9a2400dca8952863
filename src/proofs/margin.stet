// The terms and lemmas that the proofs about a margin use.

part of margin

// Says whether each category is in just one group, which has its total and its records, and the
// groups come from the merges that the grouping calls for. If `unanswered` has any records, one
// more group comes last, which has just those. `counted` is the number that takes the grand total's
// place, or 0 if none does.
pub spec fn Margin.stands_for(
  self,
  records: [Record],
  grouping: Grouping,
  column: Int,
  counted: Int,
  unanswered: [Int],
) -> Bool {
  opaque

  promises.are_right_merges(@merges, grouping, promises.record_counts(records, grouping, column))
    and every row in grouping.totals {
      @groups.count(group => group.target.categories.has(row.0)) == 1
    }
    and (unanswered.size == 0 or @groups.size > 0)
    and every at, group in @groups {
      promises.follows_merges(group.target, @merges, grouping)
        and if unanswered.size > 0 and at == @groups.size - 1 {
          promises.is_for_unanswered(group.target, grouping) and group.members == unanswered
        } else {
          promises.is_target_of(group.target, grouping)
            and promises.follows_known_total(group.target, grouping, counted, unanswered.size > 0)
            and group.members == promises.records_toward(records, column, group.target)
        }
    }
}

pub spec fn stand_for(
  margins: [Margin],
  records: [Record],
  groupings: [Grouping],
  counted: Int,
) -> Bool {
  margins.size == groupings.size and every column, grouping in groupings {
    margins[column].stands_for(
      records,
      grouping,
      column,
      counted,
      promises.unanswered_in(records, grouping, column),
    )
  }
}

// Says whether one of the margin's known totals is zero, and covers the record.
pub spec fn Margin.known_total_holds_down(self, record: Int) -> Bool {
  any group in @groups { group.known_total_holds_down(record) }
}

pub spec fn Group.known_total_holds_down(self, record: Int) -> Bool {
  not @target.includes_unanswered
    and not @target.known_total > 0.0
    and promises.is_among(record, @members)
}

pub spec fn known_totals_hold_down(margins: [Margin], record: Int) -> Bool {
  any each in margins { each.known_total_holds_down(record) }
}

// The number that takes the grand total's place, or 0 if none does.
pub spec fn counted_in(margins: [Margin], records: [Record], average_one: Bool) -> Int {
  opaque

  claim average_one or result == 0

  if not average_one { return 0 }
  range_list(0, records.size).count(index => {
    promises.starts_above_zero(records, index) and not known_totals_hold_down(margins, index)
  })
}

// Filtering a list keeps the items at the positions that pass the same test.
proof fn filters_by_position<T: Exact>(
  items: [T],
  keeps: fn(T) -> Bool,
  positions: [Int],
  size: Int,
) {
  require 0 <= size <= items.size
  require every k in 0..size { keeps(items[k]) == positions.has(k) }
  decreases size

  spec kept = range_list(0, size).filter(k => merging.holds(positions, k))
  claim items[..size].filter(keeps).size == kept.size
  claim every i, k in kept {
    0 <= k < size and identical(items[..size].filter(keeps)[i], items[k])
  }

  if size > 0 { filters_by_position(items, keeps, positions, size - 1) }
}

// Two lists have the same count if their items pass their tests at the same positions.
proof fn counts_alike<A: Exact, B: Exact>(a: [A], f: fn(A) -> Bool, b: [B], g: fn(B) -> Bool) {
  require a.size == b.size, every i in 0..a.size { f(a[i]) == g(b[i]) }

  claim a.count(f) == b.count(g)
}

proof fn has_its_records(
  group: Group,
  set: [Size],
  members: [List<Size>],
  records: [Record],
  grouping: Grouping,
  column: Int,
) {
  require members.size == grouping.totals.size, every k in set { k < members.size }
  require every k, row in grouping.totals {
    members[k] == promises.records_in(records, column, row.0)
  }

  require group.target.categories == set.map(category => grouping.totals[category].0)
  require group.members == set.flat_map(category => members[category])

  claim group.members == promises.records_toward(records, column, group.target)
  claim group.has_members_below(records.size)

  flat_map_same(
    set,
    category => members[category],
    group.target.categories,
    category => promises.records_in(records, column, category),
  )
}
