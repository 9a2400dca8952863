// A margin is one grouping as the fit sees it: a list of targets, and the records that count
// toward each.

part proofs/margin

import math
import ./input { Grouping, Record }
import ./merging { Merge }
import ./promises
import ./scaling { Range }
import ./target { Target }

// `members` has the positions of the records that count toward the target. Records that start at
// zero are in no group.
pub data Group { target: Target, members: List<Size> }

// `grand_total` is what the weights should add up to. So do the targets, unless nobody answered.
pub data Margin { groups: List<Group>, merges: List<Merge>, grand_total: F64 }

// Says whether the members can index a list that has an item for each of `record_count` records.
pub spec fn Group.has_members_below(self, record_count: Int) -> Bool {
  every record in @members { record < record_count }
}

pub spec fn Margin.has_members_below(self, record_count: Int) -> Bool {
  every group in @groups { group.has_members_below(record_count) }
}

pub spec fn have_members_below(margins: [Margin], record_count: Int) -> Bool {
  every each in margins { each.has_members_below(record_count) }
}

// Returns the margin of the records that answered. `column` is the grouping's position among each
// record's categories.
pub fn Margin.new(records: [Record], grouping: Grouping, column: Size) -> Margin {
  proved require promises.has_distinct_categories(grouping)
  proved require every record in records { column < record.categories.size }

  claim succeeds
    == (promises.knows_records(grouping, records, column) and promises.knows_fallbacks(grouping))
  claim if succeeds {
    result.stands_for(records, grouping, column, 0, []) and result.has_members_below(records.size)
  }

  members = input.members_by_category(records, grouping, column)
  plan = merging.plan(grouping, members.map(each => each.size))
  groups = plan.sets.map(set => Group(grouping, members, set))

  prove every group in groups {
    promises.is_target_of(group.target, grouping)
      and promises.follows_merges(group.target, plan.merges, grouping)
  }

  prove every i, group in groups {
    group.members == promises.records_toward(records, column, group.target)
      and group.has_members_below(records.size)
  } by {
    has_its_records(group, plan.sets[i], members, records, grouping, column)
  }

  prove every k, row in grouping.totals {
    groups.count(group => group.target.categories.has(row.0)) == 1
  } by {
    counts_alike(
      groups,
      group => group.target.categories.has(row.0),
      plan.sets,
      set => merging.holds(set, k),
    )
  }

  grand_total = math.exact_sum(groups.map(group => group.target.known_total))
  Margin { groups, merges: plan.merges, grand_total }
}

// `members` has the records of each of the grouping's categories, and `set` says which of those
// categories make up the group.
fn Group.new(grouping: Grouping, members: [List<Size>], set: [Size]) -> Group {
  proved require promises.has_distinct_categories(grouping), members.size == grouping.totals.size
  proved require merging.is_set(set, members.size)

  claim promises.is_target_of(result.target, grouping),
    promises.follows_known_total(result.target, grouping, 0, false)
  claim result.target.categories == set.map(category => grouping.totals[category].0)
  claim every k, row in grouping.totals { result.target.categories.has(row.0) == set.has(k) }
  claim result.members == set.flat_map(category => members[category])

  categories = set.map(category => grouping.totals[category].0)
  totals = set.map(category => grouping.totals[category].1)
  proof filters_by_position(grouping.totals, row => categories.has(row.0), set, members.size)
  spec rows = grouping.totals.filter(row => categories.has(row.0))
  prove identical(totals, rows.map(row => row.1))

  total = math.exact_sum(totals)
  Group {
    target: Target { grouping: grouping.name, categories, total, known_total: total },
    members: set.flat_map(category => members[category]),
  }
}

// Adds up the members' weights, with no rounding until the end.
pub fn Group.total(self, weights: [F64]) -> F64 {
  proved require @has_members_below(weights.size)

  if @members.is_empty() { return 0.0 }  // `exact_sum` agrees, but has no claim that says so.
  math.exact_sum(@members.map(record => weights[record]))
}

// The least and the most that some records can weigh together.
pub fn reach_of(members: [Size], ranges: [Range]) -> Range {
  proved require every record in members { record < ranges.size }

  Range {
    low: math.exact_sum(members.map(record => ranges[record].low)),
    high: math.exact_sum(members.map(record => ranges[record].high)),
  }
}

pub fn Margin.target_totals(self) -> List<F64> {
  claim result.size == @groups.size

  @groups.map(group => group.target.total)
}
