// A margin is one grouping as the fit sees it: a list of targets, and the records that count
// toward each.

import math
import ./input { Grouping, Record }
import ./merging { Merge }
import ./scaling { Item, Range }

// A known total, and the categories that it covers. There are several if they were merged.
pub data Target { grouping: Text, categories: List<Text>, total: F64 }

Target is Shown {
  fn text(self) -> Text {
    "{@grouping} {@categories.map(name => "\"{name}\"").join(" + ")}"
  }
}

// `members` has the positions of the records that count toward the target. Records that start at
// zero are in no group.
pub data Group { target: Target, members: List<Size> }

pub data Margin { groups: List<Group>, merges: List<Merge> }

// A number for each group of each margin.
pub type ByGroup = List<List<F64>>

// `column` is the grouping's position among each record's categories.
pub fn Margin.new(records: [Record], grouping: Grouping, column: Size) -> Margin {
  members = input.members_by_category(records, grouping, column)
  plan = merging.plan(grouping, members.map(each => each.size))
  groups = plan.sets.map(set => Group {
    target: Target {
      grouping: grouping.name,
      categories: set.map(category => grouping.totals[category].0),
      total: math.exact_sum(set.map(category => grouping.totals[category].1)),
    },
    members: set.flat_map(category => members[category]),
  })

  Margin { groups, merges: plan.merges }
}

// Adds up the members' weights, with no rounding until the end.
pub fn Group.total(self, weights: [F64]) -> F64 {
  math.exact_sum(@members.map(record => weights[record]))
}

// The least and the most that the members can weigh together.
pub fn Group.reach(self, ranges: [Range]) -> Range {
  Range {
    low: math.exact_sum(@members.map(record => ranges[record].low)),
    high: math.exact_sum(@members.map(record => ranges[record].high)),
  }
}

pub fn Margin.grand_total(self) -> F64 { math.exact_sum(@groups.map(group => group.target.total)) }

// Returns the total that the fit should aim at for each group, which is its target unless some
// group's is out of reach. Then that group gets as near as it can, and the others make up the grand
// total in proportion. Otherwise this margin would disagree with the rest, and spoil them all.
pub fn Margin.aims(self, ranges: [Range]) -> List<F64> {
  items = @groups.map(group => Item { uncapped: group.target.total, range: group.reach(ranges) })
  are_in_reach = items.all(item => item.at(1.0) == item.uncapped)
  factor = if are_in_reach { 1.0 } else { scaling.factor_for(items, @grand_total()) }
  items.map(item => item.at(factor))
}
