// A margin is one grouping as the fit sees it: a list of targets, and the records that count
// toward each.

import math
import ./input { Grouping, Record }
import ./merging { Merge }

// A known total, and the categories that it covers. There are several if they were merged.
pub data Target { grouping: Text, categories: List<Text>, total: F64 }

Target is Shown {
  fn text(self) -> Text {
    "{@grouping} {@categories.map(name => "\"{name}\"").join(" + ")}"
  }
}

// `members` has the positions of the records that count toward the target. Records that start at
// zero are in no group.
pub data Group { target: Target, members: List<Size> }

pub data Margin { groups: List<Group>, merges: List<Merge> }

// `column` is the grouping's position among each record's categories.
pub fn Margin.new(records: [Record], grouping: Grouping, column: Size) -> Margin {
  members = input.members_by_category(records, grouping, column)
  plan = merging.plan(grouping, members.map(each => each.size))
  groups = plan.sets.map(set => Group {
    target: Target {
      grouping: grouping.name,
      categories: set.map(category => grouping.totals[category].0),
      total: math.exact_sum(set.map(category => grouping.totals[category].1)),
    },
    members: set.flat_map(category => members[category]),
  })

  Margin { groups, merges: plan.merges }
}

// Adds up the members' weights, with no rounding until the end.
pub fn Group.total(self, weights: [F64]) -> F64 {
  math.exact_sum(@members.map(record => weights[record]))
}
