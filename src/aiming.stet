// Chooses a fit's aims. They're the targets if all of those are in reach, and otherwise the nearest
// totals that are.

import ./by_group { relative_gap }
import ./margin { Margin, reach_of }
import ./scaling { Item, Range }

// Says whether the ranges let each target, taken by itself, be met within the tolerance.
pub fn is_in_reach(source: Margin, ranges: [Range], tolerance: F64) -> Bool {
  proved require source.has_members_below(ranges.size)

  source.groups.all(group => {
    nearest = reach_of(group.members, ranges).hold(group.target.total)
    relative_gap(nearest, group.target.total) <= tolerance
  })
}

// Returns a total for each group that the ranges allow, which is its target unless some group's is
// out of reach. Then that group gets as near as it can, and the others make up the grand total in
// proportion. Otherwise this margin would disagree with the rest, and spoil them all.
pub fn nearest_totals(source: Margin, ranges: [Range]) -> List<F64> {
  proved require source.has_members_below(ranges.size)

  claim result.size == source.groups.size

  items = source.groups.map(group => Item {
    uncapped: group.target.total,
    range: reach_of(group.members, ranges),
  })

  are_in_reach = items.all(item => item.at(1.0) == item.uncapped)
  factor = if are_in_reach { 1.0 } else { scaling.factor_for(items, source.grand_total) }
  items.map(item => item.at(factor))
}
