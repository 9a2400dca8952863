// Keeps the records that left a question unanswered. They keep their share of the sample, and the
// known totals are scaled to fill the rest.

import math
import ./input { Grouping, Record }
import ./margin { Group, Margin }
import ./promises
import ./scaling { Range }
import ./target { Target }

// Returns the positions of the records that have one of the grouping's codes, apart from those that
// start at zero. `column` is the grouping's position.
pub fn find(records: [Record], grouping: Grouping, column: Size) -> List<Size> {
  proved require every record in records { column < record.categories.size }

  claim result == promises.unanswered_in(records, grouping, column)

  var members = List<Size>()
  if grouping.unanswered_codes.is_empty() { return members }

  codes = Set.of(grouping.unanswered_codes)
  for index, record in records {
    invariant members
      == range_list(0, index).filter(i => promises.is_unanswered(records, i, grouping, column))

    if record.weight != 0.0 and codes.has(record.categories[column]) { members.push(index) }
  }

  members
}

// How a grand total is divided: the unanswered's target, and the factor for the other targets.
pub data Split { unanswered: F64, factor: F64 }

// `members` are the unanswered, and `answered` is the margin of the other records. Those that a
// known total holds down stand for nobody, so they count on neither side.
pub fn Split.new(
  answered: Margin,
  members: [Size],
  starts: [F64],
  is_held_down_by_known_total: [Bool],
  ranges: [Range],
) -> Split {
  proved require starts.size == ranges.size, is_held_down_by_known_total.size == ranges.size
  proved require answered.has_members_below(ranges.size),
    every record in members { record < ranges.size }

  others = answered.groups
    .flat_map(group => group.members)
    .filter(record => not is_held_down_by_known_total[record])
  (share, rest) = shares(
    members.filter(record => not is_held_down_by_known_total[record]).map(record => starts[record]),
    others.map(record => starts[record]),
  )

  // The caller didn't choose this target, so the caps shouldn't make it an obstacle.
  grand_total = answered.grand_total
  wanted = grand_total * share
  nearest = margin.reach_of(members, ranges).hold(wanted)
  (unanswered, factor) = if nearest != wanted and nearest < grand_total {
    (nearest, (grand_total - nearest) / grand_total)
  } else {
    (wanted, rest)
  }

  // If nobody answered, the targets stay as they are, to be named as unreachable.
  Split { unanswered, factor: if others.is_empty() { 1.0 } else { factor } }
}

// Returns each list's share of the two together, or zeros if both are empty. Neither is worked out
// as 1 less the other, which would lose a small one to rounding.
fn shares(first: [F64], second: [F64]) -> (F64, F64) {
  largest = (first + second).max() else return (0.0, 0.0)

  // The weights' own sums could overflow.
  a = math.exact_sum(first.map(weight => weight / largest))
  b = math.exact_sum(second.map(weight => weight / largest))
  (a / (a + b), b / (a + b))
}

// Scales the margin's targets, and adds a last group for the unanswered.
pub fn make_room(edit answered: Margin, name: Text, take members: List<Size>, split: Split) {
  claim every count: Int {
    if (old answered).has_members_below(count) and every record in members { record < count } {
      answered.has_members_below(count)
    }
  }

  claim every records: List<Record>, grouping: Grouping, column: Int, counted: Int {
    if (old answered).stands_for(records, grouping, column, counted, [])
        and name == grouping.name
        and members.size > 0 {
      answered.stands_for(records, grouping, column, counted, members)
    }
  }

  claim every record: Int {
    answered.known_total_holds_down(record) == (old answered).known_total_holds_down(record)
  }

  for edit group in answered.groups {
    before = group.target.total
    group.target.scale_to(before * split.factor)
    group.target.makes_room_for_unanswered = group.target.total != before
  }

  target = Target {
    grouping: name,
    categories: [],
    total: split.unanswered,
    known_total: 0.0,
    includes_unanswered: true,
  }

  answered.groups.push(Group { target, members })
}
