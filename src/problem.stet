// The caller's input, checked and put in the form that the fit works on.
//
// A zero leaves its records no choice but their floors, and is said to hold them down. Those that a
// known total holds down stand for nobody, so they're left out when the targets are worked out.
// Those that a target holds down are the same ones, along with any unanswered whose target came to
// zero.

part proofs/problem

import ./averaging
import ./input { Caps, Grouping, Options, Record }
import ./margin { Group, Margin }
import ./promises
import ./scaling { Range }
import ./unanswered { Split }

// `margins` has an item for each grouping, and the other lists have one for each record.
pub data Problem {
  starts: List<F64>,
  caps: Caps,
  ranges: List<Range>,
  // These records' ranges are narrowed to their floors, which scaling would only bring them near.
  is_held_down_by_target: List<Bool>,
  margins: List<Margin>,
}

pub spec fn Problem.is_well_formed(self) -> Bool {
  @starts.size == @ranges.size
    and @is_held_down_by_target.size == @ranges.size
    and margin.have_members_below(@margins, @ranges.size)
    and every start in @starts { start.is_finite() }
    and every range in @ranges { range.is_usable() }
}

pub fn Problem.new(records: [Record], groupings: [Grouping], options: Options) -> Problem {
  claim succeeds == promises.is_valid(records, groupings, options)
  claim if succeeds {
    margin.stand_for(
      result.margins,
      records,
      groupings,
      margin.counted_in(result.margins, records, options.average_one),
    )
  }

  claim if succeeds {
    result.is_well_formed() and result.ranges.size == records.size
  }

  claim if succeeds {
    every index in 0..records.size {
      input.is_allowed_range(result.ranges[index], records[index].weight, options.caps)
    }
  }

  input.check_options(options)
  input.check_groupings(groupings)
  if options.average_one { input.check_shares(groupings) }
  input.check_records(records, groupings.size)
  var ranges = input.allowed_ranges(records, options.caps)

  var margins = List<Margin>()
  for column, grouping in groupings { margins.push(Margin(records, grouping, column)) }

  starts = records.map(record => record.weight.abs())  // This turns -0.0 into 0.0.

  // So far, each target is its known total.
  is_held_down_by_known_total = hold_down(margins, edit ranges)

  // If no record counts, there's nothing to average, and the targets stay as they are.
  counted = if options.average_one {
    averaging.count(starts, is_held_down_by_known_total)
  } else {
    0
  }

  proof counts_the_records(margins, records, starts, is_held_down_by_known_total)
  if counted > 0 {
    share_out_all(edit margins, proof_only(records), groupings, counted)
  }

  add_unanswered(
    edit margins,
    records,
    groupings,
    starts,
    is_held_down_by_known_total,
    ranges,
    proof_only(counted),
  )

  // The unanswered can have a target of zero too, as when the grand total is zero.
  is_held_down_by_target = hold_down(margins, edit ranges)
  Problem { starts, caps: options.caps, ranges, is_held_down_by_target, margins }
}

// Returns what the caps alone allow each record, as if none were held down.
pub fn Problem.ranges_from_caps(self) -> List<Range> {
  claim result.size == @starts.size

  @starts.map(start => @caps.range_for(start))
}

// Gives each target its share of `counted`, in place of the grand total.
fn share_out_all(
  edit margins: [Margin],
  records: ProofOnly<[Record]>,
  groupings: [Grouping],
  counted: Size,
) {
  proved require margins.size == groupings.size, margin.have_members_below(margins, records.size)
  proved require every at, each in groupings { margins[at].stands_for(records, each, at, 0, []) }
  proved require 0 < counted <= Size.max_items()

  claim margin.have_members_below(margins, records.size)
  claim every at, each in groupings { margins[at].stands_for(records, each, at, counted, []) }
  claim every record: Int {
    margin.known_totals_hold_down(margins, record)
      == margin.known_totals_hold_down(old margins, record)
  }

  for column, grouping in groupings {
    invariant every at, each in groupings {
      margins[at].stands_for(records, each, at, if at < column { counted } else { 0 }, [])
    }

    averaging.share_out(edit margins[column], grouping, counted)
  }
}

// Gives each margin a group for its unanswered records, if it has any.
fn add_unanswered(
  edit margins: [Margin],
  records: [Record],
  groupings: [Grouping],
  starts: [F64],
  is_held_down_by_known_total: [Bool],
  ranges: [Range],
  counted: ProofOnly<Int>,
) {
  proved require margins.size == groupings.size, margin.have_members_below(margins, records.size)
  proved require every at, each in groupings {
    margins[at].stands_for(records, each, at, counted, [])
  }

  proved require every record in records { record.categories.size == groupings.size }
  proved require starts.size == records.size,
    is_held_down_by_known_total.size == records.size,
    ranges.size == records.size

  claim margin.stand_for(margins, records, groupings, counted),
    margin.have_members_below(margins, records.size)
  claim every record: Int {
    margin.known_totals_hold_down(margins, record)
      == margin.known_totals_hold_down(old margins, record)
  }

  for column, grouping in groupings {
    invariant every at, each in groupings {
      margins[at].stands_for(
        records,
        each,
        at,
        counted,
        if at < column { promises.unanswered_in(records, each, at) } else { [] },
      )
    }

    members = unanswered.find(records, grouping, column)
    if members.is_empty() { continue }
    split = Split(margins[column], members, starts, is_held_down_by_known_total, ranges)
    unanswered.make_room(edit margins[column], grouping.name, members, split)
  }
}

// Narrows the range of each record that the targets so far hold down, and says which those are.
fn hold_down(margins: [Margin], edit ranges: [Range]) -> List<Bool> {
  proved require margin.have_members_below(margins, ranges.size)

  claim result.size == ranges.size
  claim every record, is_so in result { is_so == targets_hold_down(margins, record) }
  claim every record, range in ranges {
    identical(
      range,
      if result[record] {
        Range { ..old ranges[record], high: old ranges[record].low }
      } else {
        old ranges[record]
      },
    )
  }

  is_held_down = find_held_down(margins, ranges.size)
  for record, edit range in ranges {
    if is_held_down[record] { range.high = range.low }
  }

  is_held_down
}

fn find_held_down(margins: [Margin], record_count: Size) -> List<Bool> {
  proved require margin.have_members_below(margins, record_count)

  claim result.size == record_count
  claim every record, is_so in result { is_so == targets_hold_down(margins, record) }

  var is_held_down = List.filled(record_count, false)
  for each in margins {
    spec before_margin = is_held_down
    for g, group in each.groups {
      invariant every record, is_so in is_held_down {
        is_so == (before_margin[record] or any_target_holds_down(each.groups[..g], record))
      }

      if group.target.total > 0.0 { continue }
      spec before_group = is_held_down
      for at, member in group.members {
        invariant every record, is_so in is_held_down {
          is_so == (before_group[record] or promises.is_among(record, group.members[..at]))
        }

        is_held_down[member] = true
      }
    }
  }

  is_held_down
}
