// The caller's input, checked and put in the form that the fit works on.

part proofs/problem

import ./averaging
import ./input { Caps, Grouping, Options, Record }
import ./margin { Group, Margin }
import ./rules
import ./scaling { Range }
import ./unanswered { Split }
import ./validity

// `margins` has an item for each grouping, and the other lists have one for each record.
pub data Problem {
  starts: List<F64>,
  caps: Caps,
  ranges: List<Range>,
  // A target of zero leaves its records no choice but their floors, so their ranges are narrowed to
  // that. Scaling would only bring them near.
  is_pinned: List<Bool>,
  margins: List<Margin>,
}

pub spec fn Problem.is_well_formed(self) -> Bool {
  @starts.size == @ranges.size
    and @is_pinned.size == @ranges.size
    and margin.have_members_below(@margins, @ranges.size)
    and every start in @starts { start.is_finite() }
    and every range in @ranges { range.is_usable() }
}

pub fn Problem.new(records: [Record], groupings: [Grouping], options: Options) -> Problem {
  claim succeeds == validity.is_valid(records, groupings, options)
  claim if succeeds {
    margin.stand_for(
      result.margins,
      records,
      groupings,
      margin.counted_in(result.margins, records, options.average_one),
    )
  }

  claim if succeeds {
    result.is_well_formed() and result.ranges.size == records.size
  }

  claim if succeeds {
    every index in 0..records.size {
      input.is_allowed_range(result.ranges[index], records[index].weight, options.caps)
    }
  }

  input.check_options(options)
  input.check_groupings(groupings)
  if options.average_one { input.check_shares(groupings) }
  input.check_records(records, groupings.size)
  var ranges = input.allowed_ranges(records, options.caps)

  var margins = List<Margin>()
  for column, grouping in groupings { margins.push(Margin(records, grouping, column)) }

  starts = records.map(record => record.weight.abs())  // This turns -0.0 into 0.0.
  is_held_down = pin_zero_targets(margins, edit ranges)

  // If no record counts, there's nothing to average, and the targets stay as they are.
  counted = if options.average_one { averaging.count(starts, is_held_down) } else { 0 }
  proof counts_the_records(margins, records, starts, is_held_down)
  if counted > 0 {
    share_out_all(edit margins, proof_only(records), groupings, counted)
  }

  add_unanswered(
    edit margins,
    records,
    groupings,
    starts,
    is_held_down,
    ranges,
    proof_only(counted),
  )

  // The unanswered can have a target of zero too, as when the grand total is zero.
  is_pinned = pin_zero_targets(margins, edit ranges)
  Problem { starts, caps: options.caps, ranges, is_pinned, margins }
}

// Returns what the caps alone allow each record.
pub fn Problem.unpinned_ranges(self) -> List<Range> {
  claim result.size == @starts.size

  @starts.map(start => @caps.range_for(start))
}

// Gives each target its share of `counted`, in place of the grand total.
fn share_out_all(
  edit margins: [Margin],
  records: ProofOnly<[Record]>,
  groupings: [Grouping],
  counted: Size,
) {
  proved require margins.size == groupings.size, margin.have_members_below(margins, records.size)
  proved require every at, each in groupings { margins[at].stands_for(records, each, at, 0, []) }
  proved require 0 < counted <= Size.max_items()

  claim margin.have_members_below(margins, records.size)
  claim every at, each in groupings { margins[at].stands_for(records, each, at, counted, []) }
  claim every record: Int {
    margin.hold_down(margins, record) == margin.hold_down(old margins, record)
  }

  for column, grouping in groupings {
    invariant every at, each in groupings {
      margins[at].stands_for(records, each, at, if at < column { counted } else { 0 }, [])
    }

    averaging.share_out(edit margins[column], grouping, counted)
  }
}

// Gives each margin a group for its unanswered records, if it has any.
fn add_unanswered(
  edit margins: [Margin],
  records: [Record],
  groupings: [Grouping],
  starts: [F64],
  is_held_down: [Bool],
  ranges: [Range],
  counted: ProofOnly<Int>,
) {
  proved require margins.size == groupings.size, margin.have_members_below(margins, records.size)
  proved require every at, each in groupings {
    margins[at].stands_for(records, each, at, counted, [])
  }

  proved require every record in records { record.categories.size == groupings.size }
  proved require starts.size == records.size,
    is_held_down.size == records.size,
    ranges.size == records.size

  claim margin.stand_for(margins, records, groupings, counted),
    margin.have_members_below(margins, records.size)
  claim every record: Int {
    margin.hold_down(margins, record) == margin.hold_down(old margins, record)
  }

  for column, grouping in groupings {
    invariant every at, each in groupings {
      margins[at].stands_for(
        records,
        each,
        at,
        counted,
        if at < column { rules.unanswered_in(records, each, at) } else { [] },
      )
    }

    members = unanswered.find(records, grouping, column)
    if members.is_empty() { continue }
    split = Split(margins[column], members, starts, is_held_down, ranges)
    unanswered.make_room(edit margins[column], grouping.name, members, split)
  }
}

// Narrows the range of each record that's under a target of zero, and says which those are.
fn pin_zero_targets(margins: [Margin], edit ranges: [Range]) -> List<Bool> {
  proved require margin.have_members_below(margins, ranges.size)

  claim result.size == ranges.size
  claim every record, is_under in result { is_under == is_under_zero(margins, record) }
  claim every record, range in ranges {
    identical(
      range,
      if result[record] {
        Range { ..old ranges[record], high: old ranges[record].low }
      } else {
        old ranges[record]
      },
    )
  }

  is_pinned = under_zero_targets(margins, ranges.size)
  for record, edit range in ranges {
    if is_pinned[record] { range.high = range.low }
  }

  is_pinned
}

fn under_zero_targets(margins: [Margin], record_count: Size) -> List<Bool> {
  proved require margin.have_members_below(margins, record_count)

  claim result.size == record_count
  claim every record, is_under in result { is_under == is_under_zero(margins, record) }

  var is_under = List.filled(record_count, false)
  for each in margins {
    spec before_margin = is_under
    for g, group in each.groups {
      invariant every record, is_so in is_under {
        is_so == (before_margin[record] or has_under_zero(each.groups[..g], record))
      }

      if group.target.total > 0.0 { continue }
      spec before_group = is_under
      for at, member in group.members {
        invariant every record, is_so in is_under {
          is_so == (before_group[record] or rules.is_among(record, group.members[..at]))
        }

        is_under[member] = true
      }
    }
  }

  is_under
}
