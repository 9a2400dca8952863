// Shows that the records that are counted are those that no known total of zero holds down.

part of problem

spec fn targets_hold_down(margins: [Margin], record: Int) -> Bool {
  any each in margins { any_target_holds_down(each.groups, record) }
}

spec fn any_target_holds_down(groups: [Group], record: Int) -> Bool {
  any group in groups {
    not group.target.total > 0.0 and promises.is_among(record, group.members)
  }
}

proof fn counts_the_records(
  margins: [Margin],
  records: [Record],
  starts: [F64],
  is_held_down_by_known_total: [Bool],
) {
  require every each in margins {
    every group in each.groups {
      identical(group.target.total, group.target.known_total)
        and not group.target.includes_unanswered
    }
  }

  require starts.size == records.size, is_held_down_by_known_total.size == records.size
  require every at, start in starts { (start != 0.0) == promises.starts_above_zero(records, at) }
  require every at, is_held in is_held_down_by_known_total {
    is_held == targets_hold_down(margins, at)
  }

  claim margin.counted_in(margins, records, true) == range_list(0, starts.size)
    .count(at => averaging.counts(starts, is_held_down_by_known_total, at))
}
