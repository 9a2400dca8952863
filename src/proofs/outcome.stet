// Shows that what's true of each margin is true of the report, which joins them.

part of outcome

spec fn joins_gaps(fit: Fit, gaps_by_margin: [List<Gap>], margins: [Margin]) -> Bool {
  identical(fit.gaps, gaps_by_margin.flat_map(gaps => gaps))
    and gaps_by_margin.size == margins.size
    and every m, gaps in gaps_by_margin { are_gaps_of(gaps, margins[m], fit.weights) }
}

proof fn reports_gaps(
  fit: Fit,
  gaps_by_margin: [List<Gap>],
  margins: [Margin],
  records: [Record],
  groupings: [Grouping],
  counted: Int,
) {
  require promises.have_distinct_names(groupings),
    margin.stand_for(margins, records, groupings, counted)
  require joins_gaps(fit, gaps_by_margin, margins)

  claim every m, grouping in groupings {
    identical(promises.gaps_of(fit, grouping), gaps_by_margin[m])
  }

  claim promises.has_true_gaps(fit, records, groupings, counted)

  prove every m, gaps in gaps_by_margin {
    promises.are_true_gaps(gaps, fit.weights, records, groupings[m], m, counted)
  } by {
    gaps_are_true(gaps, margins[m], fit.weights, records, groupings[m], m, counted)
  }

  prove every m, grouping in groupings {
    identical(promises.gaps_of(fit, grouping), gaps_by_margin[m])
  } by {
    picks_piece(gaps_by_margin, gap => gap.target.grouping == grouping.name, m)
  }
}

proof fn reports_merges(
  fit: Fit,
  margins: [Margin],
  records: [Record],
  groupings: [Grouping],
  counted: Int,
) {
  require promises.have_distinct_names(groupings),
    margin.stand_for(margins, records, groupings, counted)
  require fit.merges == margins.flat_map(each => each.merges)
  require every m, grouping in groupings {
    are_gaps_of(promises.gaps_of(fit, grouping), margins[m], fit.weights)
  }

  claim promises.has_true_merges(fit, records, groupings)

  pieces = margins.map(each => each.merges)
  flat_map_same(margins, each => each.merges, pieces, piece => piece)
  prove every m, piece in pieces {
    every merge in piece { merge.grouping == groupings[m].name }
  }

  prove every m, grouping in groupings {
    promises.merges_of(fit, grouping) == margins[m].merges
  } by {
    picks_piece(pieces, merge => merge.grouping == grouping.name, m)
  }
}

proof fn reports_count(
  fit: Fit,
  margins: [Margin],
  records: [Record],
  groupings: [Grouping],
  counted: Int,
) {
  require margin.stand_for(margins, records, groupings, counted)
  require every m, grouping in groupings {
    are_gaps_of(promises.gaps_of(fit, grouping), margins[m], fit.weights)
  }

  claim promises.records_that_count(fit, records, groupings)
    == margin.counted_in(margins, records, true)

  prove every index in 0..records.size {
    promises.is_held_down_by_known_total(fit, records, groupings, index)
      == margin.known_totals_hold_down(margins, index)
  }
}

proof fn reports_empty_groups(fit: Fit, gaps_by_margin: [List<Gap>], margins: [Margin]) {
  require joins_gaps(fit, gaps_by_margin, margins)

  claim every gap in fit.gaps { gap.records > 0 or is_of_empty_group(gap, margins) }

  prove every m, gaps in gaps_by_margin {
    every g, gap in gaps { gap.records > 0 or is_of_empty_group(gap, margins) }
  } by {
    group = margins[m].groups[g]
    prove identical(gap.target, group.target)
      and promises.is_tally_of(gap, group.members, fit.weights)
  }
}

proof fn gaps_are_true(
  gaps: [Gap],
  source: Margin,
  weights: [F64],
  records: [Record],
  grouping: Grouping,
  column: Int,
  counted: Int,
) {
  require source.stands_for(
    records,
    grouping,
    column,
    counted,
    promises.unanswered_in(records, grouping, column),
  )
  require are_gaps_of(gaps, source, weights)

  claim promises.are_true_gaps(gaps, weights, records, grouping, column, counted)
}

// A test that passes all of one piece, and none of the others, picks that piece out again.
proof fn picks_piece<T: Exact>(pieces: [List<T>], keeps: fn(T) -> Bool, at: Int) {
  require 0 <= at,
    every i, piece in pieces {
      every item in piece { keeps(item) == (i == at) }
    }

  decreases pieces.size

  spec picked = pieces.flat_map(piece => piece).filter(keeps)
  claim if at < pieces.size { identical(picked, pieces[at]) } else { picked.size == 0 }

  if pieces.last() is some(last) {
    earlier = pieces[..pieces.size - 1]
    picks_piece(earlier, keeps, at)
  }
}
