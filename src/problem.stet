// The caller's input, checked and put in the form that the fit works on.

import ./input { Grouping, Options, Record }
import ./margin { Margin }
import ./scaling { Range }

// `starts` and `ranges` have an item for each record, and `margins` has one for each grouping.
pub data Problem { starts: List<F64>, ranges: List<Range>, margins: List<Margin> }

pub fn Problem.new(records: [Record], groupings: [Grouping], options: Options) -> Problem {
  input.check_options(options)
  input.check_groupings(groupings)
  input.check_records(records, groupings.size)
  var ranges = input.allowed_ranges(records, options.caps)

  var margins = List<Margin>()
  for column, grouping in groupings { margins.push(Margin(records, grouping, column)) }

  pin_zero_targets(margins, edit ranges)
  Problem { starts: records.map(record => record.weight), ranges, margins }
}

// A target of zero leaves its records no choice but their floors. Scaling would only bring them
// near.
fn pin_zero_targets(margins: [Margin], edit ranges: [Range]) {
  for margin in margins {
    for group in margin.groups {
      if group.target.total > 0.0 { continue }
      for record in group.members { ranges[record].high = ranges[record].low }
    }
  }
}
