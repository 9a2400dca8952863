// Rakes surveys of a real size whose groupings nearly repeat each other. Each should match within
// 100 rounds.

import raking { Caps, Grouping, Options, Record, rake }
import random { Rng }

// The first grouping is of 4 regions, and the second of the 48 states in them.
const category_counts = [4, 48, 2, 5, 4]

type Trouble = blank_states | dropouts

// Returns records, and totals that weights from 70 to 130 had before any question was skipped.
fn survey(edit rng: Rng, trouble: Trouble) -> (List<Record>, List<Grouping>) {
  var groupings = List.filled_by(category_counts.size, column => Grouping {
    name: "g{column}",
    totals: List.filled_by(category_counts[column], category => ("c{category}", 0.0)),
    unanswered_codes: [""],
  })

  var seen_in_region = [0; 4]
  records = List.filled_by(10_000, _ => {
    var answers = category_counts.map(count => rng.below(count))
    answers[0] = answers[1] / 12
    weight = F64(70 + 20 * answers[2] + 5 * answers[3] + rng.below(21))
    for column, answer in answers { groupings[column].totals[answer].1 += weight }

    var categories = answers.map(answer => "c{answer}")
    seen_in_region[answers[0]] += 1
    match trouble {
      // A region's blanks have to carry 0.2% of its total, so with too few the caps leave no room.
      :blank_states => if rng.chance(0.0008) or seen_in_region[answers[0]] <= 3 {
        categories[1].clear()
      }
      :dropouts => {
        has_left = rng.chance(0.2)
        for column in 3..5 {
          if has_left or rng.chance(0.0005) { categories[column].clear() }
        }
      }
    }

    Record { categories }
  })

  (records, groupings)
}

fn rake_in_any_order(edit rng: Rng, records: [Record], groupings: [Grouping], caps: Caps) {
  var order = List.filled_by(groupings.size, column => column)
  rng.shuffle(edit order)
  outcome = rake(
    records.map(record => Record { categories: order.map(column => record.categories[column]) }),
    order.map(column => groupings[column]),
    Options { caps, max_rounds: 100 },
  )

  if outcome is not :matched(_) { panic("no match with the groupings in the order {order}") }
}

// One record in 2,401 skips just the first question, and 400 skip both.
fn rake_a_million() {
  rows = [
    ("low", "school", 500, 699.56),
    ("low", "college", 500, 300.02),
    ("high", "school", 500, 466.37),
    ("high", "college", 500, 200.02),
    ("", "", 400, 416.49),
    ("", "school", 1, 416.49),
  ]

  records = rows.flat_map(row => List.filled(400 * row.2, Record { categories: [row.0, row.1] }))
  expected = rows.flat_map(row => List.filled(400 * row.2, row.3 / 400.0))
  groupings = [
    Grouping { name: "income", totals: [("low", 6e5), ("high", 4e5)], unanswered_codes: [""] },
    Grouping {
      name: "school",
      totals: [("school", 7e5), ("college", 3e5)],
      unanswered_codes: [""],
    },
  ]

  :matched(fit) = rake(records, groupings, Options { max_rounds: 100 }) else panic("no match")
  for index, weight in fit.weights {
    if not weight.is_near(expected[index], 0.005 * weight) { panic("weight {index} is {weight}") }
  }
}

fn main() {
  var rng = random.new(1)
  for trouble in Trouble.all {
    for _ in 0..12 {
      (records, groupings) = survey(edit rng, trouble)
      for caps in [Caps {}, Caps { min_weight: 30.0, max_weight: 300.0 }] {
        rake_in_any_order(edit rng, records, groupings, caps)
      }
    }
  }

  rake_a_million()
}
