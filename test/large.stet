// Rakes a large survey in five groupings, with caps that can be met and with caps that can't, and
// then to a mean weight of 1, and with some of its questions unanswered. It then rakes one whose
// targets are plainly beyond the caps.

import raking { Caps, Grouping, Options, Record, rake }
import random

const record_count = 200_000
const category_counts = [2, 5, 8, 12, 50]

// A record's categories are correlated, as they are in a real survey.
fn records() -> List<Record> {
  var rng = random.new(1)
  List.filled_by(record_count, _ => {
    leaning = rng.below(1_200)
    categories = category_counts.map(count => {
      "c{if rng.chance(0.4) { leaning * count / 1_200 } else { rng.below(count) }}"
    })

    Record { categories, weight: 0.5 + rng.float() }
  })
}

// Each total is up to 40% away from an even share. Alternate groupings lean opposite ways.
fn groupings() -> List<Grouping> {
  List.filled_by(category_counts.size, column => {
    count = category_counts[column]
    lean = if column % 2 == 0 { 0.4 } else { -0.4 }
    totals = List.filled_by(count, category => {
      tilt = lean * (2.0 * F64(category) / F64(count - 1) - 1.0)
      ("c{category}", F64(record_count) / F64(count) * (1.0 + tilt))
    })

    Grouping { name: "g{column}", totals }
  })
}

// With a population 300 times the sample's size, the weights should be the `expected` ones.
fn rake_to_average_one(sample: [Record], take totals: List<Grouping>, expected: [F64]) {
  for edit grouping in totals {
    for edit row in grouping.totals { row.1 *= 300.0 }
  }

  options = Options { caps: Caps { min_weight: 0.1, max_weight: 5.0 }, average_one: true }
  :matched(fit) = rake(sample, totals, options) else panic("the shares should be met")
  if not (fit.weights.sum() / F64(record_count)).is_near(1.0, 1e-6) { panic("the mean isn't 1") }
  for index, weight in fit.weights {
    if not weight.is_near(expected[index], 1e-4) {
      panic("a weight depends on the population's size")
    }
  }
}

// Leaves from 1% to 5% of each question unanswered.
fn rake_with_skips(take sample: List<Record>, take totals: List<Grouping>) {
  var rng = random.new(2)
  for column, edit grouping in totals {
    grouping.unanswered_codes = ["", "refused"]
    for edit record in sample {
      if rng.chance(0.01 * F64(column + 1)) { record.categories[column] = "refused" }
    }
  }

  outcome = rake(sample, totals, Options { caps: Caps { min_weight: 0.1, max_weight: 5.0 } })
  :matched(fit) = outcome else panic("the unanswered should be kept")
  if not fit.weights.sum().is_near(F64(record_count), 1e-6 * F64(record_count)) {
    panic("the weights miss the grand total")
  }

  if fit.gaps.count(gap => gap.target.includes_unanswered) != totals.size {
    panic("each grouping should have a gap for its unanswered")
  }
}

fn rake_beyond_the_caps() {
  counts = [10, 10, 5, 20, 20, 10, 1, 5]
  cells = List.filled_by(counts.size, cell => {
    categories = [4, 2, 1].map(place => "c{cell / place % 2}")
    List.filled(1_000 * counts[cell], Record { categories })
  })

  totals = [("age", 900.0), ("region", 100.0), ("sex", 200.0)].map(((name, first)) => Grouping {
    name,
    totals: [("c0", first), ("c1", 1_000.0 - first)],
  })

  options = Options { caps: Caps { min_weight: 0.5, max_weight: 2.0 }, average_one: true }
  outcome = rake(cells.flat_map(cell => cell), totals, options)
  :unreachable(fit, [:too_low(..), :too_low(..), :too_high(..), :too_low(..)]) =
    outcome else panic("four targets should be beyond the caps")
  if fit.rounds > 100 { panic("it took {fit.rounds} rounds to say so") }
}

fn main() {
  (sample, totals) = (records(), groupings())
  loose = rake(sample, totals, Options { caps: Caps { min_weight: 0.1, max_weight: 5.0 } })
  :matched(fit) = loose else panic("loose caps should be met")
  if not fit.weights.all(weight => 0.1 <= weight <= 5.0) { panic("a weight is outside the caps") }

  tight = rake(sample, totals, Options { caps: Caps { min_weight: 0.4, max_weight: 2.0 } })
  :unreachable(nearest, [:tangle(_)]) = tight else panic("tight caps should make a tangle")
  if nearest.rounds > 50 { panic("it took {nearest.rounds} rounds to give up") }
  Console.print("matched in {fit.rounds} rounds, and gave up in {nearest.rounds}")
  rake_to_average_one(sample, totals, fit.weights)
  rake_with_skips(sample, totals)
  rake_beyond_the_caps()
}
