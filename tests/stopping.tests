// How long a fit goes on when it can't match.

import raking { Caps, Grouping, Options, rake }
import random { Rng }
import ./helpers { age, are_near, crowd, explanations, is_met, region, sample, triangle }

const cells: List<Text> = [
  "young north f",
  "young north m",
  "young south f",
  "young south m",
  "old north f",
  "old north m",
  "old south f",
  "old south m",
]

const tight = Options { caps: Caps { min_weight: 0.5, max_weight: 2.0 }, average_one: true }

fn sex(f: F64, m: F64) -> Grouping { Grouping { name: "sex", totals: [("f", f), ("m", m)] } }

test "targets that are plainly beyond the caps are reported soon, however many rounds are allowed" {
  counts: List<Size> = [10, 10, 5, 20, 20, 10, 1, 5]
  records = crowd(List.filled_by(cells.size, cell => (cells[cell], counts[cell])))
  groupings = [age(900.0, 100.0), region(100.0, 900.0), sex(200.0, 800.0)]
  outcome = rake(records, groupings, Options { ..tight, max_rounds: each(1_000, 5_000) })
  expect outcome.best_effort().rounds <= 100
  expect explanations(outcome) == [
    "age 'old' needs 8.1, of a known total of 100, but the caps allow no less than 18",
    "region 'north' needs 8.1, of a known total of 100, but the caps allow no less than 25",
    "region 'south' needs 72.9, of a known total of 900, but the caps allow at most 62",
    "sex 'f' needs 16.2, of a known total of 200, but the caps allow no less than 18",
  ]
}

test "weights that stand still for a while aren't taken as settled, if a grouping may yet match" {
  records = sample([
    ("young south f", 50.0),
    ("mid north m", 0.1),
    ("old north f", 0.1),
    ("mid south f", 1_000.0),
    ("mid north f", 1_000.0),
    ("young north m", 1_000.0),
    ("old north m", 1_000.0),
    ("old south m", 50.0),
    ("young north f", 1.0),
  ])

  by_age = Grouping { name: "age", totals: [("young", 116.7), ("mid", 111.4), ("old", 344.3)] }
  groupings = [by_age, region(455.3, 117.1), sex(341.1, 231.3)]
  options = Options { caps: Caps { min_weight: 1.0, max_weight: 100.0 }, tolerance: 0.05 }
  early = rake(records, groupings, Options { ..options, max_rounds: 100 }).best_effort()
  expect not is_met(early, "region", 0.05)

  fit = rake(records, groupings, options).best_effort()
  expect is_met(fit, "region", 0.05) and is_met(fit, "sex", 0.05)
}

fn lopsided(edit rng: Rng) -> (F64, F64) {
  first = [100.0, 200.0, 800.0, 900.0][rng.below(4)]
  (first, 1_000.0 - first)
}

test "once the weights have settled and the other groupings match, the answer comes soon" (
  seed: u32,
) {
  var rng = random.new(seed)
  for _ in 0..10 {
    records = crowd(cells.map(cell => (cell, Size([1, 2, 4, 8][rng.below(4)]))))
    (a, b, c) = (lopsided(edit rng), lopsided(edit rng), lopsided(edit rng))
    groupings = [age(a.0, a.1), region(b.0, b.1), sex(c.0, c.1)]
    :unreachable(fit, obstacles) = rake(records, groupings, tight) else continue
    blamed = obstacles.filter_map(obstacle => match obstacle {
      :too_high(target, _, _) | :too_low(target, _) => target.grouping
      else => none
    })

    if blamed.is_empty() { continue }
    early = rake(records, groupings, Options { ..tight, max_rounds: 24 }).best_effort()
    others_match = groupings.all(each => blamed.has(each.name) or is_met(early, each.name, 1e-6))
    if others_match and are_near(early.weights, fit.weights, 1e-9) { expect fit.rounds <= 100 }
  }
}

test "a fit stops once it has stalled short of targets that can't be met" {
  // Each round matches the regions, and takes the young nearer to the 50 that they can reach.
  records = triangle()
  fit = rake(records, [age(60.0, 40.0), region(50.0, 50.0)]).best_effort()
  expect fit.rounds == 10
  expect 49.8 < fit.weights[0] < 50.0 and fit.weights[2].is_near(50.0, 1e-6)
}
