// How long a fit goes on when a target is out of reach by itself.

import raking { Caps, Fit, Grouping, Options, rake }
import ./helpers { age, crowd, explanations, region, sample }

const cells: List<Text> = [
  "young north f",
  "young north m",
  "young south f",
  "young south m",
  "old north f",
  "old north m",
  "old south f",
  "old south m",
]

const tight = Options { caps: Caps { min_weight: 0.5, max_weight: 2.0 }, average_one: true }

fn sex(f: F64, m: F64) -> Grouping { Grouping { name: "sex", totals: [("f", f), ("m", m)] } }

fn is_met(fit: Fit, name: Str, tolerance: F64) -> Bool {
  fit.gaps.all(gap => gap.target.grouping != name or gap.is_within(tolerance))
}

test "targets that are plainly beyond the caps are reported soon, however many rounds are allowed" {
  counts: List<Size> = [10, 10, 5, 20, 20, 10, 1, 5]
  records = crowd(List.filled_by(cells.size, cell => (cells[cell], counts[cell])))
  groupings = [age(900.0, 100.0), region(100.0, 900.0), sex(200.0, 800.0)]
  outcome = rake(records, groupings, Options { ..tight, max_rounds: each(1_000, 5_000) })
  expect outcome.best_effort().rounds <= 100
  expect explanations(outcome) == [
    "age 'old' needs 8.1, of a known total of 100, but the caps allow no less than 18",
    "region 'north' needs 8.1, of a known total of 100, but the caps allow no less than 25",
    "region 'south' needs 72.9, of a known total of 900, but the caps allow at most 62",
    "sex 'f' needs 16.2, of a known total of 200, but the caps allow no less than 18",
  ]
}

test "weights that stand still for a while aren't taken as settled, if a grouping may yet match" {
  records = sample([
    ("young south f", 50.0),
    ("mid north m", 0.1),
    ("old north f", 0.1),
    ("mid south f", 1_000.0),
    ("mid north f", 1_000.0),
    ("young north m", 1_000.0),
    ("old north m", 1_000.0),
    ("old south m", 50.0),
    ("young north f", 1.0),
  ])

  ages = Grouping { name: "age", totals: [("young", 116.7), ("mid", 111.4), ("old", 344.3)] }
  groupings = [ages, region(455.3, 117.1), sex(341.1, 231.3)]
  options = Options { caps: Caps { min_weight: 1.0, max_weight: 100.0 }, tolerance: 0.05 }
  early = rake(records, groupings, Options { ..options, max_rounds: 100 }).best_effort()
  expect not is_met(early, "region", 0.05)

  fit = rake(records, groupings, options).best_effort()
  expect is_met(fit, "region", 0.05) and is_met(fit, "sex", 0.05)
}
