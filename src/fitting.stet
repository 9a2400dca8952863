// Iterative proportional fitting: rescales each margin in turn, round after round.

import math
import ./input { Options }
import ./margin { Group, Margin }

pub data Solution { weights: List<F64>, rounds: Size }

pub fn fit(starts: [F64], margins: [Margin], options: Options) -> Solution {
  var weights = copy starts, rounds: Size = 0
  while rounds < options.max_rounds and not is_done(margins, weights, options.tolerance) {
    for margin in margins {
      for group in margin.groups { rescale(group, edit weights) }
    }

    rounds += 1
  }

  Solution { weights, rounds }
}

fn rescale(group: Group, edit weights: [F64]) {
  total = quick_total(group, weights)
  if total == 0.0 { return }
  for record in group.members {
    weights[record] = weights[record] / total * group.target.total
  }
}

// This asks for half the tolerance, so that the rounding in its sums can't stop a fit that the
// exact sums would then reject.
fn is_done(margins: [Margin], weights: [F64], tolerance: F64) -> Bool {
  margins.all(margin => margin.groups.all(group => {
    quick_total(group, weights).is_near(group.target.total, tolerance / 2.0 * group.target.total)
  }))
}

fn quick_total(group: Group, weights: [F64]) -> F64 {
  math.sum_of(group.members, record => weights[record])
}
