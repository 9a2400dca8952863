// Explains why targets can't be reached. An obstacle is only reported if it rules out every set of
// weights, so it never just means that the fit was slow.

import ./margin { Group, Target }
import ./problem { Problem }

pub type Obstacle =
  // The target is positive, no record with any weight counts toward it, and no fallback gave it
  // one.
  | no_records(target: Target)
  // Its records can't weigh more than `most`. That's because of the caps, or because `pinned` of
  // them are held at their floors by a target of zero in another grouping.
  | too_high(target: Target, most: F64, pinned: Int)
  // The floors keep its records from weighing less than `least`.
  | too_low(target: Target, least: F64)

Obstacle is Shown {
  fn text(self) -> Text {
    match self {
      :no_records(target) => "{needs(target)}, but has no records"
      :too_high(target, most, 0) => "{needs(target)}, but the caps allow at most {most}"
      :too_high(target, most, pinned) => "{needs(target)}, but can reach at most {most}, "
        + "as a target of zero holds down {pinned} of its records"
      :too_low(target, least) => "{needs(target)}, but the caps allow no less than {least}"
    }
  }
}

fn needs(target: Target) -> Text { "{target} needs {target.total}" }

// A shortfall has to be more than this share of the numbers that it comes from, which is far more
// than rounding, or the allowance for grand totals, can account for.
const certainty = 1e-10

pub fn find(problem: Problem) -> List<Obstacle> {
  problem.margins.flat_map(margin => margin.groups.filter_map(group => alone(group, problem)))
}

// Returns what keeps a group from its target even if no other positive target is considered.
fn alone(group: Group, problem: Problem) -> Obstacle? {
  target = group.target
  if group.members.is_empty() and target.total > 0.0 { return :no_records(target) }

  reach = group.reach(problem.ranges)
  if target.total - reach.high > certainty * target.total {
    :too_high(target, reach.high, group.members.count(record => problem.is_pinned[record]))
  } else if reach.low - target.total > certainty * reach.low {
    :too_low(target, reach.low)
  } else {
    none
  }
}
