// Finds out why targets can't be reached. An obstacle is only reported if it rules out every set of
// weights, so it never just means that the fit was slow.

import ./by_group { ByGroup }
import ./conflicts
import ./margin { Group, Margin, reach_of }
import ./obstacles { Obstacle }
import ./problem { Problem }
import ./promises
import ./shortfall { is_clearly_more }
import ./tangles

// `pulls` are those of the fit's last round.
pub fn find_obstacles(problem: Problem, pulls: ByGroup) -> List<Obstacle> {
  proved require problem.is_well_formed(), by_group.is_by_group(pulls, problem.margins)

  claim every each in problem.margins { names_empty_groups(result, each) }

  var found = List<Obstacle>(), sound = List<read Margin>()
  for m, each in problem.margins {
    invariant every done in problem.margins[..m] { names_empty_groups(found, done) }

    own = each.groups.filter_map(group => alone(group, problem))
    prove names_empty_groups(own, each)
    if own.is_empty() { sound.push(each) } else { found.append(own) }
  }

  // A margin with an obstacle of its own would conflict with every other, for that same reason.
  for index, a in sound {
    for b in sound[index + 1..] {
      conflict = conflicts.between(a, b, problem) else continue
      found.push(:conflict(conflict.wanted, conflict.limit, conflict.most, conflict.held_down))
    }
  }

  // With the narrowed ranges, a target of zero would still hold records down once its grouping had
  // been left out.
  if found.is_empty()
      and tangles.find(problem.margins, problem.ranges_from_caps(), pulls) is some(hardest) {
    found.push(:tangle(hardest))
  }

  found
}

spec fn names_empty_groups(found: [Obstacle], source: Margin) -> Bool {
  every group in source.groups {
    if group.members.is_empty() and group.target.total > 0.0 {
      promises.names_as_empty(found, group.target)
    }
  }
}

// Returns what keeps a group from its target even if no other positive target is considered.
fn alone(group: Group, problem: Problem) -> Obstacle? {
  proved require problem.is_well_formed(), group.has_members_below(problem.ranges.size)

  target = group.target
  if group.members.is_empty() and target.total > 0.0 { return :no_records(target) }

  reach = reach_of(group.members, problem.ranges)
  if is_clearly_more(target.total, reach.high) {
    :too_high(
      target,
      reach.high,
      group.members.count(record => problem.is_held_down_by_target[record]),
    )
  } else if is_clearly_more(reach.low, target.total) {
    :too_low(target, reach.low)
  } else {
    none
  }
}
