// Explains why targets can't be reached. An obstacle is only reported if it rules out every set of
// weights, so it never just means that the fit was slow.

import ./by_group { ByGroup }
import ./conflicts
import ./margin { Group, Margin, reach_of }
import ./problem { Problem }
import ./rules
import ./shortfall { is_clearly_more }
import ./tangles
import ./target { Target }

pub type Obstacle =
  // The target is positive, no record with any weight counts toward it, and no fallback gave it
  // one.
  | no_records(target: Target)
  // Its records can't weigh more than `most`. That's because of the caps, or because `pinned` of
  // them are held down to their floors by a target of zero in another grouping.
  | too_high(target: Target, most: F64, pinned: Int)
  // The floors keep its records from weighing less than `least`.
  | too_low(target: Target, least: F64)
  // Two groupings disagree about the records that they share. While the categories of `limit` add
  // up to their total, those of `wanted` can't weigh more than `most`. Of their records outside
  // `limit`, `pinned` are held down by a target of zero.
  | conflict(wanted: Target, limit: Target, most: F64, pinned: Int)
  // Several groupings can't be matched together, though no simpler obstacle was found. This has the
  // target that the fit had to push hardest in each. Unless it's the unanswered's, it's the first
  // to consider merging.
  | tangle(hardest: List<Target>)

Obstacle is Shown {
  fn text(self) -> Text {
    match self {
      :no_records(target) => "{needs(target)}, but has no records"
      :too_high(target, most, 0) => "{needs(target)}, but the caps allow at most {tidy(most)}"
      :too_high(target, most, held_down) =>
        "{needs(target)}, but can reach at most {tidy(most)}{held_down_clause(held_down)}"
      :too_low(target, least) =>
        "{needs(target)}, but the caps allow no less than {tidy(least)}{made_room([target])}"
      :conflict(wanted, limit, most, held_down) =>
        "{needs(wanted)}, but can reach at most {tidy(most)} "
          + "while {limit} totals {amount_of(limit)}{held_down_clause(held_down)}"
          + made_room([wanted, limit])
      :tangle(hardest) =>
        "the totals for {hardest.map(each => each.grouping).join(", ")} can't all be met together"
          + "{beside_unanswered(hardest)}; the hardest to reach are {hardest.map(each => "{each}").join(", ")}"
    }
  }
}

fn needs(target: Target) -> Text { "{target} needs {amount_of(target)}" }

// The caller wouldn't recognize a scaled target, so it comes with its known total.
fn amount_of(target: Target) -> Text {
  (total, known) = (tidy(target.total), tidy(target.known_total))
  if target.categories.is_empty() or (total == known and not target.includes_unanswered) {
    "{total}"
  } else if target.includes_unanswered {
    "{total}, for the unanswered and a known total of {known}"
  } else {
    "{total}, of a known total of {known}"
  }
}

// The caller's own totals may have nothing wrong with them.
fn made_room(quoted: [Target]) -> Text {
  keep_their_share("; ", quoted.filter(target => target.makes_room_for_unanswered))
}

// A tangle takes in all of each grouping's targets, and not just the one that it names.
fn beside_unanswered(hardest: [Target]) -> Text {
  keep_their_share(" while ", hardest.filter(allows_for_unanswered))
}

fn keep_their_share(lead: Str, targets: [Target]) -> Text {
  if targets.is_empty() { return "" }
  "{lead}the unanswered in {targets.map(target => target.grouping).join(", ")} keep their share"
}

fn allows_for_unanswered(target: Target) -> Bool {
  target.includes_unanswered or target.makes_room_for_unanswered
}

fn held_down_clause(count: Int) -> Text {
  if count == 0 { "" } else { ", as a target of zero holds down {count} of its records" }
}

// Rounds to 12 digits, which hides the noise of a sum, and still shows any shortfall that's
// reported.
fn tidy(amount: F64) -> F64 {
  (digits, exponent) = amount.decimal_digits() else return amount
  extra = "{digits.abs()}".size - 12
  if extra <= 0 { return amount }
  unit = 10.pow(extra)
  F64.from_decimal((digits + unit / 2) / unit, exponent + extra)
}

// `pulls` are those of the fit's last round.
pub fn find(problem: Problem, pulls: ByGroup) -> List<Obstacle> {
  proved require problem.is_well_formed(), by_group.is_by_group(pulls, problem.margins)

  claim every each in problem.margins { names_empty_groups(result, each) }

  var found = List<Obstacle>(), sound = List<read Margin>()
  for m, each in problem.margins {
    invariant every done in problem.margins[..m] { names_empty_groups(found, done) }

    own = each.groups.filter_map(group => alone(group, problem))
    prove names_empty_groups(own, each)
    if own.is_empty() { sound.push(each) } else { found.append(own) }
  }

  // A margin with an obstacle of its own would conflict with every other, for that same reason.
  for index, a in sound {
    for b in sound[index + 1..] {
      conflict = conflicts.between(a, b, problem) else continue
      found.push(:conflict(conflict.wanted, conflict.limit, conflict.most, conflict.held_down))
    }
  }

  // With the narrowed ranges, a target of zero would still hold records down once its grouping had
  // been left out.
  if found.is_empty()
      and tangles.find(problem.margins, problem.ranges_from_caps(), pulls) is some(hardest) {
    found.push(:tangle(hardest))
  }

  found
}

spec fn names_empty_groups(found: [Obstacle], source: Margin) -> Bool {
  every group in source.groups {
    if group.members.is_empty() and group.target.total > 0.0 {
      rules.names_as_empty(found, group.target)
    }
  }
}

// Returns what keeps a group from its target even if no other positive target is considered.
fn alone(group: Group, problem: Problem) -> Obstacle? {
  proved require problem.is_well_formed(), group.has_members_below(problem.ranges.size)

  target = group.target
  if group.members.is_empty() and target.total > 0.0 { return :no_records(target) }

  reach = reach_of(group.members, problem.ranges)
  if is_clearly_more(target.total, reach.high) {
    :too_high(
      target,
      reach.high,
      group.members.count(record => problem.is_held_down_by_target[record]),
    )
  } else if is_clearly_more(reach.low, target.total) {
    :too_low(target, reach.low)
  } else {
    none
  }
}
