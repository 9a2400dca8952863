// A linear model of how the groups' totals respond to their pulls, and a way to solve it. A pull is
// the logarithm of a group's factor.

import ./by_group { ByGroup, combine, dot, is_by_group, plus }
import ./margin { Group, Margin, have_members_below }

// A record gains its `record_rates` for each unit of its groups' pulls. A group also gains its
// `group_rates` for each unit of its own, so there's a solution even if groupings repeat each
// other.
pub data Response { margins: [Margin], record_rates: List<F64>, group_rates: ByGroup }

pub spec fn Response.is_well_formed(self) -> Bool {
  have_members_below(@margins, @record_rates.size) and is_by_group(@group_rates, @margins)
}

// Returns pulls that take the groups from their `totals` to within `tolerance` of their `aims`, or
// toward them if `max_passes` over the records aren't enough, and the number of passes that it
// made.
//
// This is the method of conjugate gradients. Groupings that nearly repeat each other in a few ways
// only cost it a few more passes, however nearly they do.
pub fn Response.solve(
  self,
  totals: ByGroup,
  aims: ByGroup,
  tolerance: F64,
  max_passes: Size,
) -> (ByGroup, Size) {
  proved require @is_well_formed(), is_by_group(totals, @margins), is_by_group(aims, @margins)

  claim is_by_group(result.0, @margins), result.1 <= max_passes

  own_rates = plus(@sums(@record_rates), @group_rates)
  var pulls = by_group.zeros(@margins), direction = by_group.zeros(@margins)
  var needed = plus(aims, totals, -1.0), distance = 1.0
  for pass in 0..max_passes {
    invariant is_by_group(pulls, @margins) and is_by_group(direction, @margins)

    if by_group.largest_gap(plus(aims, needed, -1.0), aims) <= tolerance { return (pulls, pass) }

    // Each group would take this pull if it were alone. A target of zero has no rate.
    alone = combine(needed, own_rates, (need, rate) => if rate > 0.0 { need / rate } else { 0.0 })
    distance_before = replace(edit distance, dot(needed, alone))
    direction = plus(alone, direction, distance / distance_before)

    gains = @gains(direction)
    length = distance / dot(direction, gains)
    if not 0.0 < length < F64.infinity() { return (pulls, pass + 1) }
    pulls = plus(pulls, direction, length)
    needed = plus(needed, gains, -length)
  }

  (pulls, max_passes)
}

fn Response.gains(self, pulls: ByGroup) -> ByGroup {
  proved require @is_well_formed(), is_by_group(pulls, @margins)

  claim is_by_group(result, @margins)

  var gains = by_group.spread(@margins, pulls, @record_rates.size)
  for record, edit gain in gains { gain *= @record_rates[record] }
  plus(@sums(gains), combine(@group_rates, pulls, (rate, pull) => rate * pull))
}

fn Response.sums(self, amounts: [F64]) -> ByGroup {
  proved require have_members_below(@margins, amounts.size)

  claim is_by_group(result, @margins)

  @margins.map(each => each.groups.map(group => rough_total(group, amounts)))
}

// It only steers a search, so it's fast rather than exact.
fn rough_total(group: Group, amounts: [F64]) -> F64 {
  proved require group.has_members_below(amounts.size)

  var total = 0.0
  for record in group.members { total += amounts[record] }
  total
}
