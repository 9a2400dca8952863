// Shows that the targets of several groupings can't be met together, from how the fit behaved.
//
// When they can't, the weights settle down but the factors don't return to 1: each round pulls the
// same groups up and the same groups down. Take each group's pull as a price on its weight. Weights
// that met the targets would be worth just what the targets are. So if no weights within the ranges
// are worth that much, none meet the targets (Farkas's lemma). That holds for any prices, so a fit
// that was merely slow can't produce a false alarm.

import math { ExactSum }
import ./by_group { ByGroup, is_by_group }
import ./margin { Margin, have_members_below }
import ./scaling { Range }
import ./shortfall
import ./target { Target }

// A margin, with a total and a pull for each of its groups. A pull is the logarithm of a factor.
data Strain { margin: read Margin, totals: [F64], pulls: List<F64> }

spec fn Strain.is_complete(self) -> Bool {
  @totals.size == @margin.groups.size and @pulls.size == @margin.groups.size
}

spec fn are_usable(strains: [Strain], record_count: Int) -> Bool {
  every strain in strains {
    strain.is_complete() and strain.margin.has_members_below(record_count)
  }
}

// Says whether the pulls show that no weights within the ranges come within `tolerance` of these
// totals.
pub fn rules_out(
  margins: [Margin],
  ranges: [Range],
  totals: ByGroup,
  pulls: ByGroup,
  tolerance: F64,
) -> Bool {
  proved require have_members_below(margins, ranges.size)
  proved require is_by_group(totals, margins), is_by_group(pulls, margins)

  is_overpriced(strains(margins, totals, pulls), ranges, tolerance)
}

// If the pulls rule out the margins' targets, this returns the target that's pulled up hardest in
// each margin that it takes to show that.
pub fn find(margins: [Margin], ranges: [Range], pulls: ByGroup) -> List<Target>? {
  proved require have_members_below(margins, ranges.size), is_by_group(pulls, margins)

  totals = margins.map(margin => margin.target_totals())
  var needed = strains(margins, totals, pulls)
  if not is_overpriced(needed, ranges) { return none }

  for index in reverse 0..margins.size {
    invariant needed.size >= max(index, min(margins.size, 1)) and are_usable(needed, ranges.size)

    if needed.size == 1 { break }
    var fewer = copy needed
    leave_out(edit fewer, index)
    if is_overpriced(fewer, ranges) { needed = fewer }
  }

  needed.filter_map(strain => strain.hardest())
}

fn strains(margins: [Margin], totals: ByGroup, pulls: ByGroup) -> List<Strain> {
  proved require is_by_group(totals, margins), is_by_group(pulls, margins)

  claim result.size == margins.size
  claim every m, strain in result {
    strain.is_complete() and identical(strain.margin, margins[m])
  }

  List.filled_by(margins.size, m => Strain {
    margin: margins[m],
    totals: totals[m],
    pulls: pulls[m],
  })
}

// Weights that miss each total by the share `tolerance` can be worth that share of `scale` less.
fn is_overpriced(strains: [Strain], ranges: [Range], tolerance: F64 = 0.0) -> Bool {
  proved require are_usable(strains, ranges.size)

  var surplus = ExactSum.new(), scale = ExactSum.new()
  var prices = List.filled(ranges.size, 0.0), ceilings = ranges.map(range => range.high)
  for strain in strains {
    for index, group in strain.margin.groups {
      // The unanswered have no share if another grouping's target of zero holds them all down.
      // Leaning on that could leave out the grouping that's to blame. So they get no ceiling, and
      // the mean pull, at which the targets are worth the same whatever their share is.
      total = strain.totals[index]
      has_no_share = group.target.includes_unanswered and total == 0.0
      pull = if has_no_share { strain.mean_pull() } else { strain.pulls[index] }
      surplus.add_product(pull, total)
      scale.add_product(pull.abs(), total)

      // This is raised by more than the sum can lose to rounding, so no record is undervalued.
      price = pull + pull.abs() * F64.epsilon() * F64(2 * strains.size)

      // Even with no cap, a record can't outweigh a group that it's in.
      ceiling = if has_no_share { F64.infinity() } else { total * (1.0 + tolerance) }
      for record in group.members {
        prices[record] += price
        ceilings[record] = min(ceilings[record], ceiling)
      }
    }
  }

  for record, price in prices {
    surplus.add_product(-price, if price > 0.0 { ceilings[record] } else { ranges[record].low })
  }

  surplus.value() > (tolerance + shortfall.certainty) * scale.value()
}

// The margin that's left out hands its mean pull to another, since they share their grand total.
fn leave_out(edit strains: List<Strain>, index: Size) {
  proved require strains.size > 1, index < strains.size
  proved require every strain in strains { strain.is_complete() }

  claim strains.size == old strains.size - 1
  claim every count: Int {
    if are_usable(old strains, count) { are_usable(strains, count) }
  }

  mean_pull = strains.remove(index).mean_pull()
  for edit pull in strains[0].pulls { pull += mean_pull }
}

fn Strain.mean_pull(self) -> F64 {
  proved require @is_complete()

  math.exact_dot(@pulls, @totals) / math.exact_sum(@totals)
}

fn Strain.hardest(self) -> Target? {
  proved require @is_complete()

  positive = List.filled_by(@totals.size, index => index).filter(index => @totals[index] > 0.0)
  @margin.groups[try positive.max_by(index => @pulls[index])].target
}
