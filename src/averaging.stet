// Puts the targets on a scale at which the weights average 1. That's done before the fit, so that
// the caps, the gaps and the obstacles are all about the weights that the caller gets.

import ./input { Grouping }
import ./margin { Margin }

// Returns how many records count toward the mean.
pub fn count(starts: [F64], is_held_down: [Bool]) -> Size {
  proved require starts.size == is_held_down.size

  var counted = 0
  for record, start in starts {
    if start != 0.0 and not is_held_down[record] { counted += 1 }
  }

  counted
}

// Gives each of the margin's targets its share of `counted`, in place of the grand total.
pub fn share_out(edit answered: Margin, grouping: Grouping, counted: Size) {
  // The margin's own sum has the rounding of each merge in it, which could make it overflow.
  grand_total = input.grand_total(grouping).total
  for edit group in answered.groups {
    group.target.scale_to(share_of(F64(counted), group.target.known_total, grand_total))
  }

  answered.grand_total = F64(counted)
}

// Whole totals are only rounded once if they're multiplied first, so 600 in 1,000 of 3 is just 1.8.
fn share_of(amount: F64, part: F64, whole: F64) -> F64 {
  product = amount * part
  if product.is_finite() { product / whole } else { amount * (part / whole) }
}
