// Puts the targets on a scale at which the weights average 1. That's done before the fit, so that
// the caps, the gaps and the obstacles are all about the weights that the caller gets.

import ./input { Grouping, Record }
import ./margin { Margin }
import ./promises
import ./target { Target }

// Returns how many records count toward the mean.
pub fn count(starts: [F64], is_held_down_by_known_total: [Bool]) -> Size {
  proved require starts.size == is_held_down_by_known_total.size

  claim result
    == range_list(0, starts.size).count(at => counts(starts, is_held_down_by_known_total, at))

  var counted = 0
  for record, start in starts {
    if start != 0.0 and not is_held_down_by_known_total[record] { counted += 1 }
  }

  counted
}

pub spec fn counts(starts: [F64], is_held_down_by_known_total: [Bool], record: Int) -> Bool {
  starts.get(record) is some(start)
    and start != 0.0
    and is_held_down_by_known_total.get(record) == false
}

// Gives each of the margin's targets its share of `counted`, in place of the grand total.
pub fn share_out(edit answered: Margin, grouping: Grouping, counted: Size) {
  proved require 0 < counted <= Size.max_items()

  claim every size: Int {
    answered.has_members_below(size) == (old answered).has_members_below(size)
  }

  claim every record: Int {
    answered.known_total_holds_down(record) == (old answered).known_total_holds_down(record)
  }

  claim every records: List<Record>, column: Int {
    if (old answered).stands_for(records, grouping, column, 0, []) {
      answered.stands_for(records, grouping, column, counted, [])
    }
  }

  // The margin's own sum has the rounding of each merge in it, which could make it overflow.
  grand_total = input.grand_total(grouping).total
  for edit group in answered.groups {
    give_share(edit group.target, counted, grand_total, proof_only(grouping))
  }

  answered.grand_total = F64(counted)
}

fn give_share(edit target: Target, counted: Size, grand_total: F64, grouping: ProofOnly<Grouping>) {
  proved require identical(grand_total, promises.sum_of_totals(grouping))
  proved require 0 < counted <= Size.max_items()

  claim identical(target, Target { ..old target, total: target.total })
  claim if identical(old target.total, target.known_total) {
    promises.follows_known_total(target, grouping, counted, false)
  }

  // Multiplying first rounds a whole total only once, so 3 * 600 / 1,000 prints as 1.8.
  product = F64(counted) * target.known_total
  target.scale_to(
    if product.is_finite() {
      product / grand_total
    } else {
      F64(counted) * (target.known_total / grand_total)
    }
  )
}
