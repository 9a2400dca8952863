// Scales a list of numbers by one factor so that they reach a total, while each stays in its range.

// `high` may be infinite.
pub data Range { low: F64, high: F64 }

pub spec fn Range.is_usable(self) -> Bool { @low.is_finite() and @low <= @high }

pub fn Range.hold(self, value: F64) -> F64 { value.clamp(@low, @high) }

pub spec fn are_in_range(weights: [F64], ranges: [Range]) -> Bool {
  weights.size == ranges.size
    and are_finite(weights)
    and every index in 0..ranges.size { ranges[index].low <= weights[index] <= ranges[index].high }
}

pub spec fn are_finite(numbers: [F64]) -> Bool {
  every number in numbers { number.is_finite() }
}

pub fn capped(uncapped: [F64], ranges: [Range]) -> List<F64> {
  proved require uncapped.size == ranges.size, every range in ranges { range.is_usable() }

  claim result.size == ranges.size
  claim if are_finite(uncapped) { are_in_range(result, ranges) }

  List.filled_by(ranges.size, record => ranges[record].hold(uncapped[record]))
}

// `uncapped` is finite and isn't negative. It may be outside the range.
pub data Item { uncapped: F64, range: Range }

pub fn Item.at(self, factor: F64) -> F64 { @range.hold(@uncapped * factor) }

// Returns the factor at which the items, each held to its range, add up to `total`. If there's no
// such factor, it returns one that comes as near as any does.
//
// The sum is a rising, piecewise linear function of the factor. So this is Newton's method, which
// is exact once it has found the right piece, with bisection for a step that leaves the bracket.
pub fn factor_for(items: [Item], total: F64) -> F64 {
  claim 0.0 < result < F64.infinity()

  var too_small = 0.0, too_large = F64.infinity()
  var factor = 1.0, trial = try_factor(items, 1.0)

  // Each pass leaves fewer floats in the bracket, so the search returns before the passes run out.
  for pass in 0..F64.infinity().bits() {
    invariant too_small >= 0.0 and 0.0 < factor < F64.infinity()
    invariant too_small.bits() < factor.bits() < too_large.bits()
    invariant too_large.bits() - too_small.bits() <= F64.infinity().bits() - pass

    if trial.total() < total and trial.can_rise > 0 {
      too_small = factor
    } else if trial.total() > total and trial.can_fall > 0 {
      too_large = factor
    } else {
      return factor
    }

    newton = factor * ((total - trial.held) / trial.free)
    if newton == factor { return factor }
    is_newton = too_small < newton < too_large
    next = if is_newton { newton } else { midpoint(too_small, too_large) }
    if not too_small < next < too_large { return factor }

    next_trial = try_factor(items, next)
    if is_newton and next_trial.is_on_piece_of(trial) { return next }
    (factor, trial) = (next, next_trial)
  }

  never
}

// The items at one factor. `held` is the sum of those at an end of their range, and `free` of the
// others. The counts are of the items that aren't at the top, and that aren't at the bottom.
data Trial { held: F64 = 0.0, free: F64 = 0.0, can_rise: Int = 0, can_fall: Int = 0 }

fn Trial.total(self) -> F64 { @held + @free }

// Each count moves one way as the factor grows, so equal counts mean that the same items are held.
fn Trial.is_on_piece_of(self, other: Trial) -> Bool {
  @can_rise == other.can_rise and @can_fall == other.can_fall
}

fn try_factor(items: [Item], factor: F64) -> Trial {
  var trial = Trial {}, held = Sum {}, free = Sum {}
  for item in items {
    value = item.at(factor)
    can_rise = value < item.range.high
    can_fall = value > item.range.low
    trial.can_rise += Int(can_rise)
    trial.can_fall += Int(can_fall)

    // Which items are held is hard to predict, so this has no branch.
    is_free = can_rise & can_fall
    free.add(if is_free { value } else { 0.0 })
    held.add(if is_free { 0.0 } else { value })
  }

  Trial { ..trial, held: held.value(), free: free.value() }
}

// A sum that keeps what each addition rounds away (Knuth's two-sum). A plain sum of a million equal
// weights is off by about 1e-11, and `math.ExactSum` makes a fit with tight caps a third slower.
data Sum { rounded: F64 = 0.0, lost: F64 = 0.0 }

fn Sum.add(edit self, value: F64) {
  next = @rounded + value
  added = next - @rounded
  @lost += (@rounded - (next - added)) + (value - added)
  @rounded = next
}

// Once the sum has overflowed, `lost` is NaN.
fn Sum.value(self) -> F64 {
  if @lost.is_nan() { @rounded } else { @rounded + @lost }
}

// The float with as many others below it as above, so that 64 halvings close any bracket.
fn midpoint(low: F64, high: F64) -> F64 { F64.from_bits(low.bits() / 2 + high.bits() / 2) }
