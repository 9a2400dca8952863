// A term that the proofs about the caps use.

part of input

// Says whether the range has some finite weight in it, and all such weights are allowed.
pub spec fn is_allowed_range(range: Range, start: F64, caps: Caps) -> Bool {
  range.low <= range.high
    and promises.is_allowed(range.low, start, caps)
    and promises.is_allowed(min(range.high, F64.max_value()), start, caps)
}
