// Tells a real shortfall from rounding, for every kind of obstacle.

// A shortfall has to be this share of the numbers that it comes from before it's called one. That's
// far more than rounding, or the allowance for grand totals, can account for.
pub const certainty = 1e-10

pub fn is_clearly_more(a: F64, b: F64) -> Bool { a - b > certainty * a }
