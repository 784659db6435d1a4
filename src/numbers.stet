// Facts about numbers that several modules use.

// The multiples of this number, without their whole parts, spread evenly from 0 to 1.
pub const golden_ratio = 1.618033988749895

// 0 and -0 are equal, but their bits differ. So a number goes through this before its bits are used
// as a key, unless that key is meant to tell them apart.
pub inline fn without_minus_zero(x: F64) -> F64 { x + 0.0 }
