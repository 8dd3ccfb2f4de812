// The rules count in whole millimeters and whole ticks, so a round plays out the same way on
// every machine, and a proof has no rounding to allow for.

pub const meter = 1000
pub const second = 20
pub const meters_per_second = meter / second

pub fn to_meters(distance: Int) -> F64 { F64(distance) / F64(meter) }
