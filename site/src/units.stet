// The rules count in whole numbers, so that "the gaps line up" is an exact equation that can be
// proved. Lengths are in micrometers, and speeds are in meters an hour.

pub const millimeter = 1000
pub const meter = 1_000_000
pub const km_per_hour = 1000

// The rider can be anywhere on the lane from `nearest` to `farthest` away from the fences.
pub const nearest = 5 * meter
pub const farthest = 10 * meter
pub const top_speed = 20 * km_per_hour

// The controls move in these steps.
pub const distance_step = meter / 10
pub const speed_step = km_per_hour / 2

pub type Distance = Int where nearest <= it <= farthest
pub type Speed = Int where 0 <= it <= top_speed

// Where the rider looks from: how far along the lane, and how far out from the fences.
pub data Eye { along: Int, distance: Distance }

pub fn in_meters(length: Int) -> F64 { F64(length) / F64(meter) }

pub fn meters_text(length: Int) -> Text { "{in_meters(length).to_fixed(1)} m" }

pub fn centimeters_text(length: Int) -> Text { "{(in_meters(length) * 100).to_fixed(1)} cm" }

pub fn speed_text(speed: Int) -> Text { "{(F64(speed) / F64(km_per_hour)).to_fixed(1)} km/h" }

expect meters_text(7_460_000) == "7.5 m"
expect speed_text(12_500) == "12.5 km/h"
