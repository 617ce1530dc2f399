// Lengths are exact to the millimeter, so that the height that is printed is the one that's judged.
pub type Meters = Decimal(3)

// A length that the keeper gives.
pub type Length = Meters where 0 < it <= 100_000

// The length of a breakwater, which is paid for by the tenth of a meter.
pub type Extent = Decimal(1) where it >= 0

const millimeters_per_tenth = 100

pub fn to_meters(extent: Extent) -> Meters { Meters.units(extent.units * millimeters_per_tenth) }

pub fn to_float(meters: Meters) -> F64 { F64(meters.units) / 1000.0 }

pub fn show(meters: Meters) -> Text { "{meters.text().without_trailing_zeros()} m" }

expect to_meters(22.7) == 22.7
expect to_float(2.5) == 2.5
expect show(2.5) == "2.5 m" and show(40) == "40 m"
