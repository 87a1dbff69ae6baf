// Lengths that people enter are exact centimeters, and only the geometry uses floats.

pub type Meters = Decimal(2)

pub fn exact(length: Meters) -> F64 { F64(length.units) / 100.0 }

pub fn nearest(length: F64) -> Meters { Meters.units((length * 100.0).round().to_int_clamped()) }

// A float's last digits are noise, so a length within a micrometer of a whole centimeter is taken
// to be that centimeter. Otherwise a tree that's exactly at the limit could fall on either side.
const noise = 1e-6

// Clearances are rounded down, so that rounding never hides an intrusion.
pub fn rounded_down(length: F64) -> Meters {
  claim if length.abs() <= 1e6 { length - 0.01 < F64(result.units) / 100.0 <= length + 2e-6 }

  Meters.units(((length + noise) * 100.0).floor().to_int_clamped())
}

pub fn rounded_up(length: F64) -> Meters {
  claim if length.abs() <= 1e6 { length - 2e-6 <= F64(result.units) / 100.0 < length + 0.01 }

  Meters.units(((length - noise) * 100.0).ceil().to_int_clamped())
}

expect rounded_down(2.9999) == 2.99 and rounded_down(0.1 + 0.7) == 0.8
expect rounded_up(3.0001) == 3.01 and rounded_up(0.1 + 0.2) == 0.3
expect nearest(-1.236) == -1.24
