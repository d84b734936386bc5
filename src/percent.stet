// Shares and kinships, as the family reads and writes them.
import masks

pub type FourPlaces = Decimal(4)
pub type Percent = FourPlaces where 0 <= it <= 100

const units_in_whole = 1_000_000

// A Percent's units, for long lists.
pub type Millionths = u32 where it <= units_in_whole

pub fn of_millionths(count: Millionths) -> Percent { FourPlaces.units(count) }

// Whether a fraction is at most so many millionths. A fused product is only rounded once, after the
// subtraction, so its sign is exact.
pub spec fn is_within(fraction: F64, count: Millionths) -> Bool {
  fraction.mul_add(1_000_000.0, -F64(count)) <= 0.0
}

// The rounded figure is within any limit exactly when the fraction itself is.
pub spec fn rounds_up_to(fraction: F64, rounded: Millionths) -> Bool {
  every limit: Millionths { (rounded <= limit) == is_within(fraction, limit) }
}

inline fn millionths_up(fraction: F64) -> Millionths {
  proved require 0.0 <= fraction <= 1.0
  claim rounds_up_to(fraction, result)

  whole = F64(units_in_whole)
  nearest = u32((fraction * whole + 0.5).to_int_clamped(0, units_in_whole))
  is_over = fraction.mul_add(whole, -F64(nearest)) > 0.0
  Millionths(min(nearest + u32(is_over), units_in_whole))
}

pub fn rounded_up(fraction: F64) -> Percent {
  claim rounds_up_to(fraction, Millionths(result.units))

  if not 0.0 <= fraction <= 1.0 { panic("a fraction is from 0 to 1") }
  of_millionths(millionths_up(fraction))
}

// The same for a vector, which has to be checked as a whole.
pub inline fn each_rounded_up(fractions: [F64; 16]) -> [Millionths; 16] {
  claim every k in 0..16 {
    0.0 <= fractions[k] <= 1.0 and rounds_up_to(fractions[k], result[k])
  }

  in_range =
    masks.bitmask_x16(k => fractions[k] >= 0.0) & masks.bitmask_x16(k => fractions[k] <= 1.0)
  if in_range != u16.max_value() { panic("a fraction is from 0 to 1") }

  var rounded: [Millionths; 16] = [0; 16]
  for k in 0..16 { rounded[k] = millionths_up(fractions[k]) }
  rounded
}

pub fn number(value: Percent) -> Text { value.text().without_trailing_zeros() }

pub fn show(value: Percent) -> Text { "{number(value)}%" }

pub fn show_share(share: F64) -> Text { show(rounded_up(share)) }

expect show(rounded_up(0.0)) == "0%" and show(rounded_up(1.0)) == "100%"
expect show(rounded_up(1.0 / 16.0)) == "6.25%" and show(rounded_up(1.0 / 128.0)) == "0.7813%"
expect show(rounded_up(1e-300)) == "0.0001%"

// The float that's written 0.05 is a little more than a twentieth.
expect show(rounded_up(0.05)) == "5.0001%"
