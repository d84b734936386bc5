// Shares and kinships, as the family reads and writes them.
import masks

pub type FourPlaces = Decimal(4)
pub type Percent = FourPlaces where 0 <= it <= 100

const units_in_whole = 1_000_000

// A Percent's units, for long lists.
pub type Millionths = u32 where it <= units_in_whole

pub fn of_millionths(count: Millionths) -> Percent { FourPlaces.units(count) }

// Rounds up, so the result is within a limit exactly when the fraction itself is.
inline fn millionths_up(fraction: F64) -> Millionths {
  whole = F64(units_in_whole)
  near = (fraction * whole).ceil()

  // That product may have been rounded down to a whole number. A fused one shows by how much.
  units = if fraction.mul_add(whole, -near) > 0.0 { near + 1.0 } else { near }
  Millionths(units.to_int_clamped(0, units_in_whole))  // Both callers have checked the range.
}

pub fn rounded_up(fraction: F64) -> Percent {
  if not 0.0 <= fraction <= 1.0 { panic("a fraction is from 0 to 1") }
  of_millionths(millionths_up(fraction))
}

// The same for a vector, which has to be checked as a whole.
pub inline fn each_rounded_up(fractions: [F64; 16]) -> [Millionths; 16] {
  in_range =
    masks.bitmask_x16(k => fractions[k] >= 0.0) & masks.bitmask_x16(k => fractions[k] <= 1.0)
  if in_range != u16.max_value() { panic("a fraction is from 0 to 1") }

  var rounded: [Millionths; 16] = [0; 16]
  for k in 0..16 { rounded[k] = millionths_up(fractions[k]) }
  rounded
}

pub fn number(value: Percent) -> Text { value.text().without_trailing_zeros() }

pub fn show(value: Percent) -> Text { "{number(value)}%" }

pub fn show_share(share: F64) -> Text { show(rounded_up(share)) }

expect show(rounded_up(0.0)) == "0%" and show(rounded_up(1.0)) == "100%"
expect show(rounded_up(1.0 / 16.0)) == "6.25%" and show(rounded_up(1.0 / 128.0)) == "0.7813%"
expect show(rounded_up(1e-300)) == "0.0001%"

// The float that's written 0.05 is a little more than a twentieth.
expect show(rounded_up(0.05)) == "5.0001%"
