// The fewest millionths that are at least this float, worked out from its bits in whole numbers.
fn exact_millionths_up(fraction: F64) -> Int {
  if fraction < 1e-9 { return Int(fraction > 0.0) }

  digits = i128(fraction.bits() % (1 << 52) + (1 << 52))
  divisor = i128(1) << (1075 - Int(fraction.bits() >> 52))
  Int((digits * 1_000_000 + divisor - 1) / divisor)
}

fn expect_exact(fraction: F64) {
  expect rounded_up(fraction).units == exact_millionths_up(fraction)
  expect each_rounded_up([fraction; 16])[15] == exact_millionths_up(fraction)
}

test "the floats on each side of a millionth, or of half of one, are rounded up exactly" {
  for halves in 1..2_000_000 by 125 {
    bits = (F64(halves) / 2e6).bits()
    for near in bits - 2..=bits + 2 { expect_exact(F64.from_bits(near)) }
  }
}

test "so are those at the ends" {
  expect_exact(F64.from_bits(each(0, 1, F64(1).bits() - 1, F64(1).bits())))
}
