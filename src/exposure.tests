// Works out a 16-bit float's value from its fields, as IEEE 754 defines it.
fn plain_ticks(bits: Int) -> Int? {
  (is_negative, exponent, fraction) = (bits >= 0x8000, bits / 1024 % 32, bits % 1024)
  if exponent == 31 { return none }
  size = if exponent == 0 { 2 * fraction } else { (1024 + fraction) * 2.pow(exponent) }
  if is_negative { -size } else { size }
}

test "every finite 16-bit float is read exactly, and the others are refused" {
  for bits in 0..=0xffff {
    expect from_half(u16(bits)) == plain_ticks(bits)
    if from_half(u16(bits)) is some(ticks) {
      expect to_stops(ticks) == F64(F16.from_bits(u16(bits)).to_f32())
    }
  }
}

expect from_half(0x3e00).map(ticks => to_stops(ticks)) == 1.5
expect from_half(0x8000) == from_half(0)  // -0 and 0 are the same exposure.
