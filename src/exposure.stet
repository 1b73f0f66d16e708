// Exposures, in a unit that keeps their medians and differences exact.
import half { F16 }

// Every 16-bit float is a whole multiple of 2^-24. A tick is half of that, so the point midway
// between two exposures is a whole number of ticks too.
const ticks_per_stop = 1 << 25
const max_ticks = 65_504 * ticks_per_stop  // the largest finite 16-bit float

pub type Exposure = Int where -max_ticks <= it <= max_ticks and it % 2 == 0

// An exposure, a median or a correction.
pub type Ticks = Int where -2 * max_ticks <= it <= 2 * max_ticks

// Reads a number of stops from a 16-bit float. Returns none for an infinity or a NaN.
pub fn from_half(bits: u16) -> Exposure? {
  stops = F64(F16.from_bits(bits).to_f32())
  ticks = try (stops * F64(ticks_per_stop)).to_int()
  Exposure.of(ticks)
}

// This is exact, since Ticks have fewer than 53 bits. The prover can't tell that nothing is
// rounded, so the claim leaves a little room, and the tests leave none.
pub fn to_stops(ticks: Ticks) -> F64 {
  claim (result * 33_554_432.0 - F64(ticks)).abs() <= 0.01
  claim (result == 0.0) == (ticks == 0)

  F64(ticks) / F64(ticks_per_stop)
}

// A sum in ticks is still a sum in stops, and no difference is too small to show.
pub proof fn sum_survives_conversion(a: Ticks, b: Ticks, sum: Ticks) {
  require a + b == sum
  claim (to_stops(b) == 0.0) == (to_stops(a) == to_stops(sum))
  claim (to_stops(a) + to_stops(b) - to_stops(sum)).abs() <= 1e-8
}
