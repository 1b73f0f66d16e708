// Exposures, in a unit that keeps their medians and differences exact.
import half { F16 }

// Every 16-bit float is a whole multiple of 2^-24. A tick is half of that, so the point midway
// between two exposures is a whole number of ticks too.
const ticks_per_stop = 1 << 25
const max_ticks = 65_504 * ticks_per_stop  // the largest finite 16-bit float

pub type Exposure = Int where -max_ticks <= it <= max_ticks and it % 2 == 0

// Reads a number of stops from a 16-bit float. Returns none for an infinity or a NaN.
pub fn from_half(bits: u16) -> Exposure? {
  stops = F64(F16.from_bits(bits).to_f32())
  ticks = try (stops * F64(ticks_per_stop)).to_int()
  Exposure.of(ticks)
}

// This is exact for an exposure, a median or a correction, which all have fewer than 53 bits.
pub fn to_stops(ticks: Int) -> F64 { F64(ticks) / F64(ticks_per_stop) }
