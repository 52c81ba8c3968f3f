// How a gain is stored in 16 bits.

import half { F16 }

pub const off = F16.from_bits(0)

const sign_bit: u16 = 0x8000
const exponent_bits: u16 = 0x7c00

// Returns the nearest F16, or none if that isn't finite. Both zeros become `off`, so that a gain of
// -0 can't take up a slot.
pub fn round(gain: F32) -> F16? {
  nearest = F16.from_f32(gain)
  if nearest.bits() & exponent_bits == exponent_bits { return none }
  if nearest.bits() & ~sign_bit == 0 { off } else { nearest }
}
