// How a gain is stored in 16 bits.

import half { F16 }

pub const off = F16.from_bits(0)

// Returns the nearest F16, or none if that isn't finite. Both zeros become `off`, so that a gain of
// -0 can't take up a slot.
pub fn round(gain: F32) -> F16? {
  spec exact = F16.from_f32(gain).to_f32()
  claim (result is none) == not exact.is_finite()
  claim if result is some(rounded) { is_storable(rounded) and rounded.to_f32() == exact }
  claim if gain == 0.0 { result == off }
  claim if gain.abs() <= 65_504.0 {
    result is some(rounded) and is_faithful(rounded.to_f32(), gain)
  }

  proof off_is_zero()
  nearest = F16.from_f32(gain)
  value = nearest.to_f32()
  if not value.is_finite() { return none }
  if value == 0.0 { off } else { nearest }
}

// Whether a gain that's read back isn't inverted, and is within a 16-bit float's precision.
pub spec fn is_faithful(heard: F32, wanted: F32) -> Bool {
  (if wanted < 0.0 { heard <= 0.0 } else { heard >= 0.0 })
    and (heard - wanted).abs() <= wanted.abs() / 2048.0 + 3e-8
}

// A gain that's stored is finite, and only `off` reads as zero.
pub spec fn is_storable(gain: F16) -> Bool {
  gain.to_f32().is_finite() and (gain == off) == (gain.to_f32() == 0.0)
}

// The prover can't turn bits into a float, so the build works this out for it.
const is_off_zero: Bool = off.to_f32() == 0.0

pub proof fn off_is_zero() {
  claim is_off_zero
  claim off.to_f32() == 0.0
}
