fn rounded(gain: F32) -> F32? { round(gain)?.to_f32() }

test "a gain is rounded to the nearest 16-bit float, and a tie goes to the even one" {
  expect rounded(1.0) == 1.0 and rounded(-0.5) == -0.5 and rounded(0.1) == 0.099_975_586
  expect rounded(2049.0) == 2048.0 and rounded(2051.0) == 2052.0
}

// The value of a 16-bit float, worked out from the format and not by std.
fn value_of(bits: Int) -> F32 {
  (exponent, fraction) = (bits / 1024, bits % 1024)
  if exponent == 0 { F32(fraction).ldexp(-24) } else { F32(1024 + fraction).ldexp(exponent - 25) }
}

test "between any two 16-bit floats, the rounding turns exactly halfway" {
  sign = each(F32(1), F32(-1))
  for bits in 0..0x7bff {
    (low, high) = (sign * value_of(bits), sign * value_of(bits + 1))
    halfway = (low + high) / 2.0
    expect rounded(halfway.nextafter(low)) == low and rounded(halfway.nextafter(high)) == high
    expect rounded(halfway) == if bits % 2 == 0 { low } else { high }
  }
}

test "a gain that would round to infinity has no stored form" {
  sign = each(F32(1), F32(-1))
  expect rounded(sign * F32(65_520).nextafter(0.0)) == sign * 65_504.0
  expect round(sign * 65_520.0) is none
}

test "no larger gain has a stored form" {
  size = F32(each(1.0, 1.5, 1.999_999)).ldexp(each(16..=127))
  expect round(size) is none and round(-size) is none
}

test "a NaN or an infinity has no stored form" {
  // A careless conversion would turn a NaN whose only payload is in its low bits into a number.
  expect round(F32.from_bits(each(u32(0x7f80_0001), u32(0xff80_0001), u32(0xffff_ffff)))) is none
  expect round(each(F32.nan(), F32.infinity(), -F32.infinity())) is none
}

test "a gain of at most 2^-25 is off, whatever its sign" {
  sign = each(F32(1), F32(-1))
  threshold = F32(1).ldexp(-25)
  expect round(sign * 0.0) == off and round(sign * threshold) == off
  expect rounded(sign * threshold.nextafter(1.0)) == sign * F32(1).ldexp(-24)
}

test "every finite 16-bit float is kept exactly" {
  for bits in 0..65_536 {
    gain = F16.from_bits(u16(bits)).to_f32()
    expect rounded(gain) == if gain.is_finite() { some(gain) } else { none }
    expect (round(gain) == off) == (gain == 0.0)
  }
}
