fn rounded(gain: F32) -> F32? { round(gain)?.to_f32() }

test "a gain is rounded to the nearest 16-bit float, and a tie goes to the even one" {
  expect rounded(1.0) == 1.0 and rounded(-0.5) == -0.5 and rounded(0.1) == 0.099_975_586
  expect rounded(2049.0) == 2048.0 and rounded(2051.0) == 2052.0
}

test "a gain that would round to infinity has no stored form" {
  sign = each(F32(1), F32(-1))
  expect rounded(sign * F32(65_520).nextafter(0.0)) == sign * 65_504.0
  expect round(sign * 65_520.0) is none
}

test "a NaN or an infinity has no stored form" {
  expect round(each(F32.nan(), F32.infinity(), -F32.infinity())) is none
}

test "a gain of at most 2^-25 is off, whatever its sign" {
  sign = each(F32(1), F32(-1))
  threshold = F32(1).ldexp(-25)
  expect round(sign * 0.0) == off and round(sign * threshold) == off
  expect rounded(sign * threshold.nextafter(1.0)) == sign * F32(1).ldexp(-24)
}

test "every finite 16-bit float is kept exactly" {
  for bits in 0..65_536 {
    gain = F16.from_bits(u16(bits)).to_f32()
    expect rounded(gain) == if gain.is_finite() { some(gain) } else { none }
    expect (round(gain) == off) == (gain == 0.0)
  }
}
