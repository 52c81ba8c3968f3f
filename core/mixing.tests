import ./pairs { Input, Output, pack }

fn entry(input: Input, output: Output, gain: F32) -> Entry {
  Entry { key: pack(input, output), gain: F16.from_f32(gain) }
}

// Returns the gain at each sample of a fade, as one source of ones brings it out.
fn fade(from: F32, to: F32, length: Size) -> List<F32> {
  sounding = [entry(0, 0, from)].filter(each => each.gain != off)
  next = [entry(0, 0, to)].filter(each => each.gain != off)
  samples = List.filled(length, F32(1))
  var outputs = List.filled(length, F32(9))
  Block { input_count: 1, output_count: 1, length, sounding, next, samples }.mix(edit outputs)
  outputs
}

test "a gain moves in a straight line" {
  expect fade(0.0, 1.0, 4) == [0.25, 0.5, 0.75, 1.0]
  expect fade(1.0, 0.0, 4) == [0.75, 0.5, 0.25, 0.0]
  expect fade(2.0, -2.0, 4) == [1.0, 0.0, -1.0, -2.0]
  expect fade(2.0, 3.0, 1) == [3.0]
}

// The smallest and largest gains are among these, and some differences don't fit in 32 bits.
const awkward_gains: List<F32> = [
  0.0, 5.960_464_5e-8, 0.099_975_586, 1.0, -3.0, 65_504.0, -65_504.0,
]

test "a fade ends exactly on the new gain, and stays close to the line without turning back" {
  (from, to) = (each(awkward_gains), each(awkward_gains))
  for length in [1, 2, 3, 7, 41, 48, 49, 1000] {
    gains = fade(from, to, length)
    expect gains[length - 1] == to
    for at, gain in gains {
      exact = F64(from) + (F64(to) - F64(from)) * F64(at + 1) / F64(length)
      expect (F64(gain) - exact).abs() <= F64(max(from.abs(), to.abs())) * 5e-7

      previous = if at == 0 { from } else { gains[at - 1] }
      expect min(previous, to) <= gain <= max(previous, to)
    }
  }
}

test "every gain is exact at the end of a fade, and at every sample while it stays" {
  live = List
    .filled_by(65_536, bits => F16.from_bits(u16(bits)).to_f32())
    .filter(gain => gain.is_finite() and gain != 0.0)
  next = List.filled_by(live.size, output => entry(0, Output(output), live[output]))
  from = F16.from_f32(each(awkward_gains[1], awkward_gains[6]))
  sounding = next.map(each => Entry { ..each, gain: from })

  samples = [F32(1); 3]
  var outputs = List.filled(live.size * 3, F32(9))
  block = Block { input_count: 1, output_count: live.size, length: 3, sounding, next, samples }
  block.mix(edit outputs)
  for output, gain in live { expect outputs[output * 3 + 2] == gain }
  Block { ..block, sounding: next }.mix(edit outputs)
  for at, sample in outputs { expect sample == live[at / 3] }
}

// Arithmetic on subnormal numbers is what makes a block slow, though only on some processors. Here
// output 0 shows one product, and output 1 what's left when two of them nearly cancel.
test "no input, however quiet, makes a subnormal product or sum" {
  (from, to) = (each(awkward_gains), each(awkward_gains + [-awkward_gains[1]]))
  sources: List<(Input, Output)> = [(0, 0), (0, 1), (1, 1)]
  sounding =
    sources.map(((input, output)) => entry(input, output, from)).filter(each => each.gain != off)
  next = sources.map(((input, output)) => entry(input, output, to)).filter(each => each.gain != off)
  for length in [1, 7, 65] {
    var outputs = List.filled(2 * length, F32(9))
    for exponent in -149..=0 {
      level = F32(1).ldexp(exponent)
      samples = List.filled(length, level) + List.filled(length, -level.nextafter(2.0))
      Block { input_count: 2, output_count: 2, length, sounding, next, samples }.mix(edit outputs)
      expect outputs.all(sample => sample == 0.0 or sample.abs() >= F32.smallest_normal())
    }
  }
}

test "sources that come, go and stay each reach their own output" {
  sounding = [entry(0, 0, 1.0), entry(2, 0, 1.0), entry(1, 3, 1.0)]
  next = [entry(1, 0, 1.0), entry(2, 0, 1.0), entry(0, 2, 1.0)]
  samples: [F32; 6] = [2.0, 4.0, 20.0, 40.0, 200.0, 400.0]
  var outputs = [F32(9); 8]
  Block { input_count: 3, output_count: 4, length: 2, sounding, next, samples }.mix(edit outputs)
  expect outputs == [211.0, 440.0, 0.0, 0.0, 1.0, 4.0, 10.0, 0.0]
}
