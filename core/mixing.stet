// The arithmetic of one block: each output's sources are added up, as their gains fade.

part mixing_rules

import half { F16 }
import ./gains { off }
import ./pairs { PortCount, Ports, key_of }
import ./scenes { gain_in, is_scene, is_split }
import ./slots { Entry }

// How many sources ahead the samples are fetched into the cache, a line at a time.
const lookahead = 8
const samples_per_line = 16

// An input sample that's smaller than this, 2^-50, is silence. Some processors are ten times slower
// on subnormal numbers, which are those below 2^-126, so it leaves room for the smallest gain of a
// fade, and for the rounding of a sum.
const quietest: F32 = 8.881_784e-16

// What a block is mixed from.
// - `sounding` and `next` are the scenes at its start and its end.
// - `samples` has `length` samples for the first input, then as many for the next, and so on.
pub data Block {
  input_count: PortCount,
  output_count: PortCount,
  length: Size,
  sounding: [Entry],
  next: [Entry],
  samples: [F32],
} where samples.size == input_count * length

// Overwrites `outputs`, which is laid out by output as the samples are by input.
pub fn Block.mix(self, edit outputs: [F32]) {
  require outputs.size == @output_count * @length
  proved require @has_valid_scenes()
  claim @is_mixed(outputs, @length)
  claim every sample in outputs { sample.is_finite() } by { mix_is_finite(self, outputs) }
  claim never panics
  claim terminates
  claim head.calls.size <= 2 * @length * @pass_size()

  // Finding the sources takes much of a pass's time, so it pays to mix many samples in each.
  match @length {
    0 => {}
    1..=3 => @mix_in_strips<1>(edit outputs)
    4..=15 => @mix_in_strips<4>(edit outputs)
    16..=31 => @mix_in_strips<16>(edit outputs)
    32..=47 => @mix_in_strips<32>(edit outputs)
    48..=63 => @mix_in_strips<48>(edit outputs)
    else => @mix_in_strips<64>(edit outputs)
  }
}

// A strip is the same few samples of every port. The last one may overlap the one before it, and
// then writes the same values again.
fn Block.mix_in_strips<width>(self, edit outputs: [F32]) {
  require outputs.size == @output_count * @length, 1 <= width <= @length
  proved require @has_valid_scenes()
  claim @is_mixed(outputs, @length)
  claim never panics
  claim terminates
  claim head.calls.size <= 2 * @length * @pass_size()

  for start in 0..@length by width {
    invariant head.calls.size <= 2 * start * @pass_size()

    @mix_strip<width>(min(start, @length - width), edit outputs)
  }
}

// Each sample has a lane to itself, so the width doesn't change its value.
simd fn Block.mix_strip<width>(self, start: Size, edit outputs: [F32]) {
  require outputs.size == @output_count * @length, start + width <= @length
  proved require @has_valid_scenes() and @is_mixed(outputs, start)
  claim @is_mixed(outputs, start + width)
  claim never panics
  claim terminates
  claim head.calls.size <= 2 * @pass_size()

  var shares = [F32(0); width]
  for lane in 0..width { shares[lane] = share_to_go(start + lane, @length) }

  var merge = Merge { in_sounding: 0, in_next: 0 }
  for output in 0..@output_count {
    // The merge has reached this output's first key.
    invariant @is_merged_to(merge, key_of(0, output))
    invariant @is_mixed(outputs, start)
    invariant head.calls.size <= 2 * (output + merge.read())
    invariant every done in 0..output { @is_output_mixed(outputs, done, start + width) }

    sums = @add_sources<width>(output, start, shares, edit merge)
    first = output * @length + start
    write_strip<width>(sums, edit outputs[first..first + width])
  }
}

// How far each of the two scenes has been read.
data Merge { in_sounding: Size, in_next: Size }

// Merges an output's parts of the two scenes. A crosspoint that's in only one is off in the other.
inline fn Block.add_sources<width>(
  self,
  output: Size,
  start: Size,
  shares: [F32; width],
  edit merge: Merge,
) -> [F32; width] {
  proved require output < @output_count and start + width <= @length
  proved require @has_valid_scenes() and @is_merged_to(merge, key_of(0, output))
  proved require every lane in 0..width { identical(shares[lane], @share(start + lane)) }
  claim @is_merged_to(merge, key_of(0, output + 1))
  claim every lane in 0..width {
    identical(result[lane], @sum(output, start + lane, @input_count))
  }

  claim never panics
  claim terminates
  claim head.calls.size <= 2 * (merge.read() - (old merge).read() + 1)

  var sums = [F32(0); width]
  spec var added = 0
  loop {
    invariant 0 <= added <= @input_count and @is_merged_to(merge, key_of(added, output))
    invariant every lane in 0..width { identical(sums[lane], @sum(output, start + lane, added)) }
    invariant head.calls.size <= 2 * (merge.read() - (old merge).read())
    decreases @input_count - added

    (sounding_key, sounding_gain) = head(@sounding, merge.in_sounding)
    (next_key, next_gain) = head(@next, merge.in_next)
    key = min(sounding_key, next_key)

    // No input from `added` up to `reached` is a source.
    spec reached = min(key - key_of(0, output), @input_count)
    prove every lane in 0..width { identical(sums[lane], @sum(output, start + lane, reached)) } by {
      gap_adds_nothing(self, merge, output, start + lane, added, reached)
    }

    if pairs.output_number(key) != output { return sums }

    from = gain_if(sounding_key == key, sounding_gain)
    to = gain_if(next_key == key, next_gain)
    input = Size(pairs.unpack(u32(key)).0)
    merge.in_sounding += Int(sounding_key == key)
    merge.in_next += Int(next_key == key)

    if @next.get(merge.in_next + lookahead) is some(later) {
      later_first = Size(pairs.unpack(later.key).0) * @length + start
      for lane in 0..=width by samples_per_line { @samples.prefetch(later_first + lane) }
    }

    first = input * @length + start
    add_source<width>(edit sums, @samples[first..first + width], from, to, shares)
    spec added = input + 1
  }
}

inline fn add_source<width>(
  edit sums: [F32; width],
  source: [F32],
  from: F32,
  to: F32,
  shares: [F32; width],
) {
  require source.size == width
  claim every lane in 0..width {
    identical(sums[lane], (old sums)[lane] + counted(source[lane]) * faded(from, to, shares[lane]))
  }

  for lane in 0..width {
    sums[lane] += audible_or_zero(source[lane]) * faded(from, to, shares[lane])
  }
}

inline fn write_strip<width>(sums: [F32; width], edit strip: [F32]) {
  require strip.size == width
  claim every lane in 0..width { identical(strip[lane], finite_or_zero(sums[lane])) }

  for lane in 0..width { strip[lane] = finite_or_zero(sums[lane]) }
}

// Returns an entry's key and gain. Past the end of the scene, the key is above all real ones. The
// claims on a block's work count the calls of this, so every search for a source has to use it.
inline fn head(scene: [Entry], at: Size) -> (Size, F16) {
  if at < scene.size { (Size(scene[at].key), scene[at].gain) } else { (pairs.key_limit, off) }
}

// This chooses between bits so as not to branch, as a crossfade makes the choice unpredictable.
inline fn gain_if(is_live: Bool, gain: F16) -> F32 {
  claim identical(result, (if is_live { gain } else { off }).to_f32())

  F16.from_bits(if is_live { gain.bits() } else { 0 }).to_f32()
}

// The part of a fade that's still to come after the sample at this index.
inline fn share_to_go(at: Int, length: Size) -> F32 { F32(length - 1 - at) / F32(length) }

// This works back from the new gain, so that it's exact when the fade ends and when there is none.
inline fn faded(from: F32, to: F32, share_to_go: F32) -> F32 { to + (from - to) * share_to_go }

inline fn audible_or_zero(sample: F32) -> F32 {
  if sample.is_finite() and sample.abs() >= quietest { sample } else { 0.0 }
}

inline fn finite_or_zero(sample: F32) -> F32 {
  if sample.is_finite() { sample } else { 0.0 }
}
