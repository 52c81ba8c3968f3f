// The arithmetic of one block: each output's sources are added up, as their gains fade.

import half { F16 }
import ./gains { off }
import ./pairs
import ./slots { Entry }

pub type PortCount = Int where 1 <= it <= pairs.input_limit

// How many sources ahead the samples are fetched into the cache, a line at a time.
const lookahead = 8
const samples_per_line = 16

// What a block is mixed from.
// - `before` and `after` have the gains at its start and its end, in order of key.
// - `samples` has `length` samples for the first input, then as many for the next, and so on.
pub data Block {
  input_count: PortCount,
  output_count: PortCount,
  length: Size,
  before: [Entry],
  after: [Entry],
  samples: [F32],
} where samples.size == input_count * length

// Overwrites `places`, which is laid out by output as the samples are by input.
pub fn Block.mix(self, edit places: [F32]) {
  require places.size == @output_count * @length

  // Finding the sources takes much of a pass's time, so it pays to mix many samples in each.
  match @length {
    0 => {}
    1..=3 => @mix_in_strips<1>(edit places)
    4..=15 => @mix_in_strips<4>(edit places)
    16..=31 => @mix_in_strips<16>(edit places)
    32..=47 => @mix_in_strips<32>(edit places)
    48..=63 => @mix_in_strips<48>(edit places)
    else => @mix_in_strips<64>(edit places)
  }
}

// A strip is the same few samples of every port. The last one may overlap the one before it, and
// then writes the same values again.
fn Block.mix_in_strips<width>(self, edit places: [F32]) {
  require places.size == @output_count * @length, 1 <= width <= @length

  for start in 0..@length by width { @mix_strip<width>(min(start, @length - width), edit places) }
}

// Each sample has a lane to itself, so the width doesn't change its value.
simd fn Block.mix_strip<width>(self, start: Size, edit places: [F32]) {
  require places.size == @output_count * @length, start + width <= @length

  var shares = [F32(0); width]
  for lane in 0..width { shares[lane] = share_to_go(start + lane, @length) }

  var in_before: Size = 0, in_after: Size = 0
  for output in 0..@output_count {
    var sums = [F32(0); width]

    // The two lists are merged. A crosspoint that's in only one of them is off in the other.
    loop {
      (old_key, old_gain) = head(@before, in_before)
      (new_key, new_gain) = head(@after, in_after)
      key = min(old_key, new_key)
      if key / pairs.input_limit != output { break }

      from = gain_if(old_key == key, old_gain)
      to = gain_if(new_key == key, new_gain)
      in_before += Int(old_key == key)
      in_after += Int(new_key == key)

      if @after.get(in_after + lookahead) is some(later) {
        later_first = Int(later.key) % pairs.input_limit * @length + start
        for lane in 0..=width by samples_per_line { @samples.prefetch(later_first + lane) }
      }

      first = key % pairs.input_limit * @length + start
      source = @samples[first..first + width]
      for lane in 0..width {
        sums[lane] += finite_or_zero(source[lane]) * faded(from, to, shares[lane])
      }
    }

    first = output * @length + start
    edit strip = places[first..first + width]
    for lane in 0..width { strip[lane] = finite_or_zero(sums[lane]) }
  }
}

// Returns an entry's key and gain. Past the end of the list, the key is above all real ones.
inline fn head(entries: [Entry], at: Size) -> (Size, F16) {
  if at < entries.size { (Size(entries[at].key), entries[at].gain) } else { (1 << 32, off) }
}

// This chooses between bits so as not to branch, as a crossfade makes the choice unpredictable.
inline fn gain_if(is_live: Bool, gain: F16) -> F32 {
  F16.from_bits(if is_live { gain.bits() } else { 0 }).to_f32()
}

// The part of a fade that's still to come after the sample at this index.
inline fn share_to_go(at: Int, length: Size) -> F32 { F32(length - 1 - at) / F32(length) }

// This works back from the new gain, so that it's exact when the fade ends and when there is none.
inline fn faded(from: F32, to: F32, share_to_go: F32) -> F32 { to + (from - to) * share_to_go }

inline fn finite_or_zero(sample: F32) -> F32 {
  if sample.is_finite() { sample } else { 0.0 }
}
