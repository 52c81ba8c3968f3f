// The arithmetic of one block: each output's sources are added up, as their gains fade.

import half { F16 }
import ./gains { off }
import ./pairs
import ./slots { Entry }

pub type PortCount = Int where 1 <= it <= pairs.input_limit

// What a block is mixed from.
// - `before` and `after` have the gains at its start and its end, in order of key.
// - `samples` has `length` samples for the first input, then as many for the next, and so on.
pub data Block {
  input_count: PortCount,
  output_count: PortCount,
  length: Size,
  before: [Entry],
  after: [Entry],
  samples: [F32],
} where samples.size == input_count * length

// Overwrites `places`, which is laid out by output as the samples are by input.
pub fn Block.mix(self, edit places: [F32]) {
  require places.size == @output_count * @length

  for at in 0..@length {
    share = share_to_go(at, @length)
    var in_before: Size = 0, in_after: Size = 0
    for output in 0..@output_count {
      var sum: F32 = 0.0

      // The two lists are merged. A crosspoint that's in only one of them is off in the other.
      loop {
        (old_key, old_gain) = head(@before, in_before)
        (new_key, new_gain) = head(@after, in_after)
        key = min(old_key, new_key)
        if key / pairs.input_limit != output { break }

        from = if old_key == key { old_gain } else { off }
        to = if new_key == key { new_gain } else { off }
        in_before += Int(old_key == key)
        in_after += Int(new_key == key)

        sample = @samples[key % pairs.input_limit * @length + at]
        sum += finite_or_zero(sample) * faded(from.to_f32(), to.to_f32(), share)
      }

      places[output * @length + at] = finite_or_zero(sum)
    }
  }
}

// Returns an entry's key and gain. Past the end of the list, the key is above all real ones.
inline fn head(entries: [Entry], at: Size) -> (Size, F16) {
  if at < entries.size { (Size(entries[at].key), entries[at].gain) } else { (1 << 32, off) }
}

// The part of a fade that's still to come after the sample at this index.
inline fn share_to_go(at: Int, length: Size) -> F32 { F32(length - 1 - at) / F32(length) }

// This works back from the new gain, so that it's exact when the fade ends and when there is none.
inline fn faded(from: F32, to: F32, share_to_go: F32) -> F32 { to + (from - to) * share_to_go }

inline fn finite_or_zero(sample: F32) -> F32 {
  if sample.is_finite() { sample } else { 0.0 }
}
