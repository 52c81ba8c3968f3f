// The gains at the crosspoints of a large audio matrix, in which almost every crosspoint is off.
//
// Only the nonzero gains are kept, as 16-bit floats, in a hash table of a fixed size. Setting,
// clearing and reading a gain never touch the heap. Nor does mixing a block of audio from the
// table, which is in mixer.stet.

pub module

part mixer, mixer_rules, room, room_rules

import half { F16 }
import ./core/gains
import ./core/mixing { Block }
import ./core/pairs { Ports }
import ./core/probing
import ./core/scenes
import ./core/slots { Entry, Slots }
import ./core/sorting { Sorter }

// Ports are numbered from 0 to 65,535. `Input.of(n)` and `Output.of(n)` check a number's range.
pub type Input = pairs.Input
pub type Output = pairs.Output

pub const input_limit = pairs.input_limit
pub const output_limit = pairs.output_limit

// A power of two, up to 2^32. A slot takes six bytes, and holds one live crosspoint.
pub type SlotCount = probing.SlotCount

// Returns a size at which a table with this many live crosspoints is at most half full, or else the
// largest size. A table works until its last slot is taken, but slows down as it gets close.
pub fn slots_for(live_count: Size) -> SlotCount {
  claim result >= min(2 * live_count, probing.max_slots)
  claim result == 1 or result < 4 * live_count
  claim never allocates
  claim never frees
  claim never panics
  claim terminates

  var slot_count: SlotCount = 1
  while slot_count < min(2 * live_count, probing.max_slots) { slot_count *= 2 }
  slot_count
}

// Why a change was refused.
// - `full`: there would be more live crosspoints than slots.
// - `invalid_gain`: the gain is a NaN, or would round to infinity, as any from 65,520 up would.
pub type Refusal = full | invalid_gain

Refusal is Shown {
  fn text(self) -> Text {
    match self {
      :full => "the gain table has no free slot"
      :invalid_gain => "the gain isn't a number that fits in a 16-bit float"
    }
  }
}

pub data Crosspoint { input: Input, output: Output, gain: F32 }

pub type GainTable { slots: Slots }
  claim @slots.is_valid()
  claim every key: u32 { gains.is_storable(@slots.stored(key)) }

// Returns a table in which every crosspoint is off. The secret is the key of its hash, so get it
// from `Random.bytes(16)`. Anyone who knew it could choose crosspoints that make lookups slow.
pub fn GainTable.new(slot_count: SlotCount, secret: [u8]) -> GainTable {
  require secret.size == 16
  claim result.slot_count() == slot_count and result.live_count() == 0
  claim result.hash_secret() == secret
  claim every input: Input {
    every output: Output { result.gain(input, output) == 0.0 }
  }

  claim never panics
  claim terminates

  proof gains.off_is_zero()
  var key = [u8(0); 16]
  key[..].copy_from(secret)
  GainTable { slots: Slots(slot_count, key) }
}

pub fn GainTable.slot_count(self) -> SlotCount {
  claim never allocates
  claim never frees
  claim never panics
  claim terminates

  @slots.count
}

// Returns the number of crosspoints whose gain isn't zero.
pub fn GainTable.live_count(self) -> Size {
  claim never allocates
  claim never frees
  claim never panics
  claim terminates

  @slots.taken
}

// Returns a crosspoint's gain, which is zero if it's off.
pub simd fn GainTable.gain(self, input: Input, output: Output) -> F32 {
  claim result.is_finite()
  claim never allocates
  claim never frees
  claim never panics
  claim terminates

  // The work depends on the entries around this crosspoint's home, and not on the table's size.
  spec path_length = @slots.path_length(pairs.pack(input, output))
  claim slots.first_stop.calls.size <= path_length / 8 + 1
  claim probing.probe.calls.size <= path_length + 1

  @slots.get(pairs.pack(input, output)).to_f32()
}

// Sets a crosspoint's gain to the nearest 16-bit float. If that's zero, it clears the crosspoint.
// A gain is a linear factor, and a negative one inverts the polarity.
pub fn GainTable.set(edit self, input: Input, output: Output, gain: F32) fails Refusal {
  spec nearest = F16.from_f32(gain).to_f32()
  spec needs_slot = nearest != 0.0 and (old self).gain(input, output) == 0.0
  claim if not nearest.is_finite() {
    fails :invalid_gain
  } else if needs_slot and (old self).live_count() == (old self).slot_count() {
    fails :full
  } else {
    succeeds
  }

  claim if succeeds {
    @is_update_of(old self, input, output, nearest)
  } else {
    identical(self, old self)
  }

  // These are about the caller's own number, whatever the rounding does. A fader that's pulled down
  // is never refused, and no gain in range is called invalid, or comes back inverted or far off.
  claim if gain == 0.0 { succeeds and @gain(input, output) == 0.0 }
  claim if gain.abs() <= 65_504.0 { never fails :invalid_gain }
  claim if succeeds and gain.abs() <= 65_504.0 { gains.is_faithful(@gain(input, output), gain) }

  claim never allocates
  claim never frees
  claim never panics
  claim terminates
  claim if (old self).live_count() < @slot_count() {
    probing.probe.calls.size <= (old @slots).run_length(pairs.pack(input, output)) + 2
  }

  rounded = gains.round(gain) else fail :invalid_gain
  if rounded == gains.off {
    @clear(input, output)
  } else if not @slots.put(pairs.pack(input, output), rounded) {
    fail :full
  }
}

// Turns a crosspoint off, and frees its slot if it had one.
pub fn GainTable.clear(edit self, input: Input, output: Output) {
  claim @is_update_of(old self, input, output, 0.0)
  claim never allocates
  claim never frees
  claim never panics
  claim terminates
  claim if (old self).live_count() < @slot_count() {
    probing.probe.calls.size <= (old @slots).run_length(pairs.pack(input, output)) + 2
  }

  proof gains.off_is_zero()
  @slots.remove(pairs.pack(input, output))
}

// Returns an output's live crosspoints, in order of input. This looks at every slot, and allocates,
// so keep it out of the audio callback.
pub fn GainTable.live_crosspoints(self, output: Output) -> List<Crosspoint> {
  claim every listed in result {
    listed.output == output and listed.gain != 0.0 and listed.gain == @gain(listed.input, output)
  }

  claim every input: Input {
    if @gain(input, output) != 0.0 {
      any listed in result { listed.input == input }
    }
  }

  claim every i in 1..result.size { result[i - 1].input < result[i].input }
  claim never panics
  claim terminates

  var live = @slots.entries_where(key => pairs.unpack(key).1 == output).map(crosspoint_of)
  live.sort_by(crosspoint => u16(crosspoint.input))
  live
}

// Returns a table with the same gains and secret, and another number of slots. This allocates, so
// keep it out of the audio callback.
pub fn GainTable.resized(self, slot_count: SlotCount) -> GainTable fails Refusal {
  claim if @live_count() > slot_count { fails :full } else { succeeds }
  claim if succeeds {
    result.slot_count() == slot_count
      and result.hash_secret() == @hash_secret()
      and result.live_count() == @live_count()
      and every input: Input {
        every output: Output { result.gain(input, output) == @gain(input, output) }
      }
  }

  claim never panics
  claim terminates

  GainTable { slots: @slots.resized(slot_count) else fail :full }
}

fn crosspoint_of(entry: Entry) -> Crosspoint {
  (input, output) = pairs.unpack(entry.key)
  Crosspoint { input, output, gain: entry.gain.to_f32() }
}

// The secret that the table hashes with. Only claims can read it.
pub spec fn GainTable.hash_secret(self) -> [u8] { @slots.hash_secret()[..] }

// Whether this table is as `before` was, except that one crosspoint has `gain`, and takes a slot
// only if that isn't zero.
pub spec fn GainTable.is_update_of(
  self,
  before: GainTable,
  input: Input,
  output: Output,
  gain: F32,
) -> Bool {
  @gain(input, output) == gain
    and @slot_count() == before.slot_count()
    and @hash_secret() == before.hash_secret()
    and @live_count()
      == before.live_count() + Int(gain != 0.0) - Int(before.gain(input, output) != 0.0)
    and every other_input: Input {
      every other_output: Output {
        (other_input, other_output) == (input, output)
          or @gain(other_input, other_output) == before.gain(other_input, other_output)
      }
    }
}
