// The router that bench/mixer.stet and tests/quiet_inputs.stet time.

import crosspoint { GainTable, Input, Mixer, Output, slots_for }
import random

// It has as many inputs as outputs, and its blocks have `length` samples for each.
pub data Router { port_count: Int, sources_each: Int, length: Int }

pub fn Router.live_count(self) -> Int { @port_count * @sources_each }

// Returns a mixer with just enough room.
pub fn Router.mixer(self) -> Mixer { Mixer(@port_count, @port_count, @live_count()) }

// Returns a table that's half full, or empty if the gain is zero. The seed picks the sources,
// except that a `common` input is one of every output's.
pub fn Router.patched(
  self,
  seed: Int,
  gain: F32,
  secret: [u8],
  common: Input? = none,
) -> GainTable {
  var rng = random.new(seed), matrix = GainTable(slots_for(@live_count()), secret)
  if gain == 0.0 { return matrix }
  for output in 0..@port_count {
    if common is some(input) { matrix.set(input, Output(output), gain) }
    while matrix.live_count() < (output + 1) * @sources_each {
      matrix.set(Input(rng.below(@port_count)), Output(output), gain)
    }
  }

  matrix
}

// Returns a block of noise on every input.
pub fn Router.noise(self, seed: Int) -> List<F32> {
  var rng = random.new(seed)
  List.filled_by(@port_count * @length, _ => F32(rng.normal()))
}
