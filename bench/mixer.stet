// Times a mixer's blocks. The sources are picked at random, and each table is half full.

import crosspoint { GainTable, Input, Mixer, Output, slots_for }
import random

data Router { port_count: Int, sources_each: Int, length: Int }

// The seed picks the crosspoints.
fn Router.scene(self, seed: Int, gain: F32) -> GainTable {
  var rng = random.new(seed)
  var matrix = GainTable(slots_for(@port_count * @sources_each), Random.bytes(16))
  for output in 0..@port_count {
    while matrix.live_count() < (output + 1) * @sources_each {
      matrix.set(Input(rng.below(@port_count)), Output(output), gain)
    }
  }

  matrix
}

// Mixes with each of the tables in turn, for two seconds.
fn Router.time(self, name: Str, scenes: [GainTable]) {
  var rng = random.new(1), mixer = Mixer(@port_count, @port_count, @port_count * @sources_each)
  samples = List.filled_by(@port_count * @length, _ => F32(rng.normal()))
  var places = List.filled(samples.size, F32(0)), times = List<Int>()
  end = Clock.monotonic() + 2s
  while Clock.monotonic() < end {
    start = Clock.monotonic()
    report = mixer.mix(scenes[times.size % scenes.size], samples, edit places)
    times.push((Clock.monotonic() - start).micros())
    if report != :complete { panic("the table doesn't fit the mixer") }
  }

  times.sort()
  (median, slow) = (times[times.size / 2], times[times.size * 99 / 100])
  Console.print(
    "  {name.pad_end(24)}best {times[0]}, median {median}, 99th percentile {slow} µs   (first {places[0]})"
  )
}

fn time_router(port_count: Int, sources_each: Int, length: Int) {
  Console.print("{port_count.with_commas()} ports, {sources_each} on each output, {length} samples")
  router = Router { port_count, sources_each, length }
  router.time("steady", [router.scene(1, 0.5)])
  router.time("every gain changing", [router.scene(1, 0.5), router.scene(1, 0.25)])
  router.time("every source replaced", [router.scene(1, 0.5), router.scene(2, 0.5)])
}

fn main() {
  for length in [48, 16, 64, 256, 1024] { time_router(4096, 8, length) }
  time_router(65_536, 1, 48)
}
