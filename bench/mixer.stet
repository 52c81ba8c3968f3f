// Times a mixer's blocks. The sources are picked at random, and a table that fits is half full.

import crosspoint { GainTable, Input, MixReport, Output, SlotCount }
import random
import ./router { Router }

// Each table has a secret of its own, as in a real router.
fn fitting(router: Router, seed: Int, gain: F32) -> GainTable {
  router.patched(seed, gain, Random.bytes(16))
}

// Adds crosspoints at random, until there are this many too many.
fn crowded(router: Router, seed: Int, waiting: Size, slot_count: SlotCount) -> GainTable {
  var rng = random.new(seed + 100), matrix = fitting(router, seed, 0.5).resized(slot_count)
  while matrix.live_count() < router.live_count() + waiting {
    matrix.set(Input(rng.below(router.port_count)), Output(rng.below(router.port_count)), 0.5)
  }

  matrix
}

// Mixes with each of the tables in turn, for two seconds.
fn time(router: Router, name: Str, tables: [GainTable], expected: MixReport = :complete) {
  var mixer = router.mixer()
  samples = router.noise(1)
  var outputs = List.filled(samples.size, F32(0)), times = List<Int>()

  // These crosspoints take all the places, so any others have to wait.
  _ = mixer.mix(fitting(router, 1, 0.5), samples, edit outputs)

  end = Clock.monotonic() + 2s
  while Clock.monotonic() < end {
    start = Clock.monotonic()
    report = mixer.mix(tables[times.size % tables.size], samples, edit outputs)
    times.push((Clock.monotonic() - start).micros())
    if report != expected { panic("the mixer reported {report}") }
  }

  times.sort()
  (median, slow) = (times[times.size / 2], times[times.size * 99 / 100])
  Console.print(
    "  {name.pad_end(24)}best {times[0]}, median {median}, 99th percentile {slow} µs   (first {outputs[0]})"
  )
}

fn time_router(port_count: Int, sources_each: Int, length: Int) {
  Console.print("{port_count.with_commas()} ports, {sources_each} on each output, {length} samples")
  router = Router { port_count, sources_each, length }
  time(router, "steady", [fitting(router, 1, 0.5)])
  time(router, "every gain changing", [fitting(router, 1, 0.5), fitting(router, 1, 0.25)])
  time(router, "every source replaced", [fitting(router, 1, 0.5), fitting(router, 2, 0.5)])
}

fn time_waiting(waiting: Size, slot_count: SlotCount) {
  Console.print("4,096 ports, {waiting.with_commas()} waiting, {slot_count.with_commas()} slots")
  router = Router { port_count: 4096, sources_each: 8, length: 48 }
  report = MixReport.no_room(waiting)
  matrix = crowded(router, 1, waiting, slot_count)
  time(router, "no place free", [matrix], report)
  time(
    router,
    "one place freed",
    [repatched(router, matrix, 0), repatched(router, matrix, 1)],
    report,
  )
  time(router, "every place freed", [crowded(router, 2, waiting, slot_count), matrix], report)
}

// Returns a table in which output 0 has this input in place of its first source. A low input is
// first in line, so it gets the place that's freed.
fn repatched(router: Router, original: GainTable, input: Input) -> GainTable {
  var matrix = copy original
  matrix.clear(fitting(router, 1, 0.5).live_crosspoints(0)[0].input, 0)
  matrix.set(input, 0, 0.5)
  matrix
}

fn main() {
  for length in [48, 16, 64, 256, 1024] { time_router(4096, 8, length) }
  time_router(65_536, 1, 48)

  time_waiting(10, 65_536)
  time_waiting(32_768, 131_072)
  time_waiting(32_768, 65_536)
  time_waiting(1_000_000, 2_097_152)
}
