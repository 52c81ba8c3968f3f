// Runs the mixer at real sizes. `stet test --scripts` runs this as a development build, and
// vectorized.sh runs it again with the processor's vector instructions.

import crosspoint { GainTable, Input, MixReport, Mixer, Output, input_limit }
import random
import ./checks { check }

fn play(
  edit mixer: Mixer,
  matrix: GainTable,
  samples: [F32],
  report: MixReport = :complete,
) -> List<F32> {
  var outputs = List.filled(samples.size / mixer.input_count * mixer.output_count, F32.nan())
  check(mixer.mix(matrix, samples, edit outputs) == report, "a block's report")
  outputs
}

// Each input i feeds output 65,535 - i. A block takes about 5 ms.
fn check_every_port(secret: [u8]) {
  var matrix = GainTable(131_072, secret), mixer = Mixer(65_536, 65_536, 65_536)
  for input in 0..65_536 { matrix.set(Input(input), Output(65_535 - input), 0.5) }
  samples = List.filled_by(65_536 * 48, at => F32(at / 48))
  _ = play(edit mixer, matrix, samples)

  // The quickest of a few is judged, since the machine may be busy.
  var quickest = 1h
  for _ in 0..5 {
    start = Clock.monotonic()
    outputs = play(edit mixer, matrix, samples)
    quickest = min(quickest, Clock.monotonic() - start)
    for at, sample in outputs {
      check(sample == F32(65_535 - at / 48) / 2.0, "a reversed port")
    }
  }

  check(quickest < 250ms, "the time for a block of every port, {quickest}")
}

// Every input feeds one output, from a full table, and then all of them fade out.
fn check_one_output(secret: [u8]) {
  var matrix = GainTable(input_limit, secret), mixer = Mixer(input_limit, 1, input_limit)
  for input in 0..input_limit { matrix.set(Input(input), 0, 1.0) }
  samples = List.filled(input_limit * 2, F32(1))
  empty = GainTable(1, secret)
  check(play(edit mixer, matrix, samples) == [32_768.0, 65_536.0], "every input fading in")
  check(play(edit mixer, empty, samples) == [32_768.0, 0.0], "every input fading out")
  check(play(edit mixer, empty, samples) == [0.0, 0.0], "the silence after that")
}

// The highest crosspoint of all keeps its place while a million lower ones want it, until it's
// cleared. Then a larger mixer takes over. Every input is at 1, so an output's sample is the sum of
// its gains.
fn check_million_waiting(secret: [u8]) {
  var matrix = GainTable(2_097_152, secret), mixer = Mixer(65_536, 65_536, 48_577)
  samples = List.filled(65_536, F32(1))
  matrix.set(65_535, 65_535, 0.5)
  var expected = play(edit mixer, matrix, samples)

  // There are 16 for each output, so the free places are just enough for the first 3,036 outputs.
  for number in 0..1_048_576 {
    matrix.set(Input(number * 4093 % 65_535), Output(number / 16), 1.0)
  }

  expected[..3036].fill(16.0)
  check(play(edit mixer, matrix, samples, :no_room(1_000_000)) == expected, "the places given out")

  matrix.set(65_535, 65_535, -2.0)
  expected[65_535] = -2.0
  check(play(edit mixer, matrix, samples, :no_room(1_000_000)) == expected, "a fader moved")

  matrix.clear(65_535, 65_535)
  expected[65_535] = 0.0
  expected[3036] = 1.0
  check(play(edit mixer, matrix, samples, :no_room(999_999)) == expected, "a place handed on")

  var roomy = Mixer(65_536, 65_536, 1_048_576)
  roomy.take_over(mixer)

  // In a block of two samples, those that were waiting are at half their gain in the first.
  fading_in = expected.flat_map(sum => [(sum + 16.0) / 2.0, 16.0])
  check(play(edit roomy, matrix, samples + samples) == fading_in, "more room taking over")
}

const port_count = 4096
const floor: F32 = F32(1).ldexp(-50)

// One output's samples, from its sources in the console's lists.
fn plain_output(before: GainTable, after: GainTable, samples: [F32], output: Output) -> List<F32> {
  n = samples.size / port_count
  sources = before.live_crosspoints(output) + after.live_crosspoints(output)
  var inputs = sources.map(source => Int(source.input)).sorted()
  inputs.dedup()
  List.filled_by(n, at => {
    var sum: F32 = 0.0
    for input in inputs {
      (from, to) = (before.gain(Input(input), output), after.gain(Input(input), output))
      sample = samples[input * n + at]
      if sample.is_finite() and sample.abs() >= floor {
        sum += sample * (to + (from - to) * (F32(n - at - 1) / F32(n)))
      }
    }

    if sum.is_finite() { sum } else { 0.0 }
  })
}

fn bits(samples: [F32]) -> List<u32> { samples.map(sample => sample.bits()) }

// Each output has 16 possible sources, which are numbered from 16 times its own number.
fn source_of(number: Int) -> Input { Input(number * 257 % port_count) }

// Returns a table of just the crosspoints that get places, after a block that played `before`.
fn plain_placed(before: GainTable, matrix: GainTable, room: Size) -> GainTable {
  var placed = GainTable(matrix.slot_count(), [u8(0); 16])
  for is_sounding in [true, false] {
    for output in 0..port_count {
      for input in List
          .filled_by(16, at => source_of(output * 16 + at))
          .sorted_by(each => Int(each)) {
        if (before.gain(input, Output(output)) != 0.0) == is_sounding
            and placed.live_count() < room {
          placed.set(input, Output(output), matrix.gain(input, Output(output)))
        }
      }
    }
  }

  placed
}

// The standby has another secret, more slots, and gets each block's changes in the opposite order.
fn check_main_and_standby(edit rng: random.Rng, room: Size, standby_room: Size, lengths: [Int]) {
  var matrix = GainTable(65_536, rng.bytes(16)), standby_matrix = GainTable(262_144, rng.bytes(16))
  var mixer = Mixer(port_count, port_count, room)
  var standby = Mixer(port_count, port_count, standby_room)
  var placed = copy matrix
  odd: [F32; 6] = [F32.nan(), -F32.infinity(), 3e38, 1e-42, -floor, floor.nextafter(0.0)]
  for length in lengths {
    // About 8 of each output's sources are live.
    var changes = List<(Input, Output, F32)>()
    for number in 0..port_count * 16 {
      if rng.chance(0.5) { continue }
      gain = if rng.chance(0.5) { F32(rng.normal()) } else { 0.0 }
      changes.push((source_of(number), Output(number / 16), gain))
    }

    for (input, output, gain) in changes { matrix.set(input, output, gain) }
    for (input, output, gain) in reverse changes { standby_matrix.set(input, output, gain) }

    samples = List.filled_by(port_count * length, _ => {
      if rng.chance(0.02) { odd[rng.below(6)] } else { F32(rng.normal()) }
    })

    before = copy placed
    placed = plain_placed(before, matrix, room)
    waiting = matrix.live_count() - placed.live_count()
    report: MixReport = if waiting > 0 { :no_room(waiting) } else { :complete }
    heard = bits(play(edit mixer, matrix, samples, report))
    check(bits(play(edit standby, standby_matrix, samples, report)) == heard, "the standby's block")
    for output in 0..port_count by 3 {
      expected = bits(plain_output(before, placed, samples, Output(output)))
      check(heard.chunk(output, length) == expected, "output {output} in a block of {length}")
    }
  }
}

fn main() {
  var rng = random.new(1)
  check_every_port(rng.bytes(16))
  check_one_output(rng.bytes(16))
  check_main_and_standby(edit rng, 65_536, 99_999, [
    48, 1, 3, 4, 15, 16, 31, 32, 47, 63, 64, 65, 200,
  ])
  check_main_and_standby(edit rng, 25_000, 25_000, [48, 1, 16, 48])
  check_million_waiting(rng.bytes(16))
}
