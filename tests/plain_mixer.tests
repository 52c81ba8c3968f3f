// Compares the mixer with a slow, plain one, which shares none of its code.

import crosspoint { GainTable, Input, MixReport, Mixer, Output }
import random
import ./helpers { floor, secret }

// The plain version: a gain for every crosspoint, each read from the table and mixed in turn.
type PlainMixer { input_count: Int, output_count: Int, room: Int, ended_on: List<List<F32>> }

fn PlainMixer.new(input_count: Int, output_count: Int, room: Int) -> PlainMixer {
  ended_on = List.filled(output_count, List.filled(input_count, F32(0)))
  PlainMixer { input_count, output_count, room, ended_on }
}

fn PlainMixer.mix(edit self, matrix: GainTable, samples: [F32]) -> (List<F32>, MixReport) {
  n = samples.size / @input_count
  wanted = List.filled_by(@output_count, output => {
    List.filled_by(@input_count, input => matrix.gain(Input(input), Output(output)))
  })

  var free = @room, left_out = matrix.live_count()
  for output, row in wanted {
    for input, gain in row {
      if gain != 0.0 { left_out -= 1 }
      if gain != 0.0 and @ended_on[output][input] != 0.0 { free -= 1 }
    }
  }

  var outputs = List<F32>(), waiting = 0
  for output in 0..@output_count {
    starts = copy @ended_on[output]
    var ends = copy wanted[output]
    for input, start in starts {
      if start != 0.0 or ends[input] == 0.0 { continue }
      if free > 0 {
        free -= 1
      } else {
        ends[input] = 0.0
        waiting += 1
      }
    }

    for k in 1..=n {
      var sum: F32 = 0.0
      for input, end in ends {
        gain = if k == n { end } else { end + (starts[input] - end) * (F32(n - k) / F32(n)) }
        sample = samples[input * n + k - 1]
        if sample.is_finite() and sample.abs() >= floor { sum += sample * gain }
      }

      outputs.push(if sum.is_finite() { sum } else { 0.0 })
    }

    if n > 0 { @ended_on[output] = ends }
  }

  (
    outputs,
    if waiting > 0 {
      :no_room(waiting)
    } else if left_out > 0 {
      :left_out(left_out)
    } else {
      :complete
    },
  )
}

// Returns whether there was room.
fn PlainMixer.take_over(edit self, other: PlainMixer) -> Bool {
  if other.ended_on.sum(row => row.count(gain => gain != 0.0)) > @room { return false }
  @ended_on = other.ended_on
  true
}

fn check_block(edit mixer: Mixer, edit plain: PlainMixer, matrix: GainTable, samples: [F32]) {
  (expected, report) = plain.mix(matrix, samples)
  var outputs = List.filled(expected.size, F32.nan())
  expect mixer.mix(matrix, samples, edit outputs) == report
  expect outputs.map(sample => sample.bits()) == expected.map(sample => sample.bits())
}

// Mostly these differ widely in size, so that the order of adding them shows. In a quiet block,
// they're on both sides of 2^-50.
fn random_samples(edit rng: random.Rng, count: Size) -> List<F32> {
  odd: [F32; 7] = [F32.nan(), F32.infinity(), -F32.infinity(), 3e38, -3e38, -0.0, 1e-42]
  scale = if rng.chance(0.25) { -60 } else { 0 }
  List.filled_by(count, _ => {
    if rng.chance(0.05) {
      odd[rng.below(7)]
    } else {
      F32(rng.normal()).ldexp(scale + rng.below(20))
    }
  })
}

type FewPorts = Int where 1 <= it <= 5
type Port = Int where 0 <= it < 5
type Room = Int where 0 <= it <= 12
type Length = Int where 0 <= it <= 100
type Step = set(Port, Port, F32) | clear(Port, Port) | swap_tables | mix(Length)

test "it agrees with the plain version" (
  input_count: FewPorts,
  output_count: FewPorts,
  room: Room,
  key: [u8; 16],
  steps: List<Step>,
) {
  var mixer = Mixer(input_count, output_count, room)
  var plain = PlainMixer(input_count, output_count, room)
  var matrix = GainTable(8, key), other = GainTable(32, secret), rng = random.new(1)
  for step in steps {
    match step {
      :set(input, output, gain) => matrix.set(Input(input), Output(output), gain) catch _ {}
      :clear(input, output) => matrix.clear(Input(input), Output(output))
      :swap_tables => swap(edit matrix, edit other)
      :mix(length) => {
        check_block(edit mixer, edit plain, matrix, random_samples(edit rng, input_count * length))
      }
    }
  }
}

// Generated lists are too short to give an output many sources, or to try every length.
test "it agrees with the plain version at every length, while a busy patch changes" {
  (input_count, output_count) = each((7, 3), (3, 7))
  room = each(1, 6, 13, 24)
  var rng = random.new(input_count), matrix = GainTable(64, secret)
  var mixer = Mixer(input_count, output_count, room)
  var plain = PlainMixer(input_count, output_count, room)
  for length in 0..=150 {
    for _ in 0..8 {
      gain = if rng.chance(0.65) { F32(rng.normal()) } else { 0.0 }
      matrix.set(Input(rng.below(input_count + 1)), Output(rng.below(output_count + 1)), gain)
    }

    check_block(edit mixer, edit plain, matrix, random_samples(edit rng, input_count * length))
  }
}

// Each has its own table, so it has gains of its own to forget, or to keep if it's refused.
test "two mixers that take over from each other agree with the plain version" {
  rooms = [each(0, 3, 6, 13), each(3, 6, 24)]
  var rng = random.new(rooms[0]), matrices = List.filled(2, GainTable(32, secret))
  var mixers = rooms.map(room => Mixer(4, 5, room))
  var plains = rooms.map(room => PlainMixer(4, 5, room))
  for _ in 0..300 {
    at = rng.below(2)
    if rng.chance(0.3) {
      if plains[at].take_over(plains[1 - at]) {
        mixers[at].take_over(mixers[1 - at])
      } else {
        expect mixers[at].take_over(mixers[1 - at]) fails :too_little_room
      }
    } else {
      for _ in 0..3 {
        gain = if rng.chance(0.4) { F32(rng.normal()) } else { 0.0 }
        matrices[at].set(Input(rng.below(5)), Output(rng.below(5)), gain)
      }

      samples = random_samples(edit rng, 4 * rng.below(6))
      check_block(edit mixers[at], edit plains[at], matrices[at], samples)
    }
  }
}
