// A router with 4,096 inputs and outputs. It patches a few sources to one output, mixes a sample of
// them, and shows the output as a console would.

import crosspoint { GainTable, Input, Output, slots_for }

const port_count = 4096
const main_left: Output = 100

// This is the part that runs in the audio callback.
fn mix(matrix: GainTable, samples: [F32], output: Output) -> F32 {
  claim never allocates
  claim never frees

  var sum: F32 = 0.0
  for input, sample in samples { sum += sample * matrix.gain(Input(input), output) }
  sum
}

fn show(matrix: GainTable, samples: [F32], output: Output) {
  Console.print("output {output} mixes to {mix(matrix, samples, output)}")
  for live in matrix.live_crosspoints(output) {
    Console.print("  input {live.input} at {(20.0 * live.gain.abs().log10()).to_fixed(1)} dB")
  }
}

fn main() {
  var matrix = GainTable(slots_for(1000), Random.bytes(16))
  samples = List.filled(port_count, F32(0.5))

  matrix.set(4000, main_left, 0.25)
  matrix.set(12, main_left, 1.0)
  matrix.set(13, main_left, 0.5)
  show(matrix, samples, main_left)

  // Pulling a fader all the way down removes its crosspoint.
  matrix.set(13, main_left, 0.0)
  show(matrix, samples, main_left)
}
