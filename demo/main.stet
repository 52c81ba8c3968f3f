// A router with 4,096 inputs and outputs. It patches a few sources to one output, mixes blocks of
// them, and shows the output as a console would.

import crosspoint { GainTable, Mixer, Output, slots_for }

const port_count = 4096
const room = 1000
const block_length = 4
const main_left: Output = 100

// This is the part that runs in the audio callback. It returns whether the whole table was mixed.
fn callback(edit mixer: Mixer, matrix: GainTable, samples: [F32], edit outputs: [F32]) -> Bool {
  claim never allocates
  claim never frees

  mixer.mix(matrix, samples, edit outputs) is :complete
}

// Plays two blocks. The gains fade during the first, and are steady in the second.
fn show(edit mixer: Mixer, matrix: GainTable) {
  samples = List.filled(port_count * block_length, F32(0.5))
  var outputs = List.filled(port_count * block_length, F32(0))
  for _ in 0..2 {
    if not callback(edit mixer, matrix, samples, edit outputs) {
      Log.line("the table doesn't fit the mixer")
    }

    Console.print("output {main_left} mixes to {outputs.chunk(Int(main_left), block_length)}")
  }

  for live in matrix.live_crosspoints(main_left) {
    Console.print("  input {live.input} at {(20.0 * live.gain.abs().log10()).to_fixed(1)} dB")
  }
}

fn main() {
  var matrix = GainTable(slots_for(room), Random.bytes(16))
  var mixer = Mixer(port_count, port_count, room)

  matrix.set(4000, main_left, 0.25)
  matrix.set(12, main_left, 1.0)
  matrix.set(13, main_left, 0.5)
  show(edit mixer, matrix)

  // Pulling a fader all the way down removes its crosspoint, and the mixer fades it out.
  matrix.set(13, main_left, 0.0)
  show(edit mixer, matrix)
}
