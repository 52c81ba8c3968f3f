// Runs the table at real sizes. `stet test --scripts` runs this as a development build, and
// vectorized.sh runs it again with the processor's vector instructions.

import crosspoint { GainTable, Input, Output, input_limit, output_limit, slots_for }
import random
import ./checks { check }

// These are whole numbers below 2,048, which a 16-bit float holds exactly.
fn gain_for(input: Int, output: Int) -> F32 { F32(1 + (input * 7 + output) % 2047) }

// Feeds each of 4,096 outputs from every 16th of 4,096 inputs, and then clears the odd outputs.
fn check_large_matrix(secret: [u8]) {
  ports = 4096
  var matrix = GainTable(slots_for(ports * ports / 16), secret)
  for output in 0..ports {
    for input in output % 16..ports by 16 {
      matrix.set(Input(input), Output(output), gain_for(input, output))
    }
  }

  for output in 1..ports by 2 {
    for input in output % 16..ports by 16 { matrix.clear(Input(input), Output(output)) }
  }

  check(matrix.live_count() == ports * ports / 32, "the large matrix's count")
  for output in 0..ports {
    for input in 0..ports {
      is_live = output % 2 == 0 and input % 16 == output % 16
      expected = if is_live { gain_for(input, output) } else { 0.0 }
      check(matrix.gain(Input(input), Output(output)) == expected, "a gain in the large matrix")
    }
  }

  check(matrix.live_crosspoints(4094).size == 256, "a live output's list")
  check(matrix.live_crosspoints(4095).is_empty(), "a cleared output's list")
}

// Feeds the last output from every input, which takes every slot.
fn check_full_table(secret: [u8]) {
  output = output_limit - 1
  var matrix = GainTable(input_limit, secret)
  for input in 0..input_limit {
    matrix.set(Input(input), Output(output), gain_for(input, output))
  }

  var was_refused = false
  matrix.set(0, 0, 1.0) catch :full { was_refused = true }
  check(was_refused, "a full table's refusal")

  listed = matrix.live_crosspoints(Output(output))
  check(listed.size == input_limit, "the full table's list")
  for input, live in listed {
    check(Int(live.input) == input and live.gain == gain_for(input, output), "a listed crosspoint")
    check(matrix.gain(live.input, live.output) == live.gain, "a gain in the full table")
    check(matrix.gain(live.input, 0) == 0.0, "an absent crosspoint in the full table")
  }
}

fn main() {
  var rng = random.new(1)
  check_large_matrix(rng.bytes(16))
  check_full_table(rng.bytes(16))
}
