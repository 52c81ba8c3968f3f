// Port numbers, and the packing of an input and an output into one key. Only this file knows how a
// key is laid out: the output is in its high bits, and the input in its low bits.
//
// So keys run by output and then by input, and the mixer relies on that. It finds an output's
// sources side by side, in the order in which it has to add them, and it gives free places to the
// lowest keys.

const input_bits = 16

// Ports and keys are numbered from 0, so each of these is one more than the highest.
pub const input_limit = 1 << input_bits
pub const output_limit = 65_536
pub const key_limit = output_limit << input_bits

// Each type holds exactly the ports below its limit. They're distinct so that a caller can't swap
// the two.
pub type Input = distinct u16
pub type Output = distinct u16

pub type PortCount = Int where 1 <= it <= input_limit

// The ports that a mixer has, which are the first few inputs and the first few outputs.
pub data Ports { input_count: PortCount, output_count: PortCount }

// Whether both ports of a key are among these.
pub fn Ports.has(self, key: u32) -> Bool {
  (input, output) = unpack(key)
  Int(input) < @input_count and Int(output) < @output_count
}

pub fn pack(input: Input, output: Output) -> u32 {
  claim result == key_of(Int(input), Int(output))

  (u32(output) << input_bits) | u32(input)
}

pub fn unpack(key: u32) -> (Input, Output) {
  claim Int(result.0) == input_of(key) and Int(result.1) == output_of(key)

  (Input.wrap(key), Output(key >> input_bits))
}

// Returns a key's output as a plain number. Unlike `unpack`, this also takes `key_limit`, whose
// output is above all real ones.
pub fn output_number(key: Size) -> Size {
  claim result == output_of(key)

  key >> input_bits
}

// Returns the lowest key above those of the first `output_count` outputs.
pub fn end_of_outputs(output_count: Size) -> Size {
  require output_count <= output_limit
  claim result == key_of(0, output_count)

  output_count << input_bits
}

// The layout as claims see it. These take any numbers, so that a claim can name the key just past
// an output's last one.
pub spec fn key_of(input: Int, output: Int) -> Int { output * input_limit + input }
pub spec fn input_of(key: Int) -> Int { key % input_limit }
pub spec fn output_of(key: Int) -> Int { key / input_limit }

pub proof fn unpacking_undoes_packing(input: Int, output: Int) {
  require 0 <= input < input_limit, 0 <= output < output_limit
  claim unpack(pack(Input(input), Output(output))) == (Input(input), Output(output))
}

pub proof fn packing_undoes_unpacking(key: u32) { claim pack(unpack(key).0, unpack(key).1) == key }
