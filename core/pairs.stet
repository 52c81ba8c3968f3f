// Port numbers, and the packing of an input and an output into one key.

// Ports are numbered from 0, so these are one more than the highest port.
pub const input_limit = 65_536
pub const output_limit = 65_536

// Each type holds exactly the ports below its limit. They're distinct so that a caller can't swap
// the two.
pub type Input = distinct u16
pub type Output = distinct u16

pub fn pack(input: Input, output: Output) -> u32 { (u32(output) << 16) | u32(input) }

pub fn unpack(key: u32) -> (Input, Output) { (Input.wrap(key), Output(key >> 16)) }

pub proof fn unpacking_undoes_packing(input: Int, output: Int) {
  require 0 <= input < input_limit, 0 <= output < output_limit
  claim unpack(pack(Input(input), Output(output))) == (Input(input), Output(output))
}

pub proof fn packing_undoes_unpacking(key: u32) { claim pack(unpack(key).0, unpack(key).1) == key }
