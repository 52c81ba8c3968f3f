// The gains at the crosspoints of a large audio matrix, in which almost every crosspoint is off.

pub module

import ./core/pairs

// Ports are numbered from 0 to 65,535. `Input.of(n)` and `Output.of(n)` check a number's range.
pub type Input = pairs.Input
pub type Output = pairs.Output

pub const input_limit = pairs.input_limit
pub const output_limit = pairs.output_limit
