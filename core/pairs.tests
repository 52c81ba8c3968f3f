test pack {
  0, 0           => 0
  1, 0           => 1
  0, 1           => 0x0001_0000
  0x1234, 0xabcd => 0xabcd_1234
  65_535, 65_535 => 0xffff_ffff
}

test "a pair unpacks to the ports that it was made from" (input: Input, output: Output) {
  expect unpack(pack(input, output)) == (input, output)
}

test "keys run by output and then by input" (a: (u16, u16), b: (u16, u16)) {
  expect (pack(Input(a.1), Output(a.0)) < pack(Input(b.1), Output(b.0))) == (a < b)
}

test output_number {
  0xabcd_1234 => 0xabcd
  key_limit   => 65_536
}

test end_of_outputs {
  0      => 0
  1      => 0x0001_0000
  65_536 => key_limit
}

test "a port's type holds just the numbers below its limit" {
  expect Input.of(input_limit - 1) is not none and Output.of(output_limit - 1) is not none
  expect Input.of(input_limit) is none and Output.of(output_limit) is none
  expect Input.of(-1) is none and Output.of(-1) is none
}
