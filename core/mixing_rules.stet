// What a block should sound like, and the lemmas that show that it does. None of this is compiled.

part of mixing

// An output's sample at an index, counted from 0.
pub spec fn Block.heard(self, output: Int, at: Int) -> F32 {
  require 0 <= at < @length

  sum = @sum(output, at, @input_count)
  if sum.is_finite() { sum } else { 0.0 }
}

// The sum of an output's sources among the first few inputs, in order of input.
spec fn Block.sum(self, output: Int, at: Int, inputs: Int) -> F32 {
  require 0 <= at < @length, 0 <= inputs <= @input_count
  decreases inputs

  if inputs == 0 { return 0.0 }
  input = inputs - 1
  if not @is_source(input, output) { return @sum(output, at, input) }

  @sum(output, at, input) + counted(@sample(input, at)) * @gain(input, output, at)
}

// What an input sample counts as. The number is 2^-50.
pub spec fn counted(sample: F32) -> F32 {
  if not sample.is_finite() or sample.abs() < 8.881_784e-16 { 0.0 } else { sample }
}

pub spec fn Block.sample(self, input: Int, at: Int) -> F32 {
  require 0 <= at < @length, 0 <= input < @input_count

  @samples[input * @length + at]
}

pub spec fn Block.is_source(self, input: Int, output: Int) -> Bool {
  gain_in(@sounding, input, output) != 0.0 or gain_in(@next, input, output) != 0.0
}

// A crosspoint's gain at one sample.
spec fn Block.gain(self, input: Int, output: Int, at: Int) -> F32 {
  require 0 <= at < @length

  (from, to) = (gain_in(@sounding, input, output), gain_in(@next, input, output))
  to + (from - to) * @share(at)
}

spec fn Block.share(self, at: Int) -> F32 {
  require 0 <= at < @length

  F32(@length - (at + 1)) / F32(@length)
}

pub spec fn Block.has_valid_scenes(self) -> Bool {
  ports = Ports { input_count: @input_count, output_count: @output_count }
  is_scene(@sounding, ports) and is_scene(@next, ports)
}

// Whether the first `end` samples of every output are right.
pub spec fn Block.is_mixed(self, outputs: [F32], end: Int) -> Bool {
  every output in 0..@output_count { @is_output_mixed(outputs, output, end) }
}

spec fn Block.is_output_mixed(self, outputs: [F32], output: Int, end: Int) -> Bool {
  outputs.size == @output_count * @length
    and 0 <= output < @output_count
    and end <= @length
    and every at in 0..end {
      identical(outputs[output * @length + at], @heard(output, at))
    }
}

// The outputs and entries that a strip goes through.
pub spec fn Block.pass_size(self) -> Int { @output_count + @sounding.size + @next.size }

spec fn Merge.read(self) -> Int { @in_sounding + @in_next }

// Whether just the entries with lower keys than this one have been read.
spec fn Block.is_merged_to(self, merge: Merge, key: Int) -> Bool {
  is_split(@sounding, merge.in_sounding, key) and is_split(@next, merge.in_next, key)
}

// The inputs that the merge skips aren't sources.
proof fn gap_adds_nothing(block: Block, merge: Merge, output: Int, at: Int, from: Int, to: Int) {
  require 0 <= at < block.length, 0 <= from <= to <= block.input_count
  require block.is_merged_to(merge, key_of(from, output))
  require block.is_merged_to(merge, key_of(to, output))
  decreases to - from
  claim identical(block.sum(output, at, to), block.sum(output, at, from))

  if from < to {
    gains.off_is_zero()
    gap_adds_nothing(block, merge, output, at, from, to - 1)
  }
}

// `is_mixed` covers the whole list.
proof fn mix_is_finite(block: Block, outputs: [F32]) {
  require block.is_mixed(outputs, block.length)
  claim every sample in outputs { sample.is_finite() }

  prove every index in 0..outputs.size { outputs[index].is_finite() } by {
    (output, at) = (index / block.length, index % block.length)
    prove identical(outputs[output * block.length + at], block.heard(output, at))
  }
}

pub proof fn like_sources_sound_alike(a: Block, b: Block, output: Int, at: Int) {
  require a.input_count == b.input_count, a.length == b.length, 0 <= at < a.length
  require every input in 0..a.input_count {
    identical(gain_in(a.sounding, input, output), gain_in(b.sounding, input, output))
      and identical(gain_in(a.next, input, output), gain_in(b.next, input, output))
      and if a.is_source(input, output) { identical(a.sample(input, at), b.sample(input, at)) }
  }

  claim identical(a.heard(output, at), b.heard(output, at))
}

pub proof fn no_source_is_silence(block: Block, output: Int, at: Int) {
  require 0 <= at < block.length
  require every input in 0..block.input_count { not block.is_source(input, output) }
  claim block.heard(output, at) == 0.0
}
