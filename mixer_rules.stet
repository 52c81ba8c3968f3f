// The terms in which the claims on Mixer are written, what follows from those claims, and the
// lemmas that their proofs use. None of this is compiled.

part of crosspoint

// The most items that any list can have in Stet. A list in a proof has no such limit, so whatever
// puts its samples in a Block, which is a type of the running code, has to require this.
const max_list_size = 1 << 48

// The scene that's sounding.
spec fn Mixer.scene(self) -> [Entry] { @sounding[..@sounding_size] }

// The gain on which the last block ended. Only claims can read it.
pub spec fn Mixer.gain(self, input: Input, output: Output) -> F32 {
  claim result.is_finite() by { gains.off_is_zero() }

  scenes.gain_in(@scene(), Int(input), Int(output))
}

// How many of those gains aren't zero.
pub spec fn Mixer.sounding_count(self) -> Int { @sounding_size }

// The gain that a crosspoint would have if there were room for all.
pub spec fn Mixer.wanted_gain(self, matrix: GainTable, input: Input, output: Output) -> F32 {
  if Int(input) < @input_count and Int(output) < @output_count {
    matrix.gain(input, output)
  } else {
    0.0
  }
}

// Whether each crosspoint has the table's gain, or else waits. One may only wait if it wasn't
// sounding, every place is taken, and none with a higher output, or with the same output and a
// higher input, has just been given a place.
pub spec fn Mixer.follows(self, before: Mixer, matrix: GainTable) -> Bool {
  every input: Input {
    every output: Output {
      @gain(input, output) == @wanted_gain(matrix, input, output)
        or (@gain(input, output) == 0.0
          and before.gain(input, output) == 0.0
          and @sounding_count() == @room
          and every other_input: Input {
            every other_output: Output {
              if @gain(other_input, other_output) != 0.0
                  and before.gain(other_input, other_output) == 0.0 {
                (Int(other_output), Int(other_input)) < (Int(output), Int(input))
              }
            }
          })
    }
  }
}

// An output's sample, in a block that fades from the gains of `before` to this mixer's.
// core/mixing_rules.stet has the arithmetic.
pub spec fn Mixer.heard(self, before: Mixer, samples: [F32], output: Int, at: Int) -> F32 {
  require samples.size <= max_list_size, samples.size % @input_count == 0
  require 0 <= at < samples.size / @input_count

  @block_after(before, samples).heard(output, at)
}

spec fn Mixer.block_after(self, before: Mixer, samples: [F32]) -> Block {
  require samples.size <= max_list_size, samples.size % @input_count == 0

  Block {
    input_count: @input_count,
    output_count: @output_count,
    length: samples.size / @input_count,
    sounding: before.scene(),
    next: @scene(),
    samples,
  }
}

// How many live crosspoints have a port at or above these limits.
pub spec fn GainTable.count_outside(self, input_count: PortCount, output_count: PortCount) -> Int {
  @slots.count_where(key => not Ports { input_count, output_count }.has(key))
}

// Two mixers of one size that start a block on the same gains, and follow tables with the same
// gains, give their places to the same crosspoints. It doesn't matter how the tables were made.
pub proof fn only_gains_decide_places(
  before: Mixer,
  after: Mixer,
  matrix: GainTable,
  other_before: Mixer,
  other_after: Mixer,
  other_matrix: GainTable,
  input: Input,
  output: Output,
) {
  require after.follows(before, matrix), other_after.follows(other_before, other_matrix)
  require (after.input_count, after.output_count, after.room)
    == (other_after.input_count, other_after.output_count, other_after.room)
  require every each_input: Input {
    every each_output: Output {
      before.gain(each_input, each_output) == other_before.gain(each_input, each_output)
        and matrix.gain(each_input, each_output) == other_matrix.gain(each_input, each_output)
    }
  }

  claim after.gain(input, output) == other_after.gain(input, output)

  if after.gain(input, output) != after.wanted_gain(matrix, input, output) {
    waits_in_both(before, after, matrix, other_before, other_after, other_matrix, input, output)
  } else if other_after.gain(input, output)
      != other_after.wanted_gain(other_matrix, input, output) {
    waits_in_both(other_before, other_after, other_matrix, before, after, matrix, input, output)
  }
}

// An output's sample depends on that output's gains and its sources' samples, and on nothing else.
// So no other input leaks into it, and it doesn't matter how the tables were made.
pub proof fn only_gains_and_sources_matter(
  before: Mixer,
  after: Mixer,
  samples: [F32],
  other_before: Mixer,
  other_after: Mixer,
  other_samples: [F32],
  output: Output,
  at: Size,
) {
  spec n = samples.size / after.input_count

  require samples.size <= max_list_size, samples.size % after.input_count == 0, at < n
  require other_after.input_count == after.input_count, other_samples.size == samples.size
  require every input in 0..after.input_count {
    (from, to) = (before.gain(Input(input), output), after.gain(Input(input), output))
    other_before.gain(Input(input), output) == from
      and other_after.gain(Input(input), output) == to
      and if from != 0.0 or to != 0.0 {
        identical(other_samples[input * n + at], samples[input * n + at])
      }
  }

  claim identical(
    after.heard(before, samples, Int(output), at),
    other_after.heard(other_before, other_samples, Int(output), at),
  )

  mixing.like_sources_sound_alike(
    after.block_after(before, samples),
    other_after.block_after(other_before, other_samples),
    Int(output),
    at,
  )
}

// Once all of an output's crosspoints have faded out, it's silent, whatever the inputs carry.
pub proof fn no_source_is_silence(
  before: Mixer,
  after: Mixer,
  samples: [F32],
  output: Output,
  at: Size,
) {
  require samples.size <= max_list_size, samples.size % after.input_count == 0
  require at < samples.size / after.input_count
  require every input in 0..after.input_count {
    before.gain(Input(input), output) == 0.0 and after.gain(Input(input), output) == 0.0
  }

  claim after.heard(before, samples, Int(output), at) == 0.0

  mixing.no_source_is_silence(after.block_after(before, samples), Int(output), at)
}

// The room's claims are about keys, and the mixer's are about ports. This lemma and the next turn
// the one into the other.
proof fn turns_are_followed(before: Mixer, after: Mixer, matrix: GainTable) {
  require matrix.is_in_turn(after.ports(), after.room, before.scene(), after.scene())
  claim after.follows(before, matrix)

  gains.off_is_zero()
  gains_by_key(after, matrix)
}

proof fn whole_scene_is_wanted(mixer: Mixer, matrix: GainTable) {
  claim if matrix.is_whole(mixer.ports(), mixer.scene()) {
    every input: Input {
      every output: Output {
        mixer.gain(input, output) == mixer.wanted_gain(matrix, input, output)
      }
    }
  }

  gains_by_key(mixer, matrix)
}

proof fn gains_by_key(mixer: Mixer, matrix: GainTable) {
  claim every input: Input {
    every output: Output {
      key = pairs.pack(input, output)
      Int(key) == pairs.key_of(Int(input), Int(output))
        and identical(mixer.gain(input, output), scenes.stored_in(mixer.scene(), key).to_f32())
        and mixer.wanted_gain(matrix, input, output)
          == matrix.playable_gain(mixer.ports(), key).to_f32()
    }
  }

  gains.off_is_zero()
}

// If the other mixer played a crosspoint that waits in this one, it would also play all that this
// one does, which is one more than its room.
proof fn waits_in_both(
  before: Mixer,
  after: Mixer,
  matrix: GainTable,
  other_before: Mixer,
  other_after: Mixer,
  other_matrix: GainTable,
  input: Input,
  output: Output,
) {
  require after.follows(before, matrix), other_after.follows(other_before, other_matrix)
  require after.room == other_after.room
  require every each_input: Input {
    every each_output: Output {
      before.gain(each_input, each_output) == other_before.gain(each_input, each_output)
        and after.wanted_gain(matrix, each_input, each_output)
          == other_after.wanted_gain(other_matrix, each_input, each_output)
    }
  }

  require after.gain(input, output) != after.wanted_gain(matrix, input, output)
  claim other_after.gain(input, output) == 0.0

  if other_after.gain(input, output) != 0.0 {
    scene = after.scene()
    other_keys = other_after.scene().map(entry => entry.key)
    prove every entry in scene { other_keys.has(entry.key) } by {
      (its_input, its_output) = pairs.unpack(entry.key)
      prove after.gain(its_input, its_output) != 0.0
      prove other_after.gain(its_input, its_output) != 0.0
    }

    pigeonhole(scene, entry => entry.key, other_keys)

    // So the two scenes have the same keys, and this one has the crosspoint that was said to wait.
    extra = scenes.index_of(other_after.scene(), pairs.key_of(Int(input), Int(output)))
    prove any entry in scene { entry.key == other_keys[extra] }
  }
}
