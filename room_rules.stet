// Who should get a place in a mixer, and the lemmas that show that they do. None of this is
// compiled.

part of crosspoint

// How many live crosspoints between these ports have keys below the cutoff.
spec fn GainTable.size_below(
  self,
  input_count: PortCount,
  output_count: PortCount,
  cutoff: Int,
) -> Int {
  @slots.count_where(key => has_ports(key, input_count, output_count) and key < cutoff)
}

spec fn GainTable.playable_count(self, input_count: PortCount, output_count: PortCount) -> Int {
  @slots.count_where(key => has_ports(key, input_count, output_count))
}

spec fn GainTable.playable_gain(
  self,
  input_count: PortCount,
  output_count: PortCount,
  key: u32,
) -> F16 {
  if has_ports(key, input_count, output_count) { @slots.stored(key) } else { gains.off }
}

// Whether a scene has all of the crosspoints between these ports.
spec fn GainTable.is_whole(
  self,
  input_count: PortCount,
  output_count: PortCount,
  scene: [Entry],
) -> Bool {
  every key: u32 {
    mixing.stored_in(scene, key) == @playable_gain(input_count, output_count, key)
  }
}

// Whether it has the held ones, and of the others the first few in order of key.
spec fn GainTable.is_in_turn(
  self,
  input_count: PortCount,
  output_count: PortCount,
  held: [Entry],
  scene: [Entry],
) -> Bool {
  every key: u32 {
    mixing.stored_in(scene, key) == @playable_gain(input_count, output_count, key)
      or (mixing.stored_in(scene, key) == gains.off
        and mixing.stored_in(held, key) == gains.off
        and every other: u32 {
          if mixing.stored_in(scene, other) != gains.off
              and mixing.stored_in(held, other) == gains.off {
            other < key
          }
        })
  }
}

// Raising the cutoff by one lets in at most one crosspoint, so the search can't skip over the room.
proof fn one_more_at_most(
  matrix: GainTable,
  input_count: PortCount,
  output_count: PortCount,
  cutoff: u32,
) {
  claim matrix.size_below(input_count, output_count, cutoff + 1)
    <= matrix.size_below(input_count, output_count, cutoff) + 1

  slots.one_key_adds_one(
    matrix.slots,
    key => has_ports(key, input_count, output_count) and key < cutoff,
    key => has_ports(key, input_count, output_count) and key < cutoff + 1,
    cutoff,
  )
}

proof fn first_and_last_cutoffs(
  matrix: GainTable,
  input_count: PortCount,
  output_count: PortCount,
) {
  claim matrix.size_below(input_count, output_count, 0) == 0
  claim matrix.size_below(input_count, output_count, output_count * input_limit)
    == matrix.playable_count(input_count, output_count)
}

proof fn the_rest_are_outside(matrix: GainTable, input_count: PortCount, output_count: PortCount) {
  claim matrix.playable_count(input_count, output_count)
    == matrix.live_count() - matrix.count_outside(input_count, output_count)
  claim matrix.count_outside(input_count, output_count) >= 0

  slots.counts_add_up(
    matrix.slots,
    key => has_ports(key, input_count, output_count),
    key => not has_ports(key, input_count, output_count),
  )
}

// The scene is the table's entries below the cutoff, and then the kept ones from there on.
proof fn parts_make_scene(
  matrix: GainTable,
  input_count: PortCount,
  output_count: PortCount,
  held: [Entry],
  kept: [Entry],
  cutoff: u32,
  skipped: Int,
  scene: [Entry],
  split: Int,
) {
  require mixing.is_scene(held, input_count, output_count), matrix.is_kept(held, kept)
  require mixing.is_split(kept, skipped, cutoff), 0 <= split <= scene.size
  require scene[split..] == kept[skipped..]
  require mixing.is_scene(scene[..split], input_count, output_count)
  require every key: u32 {
    mixing.stored_in(scene[..split], key)
      == if key < cutoff { matrix.playable_gain(input_count, output_count, key) } else { gains.off }
  }

  claim mixing.is_scene(scene, input_count, output_count)
  claim matrix.is_in_turn(input_count, output_count, held, scene)

  gains.off_is_zero()
  prove every at in 0..split {
    scene[at].key < cutoff and scene[at].gain == matrix.slots.stored(scene[at].key)
  } by {
    prove mixing.stored_in(scene[..split], scene[at].key) == scene[at].gain
  }

  prove every at in split..scene.size {
    scene[at].key >= cutoff
      and scene[at].gain == matrix.slots.stored(scene[at].key)
      and scene[at].gain != gains.off
      and mixing.stored_in(held, scene[at].key) != gains.off
  }
}

// Whether `kept` has just those of `held` that are still live, in order, with the table's gains.
spec fn GainTable.is_kept(self, held: [Entry], kept: [Entry]) -> Bool {
  sorting.is_in_order(kept)
    and (every entry in kept {
      entry.gain == @slots.stored(entry.key)
        and entry.gain != gains.off
        and mixing.index_of(held, entry.key) < held.size
    })
    and every entry in held {
      if @slots.stored(entry.key) != gains.off {
        any each in kept { each.key == entry.key }
      }
    }
}

// Turns what's known about keys into what's claimed about ports.
proof fn scene_is_followed(before: Mixer, after: Mixer, matrix: GainTable, is_full: Bool) {
  spec held = before.held[..before.held_count]
  spec scene = after.held[..after.held_count]

  require if is_full {
    after.held_count == after.room
      and matrix.is_in_turn(after.input_count, after.output_count, held, scene)
  } else {
    matrix.is_whole(after.input_count, after.output_count, scene)
  }

  claim after.follows(before, matrix)
  claim is_full or every input: Input {
    every output: Output {
      after.gain(input, output) == after.wanted_gain(matrix, input, output)
    }
  }

  gains.off_is_zero()
  prove every input: Input {
    every output: Output {
      key = pairs.pack(input, output)
      Int(key) == Int(output) * input_limit + Int(input)
        and identical(after.gain(input, output), mixing.stored_in(scene, key).to_f32())
        and identical(before.gain(input, output), mixing.stored_in(held, key).to_f32())
        and after.wanted_gain(matrix, input, output)
          == matrix.playable_gain(after.input_count, after.output_count, key).to_f32()
    }
  }
}

// If the other mixer played a crosspoint that waits in this one, it would also play all that this
// one does, which is one more than its room.
proof fn waits_in_both(
  before: Mixer,
  after: Mixer,
  matrix: GainTable,
  other_before: Mixer,
  other_after: Mixer,
  other_matrix: GainTable,
  input: Input,
  output: Output,
) {
  require after.follows(before, matrix), other_after.follows(other_before, other_matrix)
  require after.room == other_after.room
  require every each_input: Input {
    every each_output: Output {
      before.gain(each_input, each_output) == other_before.gain(each_input, each_output)
        and after.wanted_gain(matrix, each_input, each_output)
          == other_after.wanted_gain(other_matrix, each_input, each_output)
    }
  }

  require after.gain(input, output) != after.wanted_gain(matrix, input, output)
  claim other_after.gain(input, output) == 0.0

  gains.off_is_zero()
  if other_after.gain(input, output) != 0.0 {
    scene = after.held[..after.held_count]
    other_keys = other_after.held[..other_after.held_count].map(entry => entry.key)
    prove every entry in scene { other_keys.has(entry.key) } by {
      (its_input, its_output) = pairs.unpack(entry.key)
      prove Int(entry.key) == Int(its_output) * input_limit + Int(its_input)
      prove after.gain(its_input, its_output) != 0.0
      prove other_after.gain(its_input, its_output) != 0.0
      at = mixing.index_of(other_after.held[..other_after.held_count], entry.key)
      prove other_keys[at] == entry.key
    }

    pigeonhole(scene, entry => entry.key, other_keys)
    place = mixing.index_of(
      other_after.held[..other_after.held_count],
      Int(output) * input_limit + Int(input),
    )
    prove any entry in scene { entry.key == other_keys[place] }
  }
}
