// Who should get a place in a mixer, and the lemmas that show that they do. None of this is
// compiled.

part of crosspoint

// How many live crosspoints between these ports have keys below the cutoff.
spec fn GainTable.size_below(
  self,
  input_count: PortCount,
  output_count: PortCount,
  cutoff: Int,
) -> Int {
  @slots.count_where(key => has_ports(key, input_count, output_count) and key < cutoff)
}

spec fn GainTable.playable_count(self, input_count: PortCount, output_count: PortCount) -> Int {
  @slots.count_where(key => has_ports(key, input_count, output_count))
}

spec fn GainTable.playable_gain(
  self,
  input_count: PortCount,
  output_count: PortCount,
  key: u32,
) -> F16 {
  if has_ports(key, input_count, output_count) { @slots.stored(key) } else { gains.off }
}

// Whether a scene has all of the crosspoints between these ports.
spec fn GainTable.is_whole(
  self,
  input_count: PortCount,
  output_count: PortCount,
  scene: [Entry],
) -> Bool {
  every key: u32 {
    scenes.stored_in(scene, key) == @playable_gain(input_count, output_count, key)
  }
}

// Whether it has the sounding ones, and of the others the first few in order of key.
spec fn GainTable.is_in_turn(
  self,
  input_count: PortCount,
  output_count: PortCount,
  sounding: [Entry],
  scene: [Entry],
) -> Bool {
  every key: u32 {
    scenes.stored_in(scene, key) == @playable_gain(input_count, output_count, key)
      or (scenes.stored_in(scene, key) == gains.off
        and scenes.stored_in(sounding, key) == gains.off
        and every other: u32 {
          if scenes.stored_in(scene, other) != gains.off
              and scenes.stored_in(sounding, other) == gains.off {
            other < key
          }
        })
  }
}

// Raising the cutoff by one lets in at most one crosspoint, so the search can't skip over the room.
proof fn one_more_at_most(
  matrix: GainTable,
  input_count: PortCount,
  output_count: PortCount,
  cutoff: u32,
) {
  claim matrix.size_below(input_count, output_count, cutoff + 1)
    <= matrix.size_below(input_count, output_count, cutoff) + 1

  slots.one_key_adds_one(
    matrix.slots,
    key => has_ports(key, input_count, output_count) and key < cutoff,
    key => has_ports(key, input_count, output_count) and key < cutoff + 1,
    cutoff,
  )
}

proof fn first_and_last_cutoffs(
  matrix: GainTable,
  input_count: PortCount,
  output_count: PortCount,
) {
  claim matrix.size_below(input_count, output_count, 0) == 0
  claim matrix.size_below(input_count, output_count, pairs.key_of(0, output_count))
    == matrix.playable_count(input_count, output_count)
}

proof fn the_rest_are_outside(matrix: GainTable, input_count: PortCount, output_count: PortCount) {
  claim matrix.playable_count(input_count, output_count)
    == matrix.live_count() - matrix.count_outside(input_count, output_count)
  claim matrix.count_outside(input_count, output_count) >= 0

  slots.counts_add_up(
    matrix.slots,
    key => has_ports(key, input_count, output_count),
    key => not has_ports(key, input_count, output_count),
  )
}

// The scene is the table's entries below the cutoff, and then the kept ones from there on.
proof fn parts_make_scene(
  matrix: GainTable,
  input_count: PortCount,
  output_count: PortCount,
  sounding: [Entry],
  kept: [Entry],
  cutoff: u32,
  skipped: Int,
  scene: [Entry],
  split: Int,
) {
  require scenes.is_scene(sounding, input_count, output_count), matrix.is_kept(sounding, kept)
  require scenes.is_split(kept, skipped, cutoff), 0 <= split <= scene.size
  require scene[split..] == kept[skipped..]
  require scenes.is_scene(scene[..split], input_count, output_count)
  require every key: u32 {
    scenes.stored_in(scene[..split], key)
      == if key < cutoff { matrix.playable_gain(input_count, output_count, key) } else { gains.off }
  }

  claim scenes.is_scene(scene, input_count, output_count)
  claim matrix.is_in_turn(input_count, output_count, sounding, scene)

  gains.off_is_zero()
  prove every at in 0..split {
    scene[at].key < cutoff and scene[at].gain == matrix.slots.stored(scene[at].key)
  } by {
    prove scenes.stored_in(scene[..split], scene[at].key) == scene[at].gain
  }

  prove every at in split..scene.size {
    scene[at].key >= cutoff
      and scene[at].gain == matrix.slots.stored(scene[at].key)
      and scene[at].gain != gains.off
      and scenes.stored_in(sounding, scene[at].key) != gains.off
  }
}

// Whether `kept` has just those of `sounding` that are still live, in order, with the table's
// gains.
spec fn GainTable.is_kept(self, sounding: [Entry], kept: [Entry]) -> Bool {
  sorting.is_in_order(kept)
    and (every entry in kept {
      entry.gain == @slots.stored(entry.key)
        and entry.gain != gains.off
        and scenes.index_of(sounding, entry.key) < sounding.size
    })
    and every entry in sounding {
      if @slots.stored(entry.key) != gains.off {
        any each in kept { each.key == entry.key }
      }
    }
}
