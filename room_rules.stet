// Who should get a place in a mixer, and the lemmas that show that they do. None of this is
// compiled.

part of crosspoint

// How many playable crosspoints have keys below the cutoff.
spec fn GainTable.size_below(self, ports: Ports, cutoff: Int) -> Int {
  @slots.count_where(key => ports.has(key) and key < cutoff)
}

spec fn GainTable.playable_count(self, ports: Ports) -> Int {
  @slots.count_where(key => ports.has(key))
}

spec fn GainTable.playable_gain(self, ports: Ports, key: u32) -> F16 {
  if ports.has(key) { @slots.stored(key) } else { gains.off }
}

// Whether a scene has all of the playable crosspoints.
spec fn GainTable.is_whole(self, ports: Ports, scene: [Entry]) -> Bool {
  every key: u32 { scenes.stored_in(scene, key) == @playable_gain(ports, key) }
}

// Whether it has the sounding ones, and of the others the first few in order of key, until the room
// is full.
spec fn GainTable.is_in_turn(
  self,
  ports: Ports,
  room: Size,
  sounding: [Entry],
  scene: [Entry],
) -> Bool {
  every key: u32 {
    scenes.stored_in(scene, key) == @playable_gain(ports, key)
      or (scenes.stored_in(scene, key) == gains.off
        and scenes.stored_in(sounding, key) == gains.off
        and scene.size == room
        and every other: u32 {
          if scenes.stored_in(scene, other) != gains.off
              and scenes.stored_in(sounding, other) == gains.off {
            other < key
          }
        })
  }
}

// Raising the cutoff by one lets in at most one crosspoint, so the search can't skip over the room.
proof fn one_more_at_most(matrix: GainTable, ports: Ports, cutoff: u32) {
  claim matrix.size_below(ports, cutoff + 1) <= matrix.size_below(ports, cutoff) + 1

  slots.one_key_adds_one(
    matrix.slots,
    key => ports.has(key) and key < cutoff,
    key => ports.has(key) and key < cutoff + 1,
    cutoff,
  )
}

proof fn first_and_last_cutoffs(matrix: GainTable, ports: Ports) {
  claim matrix.size_below(ports, 0) == 0
  claim matrix.size_below(ports, pairs.key_of(0, ports.output_count))
    == matrix.playable_count(ports)
}

proof fn the_rest_are_outside(matrix: GainTable, ports: Ports) {
  claim matrix.playable_count(ports)
    == matrix.live_count() - matrix.count_outside(ports.input_count, ports.output_count)
  claim matrix.count_outside(ports.input_count, ports.output_count) >= 0

  slots.counts_add_up(matrix.slots, key => ports.has(key), key => not ports.has(key))
}

// The scene is the table's entries below the cutoff, and then the kept ones from there on.
proof fn parts_make_scene(
  matrix: GainTable,
  ports: Ports,
  sounding: [Entry],
  kept: [Entry],
  cutoff: u32,
  scene: [Entry],
  split: Int,
) {
  spec skipped = kept.size - (scene.size - split)

  require scenes.is_scene(sounding, ports), matrix.is_kept(sounding, kept)
  require scenes.is_split(kept, skipped, cutoff), 0 <= split <= scene.size
  require scene[split..] == kept[skipped..]
  require scenes.is_scene(scene[..split], ports)
  require every key: u32 {
    scenes.stored_in(scene[..split], key)
      == if key < cutoff { matrix.playable_gain(ports, key) } else { gains.off }
  }

  claim scenes.is_scene(scene, ports)
  claim matrix.is_in_turn(ports, scene.size, sounding, scene)

  gains.off_is_zero()
  prove every at in 0..split {
    scene[at].key < cutoff and scene[at].gain == matrix.slots.stored(scene[at].key)
  }

  // From the cutoff on, only crosspoints that were sounding have places, so none has jumped its
  // turn.
  prove every at in split..scene.size {
    scene[at].key >= cutoff
      and scene[at].gain == matrix.slots.stored(scene[at].key)
      and scene[at].gain != gains.off
      and scenes.stored_in(sounding, scene[at].key) != gains.off
  }
}

// Whether `kept` has just those of `sounding` that are still live, in order, with the table's
// gains.
spec fn GainTable.is_kept(self, sounding: [Entry], kept: [Entry]) -> Bool {
  sorting.is_in_order(kept)
    and (every entry in kept {
      entry.gain == @slots.stored(entry.key)
        and entry.gain != gains.off
        and scenes.index_of(sounding, entry.key) < sounding.size
    })
    and every entry in sounding {
      if @slots.stored(entry.key) != gains.off {
        any each in kept { each.key == entry.key }
      }
    }
}
