// Chooses the next scene, which is to say who gets a place in a mixer's room.
//
// A crosspoint is playable if it's live and the mixer has both its ports. If there are more of
// those than places, the ones that are sounding keep their places. The others get free places in
// order of key, since anything that followed the slots would differ between a main router and its
// standby. So the scene is all of the playable crosspoints below some key, the cutoff, and just the
// sounding ones from there on.

part of crosspoint

// Puts the next scene at the start of `scene`, which is as long as the room. Returns the scene's
// size, and how much of the table is in it.
fn GainTable.choose_scene(
  self,
  ports: Ports,
  sounding: [Entry],
  edit scene: [Entry],
  edit sorter: Sorter,
) -> (Size, MixReport) {
  spec room = scene.size
  spec playable = @playable_count(ports)
  spec outside = @count_outside(ports.input_count, ports.output_count)

  require sounding.size <= scene.size, sorter.can_sort(scene.size, ports)
  proved require scenes.is_scene(sounding, ports)
  claim playable == @live_count() - outside
  claim result.0 == min(playable, room) and scenes.is_scene(scene[..result.0], ports)
  claim @is_in_turn(ports, room, sounding, scene[..result.0])
  claim if playable <= room { @is_whole(ports, scene[..result.0]) }
  claim match result.1 {
    :complete => playable <= room and outside == 0
    :left_out(count) => playable <= room and count == outside and count > 0
    :no_room(count) => count == playable - room and count > 0
  }

  claim Slots.count_entries_where.calls.size
    <= if playable > room { 33 } else { Int(@live_count() > room) }
  claim Slots.get.calls.size <= if playable > room { sounding.size } else { 0 }
  claim never panics
  claim terminates

  proof the_rest_are_outside(self, ports)
  waiting = @count_waiting(ports, scene.size)
  if waiting > 0 {
    @fill_scene(ports, sounding, edit scene, edit sorter)
    return (scene.size, :no_room(waiting))
  }

  size = @copy_scene(ports, key => ports.has(key), edit scene, edit sorter)
  left_out = @live_count() - size
  (size, if left_out > 0 { :left_out(left_out) } else { :complete })
}

// Returns how many of the playable crosspoints wouldn't fit in the room.
fn GainTable.count_waiting(self, ports: Ports, room: Size) -> Size {
  claim result
    == max(@live_count() - @count_outside(ports.input_count, ports.output_count) - room, 0)

  // This saves a pass over the slots.
  if @live_count() <= room { return 0 }
  max(@slots.count_entries_where(key => ports.has(key)) - room, 0)
}

// Puts the live crosspoints whose keys pass a test at the start of `scene`, in order of key, and
// returns how many there are.
fn GainTable.copy_scene(
  self,
  ports: Ports,
  is_wanted: pure fn(u32) -> Bool,
  edit scene: [Entry],
  edit sorter: Sorter,
) -> Size {
  require sorter.can_sort(scene.size, ports)
  proved require every key: u32 {
    if is_wanted(key) { ports.has(key) }
  }

  proved require scene.size >= @slots.count_where(is_wanted)
  claim result == @slots.count_where(is_wanted)
  claim scenes.is_scene(scene[..result], ports)
  claim every key: u32 {
    scenes.stored_in(scene[..result], key)
      == if is_wanted(key) { @slots.stored(key) } else { gains.off }
  }

  claim never panics
  claim terminates

  count = @slots.copy_entries_where(edit scene, is_wanted)
  spec unsorted = scene[..count]
  sorter.sort(edit scene[..count])

  prove every key: u32 {
    if is_wanted(key) and @slots.stored(key) != gains.off {
      any entry in scene[..count] { entry.key == key }
    }
  } by {
    at = scenes.index_of(unsorted, key)
    prove scene[..count].has(unsorted[at])
  }

  count
}

// Gives out every place, when there are more playable crosspoints than that. The scene starts with
// all of those below the cutoff, and ends with the sounding ones from there on.
fn GainTable.fill_scene(
  self,
  ports: Ports,
  sounding: [Entry],
  edit scene: [Entry],
  edit sorter: Sorter,
) {
  require sounding.size <= scene.size, sorter.can_sort(scene.size, ports)
  proved require scenes.is_scene(sounding, ports)
  proved require @playable_count(ports) > scene.size
  claim scenes.is_scene(scene, ports)
  claim @is_in_turn(ports, scene.size, sounding, scene)
  claim Slots.count_entries_where.calls.size <= 32 and Slots.get.calls.size <= sounding.size
  claim never panics
  claim terminates

  start = @copy_still_live(sounding, edit scene)
  spec kept = scene[start..]
  cutoff = @find_cutoff(ports, scene[start..], scene.size)
  split = start + scenes.split_at(scene[start..], cutoff)

  // This has to come last. It overwrites the kept crosspoints below the cutoff, which it finds
  // again in the table, and leaves the others where they are.
  _ = @copy_scene(ports, key => is_below(key, ports, cutoff), edit scene[..split], edit sorter)
  proof parts_make_scene(self, ports, sounding, kept, cutoff, scene, split)
}

// Puts the sounding crosspoints that are still live at the end of `scene`, with the table's gains,
// and returns where they start.
simd fn GainTable.copy_still_live(self, sounding: [Entry], edit scene: [Entry]) -> Size {
  require scene.size >= sounding.size
  proved require sorting.is_in_order(sounding)
  claim result <= scene.size and @is_kept(sounding, scene[result..])
  claim Slots.get.calls.size <= sounding.size
  claim never panics
  claim terminates

  var start: Size = scene.size
  for entry in reverse sounding {
    // One that's no longer live is copied too, and then overwritten, which saves a branch.
    gain = @slots.get(entry.key)
    scene[start - 1] = Entry { key: entry.key, gain }
    start -= Int(gain != gains.off)
  }

  start
}

// Returns a cutoff at which the scene takes exactly the room. This bisects, as a mixer has nowhere
// to sort a table that may be of any size.
fn GainTable.find_cutoff(self, ports: Ports, kept: [Entry], room: Size) -> u32 {
  proved require sorting.is_in_order(kept) and kept.size <= room < @playable_count(ports)
  proved require every entry in kept { entry.key < pairs.key_of(0, ports.output_count) }
  claim @size_below(ports, result) + kept.size - scenes.split_at(kept, result) == room
  claim Slots.count_entries_where.calls.size <= 32
  claim never panics
  claim terminates

  proof first_and_last_cutoffs(self, ports)
  var low: u32 = 0, high = pairs.end_of_outputs(ports.output_count), taken = kept.size
  spec var low_split = 0
  spec var high_split = kept.size
  while taken < room {
    invariant low < high <= pairs.key_of(0, ports.output_count)
    invariant scenes.is_split(kept, low_split, low) and scenes.is_split(kept, high_split, high)
    invariant taken == @size_below(ports, low) + kept.size - low_split and taken <= room
    invariant @size_below(ports, high) + kept.size - high_split > room
    invariant Slots.count_entries_where.calls.size <= 32
      and high - low <= 1 << (32 - Slots.count_entries_where.calls.size)
    decreases high - low

    proof one_more_at_most(self, ports, low)
    prove low_split <= high_split

    // The scene is too small at `low` and too large at `high`, so there's a cutoff between them.
    prove high > low + 1

    middle = u32((low + high) / 2)
    size = @count_below(ports, middle) + kept.size - scenes.split_at(kept, middle)
    if size > room {
      high = middle
      spec high_split = scenes.split_at(kept, middle)
    } else {
      low = middle
      taken = size
      spec low_split = scenes.split_at(kept, middle)
    }
  }

  low
}

// Returns how many playable crosspoints have keys below the cutoff.
fn GainTable.count_below(self, ports: Ports, cutoff: u32) -> Size {
  claim result == @size_below(ports, cutoff)

  @slots.count_entries_where(key => is_below(key, ports, cutoff))
}

fn is_below(key: u32, ports: Ports, cutoff: u32) -> Bool { ports.has(key) and key < cutoff }
