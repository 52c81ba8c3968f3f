// Chooses the crosspoints that a mixer plays, when a table has more than it has room for.
//
// Those that are sounding keep their places. The others get free places in order of key, since
// anything that followed the slots would differ between a main router and its standby. So the scene
// is all of the crosspoints below some key, the cutoff, and just the sounding ones from there on.

part of crosspoint

// Returns how many of the live crosspoints between these ports wouldn't fit in the room.
fn GainTable.count_waiting(
  self,
  input_count: PortCount,
  output_count: PortCount,
  room: Size,
) -> Size {
  claim result == max(@live_count() - @count_outside(input_count, output_count) - room, 0)

  // This saves a pass over the slots.
  if @live_count() <= room { return 0 }
  max(@slots.count_entries_where(key => has_ports(key, input_count, output_count)) - room, 0)
}

// Puts the live crosspoints whose keys pass a test at the start of `scene`, in order of key, and
// returns how many there are.
fn GainTable.copy_scene(
  self,
  input_count: PortCount,
  output_count: PortCount,
  is_wanted: pure fn(u32) -> Bool,
  edit scene: [Entry],
  edit spare: [Entry],
  edit cursors: [Size],
) -> Size {
  require spare.size == scene.size, cursors.size == max(input_count, output_count)
  proved require every key: u32 {
    if is_wanted(key) { has_ports(key, input_count, output_count) }
  }

  proved require scene.size >= @slots.count_where(is_wanted)
  claim result == @slots.count_where(is_wanted)
  claim scenes.is_scene(scene[..result], input_count, output_count)
  claim every key: u32 {
    scenes.stored_in(scene[..result], key)
      == if is_wanted(key) { @slots.stored(key) } else { gains.off }
  }

  claim never panics
  claim terminates

  count = @slots.copy_entries_where(edit scene, is_wanted)
  spec unsorted = scene[..count]
  sorting.sort(edit scene[..count], edit spare[..count], edit cursors)

  proof gains.off_is_zero()
  prove every entry in scene[..count] {
    is_wanted(entry.key) and entry.gain != gains.off and entry.gain == @slots.stored(entry.key)
  }

  prove every key: u32 {
    if is_wanted(key) and @slots.stored(key) != gains.off {
      any entry in scene[..count] { entry.key == key }
    }
  } by {
    at = scenes.index_of(unsorted, key)
    prove at < count
    prove scene[..count].has(unsorted[at])
  }

  count
}

// Gives out every place in `scene`, in order of key. `sounding` has the crosspoints that are
// sounding.
fn GainTable.fill_scene(
  self,
  input_count: PortCount,
  output_count: PortCount,
  sounding: [Entry],
  edit scene: [Entry],
  edit spare: [Entry],
  edit cursors: [Size],
) {
  require sounding.size <= scene.size, spare.size == scene.size
  require cursors.size == max(input_count, output_count)
  proved require scenes.is_scene(sounding, input_count, output_count)
  proved require @playable_count(input_count, output_count) > scene.size
  claim scenes.is_scene(scene, input_count, output_count)
  claim @is_in_turn(input_count, output_count, sounding, scene)
  claim Slots.count_entries_where.calls.size <= 32 and Slots.get.calls.size <= sounding.size
  claim never panics
  claim terminates

  kept_count = @copy_still_live(sounding, edit spare)
  kept = spare[..kept_count]
  cutoff = @find_cutoff(input_count, output_count, kept, scene.size)
  later = kept[scenes.split_at(kept, cutoff)..]
  split = scene.size - later.size
  spec all_kept = kept
  scene[split..].copy_from(later)
  _ = @copy_scene(
    input_count,
    output_count,
    key => is_below(key, input_count, output_count, cutoff),
    edit scene[..split],
    edit spare[..split],
    edit cursors,
  )

  proof parts_make_scene(
    self,
    input_count,
    output_count,
    sounding,
    all_kept,
    cutoff,
    kept_count - (scene.size - split),
    scene,
    split,
  )
}

// Puts those of `sounding` that are still live at the start of `kept`, with the table's gains, and
// returns how many there are.
simd fn GainTable.copy_still_live(self, sounding: [Entry], edit kept: [Entry]) -> Size {
  require kept.size >= sounding.size
  proved require sorting.is_in_order(sounding)
  claim result <= sounding.size and @is_kept(sounding, kept[..result])
  claim Slots.get.calls.size <= sounding.size
  claim never panics
  claim terminates

  var count: Size = 0
  for entry in sounding {
    gain = @slots.get(entry.key)
    kept[count] = Entry { key: entry.key, gain }
    count += Int(gain != gains.off)
  }

  count
}

// Returns a cutoff at which the scene takes exactly the room. This bisects, as a mixer has nowhere
// to sort a table that may be of any size.
fn GainTable.find_cutoff(
  self,
  input_count: PortCount,
  output_count: PortCount,
  kept: [Entry],
  room: Size,
) -> u32 {
  proved require sorting.is_in_order(kept)
    and kept.size <= room < @playable_count(input_count, output_count)
  proved require every entry in kept { entry.key < pairs.key_of(0, output_count) }
  claim @size_below(input_count, output_count, result) + kept.size - scenes.split_at(kept, result)
    == room
  claim Slots.count_entries_where.calls.size <= 32
  claim never panics
  claim terminates

  proof first_and_last_cutoffs(self, input_count, output_count)
  var low: u32 = 0, high = pairs.end_of_outputs(output_count), taken = kept.size
  spec var low_split = 0
  spec var high_split = kept.size
  while taken < room {
    invariant low < high <= pairs.key_of(0, output_count)
    invariant scenes.is_split(kept, low_split, low) and scenes.is_split(kept, high_split, high)
    invariant taken == @size_below(input_count, output_count, low) + kept.size - low_split
      and taken <= room
    invariant @size_below(input_count, output_count, high) + kept.size - high_split > room
    invariant Slots.count_entries_where.calls.size <= 32
      and high - low <= 1 << (32 - Slots.count_entries_where.calls.size)
    decreases high - low

    proof one_more_at_most(self, input_count, output_count, low)
    prove low_split <= high_split

    // The scene is too small at `low` and too large at `high`, so there's a cutoff between them.
    prove high > low + 1

    middle = u32((low + high) / 2)
    size =
      @count_below(input_count, output_count, middle) + kept.size - scenes.split_at(kept, middle)
    if size > room {
      high = middle
      spec high_split = scenes.split_at(kept, middle)
    } else {
      low = middle
      taken = size
      spec low_split = scenes.split_at(kept, middle)
    }
  }

  low
}

// Returns how many live crosspoints between these ports have keys below the cutoff.
fn GainTable.count_below(
  self,
  input_count: PortCount,
  output_count: PortCount,
  cutoff: u32,
) -> Size {
  claim result == @size_below(input_count, output_count, cutoff)

  @slots.count_entries_where(key => is_below(key, input_count, output_count, cutoff))
}

fn has_ports(key: u32, input_count: Int, output_count: Int) -> Bool {
  (input, output) = pairs.unpack(key)
  Int(input) < input_count and Int(output) < output_count
}

fn is_below(key: u32, input_count: PortCount, output_count: PortCount, cutoff: u32) -> Bool {
  has_ports(key, input_count, output_count) and key < cutoff
}
