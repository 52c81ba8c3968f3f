// An open-addressed hash table from 32-bit keys to gains, with a fixed number of slots.
//
// It's kept in Robin Hood order: in a run of taken slots, the entries lie in the order of their
// home slots. So a search can give up at the first entry that's closer to home than its own key
// would be, which keeps it short even when no slot is free.

part slot_rules

import half { F16 }
import ./gains { off }
import ./probing { Secret, SlotCount, home_of, home_slot, probe, steps_to }

// How many slots a lookup compares at once. Their keys fill one 32-byte vector.
const window = 8

// How many slots a scan of the whole table tests at once.
const batch = 64

// A slot is free when its gain is `off`, and then its key means nothing. Keys and gains are kept
// apart so that a slot takes six bytes, with no padding.
pub type Slots {
  secret: Secret,
  pub readonly count: SlotCount,
  pub readonly taken: Size,
  keys: List<u32>,
  gains: List<F16>,
} where keys.size == count and gains.size == count

pub data Entry { key: u32, gain: F16 }

// The slot that has a key, or else the slot that the key would be put in.
type Search = found(Size) | absent(Size)

pub fn Slots.new(count: SlotCount, secret: Secret) -> Slots {
  claim result.is_valid() and result.count == count and result.taken == 0
  claim result.hash_secret() == secret
  claim every key: u32 { result.stored(key) == off }

  Slots {
    secret,
    count,
    taken: 0,
    keys: List.filled(count, u32(0)),
    gains: List.filled(count, off),
  }
}

// Returns `off` if the key has no entry.
//
// It compares a window of slots at once, and the first window nearly always settles it. It doesn't
// branch on whether the key was there, since the processor couldn't predict that.
pub inline fn Slots.get(self, key: u32) -> F16 {
  proved require @is_valid()
  claim result == @stored(key)

  // The answer would be the same if it walked on through a full table, but the audio would stall.
  claim first_stop.calls.size <= @path_length(key) / window + 1
  claim probe.calls.size <= @path_length(key) + 1

  proof path_is_taken(self, key)
  home = home_slot(@secret, key, @count)
  var start = home
  while start + window <= @count {
    invariant home <= start and not home <= @slot_of(key) < min(start, @count)
    invariant start - home <= @path_length(key) and first_stop.calls.size * window == start - home

    lane = first_stop(@keys[start..start + window], @gains[start..start + window], key)
    if lane < window { return @gains[start + lane] }

    last = start + window - 1
    if @displacement(last) < last - home { return off }
    start += window
  }

  // A window can't go round the end of the table.
  if @search(key) is :found(slot) { @gains[slot] } else { off }
}

// Returns the first lane of a window that has the key or is free, or a number past them all.
inline fn first_stop(keys: [u32], gains: [F16], key: u32) -> Size {
  require keys.size == window, gains.size == window
  claim result >= window or keys[result] == key or gains[result] == off
  claim every lane in 0..window { lane >= result or (keys[lane] != key and gains[lane] != off) }

  var matches: u32 = 0, free: u32 = 0
  for lane in 0..window {
    matches |= if keys[lane] == key { u32(1) << lane } else { 0 }
  }

  for lane in 0..window {
    free |= if gains[lane] == off { u32(1) << lane } else { 0 }
  }

  (matches | free).trailing_zeros()
}

// Returns false, and changes nothing, if the key is new and no slot is free.
pub fn Slots.put(edit self, key: u32, gain: F16) -> Bool {
  require gain != off
  proved require @is_valid()
  spec is_new = (old self).stored(key) == off
  claim result == not (is_new and old @taken == @count)
  claim if result { @is_update_of(old self, key, gain) } else { identical(self, old self) }
  claim probe.calls.size <= (old self).run_length(key) + 2

  proof path_is_part_of_run(self, key)
  match @search(key) {
    :found(slot) => @gains[slot] = gain
    :absent(_) if @taken == @count => return false
    :absent(slot) => @insert_at(slot, key, gain)
  }

  true
}

pub fn Slots.remove(edit self, key: u32) {
  proved require @is_valid()
  claim @is_update_of(old self, key, off)
  claim old @taken == @count or probe.calls.size <= (old self).run_length(key) + 2

  proof path_is_part_of_run(self, key)
  if @search(key) is :found(slot) { @remove_at(slot) }
}

// Returns the entries whose keys pass a test, in no particular order.
pub simd fn Slots.entries_where(self, is_wanted: pure fn(u32) -> Bool) -> List<Entry> {
  proved require @is_valid()
  claim every entry in result {
    is_wanted(entry.key) and entry.gain != off and entry.gain == @stored(entry.key)
  }

  claim every key: u32 {
    if is_wanted(key) and @stored(key) != off {
      any entry in result { entry.key == key }
    }
  }

  claim result.all_distinct(entry => entry.key)

  // Going slot by slot is slow, so there's at most a batch of that for each entry that's listed.
  claim Slots.entry_at.calls.size <= batch * result.size

  var entries = List<Entry>()
  for start in 0..@count by batch {
    invariant Slots.entry_at.calls.size <= batch * entries.size
    invariant every earlier in 0..min(start, @count) {
      if @is_taken(earlier) and is_wanted(@keys[earlier]) {
        any entry in entries { entry.key == @keys[earlier] }
      }
    }

    end = min(start + batch, @count)

    // Few entries are wanted, so a vector test rules out most batches. It has to look at the gains
    // too, since a free slot still has a key.
    var wanted: u32 = 0
    for slot in start..end {
      invariant (wanted != 0)
        == any earlier in start..slot { @is_taken(earlier) and is_wanted(@keys[earlier]) }

      wanted |= u32(@gains[slot] != off) & u32(is_wanted(@keys[slot]))
    }

    if wanted == 0 { continue }

    spec size_before = entries.size
    for slot in start..end {
      invariant Slots.entry_at.calls.size <= batch * size_before + slot - start
      invariant entries.size >= size_before
      invariant entries.size > size_before
        or any later in slot..end { @is_taken(later) and is_wanted(@keys[later]) }

      invariant every entry in entries {
        is_wanted(entry.key) and entry.gain == @stored(entry.key) and @slot_of(entry.key) < slot
      }

      invariant every earlier in 0..slot {
        if @is_taken(earlier) and is_wanted(@keys[earlier]) {
          any entry in entries { entry.key == @keys[earlier] }
        }
      }

      // No key is in two slots, and those listed so far came from earlier ones.
      invariant entries.all_distinct(entry => entry.key)

      entry = @entry_at(slot)
      if is_wanted(entry.key) and entry.gain != off { entries.push(entry) }
    }
  }

  entries
}

// Returns how many entries have keys that pass a test.
pub simd fn Slots.count_entries_where(self, is_wanted: pure fn(u32) -> Bool) -> Size {
  claim result == @count_where(is_wanted)

  var counted: Size = 0
  for slot, key in @keys { counted += Int(@gains[slot] != off) & Int(is_wanted(key)) }
  counted
}

// Copies the entries whose keys pass a test to the start of `into`, in no particular order, and
// returns how many there were. Unlike `entries_where`, it doesn't allocate, and it goes slot by
// slot however few keys pass, until `into` is full. It branches on the test, so it's quickest when
// nearly all of them pass or nearly none do.
pub fn Slots.copy_entries_where(self, edit into: [Entry], is_wanted: pure fn(u32) -> Bool) -> Size {
  proved require @is_valid() and into.size >= @count_where(is_wanted)
  claim result == @count_where(is_wanted) and result <= @taken
  claim every entry in into[..result] {
    is_wanted(entry.key) and entry.gain != off and entry.gain == @stored(entry.key)
  }

  claim every key: u32 {
    if is_wanted(key) and @stored(key) != off {
      any at in 0..result { into[at].key == key }
    }
  }

  claim into[..result].all_distinct(entry => entry.key)

  var copied: Size = 0
  for slot, key in @keys {
    invariant copied <= @gains[..slot].count(gain => gain != off)
    invariant copied
      == range_list(0, slot).count(each => @is_taken(each) and is_wanted(@keys[each]))
    invariant every entry in into[..copied] {
      is_wanted(entry.key) and entry.gain == @stored(entry.key) and @slot_of(entry.key) < slot
    }

    invariant every earlier in 0..slot {
      if @is_taken(earlier) and is_wanted(@keys[earlier]) {
        any at in 0..copied { into[at].key == @keys[earlier] }
      }
    }

    prove if copied == into.size {
      every later in slot..@count { not (@is_taken(later) and is_wanted(@keys[later])) }
    } by {
      prove every later in slot..@count { not (@is_taken(later) and is_wanted(@keys[later])) } by {
        later_entry_counts(self, is_wanted, slot, later, @count)
      }
    }

    if copied == into.size { break }
    if not is_wanted(key) { continue }

    // The processor couldn't predict which slots are free, so those are copied and then
    // overwritten.
    into[copied] = Entry { key, gain: @gains[slot] }
    copied += Int(@gains[slot] != off)
  }

  copied
}

// The claim on `entries_where` counts the calls of this, to limit how many single slots it reads.
// Reading the lists directly there would leave that claim true, but saying nothing.
inline fn Slots.entry_at(self, slot: Size) -> Entry {
  require slot < @count

  Entry { key: @keys[slot], gain: @gains[slot] }
}

// Returns the same entries in another number of slots, or none if they don't fit.
pub fn Slots.resized(self, count: SlotCount) -> Slots? {
  proved require @is_valid()
  claim (result is none) == (@taken > count)
  claim if result is some(resized) {
    resized.is_valid()
      and resized.count == count
      and resized.hash_secret() == @hash_secret()
      and resized.taken == @taken
      and every key: u32 { resized.stored(key) == @stored(key) }
  }

  if @taken > count { return none }
  var resized = Slots(count, @secret)
  for slot, gain in @gains {
    invariant resized.taken == @gains[..slot].count(each => each != off)
    invariant every key: u32 {
      resized.stored(key) == if @slot_of(key) < slot { @stored(key) } else { off }
    }

    if gain != off {
      prove @slot_of(@keys[slot]) == slot
      was_put = resized.put(@keys[slot], gain)
      prove was_put
    }
  }

  resized
}

fn Slots.search(self, key: u32) -> Search {
  proved require @is_valid()
  claim match result {
    :found(slot) => @has_at(slot, key)
    :absent(slot) => @stored(key) == off and (@taken == @count or @is_slot_for(slot, key))
  }

  claim match result {
    :found(slot) | :absent(slot) => slot == @ahead(@home(key), @path_length(key))
  }

  claim probe.calls.size <= @path_length(key) + 1

  proof path_is_taken(self, key)
  home = home_slot(@secret, key, @count)
  for step in 0..@count {
    invariant step <= @path_length(key)
    invariant every slot in 0..@count {
      if @steps(home, slot) < step {
        @is_taken(slot) and @keys[slot] != key and @distance(slot) >= @steps(home, slot)
      }
    }

    slot = probe(home, step, @count)
    if @gains[slot] == off { return :absent(slot) }
    if @keys[slot] == key { return :found(slot) }
    if step > 0 and @displacement(slot) < step { return :absent(slot) }
  }

  :absent(home)
}

// Returns how many steps a slot's entry is from its home.
fn Slots.displacement(self, slot: Size) -> Size {
  require slot < @count
  claim result == @distance(slot)

  steps_to(slot, home_slot(@secret, @keys[slot], @count), @count)
}

// Puts an entry in `start`, and moves each entry from there to the next free slot along by one.
fn Slots.insert_at(edit self, start: Size, key: u32, gain: F16) {
  proved require @is_valid() and @stored(key) == off and @is_slot_for(start, key)
  proved require @taken < @count and gain != off
  claim @is_update_of(old self, key, gain)
  claim probe.calls.size <= (old self).steps_to_free(start) + 1

  spec before = self
  spec var end = start
  var carried_key = key, carried_gain = gain
  for step in 0..@count {
    invariant step <= before.steps_to_free(start)
    invariant @is_shift_of(before, start, step, key, gain)
    invariant every slot in 0..@count {
      if @steps(start, slot) < step { before.is_taken(slot) }
    }

    invariant carried_gain != off and @gains.count(each => each != off) == @taken
    invariant if step == 0 {
      carried_key == key and carried_gain == gain
    } else {
      carried_key == before.keys[probe(start, step - 1, @count)]
        and carried_gain == before.gains[probe(start, step - 1, @count)]
    }

    slot = probe(start, step, @count)
    swap(edit @keys[slot], edit carried_key)
    swap(edit @gains[slot], edit carried_gain)
    spec end = slot
    if carried_gain == off { break }
  }

  @taken += 1
  proof shift_is_update(before, self, start, end, key, gain)
}

// Frees a slot, and moves the entries after it back towards their homes. Otherwise a search for one
// of those would stop at the gap.
fn Slots.remove_at(edit self, slot: Size) {
  proved require @is_valid() and @is_taken(slot)
  claim @is_update_of(old self, old @keys[slot], off)
  claim old @taken == @count or probe.calls.size <= (old self).steps_to_free(slot)

  spec key = @keys[slot]
  spec has_free_slot = @taken < @count
  spec length = @steps_to_free(slot)
  proof free_slot_is_reached(self, slot)
  @gains[slot] = off
  @taken -= 1
  proof freeing_leaves_gap(old self, self, slot)

  var gap = slot
  loop {
    invariant @is_valid_but_for(gap) and @has_gains_of(old self, key, off)
    invariant if has_free_slot {
      @steps(slot, gap) < length
        and not @is_taken(@ahead(slot, length))
        and probe.calls.size == @steps(slot, gap)
    }

    decreases @distances().sum()

    next = probe(gap, 1, @count)
    if @gains[next] == off or @displacement(next) == 0 { break }

    spec before = self
    @keys[gap] = @keys[next]
    @gains[gap] = @gains[next]
    @gains[next] = off
    proof moving_back_moves_gap(before, self, gap, next)
    gap = next
  }
}
