// The terms in which the claims on Slots are written, and the lemmas that their proofs use. None of
// this is compiled.

part of slots

// The gain that the slots hold for a key, found by looking in all of them.
pub spec fn Slots.stored(self, key: u32) -> F16 {
  slot = @slot_of(key)
  if slot < @count { @gains[slot] } else { off }
}

// How many entries have keys that pass a test.
pub spec fn Slots.count_where(self, is_wanted: fn(u32) -> Bool) -> Int {
  range_list(0, @count).count(slot => @is_taken(slot) and is_wanted(@keys[slot]))
}

// The secret that gives each key its home. Slots are only valid if they're laid out by it.
pub spec fn Slots.hash_secret(self) -> Secret { @secret }

pub spec fn Slots.is_valid(self) -> Bool {
  @taken == @gains.count(gain => gain != off)
    and @has_no_key_twice()
    and every slot in 0..@count { @is_in_order(slot) }
}

// Whether these are valid, and hold what `before` did except that `key` now has `gain`.
pub spec fn Slots.is_update_of(self, before: Slots, key: u32, gain: F16) -> Bool {
  @is_valid()
    and @has_gains_of(before, key, gain)
    and @taken == before.taken + Int(gain != off) - Int(before.stored(key) != off)
}

spec fn Slots.has_gains_of(self, before: Slots, key: u32, gain: F16) -> Bool {
  @is_like(before) and every other: u32 {
    @stored(other) == if other == key { gain } else { before.stored(other) }
  }
}

spec fn Slots.is_like(self, other: Slots) -> Bool {
  @count == other.count and @secret == other.secret
}

// A slot that has the key, or `count` if none does.
spec fn Slots.slot_of(self, key: u32) -> Int {
  opaque

  claim result == @count or @has_at(result, key)
  claim every slot in 0..@count {
    if @has_at(slot, key) { result < @count }
  }

  range_list(0, @count).find_where(slot => @has_at(slot, key)) else @count
}

spec fn Slots.is_taken(self, slot: Int) -> Bool { 0 <= slot < @count and @gains[slot] != off }

spec fn Slots.has_at(self, slot: Int, key: u32) -> Bool { @is_taken(slot) and @keys[slot] == key }

spec fn Slots.has_no_key_twice(self) -> Bool {
  every a in 0..@count {
    every b in 0..@count {
      if @is_taken(a) and @has_at(b, @keys[a]) { a == b }
    }
  }
}

spec fn Slots.previous(self, slot: Int) -> Int {
  if slot == 0 { @count - 1 } else { slot - 1 }
}

spec fn Slots.next(self, slot: Int) -> Int {
  if slot + 1 == @count { 0 } else { slot + 1 }
}

spec fn Slots.steps(self, from: Int, to: Int) -> Int {
  if to >= from { to - from } else { to + @count - from }
}

spec fn Slots.ahead(self, from: Int, steps: Int) -> Int {
  if from + steps < @count { from + steps } else { from + steps - @count }
}

spec fn Slots.home(self, key: u32) -> Int { home_of(@secret, key, @count) }

spec fn Slots.distance(self, slot: Int) -> Int {
  require 0 <= slot < @count

  @steps(@home(@keys[slot]), slot)
}

// Each slot's distance, or 0 if it's free.
spec fn Slots.distances(self) -> [Int] {
  claim result.size == @count and result.sum() >= 0

  range_list(0, @count).map(slot => if @is_taken(slot) { @distance(slot) } else { 0 })
}

// How many slots a search for the key has to pass, from its home, before one settles it.
pub spec fn Slots.path_length(self, key: u32) -> Int {
  opaque

  claim 0 <= result <= @count
  claim result == @count or @is_settled_at(key, result)
  claim every step in 0..result { not @is_settled_at(key, step) }

  range_list(0, @count).find_where(step => @is_settled_at(key, step)) else @count
}

// Whether the slot at this step of a search has the key, or shows that no later slot can.
spec fn Slots.is_settled_at(self, key: u32, step: Int) -> Bool {
  slot = @ahead(@home(key), step)
  not @is_taken(slot) or @keys[slot] == key or @distance(slot) < step
}

// How many taken slots there are in a row, from the key's home on.
pub spec fn Slots.run_length(self, key: u32) -> Int { @steps_to_free(@home(key)) }

// The steps from a slot to the next free one, or `count` if none is free.
spec fn Slots.steps_to_free(self, from: Int) -> Int {
  opaque

  claim 0 <= result <= @count
  claim result == @count or not @is_taken(@ahead(from, result))
  claim every step in 0..result { @is_taken(@ahead(from, step)) }

  range_list(0, @count).find_where(step => not @is_taken(@ahead(from, step))) else @count
}

// Whether a search would go on as far as this slot, if it were `distance` steps from its home.
spec fn Slots.is_reached(self, slot: Int, distance: Int) -> Bool {
  distance <= 0 or (@is_taken(@previous(slot)) and @distance(@previous(slot)) >= distance - 1)
}

// Robin Hood order, as a rule about each slot and the one before it.
spec fn Slots.is_in_order(self, slot: Int) -> Bool {
  not @is_taken(slot) or @is_reached(slot, @distance(slot))
}

// Whether putting a key in this slot, ahead of any entry that's there, keeps that order.
spec fn Slots.is_slot_for(self, slot: Int, key: u32) -> Bool {
  distance = @steps(@home(key), slot)
  0 <= slot < @count
    and @is_reached(slot, distance)
    and (not @is_taken(slot) or @distance(slot) < distance)
}

// Whether `length` slots from `start` have been overwritten, the first with a new entry and each of
// the others with what the slot before it had.
spec fn Slots.is_shift_of(
  self,
  before: Slots,
  start: Int,
  length: Int,
  key: u32,
  gain: F16,
) -> Bool {
  @is_like(before) and every slot in 0..@count {
    if @steps(start, slot) >= length {
      @keys[slot] == before.keys[slot] and @gains[slot] == before.gains[slot]
    } else if slot == start {
      @keys[slot] == key and @gains[slot] == gain
    } else {
      @keys[slot] == before.keys[@previous(slot)] and @gains[slot] == before.gains[@previous(slot)]
    }
  }
}

// What holds partway through a removal. Only the entry after the gap may be out of order, and it
// wouldn't be if it moved into the gap.
spec fn Slots.is_valid_but_for(self, gap: Int) -> Bool {
  0 <= gap < @count
    and not @is_taken(gap)
    and @taken == @gains.count(gain => gain != off)
    and @has_no_key_twice()
    and (not @is_taken(@next(gap)) or @is_reached(gap, @distance(@next(gap)) - 1))
    and every slot in 0..@count { slot == @next(gap) or @is_in_order(slot) }
}

// However large or full a table is, no search goes on past the farthest that an entry is from home.
pub proof fn no_path_outruns_the_entries(slots: Slots, key: u32, farthest: Size) {
  require every slot in 0..slots.count {
    if slots.is_taken(slot) { slots.distance(slot) <= farthest }
  }

  claim slots.path_length(key) <= farthest + 1

  prove farthest + 1 >= slots.count or slots.is_settled_at(key, farthest + 1)
}

// A search covers the first part of a run, which leaves the rest for an insertion or a removal.
proof fn path_is_part_of_run(slots: Slots, key: u32) {
  require slots.is_valid()

  spec path = slots.path_length(key)
  spec run = slots.run_length(key)
  spec end = slots.ahead(slots.home(key), path)
  claim path <= run
  claim if slots.taken < slots.count { slots.steps_to_free(end) <= run - path }

  free_slot_is_reached(slots, slots.home(key))
  prove if run < slots.count {
    slots.ahead(end, run - path) == slots.ahead(slots.home(key), run)
  }
}

// If any slot is free, a walk from anywhere gets to one before it has gone all the way round.
proof fn free_slot_is_reached(slots: Slots, from: Int) {
  require slots.is_valid(), 0 <= from < slots.count
  claim if slots.taken < slots.count { slots.steps_to_free(from) < slots.count }

  if slots.gains.find(off) is some(free) {
    prove slots.ahead(from, slots.steps(from, free)) == free
  }
}

// No slot between a key's home and its entry would make a search give up.
proof fn path_is_taken(slots: Slots, key: u32) {
  require slots.is_valid()

  spec home = slots.home(key)
  spec end = slots.slot_of(key)
  claim if end < slots.count {
    every slot in 0..slots.count {
      if slots.steps(home, slot) <= slots.steps(home, end) {
        slots.is_taken(slot) and slots.distance(slot) >= slots.steps(home, slot)
      }
    }
  } by {
    prove every slot in 0..slots.count {
      if slots.steps(home, slot) <= slots.steps(home, end) {
        slots.is_taken(slot) and slots.distance(slot) >= slots.steps(home, slot)
      }
    } by {
      step_back(slots, end, slot)
    }
  }
}

// The rule about neighbors, applied at each step back from `end` to `slot`.
proof fn step_back(slots: Slots, end: Int, slot: Int) {
  require slots.is_valid(), slots.is_taken(end), 0 <= slot < slots.count
  require slots.steps(slot, end) <= slots.distance(end)
  decreases slots.steps(slot, end)
  claim slots.is_taken(slot)
    and slots.distance(slot) >= slots.distance(end) - slots.steps(slot, end)

  if slot != end {
    next = slots.next(slot)
    step_back(slots, end, next)
  }
}

// While any slot is free, moving an entry along by one can't take it all the way round to its home.
proof fn stops_short_of_free_slot(slots: Slots, slot: Int, free: Int) {
  require slots.is_valid(), slots.is_taken(slot), 0 <= free < slots.count, not slots.is_taken(free)
  claim slots.distance(slot) < slots.count - 1

  if slots.distance(slot) == slots.count - 1 { step_back(slots, slot, free) }
}

// An insertion at `start`, which shifts the entries from there up to the free slot `end`.
proof fn shift_is_update(before: Slots, after: Slots, start: Int, end: Int, key: u32, gain: F16) {
  require before.is_valid(), before.stored(key) == off, before.is_slot_for(start, key), gain != off
  require 0 <= end < before.count, not before.is_taken(end)
  require every slot in 0..before.count {
    if before.steps(start, slot) < before.steps(start, end) { before.is_taken(slot) }
  }

  require after.is_shift_of(before, start, before.steps(start, end) + 1, key, gain)
  require after.taken == before.taken + 1, after.taken == after.gains.count(each => each != off)
  claim after.is_update_of(before, key, gain)

  prove after.has_no_key_twice()
  prove every slot in 0..after.count { after.is_in_order(slot) } by {
    previous = before.previous(slot)
    offset = before.steps(start, slot)
    length = before.steps(start, end)
    prove before.is_in_order(slot) and before.is_in_order(previous)
    prove before.steps(start, previous) == if offset == 0 { before.count - 1 } else { offset - 1 }
    prove if offset == 0 { after.is_in_order(slot) }
    prove if 0 < offset <= length { after.distance(slot) <= before.distance(previous) + 1 }
    prove if 1 < offset <= length {
      after.distance(previous) == before.distance(before.previous(previous)) + 1
    } by {
      stops_short_of_free_slot(before, before.previous(previous), end)
    }

    prove if offset > length { after.is_in_order(slot) }
  }

  // The new key is at `start`, and each other key is where it was or one slot on.
  prove after.has_at(start, key)
  prove every other: u32 {
    if other != key { after.stored(other) == before.stored(other) }
  } by {
    was = before.slot_of(other)
    prove if was < before.count {
      after.has_at(
        if before.steps(start, was) < before.steps(start, end) { before.next(was) } else { was },
        other,
      )
    }
  }
}

// The first step of a removal.
proof fn freeing_leaves_gap(before: Slots, after: Slots, gap: Int) {
  require before.is_valid(), before.is_taken(gap)
  require after.is_like(before), after.taken == before.taken - 1, after.keys == before.keys
  require after.gains == before.gains.with_item_at(gap, off)
  claim after.is_valid_but_for(gap) and after.has_gains_of(before, before.keys[gap], off)

  prove every slot in 0..after.count { slot == after.next(gap) or after.is_in_order(slot) } by {
    prove before.is_in_order(slot)
  }
}

// Each later step. It brings an entry closer to its home, which is why a removal ends.
proof fn moving_back_moves_gap(before: Slots, after: Slots, gap: Int, next: Int) {
  require before.is_valid_but_for(gap), next == before.next(gap)
  require before.is_taken(next), before.distance(next) > 0
  require after.is_like(before), after.taken == before.taken
  require after.keys == before.keys.with_item_at(gap, before.keys[next])
  require after.gains == before.gains.with_item_at(gap, before.gains[next]).with_item_at(next, off)
  claim after.is_valid_but_for(next)
  claim after.distances().sum() < before.distances().sum()
  claim every key: u32 { after.stored(key) == before.stored(key) }

  prove after.has_no_key_twice()
  prove after.distance(gap) == before.distance(next) - 1
  prove before.next(next) == next or before.is_in_order(before.next(next))
  prove every slot in 0..after.count { slot == after.next(next) or after.is_in_order(slot) } by {
    prove slot == next or before.is_in_order(slot)
  }

  prove after.distances()
    == before.distances().with_item_at(gap, before.distance(next) - 1).with_item_at(next, 0)
  prove after.has_at(gap, before.keys[next])
  prove every key: u32 {
    after.slot_of(key) == if key == before.keys[next] { gap } else { before.slot_of(key) }
  }
}

// Each entry passes one of two opposite tests.
pub proof fn counts_add_up(slots: Slots, test: fn(u32) -> Bool, opposite: fn(u32) -> Bool) {
  require slots.is_valid(), every key: u32 { test(key) != opposite(key) }
  claim slots.count_where(test) + slots.count_where(opposite) == slots.taken
}

// No key has two entries, so a test that passes one more key passes at most one more entry.
pub proof fn one_key_adds_one(
  slots: Slots,
  test: fn(u32) -> Bool,
  wider: fn(u32) -> Bool,
  added: u32,
) {
  require slots.is_valid(), every key: u32 { key == added or test(key) == wider(key) }
  claim slots.count_where(wider) <= slots.count_where(test) + 1

  prove every end in 0..=slots.count {
    range_list(0, end).count(slot => slots.is_taken(slot) and wider(slots.keys[slot]))
      <= range_list(0, end).count(slot => slots.is_taken(slot) and test(slots.keys[slot]))
        + Int(slots.slot_of(added) < end)
  }
}

// A wanted entry from `start` on is one more than were counted before `start`.
proof fn later_entry_counts(slots: Slots, test: fn(u32) -> Bool, start: Int, later: Int, end: Int) {
  require 0 <= start <= end <= slots.count
  decreases end
  claim range_list(0, end).count(slot => slots.is_taken(slot) and test(slots.keys[slot]))
    >= range_list(0, start).count(slot => slots.is_taken(slot) and test(slots.keys[slot]))
      + Int(start <= later < end and slots.is_taken(later) and test(slots.keys[later]))

  if start < end { later_entry_counts(slots, test, start, later, end - 1) }
}
