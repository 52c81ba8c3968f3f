// Where a key is looked for: first in its home slot, which a secret hash picks, and then in each of
// the slots that follow, going round from the last to the first.
//
// Probing neighbors lets a lookup compare several slots at once, and lets a removal close its gap
// without leaving a tombstone.

import siphash

// This is a slot for every pair of ports.
pub const max_slots = 1 << 32

pub type SlotCount = Int where 1 <= it <= max_slots and it.is_power_of_two()

pub type Secret = [u8; 16]

// Without the secret, nobody can choose crosspoints that pile up in one part of the table.
pub inline fn home_slot(secret: Secret, key: u32, slot_count: SlotCount) -> Int {
  claim result == home_of(secret, key, slot_count)

  Int(siphash.siphash13(secret, key, []) >> 32) & (slot_count - 1)
}

// The same, for proofs. They need nothing of the hash but that it always gives the same answer.
pub spec fn home_of(secret: Secret, key: u32, slot_count: SlotCount) -> Int {
  opaque

  claim 0 <= result < slot_count

  Int(siphash.siphash_with_prefix_spec(secret[..], key, [], 1, 3) >> 32) & (slot_count - 1)
}

// Returns the slot that a search from `home` visits at `step`, counting from 0.
pub fn probe(home: Size, step: Size, slot_count: SlotCount) -> Size {
  claim result < slot_count
  claim if home < slot_count and step <= slot_count {
    result == if home + step < slot_count { home + step } else { home + step - slot_count }
  }

  (home + step) & (slot_count - 1)
}

// Returns the step at which a search from `home` visits `slot`.
pub fn steps_to(slot: Size, home: Size, slot_count: SlotCount) -> Size {
  require slot < slot_count, home < slot_count
  claim result == if slot >= home { slot - home } else { slot + slot_count - home }

  (slot + slot_count - home) & (slot_count - 1)
}

pub proof fn every_slot_is_probed_exactly_once(slot_count: SlotCount, home: Size, slot: Size) {
  require home < slot_count, slot < slot_count
  claim any step in 0..slot_count { probe(home, step, slot_count) == slot }
  claim every first in 0..slot_count {
    every second in 0..first {
      probe(home, first, slot_count) != probe(home, second, slot_count)
    }
  }

  prove probe(home, steps_to(slot, home, slot_count), slot_count) == slot
}
