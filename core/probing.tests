import ./pairs { Input, Output, pack }

test "the first 2^k probes visit every slot exactly once" {
  slot_count = 1 << each(0..=6)
  for home in 0..slot_count {
    visited = List.filled_by(slot_count, step => probe(home, step, slot_count))
    expect visited.sorted() == List.filled_by(slot_count, slot => slot)
    for step, slot in visited { expect steps_to(slot, home, slot_count) == step }
  }
}

test "the largest table's probes go round its end" {
  expect probe(max_slots - 1, 1, max_slots) == 0
  expect probe(max_slots - 1, max_slots - 1, max_slots) == max_slots - 2
  expect steps_to(0, max_slots - 1, max_slots) == 1
}

// The proofs hold for any hash, so only this says which it is. The hashes are OpenSSL's SipHash-1-3
// of the key's eight little-endian bytes.
test "a home slot is taken from the high half of the key's SipHash" {
  secret: Secret = [0, 1, 2, 3, 4, 5, 6, 7, 8, 9, 10, 11, 12, 13, 14, 15]
  known: List<(u32, u64)> = [
    (0x0000_0000, 0x5cb9_6f6b_a2a4_fcfc),
    (0x0000_0001, 0x32c5_ea5c_e472_f19b),
    (0x0001_0000, 0x8726_aa02_8bfa_e0c8),
    (0xabcd_1234, 0xe4c3_4408_4116_e26a),
    (0xffff_ffff, 0x05db_6aaf_b4b8_af2c),
  ]
  slot_count = 1 << each(0..=32)
  for (key, hash) in known {
    expect home_slot(secret, key, slot_count) == Int(hash >> 32) % slot_count
  }
}

fn diagonal_homes(secret: Secret) -> List<Int> {
  List.filled_by(1024, port => home_slot(secret, pack(Input(port), Output(port)), 1024))
}

test "a regular patch is scattered, and in another way by another secret" {
  (ours, theirs) = (diagonal_homes([1; 16]), diagonal_homes([2; 16]))

  // Random homes would cover about 647 of the slots, and about one would be the same in both.
  expect 600 < Set.of(ours).size < 700
  expect List.filled_by(1024, port => ours[port] == theirs[port]).count(same => same) < 8
}
