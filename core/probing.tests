import ./pairs { Input, Output, pack }

test "the first 2^k probes visit every slot exactly once" {
  slot_count = 1 << each(0..=6)
  for home in 0..slot_count {
    visited = List.filled_by(slot_count, step => probe(home, step, slot_count))
    expect visited.sorted() == List.filled_by(slot_count, slot => slot)
    for step, slot in visited { expect steps_to(slot, home, slot_count) == step }
  }
}

test "the largest table's probes go round its end" {
  expect probe(max_slots - 1, 1, max_slots) == 0
  expect probe(max_slots - 1, max_slots - 1, max_slots) == max_slots - 2
  expect steps_to(0, max_slots - 1, max_slots) == 1
}

fn diagonal_homes(secret: Secret) -> List<Int> {
  List.filled_by(1024, port => home_slot(secret, pack(Input(port), Output(port)), 1024))
}

test "a regular patch is scattered, and in another way by another secret" {
  (ours, theirs) = (diagonal_homes([1; 16]), diagonal_homes([2; 16]))

  // Random homes would cover about 647 of the slots, and about one would be the same in both.
  expect 600 < Set.of(ours).size < 700
  expect List.filled_by(1024, port => ours[port] == theirs[port]).count(same => same) < 8
}
