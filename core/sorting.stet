// Puts entries in order of key, which is by output and then by input, without allocating.
//
// It's a radix sort with a pass for each port. On 32,768 entries that's about five times as fast as
// `sorted.sort_unstable`, which would take more than the millisecond that a block lasts.

part sorting_rules

import ./gains
import ./pairs { Ports, unpack }
import ./slots { Entry }

// How many entries ahead a pass fetches the position that it will write to.
const lookahead = 16

// The scratch space for a sort, which means nothing between two of them. `spare` has the entries
// between the passes, and there's a cursor for each port that's used.
pub type Sorter { pub readonly spare: List<Entry>, pub readonly cursors: List<Size> }

// Returns a sorter for up to `size` entries between these ports. This allocates.
pub fn Sorter.new(size: Size, ports: Ports) -> Sorter {
  Sorter {
    spare: List.filled(size, Entry { key: 0, gain: gains.off }),
    cursors: List.filled(max(ports.input_count, ports.output_count), Size(0)),
  }
}

pub fn Sorter.can_sort(self, size: Size, ports: Ports) -> Bool {
  @spare.size >= size and @cursors.size >= max(ports.input_count, ports.output_count)
}

pub fn Sorter.sort(edit self, edit entries: [Entry]) {
  require @spare.size >= entries.size
  proved require entries.all_distinct(entry => entry.key)
  proved require fits(entries, :input, @cursors.size) and fits(entries, :output, @cursors.size)
  claim is_in_order(entries)
  claim every entry in entries { (old entries).has(entry) }
  claim every entry in old entries { entries.has(entry) }
  claim never panics
  claim terminates

  edit spare = @spare[..entries.size]
  sort_by_port(entries, edit spare, edit @cursors, :input)
  proof same_entries(entries, spare, :input)
  sort_by_port(spare, edit entries, edit @cursors, :output)
  proof same_entries(spare, entries, :output)
  proof two_passes_sort(old entries, spare, entries)
}

// Whether the keys rise, so that none is there twice.
pub spec fn is_in_order(entries: [Entry]) -> Bool {
  every later in 0..entries.size {
    every earlier in 0..later { entries[earlier].key < entries[later].key }
  }
}

type Side = input | output

fn port(entry: Entry, side: Side) -> Size {
  match side {
    :input => Size(unpack(entry.key).0)
    :output => Size(unpack(entry.key).1)
  }
}

// Copies entries in order of one of their ports. Those with the same port keep their order.
inline fn sort_by_port(from: [Entry], edit to: [Entry], edit cursors: [Size], side: Side) {
  require to.size == from.size
  proved require fits(from, side, cursors.size)
  claim is_pass(from, to, side)
  claim never panics

  find_starts(from, edit cursors, side)
  for at, entry in from {
    invariant every number in 0..cursors.size {
      cursors[number] == count_below(from, side, number) + count_at(from, side, number, at)
    }

    invariant every earlier in 0..at { to[position_of(from, side, earlier)] == from[earlier] }

    prove cursors[port(entry, side)] == position_of(from, side, at)
    prove every earlier in 0..at {
      position_of(from, side, earlier) != position_of(from, side, at)
    } by {
      positions_are_in_order(from, side, earlier, at)
    }

    if from.get(at + lookahead) is some(later) { to.prefetch(cursors[port(later, side)]) }
    position = cursors[port(entry, side)]
    to[position] = entry
    cursors[port(entry, side)] = position + 1
  }
}

// Points each port's cursor at the position of its first entry.
inline fn find_starts(entries: [Entry], edit cursors: [Size], side: Side) {
  proved require fits(entries, side, cursors.size)
  claim every number in 0..cursors.size { cursors[number] == count_below(entries, side, number) }
  claim never panics

  cursors.fill(0)
  for at, entry in entries {
    invariant every number in 0..cursors.size {
      cursors[number] == count_at(entries, side, number, at)
    }

    cursors[port(entry, side)] += 1
  }

  var start: Size = 0
  for number in 0..cursors.size {
    invariant start == count_below(entries, side, number)

    count = cursors[number]
    cursors[number] = start
    start += count
  }
}
