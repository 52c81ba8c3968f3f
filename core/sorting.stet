// Puts entries in order of key, which is by output and then by input, without allocating.
//
// It's a radix sort with a pass for each port. On 32,768 entries that's about five times as fast as
// `sorted.sort_unstable`, which would take more than the millisecond that a block lasts.

import ./pairs { unpack }
import ./slots { Entry }

// How many entries ahead a pass fetches the place that it will write to.
const lookahead = 16

// `spare` and `cursors` are scratch space. There has to be a cursor for each port that's used.
pub fn sort(edit entries: [Entry], edit spare: [Entry], edit cursors: [Size]) {
  require spare.size == entries.size

  sort_by_port(entries, edit spare, edit cursors, :input)
  sort_by_port(spare, edit entries, edit cursors, :output)
}

type Side = input | output

fn port(entry: Entry, side: Side) -> Size {
  match side {
    :input => Size(unpack(entry.key).0)
    :output => Size(unpack(entry.key).1)
  }
}

// Copies entries in order of one of their ports. Those with the same port keep their order.
inline fn sort_by_port(from: [Entry], edit to: [Entry], edit cursors: [Size], side: Side) {
  require to.size == from.size

  find_starts(from, edit cursors, side)
  for at, entry in from {
    if from.get(at + lookahead) is some(later) { to.prefetch(cursors[port(later, side)]) }
    place = cursors[port(entry, side)]
    to[place] = entry
    cursors[port(entry, side)] = place + 1
  }
}

// Points each port's cursor at the place of its first entry.
inline fn find_starts(entries: [Entry], edit cursors: [Size], side: Side) {
  cursors.fill(0)
  for entry in entries { cursors[port(entry, side)] += 1 }

  var start: Size = 0
  for number in 0..cursors.size {
    count = cursors[number]
    cursors[number] = start
    start += count
  }
}
