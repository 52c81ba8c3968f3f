// Why the sort works. None of this is compiled.

part of sorting

spec fn fits(entries: [Entry], side: Side, port_count: Int) -> Bool {
  every entry in entries { port(entry, side) < port_count }
}

// How many entries have a lower port than this one.
spec fn count_below(entries: [Entry], side: Side, number: Int) -> Int {
  entries.count(entry => port(entry, side) < number)
}

// How many of the entries before `end` have this port.
spec fn count_at(entries: [Entry], side: Side, number: Int, end: Int) -> Int {
  require 0 <= end <= entries.size
  claim 0 <= result <= end

  if end == 0 { return 0 }
  count_at(entries, side, number, end - 1) + Int(port(entries[end - 1], side) == number)
}

// Where a pass puts an entry: after those with lower ports, and after earlier ones with its own.
spec fn position_of(entries: [Entry], side: Side, at: Int) -> Int {
  opaque

  require 0 <= at < entries.size

  spec number = port(entries[at], side)
  claim result == count_below(entries, side, number) + count_at(entries, side, number, at)
  claim 0 <= result < count_below(entries, side, number + 1) <= entries.size by {
    below_next(entries, side, number)
    count_grows(entries, side, number, at + 1, entries.size)
  }

  count_below(entries, side, port(entries[at], side))
    + count_at(entries, side, port(entries[at], side), at)
}

spec fn is_pass(from: [Entry], to: [Entry], side: Side) -> Bool {
  to.size == from.size and every at in 0..from.size { to[position_of(from, side, at)] == from[at] }
}

// Which entry a pass puts in a position.
spec fn origin_of(entries: [Entry], side: Side, position: Int) -> Int {
  opaque

  require 0 <= position < entries.size
  claim 0 <= result < entries.size and position_of(entries, side, result) == position by {
    position_is_filled(entries, side, position, max(pairs.input_limit, pairs.output_limit))
  }

  range_list(0, entries.size).find_where(at => position_of(entries, side, at) == position) else 0
}

proof fn below_next(entries: [Entry], side: Side, number: Int) {
  claim count_below(entries, side, number + 1)
    == count_below(entries, side, number) + count_at(entries, side, number, entries.size)
}

proof fn count_grows(entries: [Entry], side: Side, number: Int, earlier: Int, later: Int) {
  require 0 <= earlier <= later <= entries.size
  claim count_at(entries, side, number, earlier) <= count_at(entries, side, number, later)
}

proof fn positions_are_in_order(entries: [Entry], side: Side, a: Int, b: Int) {
  require 0 <= a < entries.size, 0 <= b < entries.size

  spec port_a = port(entries[a], side)
  spec port_b = port(entries[b], side)
  claim if port_a < port_b or (port_a == port_b and a < b) {
    position_of(entries, side, a) < position_of(entries, side, b)
  }

  if port_a == port_b and a < b { count_grows(entries, side, port_a, a + 1, b) }
}

// Each position that belongs to a port below `limit` gets an entry.
proof fn position_is_filled(entries: [Entry], side: Side, position: Int, limit: Int) {
  require 0 <= limit, 0 <= position < count_below(entries, side, limit)
  decreases limit
  claim any at in 0..entries.size { position_of(entries, side, at) == position }

  if position < count_below(entries, side, limit - 1) {
    position_is_filled(entries, side, position, limit - 1)
  } else {
    ports_position_is_filled(entries, side, position, limit - 1, entries.size)
  }
}

proof fn ports_position_is_filled(
  entries: [Entry],
  side: Side,
  position: Int,
  number: Int,
  end: Int,
) {
  require 0 <= end <= entries.size
  require 0 <= position - count_below(entries, side, number) < count_at(entries, side, number, end)
  decreases end
  claim any at in 0..entries.size { position_of(entries, side, at) == position }

  if position - count_below(entries, side, number) < count_at(entries, side, number, end - 1) {
    ports_position_is_filled(entries, side, position, number, end - 1)
  } else {
    // The last of these entries is the one that goes there.
    prove position_of(entries, side, end - 1) == position
  }
}

proof fn same_entries(from: [Entry], to: [Entry], side: Side) {
  require is_pass(from, to, side)
  claim every entry in to { from.has(entry) }
  claim every entry in from { to.has(entry) }

  prove every position in 0..to.size { to[position] == from[origin_of(from, side, position)] }
}

// The second pass orders the outputs, and keeps the order of inputs that the first one made.
proof fn two_passes_sort(first: [Entry], middle: [Entry], last: [Entry]) {
  require first.all_distinct(entry => entry.key)
  require is_pass(first, middle, :input), is_pass(middle, last, :output)
  claim is_in_order(last)

  prove every later in 0..last.size {
    every earlier in 0..later { last[earlier].key < last[later].key }
  } by {
    (a, b) = (origin_of(middle, :output, earlier), origin_of(middle, :output, later))
    positions_are_in_order(middle, :output, b, a)
    (first_a, first_b) = (origin_of(first, :input, a), origin_of(first, :input, b))
    positions_are_in_order(first, :input, first_b, first_a)
  }
}
