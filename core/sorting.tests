import half { F16 }
import random
import ./pairs { Input, Output, pack }

// Gives each entry a gain of its own, and starts with rubbish in the scratch space.
fn check_sort(ports: [(Int, Int)], port_count: Size) {
  var entries = List.filled_by(ports.size, at => Entry {
    key: pack(Input(ports[at].0), Output(ports[at].1)),
    gain: F16.from_bits(u16(at)),
  })

  expected = entries.sorted_by(entry => entry.key)
  var sorter = Sorter { spare: entries.reversed(), cursors: List.filled(port_count, Size(99)) }
  sorter.sort(edit entries)
  expect entries == expected
}

test "entries are sorted by output and then by input, up to the highest ports" {
  check_sort([(65_535, 65_535), (0, 65_535), (65_535, 0), (256, 1), (1, 256), (0, 0)], 65_536)
}

test "it agrees with std's sort" (ports: List<(u8, u8)>) {
  check_sort(ports.map(((input, output)) => (Int(input), Int(output))), 256)
}

test "it agrees with std's sort when many entries share a port" {
  port_count = each(1, 3, 40)
  var rng = random.new(1)
  ports = List.filled_by(each(0, 1, 17, 500), _ => (rng.below(port_count), rng.below(port_count)))
  check_sort(ports, port_count)
}
