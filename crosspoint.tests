import half { F16 }
import random
import tasks
import ./tests/helpers { panic_of, secret }

test "a crosspoint reads as its last gain, and any other as zero" {
  var matrix = GainTable(8, secret)
  matrix.set(3, 9, 1.0)
  matrix.set(3, 9, -0.5)
  expect matrix.gain(3, 9) == -0.5 and matrix.gain(9, 3) == 0.0 and matrix.live_count() == 1
}

test "the lowest and highest ports are ordinary ones" {
  var matrix = GainTable(8, secret)
  expect matrix.gain(0, 0) == 0.0 and matrix.gain(65_535, 65_535) == 0.0
  matrix.set(0, 0, 1.0)
  matrix.set(65_535, 0, 2.0)
  matrix.set(0, 65_535, 3.0)
  matrix.set(65_535, 65_535, 4.0)
  expect matrix.gain(0, 0) == 1.0 and matrix.gain(65_535, 0) == 2.0
  expect matrix.gain(0, 65_535) == 3.0 and matrix.gain(65_535, 65_535) == 4.0
}

test "a gain that is zero, or rounds to it, frees its slot" {
  var matrix = GainTable(1, secret)
  matrix.set(1, 2, 0.5)
  matrix.set(1, 2, each(F32(0), -F32(0), F32(1e-9), F32(-1e-9)))
  expect matrix.live_count() == 0 and matrix.gain(1, 2).bits() == 0
  expect matrix.set(3, 4, 1.0) succeeds
}

test "a full table refuses only a new crosspoint" {
  var matrix = GainTable(1, secret)
  matrix.set(1, 2, 0.5)
  expect matrix.set(3, 4, 1.0) fails :full
  expect matrix.set(3, 4, 0.0) succeeds
  expect matrix.set(1, 2, 0.25) succeeds
  expect matrix.gain(1, 2) == 0.25 and matrix.gain(3, 4) == 0.0 and matrix.live_count() == 1
}

test "an invalid gain is refused, and the old one stays" {
  var matrix = GainTable(8, secret)
  matrix.set(1, 2, 0.5)
  expect matrix.set(1, 2, each(F32.nan(), F32.infinity(), F32(-65_520))) fails :invalid_gain
  expect matrix.gain(1, 2) == 0.5
}

test "a refusal says what was wrong" {
  expect "{Refusal.full}" == "the gain table has no free slot"
  expect "{Refusal.invalid_gain}" == "the gain isn't a number that fits in a 16-bit float"
}

test "an output's list has just its live crosspoints, in order of input" {
  var matrix = GainTable(8, secret)
  matrix.set(65_535, 0, 1.0)
  matrix.set(7, 0, 1.0)
  matrix.set(0, 0, -0.5)
  matrix.set(0, 7, 1.0)
  matrix.clear(7, 0)
  expect matrix.live_crosspoints(0) == [
    Crosspoint { input: 0, output: 0, gain: -0.5 },
    Crosspoint { input: 65_535, output: 0, gain: 1.0 },
  ]
  expect matrix.live_crosspoints(65_535).is_empty()
}

test slots_for {
  0             => 1
  1             => 2
  4096          => 8192
  4097          => 16_384
  2_147_483_648 => 4_294_967_296
  4_294_967_296 => 4_294_967_296
}

test "a table can be resized to any size that holds its crosspoints" {
  var matrix = GainTable(2, secret)
  matrix.set(1, 2, 0.5)
  matrix.set(3, 4, 0.25)
  expect matrix.resized(1) fails :full
  matrix = matrix.resized(4)
  matrix.set(5, 6, 1.0)
  expect matrix.gain(1, 2) == 0.5 and matrix.gain(3, 4) == 0.25 and matrix.gain(5, 6) == 1.0
}

fn diagonal(slot_count: SlotCount, key: [u8]) -> GainTable {
  var matrix = GainTable(slot_count, key)
  for port in 0..32 { matrix.set(Input(port), Output(port), 1.0) }
  matrix
}

// The keys in the order of their slots, which is all that a secret changes.
fn GainTable.layout(self) -> List<u32> { @slots.entries_where(_ => true).map(entry => entry.key) }

test "every bit of the secret changes where the crosspoints are put" {
  var other = secret
  other[each(0..16)] ^= u8(1) << each(0..8)
  expect diagonal(64, other).layout() != diagonal(64, secret).layout()
}

test "a resized table is laid out as a new one with the same secret is" {
  // In a table this sparse no two crosspoints share a home, so the order of setting doesn't show.
  key = List.filled_by(16, at => u8(at + 1))
  expect diagonal(each(32, 16_384), key).resized(8192).layout() == diagonal(8192, key).layout()
}

// A test's CPU time is counted in calls and loop passes, so this doesn't depend on the machine.
// Each kind of call takes under 10 ms here, and over 30 ms if it doesn't stop early.
test "a full table gives up on an absent crosspoint without walking through its slots" {
  var full = GainTable(8192, secret)
  for input in 0..8192 { full.set(Input(input), 0, 1.0) }
  call = each("gain", "set", "clear")
  tasks.isolated(limits: tasks.Limits { cpu: :total(20ms) }, () => {
    var matrix = copy full
    for input in 0..1000 {
      match call {
        "gain" => expect matrix.gain(Input(input), 1) == 0.0
        "set" => expect matrix.set(Input(input), 1, 1.0) fails :full
        else => matrix.clear(Input(input), 1)
      }
    }
  })
}

// The claims only count windows and probes. Counted as above, these calls take about 2 ms in all,
// and over 20 ms if any one of them goes through the whole table.
test "a crosspoint is added, changed, read and cleared without walking through the other slots" {
  var half_full = GainTable(8192, secret)
  for input in 0..4096 { half_full.set(Input(input), 0, 1.0) }
  tasks.isolated(limits: tasks.Limits { cpu: :total(10ms) }, () => {
    var matrix = copy half_full
    for input in 0..1000 {
      matrix.set(Input(input), 1, 1.0)
      matrix.set(Input(input), 1, 0.5)
      expect matrix.gain(Input(input), 1) == 0.5
      matrix.clear(Input(input), 1)
    }
  })
}

// Output 0's first key is the one that a new slot starts with, output 2's keys are left behind in
// the slots that it gave up, and output 3 was never used. Each takes about 7 ms, counted as above,
// and 14 ms if the list is made slot by slot.
test "every output with nothing live is as quick to list as any other" {
  var matrix = GainTable(8192, secret)
  for input in 0..4096 { matrix.set(Input(input), 1, 1.0) }
  for input in 0..1024 { matrix.set(Input(input), 2, 1.0) }
  for input in 0..1024 { matrix.clear(Input(input), 2) }
  output = Output(each(0, 2, 3))
  tasks.isolated(limits: tasks.Limits { cpu: :total(10ms) }, () => {
    for _ in 0..100 { expect matrix.live_crosspoints(output).is_empty() }
  })
}

test "a secret panics unless it has 16 bytes" {
  key = List.filled(each(0..=33), u8(7))
  expect panic_of(() => GainTable(8, key).live_count())
    == if key.size == 16 { none } else { some("Requires") }
}

test "a slot count panics unless it's a power of two in range" {
  count = each(Int.min_value(), -8, -1, 0, 3, 6, 1000, (1 << 32) - 1, (1 << 32) + 1, 1 << 33)
  expect panic_of(() => GainTable(count, secret).slot_count()) == "Where"
  expect panic_of(() => GainTable(8, secret).resized(count).slot_count()) == "Where"
}

test "every power of two up to 2^32 is a slot count" {
  bits = each(0..=62)
  expect (SlotCount.of(1 << bits) is not none) == (bits <= 32)
}

test "a number that isn't a port panics, and doesn't wrap round to one" {
  number = each(-1, 65_536, 65_537, 1 << 32)
  expect panic_of(() => Int(Input(number))) == "Convert"
  expect panic_of(() => Int(Output(number))) == "Convert"
}

// The plain version: a gain for every crosspoint of a small matrix.
const side = 8

type Grid { gains: [[F32; side]; side] = [[0.0; side]; side], slot_count: Int }

fn Grid.live_count(self) -> Int { @gains.sum(row => row.count(gain => gain != 0.0)) }

fn Grid.set(edit self, input: Port, output: Port, gain: F32) -> Refusal? {
  if gain.is_nan() or gain.abs() >= 65_520.0 { return :invalid_gain }
  rounded = F16.from_f32(gain).to_f32()
  is_new = rounded != 0.0 and @gains[output][input] == 0.0
  if is_new and @live_count() == @slot_count { return :full }
  @gains[output][input] = rounded
  none
}

fn Grid.live_crosspoints(self, output: Port) -> List<Crosspoint> {
  var live = List<Crosspoint>()
  for input, gain in @gains[output] {
    if gain != 0.0 {
      live.push(Crosspoint { input: Input(input), output: Output(output), gain })
    }
  }

  live
}

type Port = Int where 0 <= it < side
type SizeBits = Int where 0 <= it <= 6
type Step = set(Port, Port, F32) | clear(Port, Port) | resize(SizeBits)

fn take_step(edit matrix: GainTable, edit grid: Grid, step: Step) {
  match step {
    :set(input, output, gain) => {
      var refusal: Refusal? = none
      matrix.set(Input(input), Output(output), gain) catch reason { refusal = reason }
      expect refusal == grid.set(input, output, gain)
    }
    :clear(input, output) => {
      matrix.clear(Input(input), Output(output))
      grid.gains[output][input] = 0.0
    }
    :resize(bits) => if grid.live_count() > 1 << bits {
      expect matrix.resized(1 << bits) fails :full
    } else {
      matrix = matrix.resized(1 << bits)
      grid.slot_count = 1 << bits
    }
  }

  expect matrix.live_count() == grid.live_count() and matrix.slot_count() == grid.slot_count
  for output, row in grid.gains {
    for input, gain in row { expect matrix.gain(Input(input), Output(output)) == gain }
    expect matrix.live_crosspoints(Output(output)) == grid.live_crosspoints(output)
  }
}

test "it agrees with a full grid" (bits: SizeBits, key: [u8; 16], steps: List<Step>) {
  var matrix = GainTable(1 << bits, key), grid = Grid { slot_count: 1 << bits }
  for step in steps { take_step(edit matrix, edit grid, step) }
}

// Generated lists are too short to fill the larger tables.
test "it agrees with a full grid as it fills up and drains again" {
  bits = each(0..=6)
  var rng = random.new(bits)
  var matrix = GainTable(1 << bits, rng.bytes(16)), grid = Grid { slot_count: 1 << bits }
  for share_of_sets in [1.0, 0.8, 0.1, 0.6, 0.0] {
    for _ in 0..300 {
      (input, output) = (rng.below(side), rng.below(side))
      gain = F32(rng.normal())
      step: Step = if rng.chance(share_of_sets) {
        :set(input, output, gain)
      } else {
        :clear(input, output)
      }

      take_step(edit matrix, edit grid, step)
    }
  }
}
