import random
import tasks

const secret = [u8(7); 16]

fn table_of(slot_count: SlotCount, key: [u8], live: [(Input, Output, F32)]) -> GainTable {
  var matrix = GainTable(slot_count, key)
  for (input, output, gain) in live { matrix.set(input, output, gain) }
  matrix
}

// Returns a block in which each input stays at one level.
fn steady(levels: [F32], length: Size = 4) -> List<F32> {
  levels.flat_map(level => List.filled(length, level))
}

// Mixes into a list that's filled with 9, and returns each output's samples.
fn Mixer.play(
  edit self,
  matrix: GainTable,
  samples: [F32],
  report: MixReport = :complete,
) -> List<List<F32>> {
  length = samples.size / @input_count
  var outputs = List.filled(@output_count * length, F32(9))
  expect @mix(matrix, samples, edit outputs) == report
  List.filled_by(@output_count, output => copy outputs[output * length..(output + 1) * length])
}

fn Mixer.settle(edit self, matrix: GainTable) {
  _ = @play(matrix, List.filled(@input_count * 4, F32(1)))
}

test "a new crosspoint fades in, and a cleared one fades out" {
  var mixer = Mixer(3, 2, 4), matrix = table_of(8, secret, [(0, 0, 1.0), (2, 0, 0.5)])
  samples = steady([1.0, 100.0, 2.0])
  expect mixer.play(matrix, samples) == [[0.5, 1.0, 1.5, 2.0], [0.0, 0.0, 0.0, 0.0]]
  expect mixer.play(matrix, samples) == [[2.0, 2.0, 2.0, 2.0], [0.0, 0.0, 0.0, 0.0]]

  matrix.clear(0, 0)
  matrix.set(1, 1, -0.5)
  matrix.set(2, 0, 4.0)
  matrix.set(2, 0, 0.5)
  expect matrix.live_count() == 2 and matrix.gain(0, 0) == 0.0
  expect mixer.play(matrix, []) == [[], []]
  expect mixer.play(matrix, samples) == [[1.75, 1.5, 1.25, 1.0], [-12.5, -25.0, -37.5, -50.0]]
  expect mixer.play(matrix, steady([1.0, 100.0, 2.0], 2)) == [[1.0, 1.0], [-50.0, -50.0]]
}

test "sources are added in order of input, however the table was made" {
  var rng = random.new(1)
  order = each([0, 1, 2], [0, 2, 1], [1, 0, 2], [1, 2, 0], [2, 0, 1], [2, 1, 0])
  for _ in 0..20 {
    key = rng.bytes(16)
    for slot_count in [4, 1024] {
      var mixer = Mixer(3, 1, 3), matrix = GainTable(slot_count, key)
      for input in order { matrix.set(Input(input), 0, 1.0) }
      mixer.settle(matrix)
      big: F32 = 16_777_216.0
      expect mixer.play(matrix, [big, big, 1.0, -big, -big, 1.0]) == [[0.0, 1.0]]
    }
  }
}

test "another table gives a crossfade" {
  var mixer = Mixer(2, 2, 2)
  samples = steady([4.0, 8.0])
  mixer.settle(table_of(2, secret, [(0, 0, 1.0), (1, 1, 1.0)]))
  crossed = table_of(2, [u8(8); 16], [(0, 1, 1.0), (1, 0, 1.0)])
  expect mixer.play(crossed, samples) == [[5.0, 6.0, 7.0, 8.0], [7.0, 6.0, 5.0, 4.0]]
}

// Returns a mixer whose two places are taken, and its table.
fn full_mixer() -> (Mixer, GainTable) {
  var mixer = Mixer(3, 2, 2)
  matrix = table_of(8, secret, [(1, 0, 1.0), (2, 1, 1.0)])
  mixer.settle(matrix)
  (mixer, matrix)
}

const rising: List<F32> = steady([4.0, 8.0, 16.0])

test "faders work while a crosspoint waits, until it gets a place or is cleared" {
  var (mixer, matrix) = full_mixer()
  matrix.set(0, 0, 1.0)
  matrix.set(1, 0, 0.5)
  expect mixer.play(matrix, rising, :no_room(1)) == [[7.0, 6.0, 5.0, 4.0], [16.0, 16.0, 16.0, 16.0]]
  expect mixer.play(matrix, rising, :no_room(1)) == [[4.0, 4.0, 4.0, 4.0], [16.0, 16.0, 16.0, 16.0]]
  expect matrix.live_count() == 3 and matrix.gain(0, 0) == 1.0

  if each(true, false) {
    matrix.clear(2, 1)
    expect mixer.play(matrix, rising) == [[5.0, 6.0, 7.0, 8.0], [12.0, 8.0, 4.0, 0.0]]
  } else {
    matrix.clear(0, 0)
    expect mixer.play(matrix, rising) == [[4.0, 4.0, 4.0, 4.0], [16.0, 16.0, 16.0, 16.0]]
  }
}

test "a source that's muted for one block while another waits loses its place" {
  var (mixer, matrix) = full_mixer()
  matrix.set(0, 1, 1.0)
  matrix.set(1, 0, 0.0)
  mixer.settle(matrix)
  matrix.set(1, 0, 1.0)
  expect mixer.play(matrix, rising, :no_room(1)) == [[0.0, 0.0, 0.0, 0.0], [20.0, 20.0, 20.0, 20.0]]
}

test "sounding crosspoints keep their places in another table" {
  var (mixer, _) = full_mixer()
  other = table_of(8, [u8(8); 16], [
    (2, 1, -1.0),
    (1, 0, 1.0),
    (0, 0, 1.0),
    (0, 1, 1.0),
    (1, 1, 1.0),
    (3, 0, 1.0),
  ])
  expect mixer.play(other, [], :no_room(3)) == [[], []]
  expect mixer.play(other, rising, :no_room(3)) == [[8.0, 8.0, 8.0, 8.0], [8.0, 0.0, -8.0, -16.0]]
}

test "crosspoints that are left out neither take a place nor wait" {
  var (mixer, matrix) = full_mixer()
  matrix.clear(2, 1)
  matrix.set(0, 0, 1.0)
  matrix.set(3, 0, 1.0)
  matrix.set(0, 65_535, 1.0)
  expect matrix.live_count() == 4
  expect mixer.play(matrix, rising, :left_out(2))
    == [[9.0, 10.0, 11.0, 12.0], [12.0, 8.0, 4.0, 0.0]]
}

test "a mixer with no room is silent" {
  var mixer = Mixer(3, 2, 0)
  matrix = table_of(8, secret, [(1, 0, 1.0), (2, 1, 1.0)])
  expect mixer.play(matrix, rising, :no_room(2)) == [[0.0, 0.0, 0.0, 0.0], [0.0, 0.0, 0.0, 0.0]]
}

test "a freed place goes to the lowest output and then input, however the table was made" {
  var rng = random.new(each(0..20))
  var live: List<(Input, Output, F32)> = [(1, 0, 1.0), (2, 0, 1.0), (0, 1, 1.0), (1, 1, 1.0)]
  rng.shuffle(edit live)
  var (mixer, _) = full_mixer()
  var matrix = table_of(each(4, 1024), rng.bytes(16), live)
  expect mixer.play(matrix, rising, :no_room(2))
    == [[12.0, 16.0, 20.0, 24.0], [12.0, 8.0, 4.0, 0.0]]
  matrix.clear(1, 0)
  expect mixer.play(matrix, rising, :no_room(1)) == [[22.0, 20.0, 18.0, 16.0], [1.0, 2.0, 3.0, 4.0]]
}

test "a block of no samples neither frees a place nor gives one" {
  var (mixer, matrix) = full_mixer()
  other = table_of(4, secret, [(0, 0, 1.0), (2, 0, 1.0), (0, 1, 1.0)])
  expect mixer.play(other, [], :no_room(1)) == [[], []]
  matrix.set(0, 0, 1.0)
  expect mixer.play(matrix, rising, :no_room(1)) == [[8.0, 8.0, 8.0, 8.0], [16.0, 16.0, 16.0, 16.0]]
}

test "an input that isn't finite is silence, and so is an output that overflows" {
  var mixer = Mixer(2, 1, 2)
  matrix = table_of(4, secret, [(0, 0, 1.0), (1, 0, 2.0)])
  mixer.settle(matrix)
  (nan, infinity) = (F32.nan(), F32.infinity())
  expect mixer.play(matrix, [nan, infinity, 1.0, 1.0, 0.25, 0.25, -infinity, 3e38])
    == [[0.5, 0.5, 1.0, 0.0]]
}

const floor: F32 = F32(1).ldexp(-50)

test "a sample below 2^-50 is silence, and one at it is mixed" {
  var mixer = Mixer(3, 2, 2)
  matrix = table_of(8, secret, [(0, 0, 1.0), (1, 1, 0.5)])
  mixer.settle(matrix)
  first: List<F32> = [1e-40, -2e-38, floor / 2.0, floor]
  second: List<F32> = [floor, -floor, floor.nextafter(0.0), 8.0]
  expect mixer.play(matrix, first + second + steady([16.0]))
    == [[0.0, 0.0, 0.0, floor], [floor / 2.0, -floor / 2.0, 0.0, 4.0]]
}

test "it's the input that counts as silence, whatever its gain makes of it" {
  var mixer = Mixer(3, 2, 2)
  var matrix = table_of(8, secret, [(0, 0, F32(1).ldexp(-24)), (1, 1, 65_504.0)])
  mixer.settle(matrix)
  matrix.clear(0, 0)
  step = F32(1).ldexp(-76)
  expect mixer.play(matrix, steady([floor, floor / 2.0, 16.0]))
    == [[3.0 * step, 2.0 * step, step, 0.0], [0.0, 0.0, 0.0, 0.0]]
}

test "an overflow isn't undone by a later source" {
  var mixer = Mixer(3, 1, 3)
  matrix = table_of(4, secret, [(0, 0, 1.0), (1, 0, 1.0), (2, 0, 2.0)])
  mixer.settle(matrix)
  expect mixer.play(matrix, [3e38, 3e38, 3e38, 3e38, -1e38, -3e38]) == [[0.0, 0.0]]
}

test "a block of the wrong size changes nothing, and ports that the mixer lacks are left out" {
  var mixer = Mixer(2, 2, 4)
  matrix = table_of(4, secret, [(0, 0, 1.0), (2, 0, 1.0), (0, 65_535, 1.0)])
  (input_size, output_size) = each((7, 8), (9, 8), (8, 7), (8, 9), (7, 7), (6, 8), (0, 8), (1, 0))
  var outputs = List.filled(output_size, F32(9))
  expect mixer.mix(matrix, List.filled(input_size, F32(1)), edit outputs) fails WrongSize {}
  expect outputs.all(sample => sample == 9.0)
  expect mixer.play(matrix, steady([1.0, 1.0]), :left_out(2))
    == [[0.25, 0.5, 0.75, 1.0], [0.0, 0.0, 0.0, 0.0]]
}

test "a crosspoint that is left out takes no room, even in an empty block" {
  matrix = table_of(4, secret, [(0, 0, 1.0), (1, 0, 1.0)])
  (room, report) =
    each((0, MixReport.no_room(1)), (1, MixReport.left_out(1)), (2, MixReport.left_out(1)))
  var mixer = Mixer(1, 1, room)
  expect mixer.play(matrix, [], report) == [[]]
  expect mixer.play(matrix, [1.0], report) == [[F32(Int(room > 0))]]
}

test "a wrong size says what was wrong" {
  expect "{WrongSize {}}" == "a block needs the same number of samples for every input and output"
}

// Returns a mixer with room for 1 in which 2→1 is sounding while 0→0 waits, and its table.
fn crowded_mixer() -> (Mixer, GainTable) {
  var mixer = Mixer(3, 2, 1), matrix = table_of(8, secret, [(2, 1, 1.0)])
  mixer.settle(matrix)
  matrix.set(0, 0, 1.0)
  _ = mixer.play(matrix, rising, :no_room(1))
  (mixer, matrix)
}

// What that mixer plays while nothing changes.
const as_it_was: List<List<F32>> = [[0.0, 0.0, 0.0, 0.0], [16.0, 16.0, 16.0, 16.0]]

test "a silent source keeps its place" {
  var (mixer, matrix) = crowded_mixer()
  expect mixer.play(matrix, steady([4.0, 8.0, 1e-40]), :no_room(1))
    == [[0.0, 0.0, 0.0, 0.0], [0.0, 0.0, 0.0, 0.0]]
  expect mixer.play(matrix, rising, :no_room(1)) == as_it_was
}

test "a refused gain frees no place, and one that rounds to zero does" {
  var (mixer, matrix) = crowded_mixer()
  expect matrix.set(2, 1, F32.nan()) fails :invalid_gain
  expect mixer.play(matrix, rising, :no_room(1)) == as_it_was
  matrix.set(2, 1, F32(1).ldexp(-25))
  expect mixer.play(matrix, rising) == [[1.0, 2.0, 3.0, 4.0], [12.0, 8.0, 4.0, 0.0]]
}

test "a resized table gives out the same places, and lists a crosspoint that waits" {
  var (mixer, matrix) = crowded_mixer()
  full = matrix.resized(2)
  expect mixer.play(full, rising, :no_room(1)) == as_it_was
  expect full.live_crosspoints(0) == [Crosspoint { input: 0, output: 0, gain: 1.0 }]
}

test "a refused block frees no place" {
  var (mixer, matrix) = crowded_mixer()
  matrix.clear(2, 1)
  var outputs = [F32(9); 7]
  expect mixer.mix(matrix, rising, edit outputs) fails WrongSize {}
  matrix.set(2, 1, 1.0)
  expect mixer.play(matrix, rising, :no_room(1)) == as_it_was
}

test "a fade goes on through silence, whose zeros are positive" {
  var mixer = Mixer(3, 2, 2)
  first: List<F32> = [F32.nan(), 4.0, floor / 2.0, 4.0]
  heard = mixer.play(table_of(8, secret, [(0, 0, -1.0)]), first + steady([8.0, 16.0]))
  expect heard == [[0.0, -2.0, 0.0, -4.0], [0.0, 0.0, 0.0, 0.0]]
  expect heard[0][0].bits() == 0 and heard[0][2].bits() == 0
}

test "a takeover goes by what's sounding, and not by the table" {
  var first = Mixer(3, 2, 2), second = Mixer(3, 2, 1)
  var matrix = table_of(8, secret, [(0, 0, 1.0), (2, 1, 1.0)])
  first.settle(matrix)
  matrix.clear(0, 0)
  expect first.play(matrix, []) == [[], []]
  expect second.take_over(first) fails :too_little_room

  expect first.play(matrix, rising) == [[3.0, 2.0, 1.0, 0.0], [16.0, 16.0, 16.0, 16.0]]
  second.take_over(first)
  matrix.set(0, 0, 1.0)
  expect second.play(matrix, rising, :no_room(1)) == as_it_was
}

test "any mixer can take over from one that has never mixed, and then fades in again" {
  var mixer = Mixer(3, 2, 2), no_room = Mixer(3, 2, 0)
  matrix = table_of(8, secret, [(1, 0, 1.0)])
  unused = Mixer(3, 2, 8)
  mixer.settle(matrix)
  mixer.take_over(unused)
  expect mixer.play(matrix, rising) == [[2.0, 4.0, 6.0, 8.0], [0.0, 0.0, 0.0, 0.0]]
  expect no_room.take_over(unused) succeeds
}

test "a mixer with more room takes over without a dip, and fades in what was waiting" {
  (crowded, matrix) = crowded_mixer()
  var mixer = Mixer(3, 2, 8)
  mixer.take_over(crowded)
  expect mixer.play(matrix, rising) == [[1.0, 2.0, 3.0, 4.0], [16.0, 16.0, 16.0, 16.0]]
}

test "a mixer that takes over forgets its own gains, and fades out the other's" {
  var (crowded, matrix) = crowded_mixer()
  var mixer = Mixer(3, 2, 8)
  mixer.settle(table_of(8, secret, [(1, 0, 1.0)]))
  mixer.take_over(crowded)
  matrix.clear(2, 1)
  expect mixer.play(matrix, rising) == [[1.0, 2.0, 3.0, 4.0], [12.0, 8.0, 4.0, 0.0]]
}

test "a standby that takes over plays what the main does, while a crosspoint waits" {
  var (mixer, matrix) = crowded_mixer()
  var standby = Mixer(3, 2, 1)
  standby.take_over(mixer)
  heard: List<List<F32>> = [[0.0, 0.0, 0.0, 0.0], [16.0, 16.0, 16.0, 16.0]]
  expect standby.play(matrix, rising, :no_room(1)) == heard
  expect mixer.play(matrix, rising, :no_room(1)) == heard
}

// Returns a mixer with room for 8 in which 0→0 and 2→1 are sounding, and its table.
fn roomy_mixer() -> (Mixer, GainTable) {
  var mixer = Mixer(3, 2, 8)
  matrix = table_of(8, secret, [(0, 0, 1.0), (2, 1, 1.0)])
  mixer.settle(matrix)
  (mixer, matrix)
}

test "a mixer with too little room can't take over, and plays on as it was" {
  var mixer = Mixer(3, 2, 1)
  matrix = table_of(8, secret, [(1, 0, 1.0)])
  mixer.settle(matrix)
  expect mixer.take_over(roomy_mixer().0) fails :too_little_room
  expect mixer.play(matrix, rising) == [[8.0, 8.0, 8.0, 8.0], [0.0, 0.0, 0.0, 0.0]]
}

test "a mixer with other ports can't take over, whatever its room" {
  (input_count, output_count) = each((4, 2), (3, 3), (2, 2), (3, 1), (2, 3))
  var mixer = Mixer(input_count, output_count, each(8, 1))
  expect mixer.take_over(roomy_mixer().0) fails :other_ports
}

test "a mixer with just enough room takes over from a larger one" {
  (roomy, matrix) = roomy_mixer()
  var mixer = Mixer(3, 2, 2)
  mixer.take_over(roomy)
  expect mixer.play(matrix, rising) == [[4.0, 4.0, 4.0, 4.0], [16.0, 16.0, 16.0, 16.0]]
}

test "a refused takeover says why" {
  expect "{TakeoverRefusal.other_ports}" == "the mixers have different numbers of inputs or outputs"
  expect "{TakeoverRefusal.too_little_room}"
    == "more crosspoints are sounding than the mixer has room for"
}

// The claim only counts the searches for sources. A test's CPU time is counted in calls and loop
// passes, so it sees all the work, on any machine. These blocks take under 10 ms.
test "a block's work doesn't grow with inputs times outputs, or with unused room" {
  var matrix = GainTable(2048, secret)
  for port in 0..1024 { matrix.set(Input(port), Output(1023 - port), 1.0) }
  roomy = Mixer(1024, 1024, 1 << 18)
  tasks.isolated(limits: tasks.Limits { cpu: :total(20ms) }, () => {
    var mixer = copy roomy
    for _ in 0..20 { mixer.settle(matrix) }
  })
}

// Every place changes hands in each of these blocks, and they take under 20 ms. There's no time for
// a pass over the table for each place.
test "a block's work doesn't grow with free places times waiting crosspoints" {
  var first = GainTable(4096, secret), second = GainTable(4096, secret)
  for port in 0..2048 {
    first.set(Input(port), Output(port), 1.0)
    second.set(Input(port), Output(2047 - port), 1.0)
  }

  samples = List.filled(2048, F32(1))
  tasks.isolated(limits: tasks.Limits { cpu: :total(40ms) }, () => {
    var mixer = Mixer(2048, 2048, 1000)
    for _ in 0..5 {
      _ = mixer.play(first, samples, :no_room(1048))
      _ = mixer.play(second, samples, :no_room(1048))
    }
  })
}

// The plain version: a gain for every crosspoint, each read from the table and mixed in turn.
type PlainMixer { input_count: Int, output_count: Int, room: Int, ended_on: List<List<F32>> }

fn PlainMixer.new(input_count: Int, output_count: Int, room: Int) -> PlainMixer {
  ended_on = List.filled(output_count, List.filled(input_count, F32(0)))
  PlainMixer { input_count, output_count, room, ended_on }
}

fn PlainMixer.mix(edit self, matrix: GainTable, samples: [F32]) -> (List<F32>, MixReport) {
  n = samples.size / @input_count
  wanted = List.filled_by(@output_count, output => {
    List.filled_by(@input_count, input => matrix.gain(Input(input), Output(output)))
  })

  var free = @room, left_out = matrix.live_count()
  for output, row in wanted {
    for input, gain in row {
      if gain != 0.0 { left_out -= 1 }
      if gain != 0.0 and @ended_on[output][input] != 0.0 { free -= 1 }
    }
  }

  var outputs = List<F32>(), waiting = 0
  for output in 0..@output_count {
    starts = copy @ended_on[output]
    var ends = copy wanted[output]
    for input, start in starts {
      if start != 0.0 or ends[input] == 0.0 { continue }
      if free > 0 {
        free -= 1
      } else {
        ends[input] = 0.0
        waiting += 1
      }
    }

    for k in 1..=n {
      var sum: F32 = 0.0
      for input, end in ends {
        gain = if k == n { end } else { end + (starts[input] - end) * (F32(n - k) / F32(n)) }
        sample = samples[input * n + k - 1]
        if sample.is_finite() and sample.abs() >= floor { sum += sample * gain }
      }

      outputs.push(if sum.is_finite() { sum } else { 0.0 })
    }

    if n > 0 { @ended_on[output] = ends }
  }

  (
    outputs,
    if waiting > 0 {
      :no_room(waiting)
    } else if left_out > 0 {
      :left_out(left_out)
    } else {
      :complete
    },
  )
}

// Returns whether there was room.
fn PlainMixer.take_over(edit self, other: PlainMixer) -> Bool {
  if other.ended_on.sum(row => row.count(gain => gain != 0.0)) > @room { return false }
  @ended_on = other.ended_on
  true
}

fn check_block(edit mixer: Mixer, edit plain: PlainMixer, matrix: GainTable, samples: [F32]) {
  (expected, report) = plain.mix(matrix, samples)
  var outputs = List.filled(expected.size, F32.nan())
  expect mixer.mix(matrix, samples, edit outputs) == report
  expect outputs.map(sample => sample.bits()) == expected.map(sample => sample.bits())
}

// Mostly these differ widely in size, so that the order of adding them shows. In a quiet block,
// they're on both sides of 2^-50.
fn random_samples(edit rng: random.Rng, count: Size) -> List<F32> {
  odd: [F32; 7] = [F32.nan(), F32.infinity(), -F32.infinity(), 3e38, -3e38, -0.0, 1e-42]
  scale = if rng.chance(0.25) { -60 } else { 0 }
  List.filled_by(count, _ => {
    if rng.chance(0.05) {
      odd[rng.below(7)]
    } else {
      F32(rng.normal()).ldexp(scale + rng.below(20))
    }
  })
}

type FewPorts = Int where 1 <= it <= 5
type Port = Int where 0 <= it < 5
type Room = Int where 0 <= it <= 12
type Length = Int where 0 <= it <= 100
type Step = set(Port, Port, F32) | clear(Port, Port) | swap_tables | mix(Length)

test "it agrees with the plain version" (
  input_count: FewPorts,
  output_count: FewPorts,
  room: Room,
  key: [u8; 16],
  steps: List<Step>,
) {
  var mixer = Mixer(input_count, output_count, room)
  var plain = PlainMixer(input_count, output_count, room)
  var matrix = GainTable(8, key), other = GainTable(32, secret), rng = random.new(1)
  for step in steps {
    match step {
      :set(input, output, gain) => matrix.set(Input(input), Output(output), gain) catch _ {}
      :clear(input, output) => matrix.clear(Input(input), Output(output))
      :swap_tables => swap(edit matrix, edit other)
      :mix(length) => {
        check_block(edit mixer, edit plain, matrix, random_samples(edit rng, input_count * length))
      }
    }
  }
}

// Generated lists are too short to give an output many sources, or to try every length.
test "it agrees with the plain version at every length, while a busy patch changes" {
  (input_count, output_count) = each((7, 3), (3, 7))
  room = each(1, 6, 13, 24)
  var rng = random.new(input_count), matrix = GainTable(64, secret)
  var mixer = Mixer(input_count, output_count, room)
  var plain = PlainMixer(input_count, output_count, room)
  for length in 0..=150 {
    for _ in 0..8 {
      gain = if rng.chance(0.65) { F32(rng.normal()) } else { 0.0 }
      matrix.set(Input(rng.below(input_count + 1)), Output(rng.below(output_count + 1)), gain)
    }

    check_block(edit mixer, edit plain, matrix, random_samples(edit rng, input_count * length))
  }
}

// Each has its own table, so it has gains of its own to forget, or to keep if it's refused.
test "two mixers that take over from each other agree with the plain version" {
  rooms = [each(0, 3, 6, 13), each(3, 6, 24)]
  var rng = random.new(rooms[0]), matrices = List.filled(2, GainTable(32, secret))
  var mixers = rooms.map(room => Mixer(4, 5, room))
  var plains = rooms.map(room => PlainMixer(4, 5, room))
  for _ in 0..300 {
    at = rng.below(2)
    if rng.chance(0.3) {
      if plains[at].take_over(plains[1 - at]) {
        mixers[at].take_over(mixers[1 - at])
      } else {
        expect mixers[at].take_over(mixers[1 - at]) fails :too_little_room
      }
    } else {
      for _ in 0..3 {
        gain = if rng.chance(0.4) { F32(rng.normal()) } else { 0.0 }
        matrices[at].set(Input(rng.below(5)), Output(rng.below(5)), gain)
      }

      samples = random_samples(edit rng, 4 * rng.below(6))
      check_block(edit mixers[at], edit plains[at], matrices[at], samples)
    }
  }
}
