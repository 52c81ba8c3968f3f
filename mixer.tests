// The mixer's tests, by subject: fades and sums, odd samples, sizes and ports, room, taking over
// and work. tests/plain_mixer.tests compares it with a slow model. "2→1" is from input 2 to
// output 1.

import random
import tasks
import ./tests/helpers { floor, panic_of, secret }

fn table_of(slot_count: SlotCount, key: [u8], live: [(Input, Output, F32)]) -> GainTable {
  var matrix = GainTable(slot_count, key)
  for (input, output, gain) in live { matrix.set(input, output, gain) }
  matrix
}

// Returns a block in which each input stays at one level.
fn steady(levels: [F32], length: Size = 4) -> List<F32> {
  levels.flat_map(level => List.filled(length, level))
}

// Mixes into a list that's filled with 9, and returns each output's samples.
fn Mixer.play(
  edit self,
  matrix: GainTable,
  samples: [F32],
  report: MixReport = :complete,
) -> List<List<F32>> {
  length = samples.size / @input_count
  var outputs = List.filled(@output_count * length, F32(9))
  expect @mix(matrix, samples, edit outputs) == report
  List.filled_by(@output_count, output => copy outputs[output * length..(output + 1) * length])
}

fn Mixer.settle(edit self, matrix: GainTable) {
  _ = @play(matrix, List.filled(@input_count * 4, F32(1)))
}

// Returns a mixer of 3 inputs and 2 outputs that has mixed a block of these crosspoints, and its
// table.
fn settled(room: Size, live: [(Input, Output, F32)]) -> (Mixer, GainTable) {
  var mixer = Mixer(3, 2, room)
  matrix = table_of(8, secret, live)
  mixer.settle(matrix)
  (mixer, matrix)
}

// Returns a mixer with room for 1, in which 2→1 is sounding, and a table that has 0→0 too. A test
// is run both before and after the first block in which that waits.
fn one_waiting() -> (Mixer, GainTable) {
  var (mixer, matrix) = settled(1, [(2, 1, 1.0)])
  matrix.set(0, 0, 1.0)
  if each(false, true) { _ = mixer.play(matrix, rising, :no_room(1)) }
  (mixer, matrix)
}

const rising: List<F32> = steady([4.0, 8.0, 16.0])
const heard_while_one_waits: List<List<F32>> = [[0.0, 0.0, 0.0, 0.0], [16.0, 16.0, 16.0, 16.0]]

// Fades and sums

test "a new crosspoint fades in, and a cleared one fades out" {
  var mixer = Mixer(3, 2, 4), matrix = table_of(8, secret, [(0, 0, 1.0), (2, 0, 0.5)])
  samples = steady([1.0, 100.0, 2.0])
  expect mixer.play(matrix, samples) == [[0.5, 1.0, 1.5, 2.0], [0.0, 0.0, 0.0, 0.0]]
  expect mixer.play(matrix, samples) == [[2.0, 2.0, 2.0, 2.0], [0.0, 0.0, 0.0, 0.0]]

  matrix.clear(0, 0)
  matrix.set(1, 1, -0.5)
  matrix.set(2, 0, 4.0)
  matrix.set(2, 0, 0.5)
  expect matrix.live_count() == 2 and matrix.gain(0, 0) == 0.0
  expect mixer.play(matrix, []) == [[], []]
  expect mixer.play(matrix, samples) == [[1.75, 1.5, 1.25, 1.0], [-12.5, -25.0, -37.5, -50.0]]
  expect mixer.play(matrix, steady([1.0, 100.0, 2.0], 2)) == [[1.0, 1.0], [-50.0, -50.0]]
}

test "another table gives a crossfade" {
  var mixer = Mixer(2, 2, 2)
  samples = steady([4.0, 8.0])
  mixer.settle(table_of(2, secret, [(0, 0, 1.0), (1, 1, 1.0)]))
  crossed = table_of(2, [u8(8); 16], [(0, 1, 1.0), (1, 0, 1.0)])
  expect mixer.play(crossed, samples) == [[5.0, 6.0, 7.0, 8.0], [7.0, 6.0, 5.0, 4.0]]
}

test "sources are added in order of input, however the table was made" {
  var rng = random.new(1)
  order = each([0, 1, 2], [0, 2, 1], [1, 0, 2], [1, 2, 0], [2, 0, 1], [2, 1, 0])
  for _ in 0..20 {
    key = rng.bytes(16)
    for slot_count in [4, 1024] {
      var mixer = Mixer(3, 1, 3), matrix = GainTable(slot_count, key)
      for input in order { matrix.set(Input(input), 0, 1.0) }
      mixer.settle(matrix)
      big: F32 = 16_777_216.0
      expect mixer.play(matrix, [big, big, 1.0, -big, -big, 1.0]) == [[0.0, 1.0]]
    }
  }
}

// Samples that are too quiet, too loud or not numbers

test "an input that isn't finite is silence, and so is an output that overflows" {
  var mixer = Mixer(2, 1, 2)
  matrix = table_of(4, secret, [(0, 0, 1.0), (1, 0, 2.0)])
  mixer.settle(matrix)
  (nan, infinity) = (F32.nan(), F32.infinity())
  expect mixer.play(matrix, [nan, infinity, 1.0, 1.0, 0.25, 0.25, -infinity, 3e38])
    == [[0.5, 0.5, 1.0, 0.0]]
}

test "an overflow isn't undone by a later source" {
  var mixer = Mixer(3, 1, 3)
  matrix = table_of(4, secret, [(0, 0, 1.0), (1, 0, 1.0), (2, 0, 2.0)])
  mixer.settle(matrix)
  expect mixer.play(matrix, [3e38, 3e38, 3e38, 3e38, -1e38, -3e38]) == [[0.0, 0.0]]
}

test "a sample below 2^-50 is silence, and one at it is mixed" {
  var (mixer, matrix) = settled(2, [(0, 0, 1.0), (1, 1, 0.5)])
  first: List<F32> = [1e-40, -2e-38, floor / 2.0, floor]
  second: List<F32> = [floor, -floor, floor.nextafter(0.0), 8.0]
  expect mixer.play(matrix, first + second + steady([16.0]))
    == [[0.0, 0.0, 0.0, floor], [floor / 2.0, -floor / 2.0, 0.0, 4.0]]
}

test "it's the input that counts as silence, whatever its gain makes of it" {
  var (mixer, matrix) = settled(2, [(0, 0, F32(1).ldexp(-24)), (1, 1, 65_504.0)])
  matrix.clear(0, 0)
  step = F32(1).ldexp(-76)
  expect mixer.play(matrix, steady([floor, floor / 2.0, 16.0]))
    == [[3.0 * step, 2.0 * step, step, 0.0], [0.0, 0.0, 0.0, 0.0]]
}

test "a fade goes on through silence, whose zeros are positive" {
  var mixer = Mixer(3, 2, 2)
  first: List<F32> = [F32.nan(), 4.0, floor / 2.0, 4.0]
  heard = mixer.play(table_of(8, secret, [(0, 0, -1.0)]), first + steady([8.0, 16.0]))
  expect heard == [[0.0, -2.0, 0.0, -4.0], [0.0, 0.0, 0.0, 0.0]]
  expect heard[0][0].bits() == 0 and heard[0][2].bits() == 0
}

// Sizes and ports

test "a mixer panics unless it has from 1 to 65,536 ports each way, and its room isn't negative" {
  count = each(-1, 0, 65_537)
  expect panic_of(() => Mixer(count, 1, 1).room) == "Where"
  expect panic_of(() => Mixer(1, count, 1).room) == "Where"
  expect panic_of(() => Mixer(1, 1, -count.abs() - 1).room) == "Where"
}

test "a block of the wrong size changes nothing, and ports that the mixer lacks are left out" {
  var mixer = Mixer(2, 2, 4)
  matrix = table_of(4, secret, [(0, 0, 1.0), (2, 0, 1.0), (0, 65_535, 1.0)])
  (input_size, output_size) = each((7, 8), (9, 8), (8, 7), (8, 9), (7, 7), (6, 8), (0, 8), (1, 0))
  var outputs = List.filled(output_size, F32(9))
  expect mixer.mix(matrix, List.filled(input_size, F32(1)), edit outputs) fails WrongSize {}
  expect outputs.all(sample => sample == 9.0)
  expect mixer.play(matrix, steady([1.0, 1.0]), :left_out(2))
    == [[0.25, 0.5, 0.75, 1.0], [0.0, 0.0, 0.0, 0.0]]
}

test "a wrong size says what was wrong" {
  expect "{WrongSize {}}" == "a block needs the same number of samples for every input and output"
}

test "crosspoints that are left out neither take a place nor wait" {
  var (mixer, matrix) = settled(2, [(1, 0, 1.0), (2, 1, 1.0)])
  matrix.clear(2, 1)
  matrix.set(0, 0, 1.0)
  matrix.set(3, 0, 1.0)
  matrix.set(0, 65_535, 1.0)
  expect matrix.live_count() == 4
  expect mixer.play(matrix, rising, :left_out(2))
    == [[9.0, 10.0, 11.0, 12.0], [12.0, 8.0, 4.0, 0.0]]
}

test "a crosspoint that is left out takes no room, even in an empty block" {
  matrix = table_of(4, secret, [(0, 0, 1.0), (1, 0, 1.0)])
  (room, report) =
    each((0, MixReport.no_room(1)), (1, MixReport.left_out(1)), (2, MixReport.left_out(1)))
  var mixer = Mixer(1, 1, room)
  expect mixer.play(matrix, [], report) == [[]]
  expect mixer.play(matrix, [1.0], report) == [[F32(Int(room > 0))]]
}

// Room

test "a mixer with no room is silent" {
  var mixer = Mixer(3, 2, 0)
  matrix = table_of(8, secret, [(1, 0, 1.0), (2, 1, 1.0)])
  expect mixer.play(matrix, rising, :no_room(2)) == [[0.0, 0.0, 0.0, 0.0], [0.0, 0.0, 0.0, 0.0]]
}

test "faders work while a crosspoint waits, until it gets a place or is cleared" {
  var (mixer, matrix) = settled(2, [(1, 0, 1.0), (2, 1, 1.0)])
  matrix.set(0, 0, 1.0)
  matrix.set(1, 0, 0.5)
  expect mixer.play(matrix, rising, :no_room(1)) == [[7.0, 6.0, 5.0, 4.0], [16.0, 16.0, 16.0, 16.0]]
  expect mixer.play(matrix, rising, :no_room(1)) == [[4.0, 4.0, 4.0, 4.0], [16.0, 16.0, 16.0, 16.0]]
  expect matrix.live_count() == 3 and matrix.gain(0, 0) == 1.0

  if each(true, false) {
    matrix.clear(2, 1)
    expect mixer.play(matrix, rising) == [[5.0, 6.0, 7.0, 8.0], [12.0, 8.0, 4.0, 0.0]]
  } else {
    matrix.clear(0, 0)
    expect mixer.play(matrix, rising) == [[4.0, 4.0, 4.0, 4.0], [16.0, 16.0, 16.0, 16.0]]
  }
}

test "a freed place goes to the lowest output and then input, however the table was made" {
  var rng = random.new(each(0..20))
  var live: List<(Input, Output, F32)> = [(1, 0, 1.0), (2, 0, 1.0), (0, 1, 1.0), (1, 1, 1.0)]
  rng.shuffle(edit live)
  var (mixer, _) = settled(2, [(1, 0, 1.0), (2, 1, 1.0)])
  var matrix = table_of(each(4, 1024), rng.bytes(16), live)
  expect mixer.play(matrix, rising, :no_room(2))
    == [[12.0, 16.0, 20.0, 24.0], [12.0, 8.0, 4.0, 0.0]]
  matrix.clear(1, 0)
  expect mixer.play(matrix, rising, :no_room(1)) == [[22.0, 20.0, 18.0, 16.0], [1.0, 2.0, 3.0, 4.0]]
}

test "a source that's muted for one block while another waits loses its place" {
  var (mixer, matrix) = settled(2, [(1, 0, 1.0), (2, 1, 1.0)])
  matrix.set(0, 1, 1.0)
  matrix.set(1, 0, 0.0)
  mixer.settle(matrix)
  matrix.set(1, 0, 1.0)
  expect mixer.play(matrix, rising, :no_room(1)) == [[0.0, 0.0, 0.0, 0.0], [20.0, 20.0, 20.0, 20.0]]
}

test "a silent source keeps its place" {
  var (mixer, matrix) = one_waiting()
  expect mixer.play(matrix, steady([4.0, 8.0, 1e-40]), :no_room(1))
    == [[0.0, 0.0, 0.0, 0.0], [0.0, 0.0, 0.0, 0.0]]
  expect mixer.play(matrix, rising, :no_room(1)) == heard_while_one_waits
}

test "sounding crosspoints keep their places in another table" {
  var (mixer, _) = settled(2, [(1, 0, 1.0), (2, 1, 1.0)])
  other = table_of(8, [u8(8); 16], [
    (2, 1, -1.0),
    (1, 0, 1.0),
    (0, 0, 1.0),
    (0, 1, 1.0),
    (1, 1, 1.0),
    (3, 0, 1.0),
  ])
  expect mixer.play(other, [], :no_room(3)) == [[], []]
  expect mixer.play(other, rising, :no_room(3)) == [[8.0, 8.0, 8.0, 8.0], [8.0, 0.0, -8.0, -16.0]]
}

test "a resized table gives out the same places, and lists a crosspoint that waits" {
  var (mixer, matrix) = one_waiting()
  full = matrix.resized(2)
  expect mixer.play(full, rising, :no_room(1)) == heard_while_one_waits
  expect full.live_crosspoints(0) == [Crosspoint { input: 0, output: 0, gain: 1.0 }]
}

test "a refused gain frees no place, and one that rounds to zero does" {
  var (mixer, matrix) = one_waiting()
  expect matrix.set(2, 1, F32.nan()) fails :invalid_gain
  expect mixer.play(matrix, rising, :no_room(1)) == heard_while_one_waits
  matrix.set(2, 1, F32(1).ldexp(-25))
  expect mixer.play(matrix, rising) == [[1.0, 2.0, 3.0, 4.0], [12.0, 8.0, 4.0, 0.0]]
}

test "a refused block frees no place" {
  var (mixer, matrix) = one_waiting()
  matrix.clear(2, 1)
  var outputs = [F32(9); 7]
  expect mixer.mix(matrix, rising, edit outputs) fails WrongSize {}
  matrix.set(2, 1, 1.0)
  expect mixer.play(matrix, rising, :no_room(1)) == heard_while_one_waits
}

test "a block of no samples neither frees a place nor gives one" {
  var (mixer, matrix) = settled(2, [(1, 0, 1.0), (2, 1, 1.0)])
  other = table_of(4, secret, [(0, 0, 1.0), (2, 0, 1.0), (0, 1, 1.0)])
  expect mixer.play(other, [], :no_room(1)) == [[], []]
  matrix.set(0, 0, 1.0)
  expect mixer.play(matrix, rising, :no_room(1)) == [[8.0, 8.0, 8.0, 8.0], [16.0, 16.0, 16.0, 16.0]]
}

// Taking over

test "a mixer with more room takes over without a dip, and fades in what was waiting" {
  (small, matrix) = one_waiting()
  var mixer = Mixer(3, 2, 8)
  mixer.take_over(small)
  expect mixer.play(matrix, rising) == [[1.0, 2.0, 3.0, 4.0], [16.0, 16.0, 16.0, 16.0]]
}

test "a mixer with just enough room takes over from a larger one" {
  (roomy, matrix) = settled(8, [(0, 0, 1.0), (2, 1, 1.0)])
  var mixer = Mixer(3, 2, 2)
  mixer.take_over(roomy)
  expect mixer.play(matrix, rising) == [[4.0, 4.0, 4.0, 4.0], [16.0, 16.0, 16.0, 16.0]]
}

test "a standby that takes over plays what the main does, while a crosspoint waits" {
  var (mixer, matrix) = one_waiting()
  var standby = Mixer(3, 2, 1)
  standby.take_over(mixer)
  expect standby.play(matrix, rising, :no_room(1)) == heard_while_one_waits
  expect mixer.play(matrix, rising, :no_room(1)) == heard_while_one_waits
}

test "a mixer that takes over forgets its own gains, and fades out the other's" {
  var (small, matrix) = one_waiting()
  var mixer = Mixer(3, 2, 8)
  mixer.settle(table_of(8, secret, [(1, 0, 1.0)]))
  mixer.take_over(small)
  matrix.clear(2, 1)
  expect mixer.play(matrix, rising) == [[1.0, 2.0, 3.0, 4.0], [12.0, 8.0, 4.0, 0.0]]
}

test "any mixer can take over from one that has never mixed, and then fades in again" {
  var mixer = Mixer(3, 2, 2), no_room = Mixer(3, 2, 0)
  matrix = table_of(8, secret, [(1, 0, 1.0)])
  unused = Mixer(3, 2, 8)
  mixer.settle(matrix)
  mixer.take_over(unused)
  expect mixer.play(matrix, rising) == [[2.0, 4.0, 6.0, 8.0], [0.0, 0.0, 0.0, 0.0]]
  expect no_room.take_over(unused) succeeds
}

test "a mixer with too little room can't take over, and plays on as it was" {
  var (mixer, matrix) = settled(1, [(1, 0, 1.0)])
  expect mixer.take_over(settled(8, [(0, 0, 1.0), (2, 1, 1.0)]).0) fails :too_little_room
  expect mixer.play(matrix, rising) == [[8.0, 8.0, 8.0, 8.0], [0.0, 0.0, 0.0, 0.0]]
}

test "a takeover goes by what's sounding, and not by the table" {
  var first = Mixer(3, 2, 2), second = Mixer(3, 2, 1)
  var matrix = table_of(8, secret, [(0, 0, 1.0), (2, 1, 1.0)])
  first.settle(matrix)
  matrix.clear(0, 0)
  expect first.play(matrix, []) == [[], []]
  expect second.take_over(first) fails :too_little_room

  expect first.play(matrix, rising) == [[3.0, 2.0, 1.0, 0.0], [16.0, 16.0, 16.0, 16.0]]
  second.take_over(first)
  matrix.set(0, 0, 1.0)
  expect second.play(matrix, rising, :no_room(1)) == heard_while_one_waits
}

test "a mixer with other ports can't take over, whatever its room" {
  (input_count, output_count) = each((4, 2), (3, 3), (2, 2), (3, 1), (2, 3))
  var mixer = Mixer(input_count, output_count, each(8, 1))
  expect mixer.take_over(settled(8, [(0, 0, 1.0), (2, 1, 1.0)]).0) fails :other_ports
}

test "a refused takeover says why" {
  expect "{TakeoverRefusal.other_ports}" == "the mixers have different numbers of inputs or outputs"
  expect "{TakeoverRefusal.too_little_room}"
    == "more crosspoints are sounding than the mixer has room for"
}

// Work

// The claim only counts the searches for sources. A test's CPU time is counted in calls and loop
// passes, so it sees all the work, on any machine. These blocks take under 10 ms.
test "a block's work doesn't grow with inputs times outputs, or with unused room" {
  var matrix = GainTable(2048, secret)
  for port in 0..1024 { matrix.set(Input(port), Output(1023 - port), 1.0) }
  roomy = Mixer(1024, 1024, 1 << 18)
  tasks.isolated(limits: tasks.Limits { cpu: :total(20ms) }, () => {
    var mixer = copy roomy
    for _ in 0..20 { mixer.settle(matrix) }
  })
}

// Every place changes hands in each of these blocks, and they take under 20 ms. There's no time for
// a pass over the table for each place.
test "a block's work doesn't grow with free places times waiting crosspoints" {
  var first = GainTable(4096, secret), second = GainTable(4096, secret)
  for port in 0..2048 {
    first.set(Input(port), Output(port), 1.0)
    second.set(Input(port), Output(2047 - port), 1.0)
  }

  samples = List.filled(2048, F32(1))
  tasks.isolated(limits: tasks.Limits { cpu: :total(40ms) }, () => {
    var mixer = Mixer(2048, 2048, 1000)
    for _ in 0..5 {
      _ = mixer.play(first, samples, :no_room(1048))
      _ = mixer.play(second, samples, :no_room(1048))
    }
  })
}
