// Mixes blocks of audio by a table's gains, and fades each gain that has changed.

part of crosspoint

// A number of inputs or outputs, from 1 to 65,536.
pub type PortCount = mixing.PortCount

// How much of a table a block was mixed with.
// - `complete`: all of it.
// - `left_out(n)`: all but n crosspoints, each of which has a port that the mixer doesn't have.
// - `no_room`: none of it, as it has too many live crosspoints. The last block's gains were held.
pub type MixReport = complete | left_out(Size) | no_room

// The samples and the places weren't the same whole number for every input and output.
pub data WrongSize {}

WrongSize is Shown {
  fn text(self) -> Text {
    "a block needs the same number of samples for every input and output"
  }
}

pub type Mixer {
  pub readonly input_count: PortCount,
  pub readonly output_count: PortCount,
  pub readonly room: Size,

  // The first `held_count` of these are the gains that the last block ended on, in order of key.
  held: List<Entry>,
  held_count: Size,

  // The rest is scratch space, which means nothing between blocks.
  incoming: List<Entry>,
  spare: List<Entry>,
  cursors: List<Size>,
}
  where held_count <= room
    and held.size == room
    and incoming.size == room
    and spare.size == room
    and cursors.size == max(input_count, output_count)

// Returns a mixer whose gains are all zero. `room` is the most live crosspoints that a table may
// bring it. This allocates, so keep it out of the audio callback.
pub fn Mixer.new(input_count: PortCount, output_count: PortCount, room: Size) -> Mixer {
  blank = Entry { key: 0, gain: gains.off }
  Mixer {
    input_count,
    output_count,
    room,
    held: List.filled(room, blank),
    held_count: 0,
    incoming: List.filled(room, blank),
    spare: List.filled(room, blank),
    cursors: List.filled(max(input_count, output_count), Size(0)),
  }
}

// Mixes a block, in which each gain moves from where the last block left it to the table's.
//
// `samples` has n samples for input 0, then n for input 1, and so on. `places` has n for each
// output in the same way, and all of them are overwritten.
pub fn Mixer.mix(edit self, matrix: GainTable, samples: [F32], edit places: [F32]) -> MixReport
    fails WrongSize {
  claim never allocates
  claim never frees

  length = samples.size / @input_count
  if samples.size != @input_count * length or places.size != @output_count * length {
    fail WrongSize {}
  }

  (input_count, output_count) = (@input_count, @output_count)
  before = @held[..@held_count]
  if matrix.live_count() > @room {
    Block { input_count, output_count, length, before, after: before, samples }.mix(edit places)
    return :no_room
  }

  count = matrix.slots.copy_entries_where(edit @incoming, key => {
    (input, output) = pairs.unpack(key)
    Int(input) < input_count and Int(output) < output_count
  })

  if length > 0 {
    sorting.sort(edit @incoming[..count], edit @spare[..count], edit @cursors)
    after = @incoming[..count]
    Block { input_count, output_count, length, before, after, samples }.mix(edit places)
    swap(edit @held, edit @incoming)
    @held_count = count
  }

  if count == matrix.live_count() { :complete } else { :left_out(matrix.live_count() - count) }
}
