// Mixes blocks of audio by a table's gains, and fades each gain that has changed.

part of crosspoint

// A number of inputs or outputs, from 1 to 65,536.
pub type PortCount = mixing.PortCount

// How much of a table a block was mixed with.
// - `complete`: all of it.
// - `left_out(n)`: all but n crosspoints, each of which has a port that the mixer doesn't have.
// - `no_room`: none of it, as it has too many live crosspoints. The last block's gains were held.
pub type MixReport = complete | left_out(Size) | no_room

// The samples and the places weren't the same whole number for every input and output.
pub data WrongSize {}

WrongSize is Shown {
  fn text(self) -> Text {
    "a block needs the same number of samples for every input and output"
  }
}

pub type Mixer {
  pub readonly input_count: PortCount,
  pub readonly output_count: PortCount,
  pub readonly room: Size,

  // The first `held_count` of these are the gains that the last block ended on, in order of key.
  held: List<Entry>,
  held_count: Size,

  // The rest is scratch space, which means nothing between blocks.
  incoming: List<Entry>,
  spare: List<Entry>,
  cursors: List<Size>,
}
  where held_count <= room
    and held.size == room
    and incoming.size == room
    and spare.size == room
    and cursors.size == max(input_count, output_count)
  claim mixing.is_scene(@held[..@held_count], @input_count, @output_count)

// Returns a mixer whose gains are all zero. `room` is the most live crosspoints that it can
// play. This allocates, so keep it out of the audio callback.
pub fn Mixer.new(input_count: PortCount, output_count: PortCount, room: Size) -> Mixer {
  claim (result.input_count, result.output_count, result.room) == (input_count, output_count, room)
  claim every input: Input {
    every output: Output { result.gain(input, output) == 0.0 }
  }

  claim never panics
  claim terminates

  blank = Entry { key: 0, gain: gains.off }
  Mixer {
    input_count,
    output_count,
    room,
    held: List.filled(room, blank),
    held_count: 0,
    incoming: List.filled(room, blank),
    spare: List.filled(room, blank),
    cursors: List.filled(max(input_count, output_count), Size(0)),
  }
}

// Mixes a block, in which each gain moves from where the last block left it to the table's.
//
// `samples` has n samples for input 0, then n for input 1, and so on. `places` has n for each
// output in the same way, and all of them are overwritten.
pub fn Mixer.mix(edit self, matrix: GainTable, samples: [F32], edit places: [F32]) -> MixReport
    fails WrongSize {
  spec n = samples.size / old @input_count
  spec outside = matrix.count_outside(old @input_count, old @output_count)
  spec has_room = matrix.live_count() - outside <= old @room
  claim succeeds == (samples.size == @input_count * n and places.size == @output_count * n)
  claim if fails { identical(self, old self) and identical(places, old places) }
  claim (@input_count, @output_count, @room) == (old @input_count, old @output_count, old @room)

  // The gains that the block ends on.
  claim every input: Input {
    every output: Output {
      @gain(input, output)
        == if fails or n == 0 or not has_room {
          (old self).gain(input, output)
        } else if Int(input) < @input_count and Int(output) < @output_count {
          matrix.gain(input, output)
        } else {
          0.0
        }
    }
  }

  claim if succeeds {
    every output in 0..@output_count {
      every at in 0..n {
        identical(places[output * n + at], @heard(old self, samples, output, at))
      }
    }
  }

  claim if succeeds {
    match result {
      :complete => has_room and outside == 0
      :left_out(count) => has_room and count == outside and count > 0
      :no_room => not has_room
    }
  }

  claim if succeeds {
    every place in places { place.is_finite() }
  }

  claim never allocates
  claim never frees
  claim never panics
  claim terminates

  // Each search for an output's next source looks at the heads of two lists.
  claim mixing.head.calls.size
    <= 2 * n * (@output_count + (old self).sounding_count() + @sounding_count())

  length = samples.size / @input_count
  if samples.size != @input_count * length or places.size != @output_count.checked_mul(length) {
    fail WrongSize {}
  }

  (input_count, output_count) = (@input_count, @output_count)
  before = @held[..@held_count]
  if matrix.count_waiting(input_count, output_count, @room) > 0 {
    Block { input_count, output_count, length, before, after: before, samples }.mix(edit places)
    return :no_room
  }

  count = matrix.copy_scene(input_count, output_count, edit @incoming, edit @spare, edit @cursors)
  if length > 0 {
    after = @incoming[..count]
    Block { input_count, output_count, length, before, after, samples }.mix(edit places)
    swap(edit @held, edit @incoming)
    @held_count = count
  }

  if count == matrix.live_count() { :complete } else { :left_out(matrix.live_count() - count) }
}

// Returns how many of the live crosspoints between these ports wouldn't fit in the room.
fn GainTable.count_waiting(
  self,
  input_count: PortCount,
  output_count: PortCount,
  room: Size,
) -> Size {
  claim result == max(@live_count() - @count_outside(input_count, output_count) - room, 0)

  // This saves a pass over the slots.
  if @live_count() <= room { return 0 }
  max(@slots.count_entries_where(key => has_ports(key, input_count, output_count)) - room, 0)
}

// Puts the live crosspoints between these ports at the start of `scene`, in order of key, and
// returns how many there are.
fn GainTable.copy_scene(
  self,
  input_count: PortCount,
  output_count: PortCount,
  edit scene: [Entry],
  edit spare: [Entry],
  edit cursors: [Size],
) -> Size {
  require spare.size == scene.size, cursors.size == max(input_count, output_count)
  proved require scene.size >= @live_count() - @count_outside(input_count, output_count)
  claim result <= @live_count()
    and @live_count() - result == @count_outside(input_count, output_count)
  claim mixing.is_scene(scene[..result], input_count, output_count)
  claim every input: Input {
    every output: Output {
      mixing.gain_in(scene[..result], Int(input), Int(output))
        == if Int(input) < input_count and Int(output) < output_count {
          @gain(input, output)
        } else {
          0.0
        }
    }
  }

  claim never panics
  claim terminates

  count = @slots.copy_entries_where(edit scene, key => has_ports(key, input_count, output_count))
  proof slots.counts_add_up(
    @slots,
    key => has_ports(key, input_count, output_count),
    key => not has_ports(key, input_count, output_count),
  )
  sorting.sort(edit scene[..count], edit spare[..count], edit cursors)

  proof gains.off_is_zero()
  prove every entry in scene[..count] {
    has_ports(entry.key, input_count, output_count)
      and entry.gain != gains.off
      and entry.gain == @slots.stored(entry.key)
  }

  prove every input: Input {
    every output: Output {
      mixing.gain_in(scene[..count], Int(input), Int(output))
        == if Int(input) < input_count and Int(output) < output_count {
          @gain(input, output)
        } else {
          0.0
        }
    }
  } by {
    key = pairs.pack(input, output)
    prove Int(key) == Int(output) * input_limit + Int(input)
    prove has_ports(key, input_count, output_count)
      == (Int(input) < input_count and Int(output) < output_count)
    prove if has_ports(key, input_count, output_count) and @slots.stored(key) != gains.off {
      any entry in scene[..count] { entry.key == key }
    }
  }

  count
}

fn has_ports(key: u32, input_count: Int, output_count: Int) -> Bool {
  (input, output) = pairs.unpack(key)
  Int(input) < input_count and Int(output) < output_count
}

// The gain on which the last block ended. Only claims can read it.
pub spec fn Mixer.gain(self, input: Input, output: Output) -> F32 {
  claim result.is_finite() by { gains.off_is_zero() }

  mixing.gain_in(@held[..@held_count], Int(input), Int(output))
}

// How many of those gains aren't zero.
pub spec fn Mixer.sounding_count(self) -> Int { @held_count }

// An output's sample, in a block that fades from the gains of `before` to this mixer's.
// core/mixing_rules.stet has the arithmetic.
pub spec fn Mixer.heard(self, before: Mixer, samples: [F32], output: Int, at: Int) -> F32 {
  require samples.size <= 1 << 48, samples.size % @input_count == 0
  require 0 <= at < samples.size / @input_count

  @block_after(before, samples).heard(output, at)
}

spec fn Mixer.block_after(self, before: Mixer, samples: [F32]) -> Block {
  require samples.size <= 1 << 48, samples.size % @input_count == 0

  Block {
    input_count: @input_count,
    output_count: @output_count,
    length: samples.size / @input_count,
    before: before.held[..before.held_count],
    after: @held[..@held_count],
    samples,
  }
}

// How many live crosspoints have a port at or above these limits.
pub spec fn GainTable.count_outside(self, input_count: PortCount, output_count: PortCount) -> Int {
  @slots.count_where(key => not has_ports(key, input_count, output_count))
}

// An output's sample depends on that output's gains and its sources' samples, and on nothing else.
// So no other input leaks into it, and it doesn't matter how the tables were made.
pub proof fn only_gains_and_sources_matter(
  before: Mixer,
  after: Mixer,
  samples: [F32],
  other_before: Mixer,
  other_after: Mixer,
  other_samples: [F32],
  output: Output,
  at: Size,
) {
  spec n = samples.size / after.input_count

  require samples.size <= 1 << 48, samples.size % after.input_count == 0, at < n
  require other_after.input_count == after.input_count, other_samples.size == samples.size
  require every input in 0..after.input_count {
    (from, to) = (before.gain(Input(input), output), after.gain(Input(input), output))
    other_before.gain(Input(input), output) == from
      and other_after.gain(Input(input), output) == to
      and if from != 0.0 or to != 0.0 {
        identical(other_samples[input * n + at], samples[input * n + at])
      }
  }

  claim identical(
    after.heard(before, samples, Int(output), at),
    other_after.heard(other_before, other_samples, Int(output), at),
  )

  mixing.like_sources_sound_alike(
    after.block_after(before, samples),
    other_after.block_after(other_before, other_samples),
    Int(output),
    at,
  )
}

// Once all of an output's crosspoints have faded out, it's silent, whatever the inputs carry.
pub proof fn no_source_is_silence(
  before: Mixer,
  after: Mixer,
  samples: [F32],
  output: Output,
  at: Size,
) {
  require samples.size <= 1 << 48, samples.size % after.input_count == 0
  require at < samples.size / after.input_count
  require every input in 0..after.input_count {
    before.gain(Input(input), output) == 0.0 and after.gain(Input(input), output) == 0.0
  }

  claim after.heard(before, samples, Int(output), at) == 0.0

  mixing.no_source_is_silence(after.block_after(before, samples), Int(output), at)
}
