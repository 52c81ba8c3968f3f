// Mixes blocks of audio by a table's gains, and fades each gain that has changed.

part of crosspoint

// A number of inputs or outputs, from 1 to 65,536.
pub type PortCount = mixing.PortCount

// How much of a table a block was mixed with.
// - `complete`: all of it.
// - `left_out(n)`: all but n crosspoints, each of which has a port that the mixer doesn't have.
// - `no_room(n)`: every place is taken, and n crosspoints wait, unheard. Any that are left out
//   aren't among those.
pub type MixReport = complete | left_out(Size) | no_room(Size)

// The samples and the places weren't the same whole number for every input and output.
pub data WrongSize {}

WrongSize is Shown {
  fn text(self) -> Text {
    "a block needs the same number of samples for every input and output"
  }
}

// Why a mixer can't take over from another.
// - `other_ports`: they have different numbers of inputs or of outputs.
// - `too_little_room`: the ports match, but more crosspoints are sounding than it has room for.
pub type TakeoverRefusal = other_ports | too_little_room

TakeoverRefusal is Shown {
  fn text(self) -> Text {
    match self {
      :other_ports => "the mixers have different numbers of inputs or outputs"
      :too_little_room => "more crosspoints are sounding than the mixer has room for"
    }
  }
}

pub type Mixer {
  pub readonly input_count: PortCount,
  pub readonly output_count: PortCount,
  pub readonly room: Size,

  // The first `held_count` of these are the gains that the last block ended on, in order of key.
  held: List<Entry>,
  held_count: Size,

  // The rest is scratch space, which means nothing between blocks.
  incoming: List<Entry>,
  spare: List<Entry>,
  cursors: List<Size>,
}
  where held_count <= room
    and held.size == room
    and incoming.size == room
    and spare.size == room
    and cursors.size == max(input_count, output_count)
  claim mixing.is_scene(@held[..@held_count], @input_count, @output_count)

// Returns a mixer whose gains are all zero. `room` is the most live crosspoints that it can
// play. This allocates, so keep it out of the audio callback.
pub fn Mixer.new(input_count: PortCount, output_count: PortCount, room: Size) -> Mixer {
  claim (result.input_count, result.output_count, result.room) == (input_count, output_count, room)
  claim every input: Input {
    every output: Output { result.gain(input, output) == 0.0 }
  }

  claim never panics
  claim terminates

  blank = Entry { key: 0, gain: gains.off }
  Mixer {
    input_count,
    output_count,
    room,
    held: List.filled(room, blank),
    held_count: 0,
    incoming: List.filled(room, blank),
    spare: List.filled(room, blank),
    cursors: List.filled(max(input_count, output_count), Size(0)),
  }
}

// Forgets this mixer's gains, and carries on from those on which the other's last block ended. The
// crosspoints that were sounding there keep their places. Call it between two blocks.
pub fn Mixer.take_over(edit self, other: Mixer) fails TakeoverRefusal {
  claim (@input_count, @output_count, @room) == (old @input_count, old @output_count, old @room)
  claim if @input_count != other.input_count or @output_count != other.output_count {
    fails :other_ports
  } else if other.sounding_count() > @room {
    fails :too_little_room
  } else {
    succeeds
  }

  claim if succeeds {
    @sounding_count() == other.sounding_count() and every input: Input {
      every output: Output { @gain(input, output) == other.gain(input, output) }
    }
  } else {
    identical(self, old self)
  }

  claim never allocates
  claim never frees
  claim never panics
  claim terminates

  if (@input_count, @output_count) != (other.input_count, other.output_count) { fail :other_ports }
  if other.held_count > @room { fail :too_little_room }
  @held[..other.held_count].copy_from(other.held[..other.held_count])
  @held_count = other.held_count
}

// Mixes a block, in which each gain moves from where the last block left it to the table's. If the
// room is too small, the crosspoints that are sounding keep their places, and free places go to the
// others in order of output and then of input. The rest wait.
//
// `samples` has n samples for input 0, then n for input 1, and so on. `places` has n for each
// output in the same way, and all of them are overwritten.
pub fn Mixer.mix(edit self, matrix: GainTable, samples: [F32], edit places: [F32]) -> MixReport
    fails WrongSize {
  spec n = samples.size / old @input_count
  spec outside = matrix.count_outside(old @input_count, old @output_count)
  spec playable = matrix.live_count() - outside
  claim succeeds == (samples.size == @input_count * n and places.size == @output_count * n)
  claim if fails { identical(self, old self) and identical(places, old places) }
  claim (@input_count, @output_count, @room) == (old @input_count, old @output_count, old @room)

  // The gains that the block ends on.
  claim if fails or n == 0 {
    every input: Input {
      every output: Output { @gain(input, output) == (old self).gain(input, output) }
    }
  } else {
    @follows(old self, matrix) and @sounding_count() == min(playable, @room)
  }

  claim if succeeds and n > 0 and playable <= @room {
    every input: Input {
      every output: Output { @gain(input, output) == @wanted_gain(matrix, input, output) }
    }
  }

  // Whatever else waits, a cleared crosspoint goes off the air, one that's on the air obeys its
  // fader, and no place goes unused.
  claim if succeeds and n > 0 {
    every input: Input {
      every output: Output {
        (was, now, wanted) =
          ((old self).gain(input, output), @gain(input, output), matrix.gain(input, output))
        (if wanted == 0.0 or was != 0.0 { now == wanted })
          and if now != wanted and Int(input) < @input_count and Int(output) < @output_count {
            @sounding_count() == @room
          }
      }
    }
  }

  claim if succeeds {
    every output in 0..@output_count {
      every at in 0..n {
        identical(places[output * n + at], @heard(old self, samples, output, at))
      }
    }
  }

  claim if succeeds {
    match result {
      :complete => playable <= @room and outside == 0
      :left_out(count) => playable <= @room and count == outside and count > 0
      :no_room(count) => count == playable - @room and count > 0
    }
  }

  claim if succeeds {
    every place in places { place.is_finite() }
  }

  claim never allocates
  claim never frees
  claim never panics
  claim terminates

  // Each search for an output's next source looks at the heads of two lists.
  claim mixing.head.calls.size
    <= 2 * n * (@output_count + (old self).sounding_count() + @sounding_count())

  // Giving out places takes a few passes over the slots, and a lookup for each sounding crosspoint.
  claim Slots.count_entries_where.calls.size
    <= if playable > @room { 33 } else { Int(matrix.live_count() > @room) }
  claim Slots.get.calls.size <= if playable > @room { (old self).sounding_count() } else { 0 }

  length = samples.size / @input_count
  if samples.size != @input_count * length or places.size != @output_count.checked_mul(length) {
    fail WrongSize {}
  }

  (input_count, output_count) = (@input_count, @output_count)
  before = @held[..@held_count]
  proof the_rest_are_outside(matrix, input_count, output_count)
  waiting = matrix.count_waiting(input_count, output_count, @room)
  count = if waiting == 0 {
    matrix.copy_scene(
      input_count,
      output_count,
      key => has_ports(key, input_count, output_count),
      edit @incoming,
      edit @spare,
      edit @cursors,
    )
  } else {
    matrix.fill_scene(input_count, output_count, before, edit @incoming, edit @spare, edit @cursors)
    @room
  }

  if length > 0 {
    after = @incoming[..count]
    Block { input_count, output_count, length, before, after, samples }.mix(edit places)
    swap(edit @held, edit @incoming)
    @held_count = count
    proof scene_is_followed(old self, self, matrix, waiting > 0)
  }

  if waiting > 0 { return :no_room(waiting) }
  if count == matrix.live_count() { :complete } else { :left_out(matrix.live_count() - count) }
}

// Puts the live crosspoints whose keys pass a test at the start of `scene`, in order of key, and
// returns how many there are.
fn GainTable.copy_scene(
  self,
  input_count: PortCount,
  output_count: PortCount,
  is_wanted: pure fn(u32) -> Bool,
  edit scene: [Entry],
  edit spare: [Entry],
  edit cursors: [Size],
) -> Size {
  require spare.size == scene.size, cursors.size == max(input_count, output_count)
  proved require every key: u32 {
    if is_wanted(key) { has_ports(key, input_count, output_count) }
  }

  proved require scene.size >= @slots.count_where(is_wanted)
  claim result == @slots.count_where(is_wanted)
  claim mixing.is_scene(scene[..result], input_count, output_count)
  claim every key: u32 {
    mixing.stored_in(scene[..result], key)
      == if is_wanted(key) { @slots.stored(key) } else { gains.off }
  }

  claim never panics
  claim terminates

  count = @slots.copy_entries_where(edit scene, is_wanted)
  spec unsorted = scene[..count]
  sorting.sort(edit scene[..count], edit spare[..count], edit cursors)

  proof gains.off_is_zero()
  prove every entry in scene[..count] {
    is_wanted(entry.key) and entry.gain != gains.off and entry.gain == @slots.stored(entry.key)
  }

  prove every key: u32 {
    if is_wanted(key) and @slots.stored(key) != gains.off {
      any entry in scene[..count] { entry.key == key }
    }
  } by {
    at = mixing.index_of(unsorted, key)
    prove at < count
    prove scene[..count].has(unsorted[at])
  }

  count
}

fn has_ports(key: u32, input_count: Int, output_count: Int) -> Bool {
  (input, output) = pairs.unpack(key)
  Int(input) < input_count and Int(output) < output_count
}

// The gain on which the last block ended. Only claims can read it.
pub spec fn Mixer.gain(self, input: Input, output: Output) -> F32 {
  claim result.is_finite() by { gains.off_is_zero() }

  mixing.gain_in(@held[..@held_count], Int(input), Int(output))
}

// How many of those gains aren't zero.
pub spec fn Mixer.sounding_count(self) -> Int { @held_count }

// The gain that a crosspoint would have if there were room for all.
pub spec fn Mixer.wanted_gain(self, matrix: GainTable, input: Input, output: Output) -> F32 {
  if Int(input) < @input_count and Int(output) < @output_count {
    matrix.gain(input, output)
  } else {
    0.0
  }
}

// Whether each crosspoint has the table's gain, or else waits. One may only wait if it wasn't
// sounding, every place is taken, and none with a higher output, or with the same output and a
// higher input, has just been given a place.
pub spec fn Mixer.follows(self, before: Mixer, matrix: GainTable) -> Bool {
  every input: Input {
    every output: Output {
      @gain(input, output) == @wanted_gain(matrix, input, output)
        or (@gain(input, output) == 0.0
          and before.gain(input, output) == 0.0
          and @sounding_count() == @room
          and every other_input: Input {
            every other_output: Output {
              if @gain(other_input, other_output) != 0.0
                  and before.gain(other_input, other_output) == 0.0 {
                (Int(other_output), Int(other_input)) < (Int(output), Int(input))
              }
            }
          })
    }
  }
}

// An output's sample, in a block that fades from the gains of `before` to this mixer's.
// core/mixing_rules.stet has the arithmetic.
pub spec fn Mixer.heard(self, before: Mixer, samples: [F32], output: Int, at: Int) -> F32 {
  require samples.size <= 1 << 48, samples.size % @input_count == 0
  require 0 <= at < samples.size / @input_count

  @block_after(before, samples).heard(output, at)
}

spec fn Mixer.block_after(self, before: Mixer, samples: [F32]) -> Block {
  require samples.size <= 1 << 48, samples.size % @input_count == 0

  Block {
    input_count: @input_count,
    output_count: @output_count,
    length: samples.size / @input_count,
    before: before.held[..before.held_count],
    after: @held[..@held_count],
    samples,
  }
}

// How many live crosspoints have a port at or above these limits.
pub spec fn GainTable.count_outside(self, input_count: PortCount, output_count: PortCount) -> Int {
  @slots.count_where(key => not has_ports(key, input_count, output_count))
}

// Two mixers of one size that start a block on the same gains, and follow tables with the same
// gains, give their places to the same crosspoints. It doesn't matter how the tables were made.
pub proof fn only_gains_decide_places(
  before: Mixer,
  after: Mixer,
  matrix: GainTable,
  other_before: Mixer,
  other_after: Mixer,
  other_matrix: GainTable,
  input: Input,
  output: Output,
) {
  require after.follows(before, matrix), other_after.follows(other_before, other_matrix)
  require (after.input_count, after.output_count, after.room)
    == (other_after.input_count, other_after.output_count, other_after.room)
  require every each_input: Input {
    every each_output: Output {
      before.gain(each_input, each_output) == other_before.gain(each_input, each_output)
        and matrix.gain(each_input, each_output) == other_matrix.gain(each_input, each_output)
    }
  }

  claim after.gain(input, output) == other_after.gain(input, output)

  if after.gain(input, output) != after.wanted_gain(matrix, input, output) {
    waits_in_both(before, after, matrix, other_before, other_after, other_matrix, input, output)
  } else if other_after.gain(input, output)
      != other_after.wanted_gain(other_matrix, input, output) {
    waits_in_both(other_before, other_after, other_matrix, before, after, matrix, input, output)
  }
}

// An output's sample depends on that output's gains and its sources' samples, and on nothing else.
// So no other input leaks into it, and it doesn't matter how the tables were made.
pub proof fn only_gains_and_sources_matter(
  before: Mixer,
  after: Mixer,
  samples: [F32],
  other_before: Mixer,
  other_after: Mixer,
  other_samples: [F32],
  output: Output,
  at: Size,
) {
  spec n = samples.size / after.input_count

  require samples.size <= 1 << 48, samples.size % after.input_count == 0, at < n
  require other_after.input_count == after.input_count, other_samples.size == samples.size
  require every input in 0..after.input_count {
    (from, to) = (before.gain(Input(input), output), after.gain(Input(input), output))
    other_before.gain(Input(input), output) == from
      and other_after.gain(Input(input), output) == to
      and if from != 0.0 or to != 0.0 {
        identical(other_samples[input * n + at], samples[input * n + at])
      }
  }

  claim identical(
    after.heard(before, samples, Int(output), at),
    other_after.heard(other_before, other_samples, Int(output), at),
  )

  mixing.like_sources_sound_alike(
    after.block_after(before, samples),
    other_after.block_after(other_before, other_samples),
    Int(output),
    at,
  )
}

// Once all of an output's crosspoints have faded out, it's silent, whatever the inputs carry.
pub proof fn no_source_is_silence(
  before: Mixer,
  after: Mixer,
  samples: [F32],
  output: Output,
  at: Size,
) {
  require samples.size <= 1 << 48, samples.size % after.input_count == 0
  require at < samples.size / after.input_count
  require every input in 0..after.input_count {
    before.gain(Input(input), output) == 0.0 and after.gain(Input(input), output) == 0.0
  }

  claim after.heard(before, samples, Int(output), at) == 0.0

  mixing.no_source_is_silence(after.block_after(before, samples), Int(output), at)
}
