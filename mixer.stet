// Mixes blocks of audio by a table's gains, and fades each gain that has changed.

part of crosspoint

// A number of inputs or outputs, from 1 to 65,536.
pub type PortCount = pairs.PortCount

// How much of a table a block was mixed with.
// - `complete`: all of it.
// - `left_out(n)`: all but n crosspoints, each of which has a port that the mixer doesn't have.
// - `no_room(n)`: every place is taken, and n crosspoints wait, unheard. Any that are left out
//   aren't among those.
pub type MixReport = complete | left_out(Size) | no_room(Size)

// A block didn't have the same whole number of samples for every input and output.
pub data WrongSize {}

WrongSize is Shown {
  fn text(self) -> Text {
    "a block needs the same number of samples for every input and output"
  }
}

// Why a mixer can't take over from another.
// - `other_ports`: they have different numbers of inputs or of outputs.
// - `too_little_room`: the ports match, but more crosspoints are sounding than it has room for.
pub type TakeoverRefusal = other_ports | too_little_room

TakeoverRefusal is Shown {
  fn text(self) -> Text {
    match self {
      :other_ports => "the mixers have different numbers of inputs or outputs"
      :too_little_room => "more crosspoints are sounding than the mixer has room for"
    }
  }
}

pub type Mixer {
  pub readonly input_count: PortCount,
  pub readonly output_count: PortCount,
  pub readonly room: Size,

  // The first `sounding_size` of these are the scene on which the last block ended.
  sounding: List<Entry>,
  sounding_size: Size,

  // The rest is scratch space, which means nothing between blocks.
  next: List<Entry>,
  sorter: Sorter,
}
  where sounding_size <= room
    and sounding.size == room
    and next.size == room
    and sorter.spare.size == room
    and sorter.cursors.size == max(input_count, output_count)
  claim scenes.is_scene(@sounding[..@sounding_size], @ports())

// Returns a mixer whose gains are all zero. `room` is the most live crosspoints that it can
// play. This allocates, so keep it out of the audio callback.
pub fn Mixer.new(input_count: PortCount, output_count: PortCount, room: Size) -> Mixer {
  claim (result.input_count, result.output_count, result.room) == (input_count, output_count, room)
  claim every input: Input {
    every output: Output { result.gain(input, output) == 0.0 }
  }

  claim never panics
  claim terminates

  blank = Entry { key: 0, gain: gains.off }
  Mixer {
    input_count,
    output_count,
    room,
    sounding: List.filled(room, blank),
    sounding_size: 0,
    next: List.filled(room, blank),
    sorter: Sorter(room, Ports { input_count, output_count }),
  }
}

// Forgets this mixer's gains, and carries on from those on which the other's last block ended. The
// crosspoints that were sounding there keep their places. Call it between two blocks.
pub fn Mixer.take_over(edit self, other: Mixer) fails TakeoverRefusal {
  claim (@input_count, @output_count, @room) == (old @input_count, old @output_count, old @room)
  claim if @input_count != other.input_count or @output_count != other.output_count {
    fails :other_ports
  } else if other.sounding_count() > @room {
    fails :too_little_room
  } else {
    succeeds
  }

  claim if succeeds {
    @sounding_count() == other.sounding_count() and every input: Input {
      every output: Output { @gain(input, output) == other.gain(input, output) }
    }
  } else {
    identical(self, old self)
  }

  claim never allocates
  claim never frees
  claim never panics
  claim terminates

  if (@input_count, @output_count) != (other.input_count, other.output_count) { fail :other_ports }
  if other.sounding_size > @room { fail :too_little_room }
  @sounding[..other.sounding_size].copy_from(other.sounding[..other.sounding_size])
  @sounding_size = other.sounding_size
}

// Mixes a block, in which each gain moves from where the last block left it to the table's. If the
// room is too small, the crosspoints that are sounding keep their places, and free places go to the
// others in order of output and then of input. The rest wait.
//
// `samples` has n samples for input 0, then n for input 1, and so on. `places` has n for each
// output in the same way, and all of them are overwritten. Despite its name, which callers rely on,
// it has nothing to do with the places in the room.
pub fn Mixer.mix(edit self, matrix: GainTable, samples: [F32], edit places: [F32]) -> MixReport
    fails WrongSize {
  spec n = samples.size / old @input_count
  spec outside = matrix.count_outside(old @input_count, old @output_count)
  spec playable = matrix.live_count() - outside
  claim succeeds == (samples.size == @input_count * n and places.size == @output_count * n)
  claim if fails { identical(self, old self) and identical(places, old places) }
  claim (@input_count, @output_count, @room) == (old @input_count, old @output_count, old @room)

  // The gains that the block ends on.
  claim if fails or n == 0 {
    every input: Input {
      every output: Output { @gain(input, output) == (old self).gain(input, output) }
    }
  } else {
    @follows(old self, matrix) and @sounding_count() == min(playable, @room)
  }

  claim if succeeds and n > 0 and playable <= @room {
    every input: Input {
      every output: Output { @gain(input, output) == @wanted_gain(matrix, input, output) }
    }
  }

  // Whatever else waits, a cleared crosspoint stops sounding, one that's sounding obeys its
  // fader, and no place goes unused.
  claim if succeeds and n > 0 {
    every input: Input {
      every output: Output {
        (was, now, wanted) =
          ((old self).gain(input, output), @gain(input, output), matrix.gain(input, output))
        (if wanted == 0.0 or was != 0.0 { now == wanted })
          and if now != wanted and Int(input) < @input_count and Int(output) < @output_count {
            @sounding_count() == @room
          }
      }
    }
  }

  claim if succeeds {
    every output in 0..@output_count {
      every at in 0..n {
        identical(places[output * n + at], @heard(old self, samples, output, at))
      }
    }
  }

  claim if succeeds {
    match result {
      :complete => playable <= @room and outside == 0
      :left_out(count) => playable <= @room and count == outside and count > 0
      :no_room(count) => count == playable - @room and count > 0
    }
  }

  claim if succeeds {
    every sample in places { sample.is_finite() }
  }

  claim never allocates
  claim never frees
  claim never panics
  claim terminates

  // Each search for an output's next source looks at the heads of two scenes.
  claim mixing.head.calls.size
    <= 2 * n * (@output_count + (old self).sounding_count() + @sounding_count())

  // Giving out places takes a few passes over the slots, and a lookup for each sounding crosspoint.
  claim Slots.count_entries_where.calls.size
    <= if playable > @room { 33 } else { Int(matrix.live_count() > @room) }
  claim Slots.get.calls.size <= if playable > @room { (old self).sounding_count() } else { 0 }

  length = @block_length(samples.size, places.size) else fail WrongSize {}
  sounding = @sounding[..@sounding_size]
  (size, report) = matrix.choose_scene(@ports(), sounding, edit @next, edit @sorter)

  // A block of no samples has no time for a fade, so the same scene goes on sounding.
  if length > 0 {
    (input_count, output_count, next) = (@input_count, @output_count, @next[..size])
    Block { input_count, output_count, length, sounding, next, samples }.mix(edit places)
    swap(edit @sounding, edit @next)
    @sounding_size = size
    proof turns_are_followed(old self, self, matrix)
    proof whole_scene_is_wanted(self, matrix)
  }

  report
}

// Returns the number of samples for each port, or none unless that's the same whole number for the
// inputs and the outputs.
fn Mixer.block_length(self, input_size: Size, output_size: Size) -> Size? {
  length = input_size / @input_count
  if input_size != @input_count * length { return none }
  if output_size == @output_count.checked_mul(length) { length } else { none }
}

fn Mixer.ports(self) -> Ports {
  Ports { input_count: @input_count, output_count: @output_count }
}
