// What holds of a takeover and the block that follows it. Each rule is about several calls, so it's
// proved of a function that makes them. Users can't import this.

import ./crosspoint { GainTable, Input, Mixer, Output }

// Whatever its room, a mixer that takes over fades each gain from where the other left it, and each
// crosspoint that was sounding in the other keeps its place and follows its fader.
pub fn take_over_and_mix(
  edit mixer: Mixer,
  other: Mixer,
  matrix: GainTable,
  samples: [F32],
  edit outputs: [F32],
) {
  spec n = samples.size / other.input_count
  claim if succeeds {
    every output in 0..other.output_count {
      every at in 0..n {
        identical(outputs[output * n + at], mixer.heard(other, samples, output, at))
      }
    }
  }

  claim if succeeds and n > 0 {
    every input: Input {
      every output: Output {
        if other.gain(input, output) != 0.0 {
          mixer.gain(input, output) == matrix.gain(input, output)
        }
      }
    }
  }

  mixer.take_over(other)
  _ = mixer.mix(matrix, samples, edit outputs)
}

// With the same room, it plays and reports just what the other does, and ends on the same gains.
pub fn take_over_and_mix_both(
  edit standby: Mixer,
  edit mixer: Mixer,
  matrix: GainTable,
  samples: [F32],
  edit standby_outputs: [F32],
  edit outputs: [F32],
) -> Bool {
  require standby.room == mixer.room
  spec n = samples.size / old mixer.input_count
  claim if succeeds { result }
  claim if succeeds {
    every output in 0..mixer.output_count {
      every at in 0..n {
        identical(standby_outputs[output * n + at], outputs[output * n + at])
      }
    }
  }

  claim if succeeds {
    every input: Input {
      every output: Output { standby.gain(input, output) == mixer.gain(input, output) }
    }
  }

  standby.take_over(mixer)
  spec taken_over = standby
  standby_report = standby.mix(matrix, samples, edit standby_outputs)
  report = mixer.mix(matrix, samples, edit outputs)

  prove every input: Input {
    every output: Output { standby.gain(input, output) == mixer.gain(input, output) }
  } by {
    if n > 0 {
      crosspoint.only_gains_decide_places(
        taken_over,
        standby,
        matrix,
        old mixer,
        mixer,
        matrix,
        input,
        output,
      )
    }
  }

  prove every output in 0..mixer.output_count {
    every at in 0..n {
      identical(standby_outputs[output * n + at], outputs[output * n + at])
    }
  } by {
    crosspoint.only_gains_and_sources_matter(
      taken_over,
      standby,
      samples,
      old mixer,
      mixer,
      samples,
      Output(output),
      at,
    )
  }

  standby_report == report
}
