// Times the mixer on quiet inputs, and panics if they slow it. Some processors are ten times slower
// on subnormal numbers, which a count of instructions wouldn't show. test/quiet_inputs.sh builds
// and runs this. In test/ itself, it would also be timed as a development build.

import crosspoint { GainTable, Input, Mixer }
import /bench/router { Router }

// A block may take this many times as long as one of noise.
const slack = 1.4

// Every gain goes from the one in `from` to the one in `to`, in each block that's timed.
type Fade {
  mixer: Mixer,
  from: GainTable,
  to: GainTable,
  noise: List<F32>,
  samples: List<F32>,
  outputs: List<F32>,
}

// Each output has 8 sources, and input 0 is one of them.
fn Fade.new(port_count: Int, length: Int, from: F32, to: F32) -> Fade {
  router = Router { port_count, sources_each: 8, length }
  secret = [u8(7); 16]
  noise = router.noise(2)
  Fade {
    mixer: router.mixer(),
    from: router.patched(1, from, secret, common: Input(0)),
    to: router.patched(1, to, secret, common: Input(0)),
    noise,
    samples: noise,
    outputs: noise,
  }
}

// Times a block in which the first few inputs stay at a level, and the others carry noise.
fn Fade.time(edit self, quiet_count: Int, level: F32) -> F64 {
  @samples[..].copy_from(@noise)
  _ = @mixer.mix(@from, @samples, edit @outputs)
  @samples[..quiet_count * @noise.size / @mixer.input_count].fill(level)
  start = Clock.monotonic()
  _ = @mixer.mix(@to, @samples, edit @outputs)
  (Clock.monotonic() - start).float_seconds()
}

// The machine may be busy, so each quiet block is timed just after one of noise, and the median of
// their ratios is judged. This leaves a quiet block's output in `outputs`.
fn Fade.check_time(edit self, quiet_count: Int, level: F32, what: Str) {
  var ratios = List<F64>()
  for _ in 0..51 {
    ordinary = @time(0, 0.0)
    ratios.push(@time(quiet_count, level) / ordinary)
  }

  ratio = ratios.sorted()[ratios.size / 2]
  if ratio > slack {
    Log.line("{what} at {level} took {ratio.to_fixed(1)} times as long as noise")
    panic("a quiet block was slow")
  }
}

fn check_large_router() {
  var fade = Fade(4096, 48, 0.5, 0.5)
  fade.check_time(1, 1e-40, "one input")

  for gain in [F32(0.5), 0.001] {
    fade = Fade(4096, 48, gain, gain)
    for level in [F32(1e-40), 2e-38, 1e-36] {
      fade.check_time(4096, level, "every input")
      if fade.outputs.any(sample => sample != 0.0) { panic("a silent input was heard") }
    }
  }

  fade = Fade(4096, 48, F32(1).ldexp(-24), 0.0)
  fade.check_time(4096, F32(1).ldexp(-50), "the faintest fade")
}

// An input dies away to nothing, at steady gains and in fades to and through zero. There's a length
// for each width of strip, since each has its own machine code.
fn check_every_level() {
  least = F32(1).ldexp(-24)
  for length in [3, 4, 16, 32, 48, 64] {
    for (from, to) in [(F32(1), F32(1)), (least, F32(0)), (-least, least)] {
      var fade = Fade(64, length, from, to)
      for exponent in reverse -150..=0 {
        fade.check_time(64, F32(1.1).ldexp(exponent), "{length} samples from {from} to {to}")
      }
    }
  }
}

fn main() {
  check_large_router()
  check_every_level()
}
