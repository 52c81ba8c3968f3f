// Times each call on a matrix of 4,096 inputs and outputs, in tables of several sizes and loads.

import crosspoint { GainTable, Input, Output }
import random

const port_count = 4096
const rounds = 5

data Pair { input: Input, output: Output }

fn random_pair(edit rng: random.Rng) -> Pair {
  Pair { input: Input(rng.below(port_count)), output: Output(rng.below(port_count)) }
}

// Prints the time for one of the calls that `work` makes, in its quickest round. The total that it
// returns is printed too, or the compiler could drop the work.
fn time<E>(name: Str, calls: Int, work: fn() -> F32 fails E) fails E {
  var best = F64.infinity(), total: F32 = 0.0
  for _ in 0..rounds {
    start = Clock.monotonic()
    total += work()
    best = min(best, (Clock.monotonic() - start).float_seconds())
  }

  nanoseconds = (best * 1e9 / F64(calls)).to_fixed(0)
  Console.print("  {name.pad_end(24)}{nanoseconds.pad_start(9)} ns   (total {total})")
}

fn read_all(matrix: GainTable, pairs: [Pair]) -> F32 {
  var total: F32 = 0.0
  for pair in pairs { total += matrix.gain(pair.input, pair.output) }
  total
}

fn time_table(slot_count: Int, live_count: Int) {
  Console.print("{live_count.with_commas()} live in {slot_count.with_commas()} slots")
  var rng = random.new(1)
  var matrix = GainTable(slot_count, rng.bytes(16)), live = List<Pair>()
  while live.size < live_count {
    pair = random_pair(edit rng)
    matrix.set(pair.input, pair.output, 0.5)
    if matrix.live_count() > live.size { live.push(pair) }
  }

  any_pairs = List.filled_by(200_000, _ => random_pair(edit rng))
  live_pairs = List.filled_by(200_000, _ => live[rng.below(live.size)])
  time("read any crosspoint", any_pairs.size, () => read_all(matrix, any_pairs))
  time("read a live one", live_pairs.size, () => read_all(matrix, live_pairs))
  time("change a live one", live_pairs.size, () => {
    for pair in live_pairs { matrix.set(pair.input, pair.output, 0.25) }
    F32(matrix.live_count())
  })

  time("clear one and set it", 1000, () => {
    for pair in live_pairs[..1000] {
      matrix.clear(pair.input, pair.output)
      matrix.set(pair.input, pair.output, 0.5)
    }

    F32(matrix.live_count())
  })

  time("list an output", 100, () => {
    var listed = 0
    for output in 0..100 { listed += matrix.live_crosspoints(Output(output)).size }
    F32(listed)
  })
}

fn main() {
  time_table(8192, 4096)
  time_table(131_072, 65_536)
  time_table(131_072, 118_000)
  time_table(131_072, 131_072)
  time_table(2_097_152, 1_048_576)
}
