# crosspoint
A Stet package that stores the gains of an audio matrix with thousands of inputs and outputs, in
which almost every crosspoint is off. It keeps only the nonzero gains, as 16-bit floats, in a hash
table keyed by SipHash of the packed pair of ports. 65,536 live crosspoints take 768 KiB, where a
full 4,096 by 4,096 grid of 16-bit floats would take 32 MiB.

Add it to a program with `stet add PATH_TO_THIS_FOLDER audio/crosspoint`, and then:

```stet
import audio/crosspoint { GainTable, slots_for }

fn main() {
  // Leave room for 1,000 live crosspoints. The 16 random bytes are the hash's secret.
  var matrix = GainTable(slots_for(1000), Random.bytes(16))

  matrix.set(12, 100, 0.5)  // Input 12 feeds output 100.
  matrix.set(13, 100, 1.0)
  matrix.clear(13, 100)
  Console.print("{matrix.gain(12, 100)} {matrix.gain(13, 100)}")  // 0.5 0

  for live in matrix.live_crosspoints(100) {
    Console.print("input {live.input} at {live.gain}")  // input 12 at 0.5
  }
}
```

[demo/main.stet](demo/main.stet) mixes and displays an output. Build it with
`stet build demo/main.stet -o tmp/demo`, and run `tmp/demo`.

| Call | What it does | Allocates |
|-|-|-|
| `GainTable(slot_count, secret)` | Makes a table with every crosspoint off. `slot_count` is a power of two up to 2^32, and a slot takes 6 bytes. | Yes |
| `slots_for(live_count)` | Returns a slot count at which that many crosspoints fill at most half the table, or else 2^32. | No |
| `gain(input, output)` | Returns the gain, or zero if the crosspoint is off. | No |
| `set(input, output, gain)` | Stores the nearest 16-bit float, or clears the crosspoint if that's zero. Fails with `:invalid_gain` or `:full`. | No |
| `clear(input, output)` | Turns the crosspoint off. | No |
| `live_crosspoints(output)` | Lists the output's live crosspoints, in order of input. | Yes |
| `resized(slot_count)` | Returns a copy with another number of slots. Fails with `:full` if they're too few. | Yes |
| `live_count()`, `slot_count()` | Say how full the table is. | No |

Ports run from 0 to 65,535. `Input` and `Output` are distinct types, so two variables can't be passed
in the wrong order. Make one with `Input(n)`, or with `Input.of(n)`, which returns none if `n` is out
of range.

A gain is a linear factor, and may be negative. One whose size is at most 2^-25 (about -150 dB) rounds
to zero. A NaN, or one whose size is 65,520 or more, is invalid.

## Speed
A table never grows by itself, and works until its last slot is taken. But it slows down as it gets
close, so size it with `slots_for`. These are rough times from [bench/main.stet](bench/main.stet), on
a 2.1 GHz Xeon with AVX2, for a table of 131,072 slots.

| | Half full | 90% full | Full |
|-|-:|-:|-:|
| Read any crosspoint | 20 ns | 50 ns | 450 ns |
| Change a live one | 25 ns | 100 ns | 3 µs |
| Clear one and set it again | 80 ns | 1 µs | 0.8 ms |
| List an output with a few dozen live inputs | 35 µs | 35 µs | 35 µs |

Those are averages. In the full table, one `clear` can take 3 ms, which is longer than many audio
buffers last. `resized` takes about 10 ms if the copy is at most 90% full, but 0.3 s if it's full.

The system may not map a table's memory until it's first used. So the early calls on a new or resized
table can take page faults, even those that don't allocate: about 400 in all for a table of this size.
If your audio thread mustn't take any, have the host lock its memory, as `mlockall` does.

## What's proved
These hold for every table size and every secret.
- Unpacking a packed pair gives back exactly its input and output, for all ports below the limits.
- In a table of 2^k slots, the first 2^k probes from any slot visit every slot exactly once.
- A new table reads as zero everywhere. After `set`, the crosspoint reads as the rounded gain, and
  after `clear` as zero. Neither changes any other crosspoint.
- A crosspoint takes a slot exactly while its gain isn't zero. `set` fails only if the rounded gain
  isn't finite, or if it needs a new slot and none is free, and then it changes nothing.
- `set` never refuses a gain of zero, and never calls a gain invalid if its size is at most 65,504.
  Such a gain reads back within one part in 2,048, plus 3e-8, and never with the opposite sign.
- `gain` never returns a NaN or an infinity.
- `live_crosspoints` lists exactly the output's live crosspoints, with their gains, once each and in
  order of input.
- `resized` keeps every gain, and fails only if there would be fewer slots than live crosspoints.
- A table hashes with all 16 bytes of the secret that it was given. `set`, `clear` and `resized`
  keep that secret.
- No call in the table above panics or hangs, if its arguments are valid and memory doesn't run out.
- A read stops at the first slot that shows whether the crosspoint is there. If it has to pass n slots
  to get there, it compares at most n / 8 + 1 windows of eight slots, and probes at most n + 1 single
  ones. Even in a full table, n is at most one more than the farthest that any entry is from its home
  slot.
- While a slot is free, `set` and `clear` make at most n + 2 probes, where n is the number of taken
  slots in a row from the crosspoint's home slot on.
- Besides its quick pass over the whole table, `live_crosspoints` reads at most 64 single slots for
  each crosspoint that it lists.

The compiler also checks that the calls marked "No" above never allocate or free. It checks this
package's own native build, so put `claim never allocates` and `claim never frees` on your audio
callback too, as the demo does.

### Where the proofs stop
- They take std's SipHash and its conversion to and from 16-bit floats as given.
- The limits on work count windows, probes and single slots, and wouldn't see a loop that used none
  of them. The times above are only measured, and so is the memory that a table takes.
- They don't say that entries are close to their homes, which depends on the hash and on the secret
  staying secret. Nor do they limit the work of resizing, or of `set` and `clear` in a full table.
  In one that's nearly full, their limit can be most of the table.

### Only tested
- That a gain rounds to the nearest 16-bit float, at every halfway point, and the two thresholds
  above. So is that a NaN, an infinity or a gain from 65,520 up counts as invalid.
- That the hash is SipHash-1-3 of the whole pair, against OpenSSL's answers, and that it keeps regular
  patches close to their homes.
- That all the work of `gain`, `set` and `clear` on an absent crosspoint stays small in a full table.
- That it stays small on a live crosspoint too, in a half-full table.
- That swapped ports don't compile.

The tests also compare the table with a full grid, and run the built package with a million live
crosspoints.

### Checked at run time
A call panics unless a secret has 16 bytes, a slot count is a power of two in range, and the number
in `Input(n)` or `Output(n)` is a port. Each of those panics is tested.
