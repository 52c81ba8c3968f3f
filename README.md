# crosspoint
A Stet package that stores the gains of an audio matrix with thousands of inputs and outputs, in
which almost every crosspoint is off. It keeps only the nonzero gains, as 16-bit floats, in a hash
table keyed by SipHash of the packed pair of ports. 65,536 live crosspoints take 768 KiB, where a
full 4,096 by 4,096 grid of 16-bit floats would take 32 MiB. Its [mixer](#mixing) plays blocks of
audio from a table, without clicks.

Add it to a program with `stet add PATH_TO_THIS_FOLDER audio/crosspoint`, and then:

```stet
import audio/crosspoint { GainTable, slots_for }

fn main() {
  // Leave room for 1,000 live crosspoints. The 16 random bytes are the hash's secret.
  var matrix = GainTable(slots_for(1000), Random.bytes(16))

  matrix.set(12, 100, 0.5)  // Input 12 feeds output 100.
  matrix.set(13, 100, 1.0)
  matrix.clear(13, 100)
  Console.print("{matrix.gain(12, 100)} {matrix.gain(13, 100)}")  // 0.5 0

  for live in matrix.live_crosspoints(100) {
    Console.print("input {live.input} at {live.gain}")  // input 12 at 0.5
  }
}
```

[demo/main.stet](demo/main.stet) mixes blocks and displays an output. Build it with
`stet build demo/main.stet -o tmp/demo`, and run `tmp/demo`.

| Call | What it does | Allocates |
|-|-|-|
| `GainTable(slot_count, secret)` | Makes a table with every crosspoint off. `slot_count` is a power of two up to 2^32, and a slot takes 6 bytes. | Yes |
| `slots_for(live_count)` | Returns a slot count at which that many crosspoints fill at most half the table, or else 2^32. | No |
| `gain(input, output)` | Returns the gain, or zero if the crosspoint is off. | No |
| `set(input, output, gain)` | Stores the nearest 16-bit float, or clears the crosspoint if that's zero. Fails with `:invalid_gain` or `:full`. | No |
| `clear(input, output)` | Turns the crosspoint off. | No |
| `live_crosspoints(output)` | Lists the output's live crosspoints, in order of input. | Yes |
| `resized(slot_count)` | Returns a copy with another number of slots. Fails with `:full` if they're too few. | Yes |
| `live_count()`, `slot_count()` | Say how full the table is. | No |
| `Mixer(input_count, output_count, room)` | Makes a mixer whose gains are all zero. It has from 1 to 65,536 ports each way, and plays up to `room` live crosspoints. | Yes |
| `mixer.mix(matrix, samples, edit places)` | Mixes a block, and reports how much of the table it used. Fails with `WrongSize`. | No |
| `mixer.take_over(other)` | Carries on from the gains on which the other mixer's last block ended. Fails with `:other_ports` or `:too_little_room`. | No |

Ports run from 0 to 65,535. `Input` and `Output` are distinct types, so two variables can't be passed
in the wrong order. Make one with `Input(n)`, or with `Input.of(n)`, which returns none if `n` is out
of range.

A gain is a linear factor, and may be negative. One whose size is at most 2^-25 (about -150 dB) rounds
to zero. A NaN, or one whose size is 65,520 or more, is invalid.

## Mixing
Make a `Mixer` outside the audio callback, and call `mix` inside it.

```stet
import audio/crosspoint { GainTable, Mixer, slots_for }

fn main() {
  var matrix = GainTable(slots_for(1000), Random.bytes(16))
  matrix.set(2, 0, 0.5)

  // There are 3 inputs and 2 outputs, with 4 samples each, and room for 1,000 live crosspoints.
  var mixer = Mixer(3, 2, 1000)
  samples: [F32; 12] = [1.0, 1.0, 1.0, 1.0, 5.0, 5.0, 5.0, 5.0, 8.0, 8.0, 8.0, 8.0]
  var places = [F32(0); 8]

  match mixer.mix(matrix, samples, edit places) {
    :complete => Console.print("{places}")  // [1, 2, 3, 4, 0, 0, 0, 0]
    :left_out(count) => Log.line("{count} crosspoints have ports that the mixer lacks")
    :no_room(count) => Log.line("{count} crosspoints are waiting for a place")
  }
}
```

`samples` has n samples for input 0, then n for input 1, and so on. `places` has n for each output in
the same way, and every one is overwritten. The table and n may differ from block to block.

An output sample starts at zero, and each source's sample times its gain is added, in order of input.
Each product and each sum is rounded to 32 bits.

**Fades.** Each gain moves in a straight line, from where the last block ended (`old`) to the table's
(`new`). At sample k, counted from 1, it's

    new + (old - new) * ((n - k) / n)

The whole numbers n - k and n become 32-bit floats, which is exact up to 2^24. The division, the
subtraction of the gains, the product and the sum are each rounded to the nearest 32-bit float, and
none is fused. So the last sample has exactly the new gain, as does every sample if the gain hasn't
changed. In between, it's off the line by at most 5e-7 times the larger gain's size.

A new crosspoint fades in, a cleared one fades out, and another table gives a crossfade. Those that
are fading out don't count against the room.

**A fade lasts one block, so a very short block makes a fader jump.** In a block of one sample, a source
at 4 that you clear goes straight to 0. Such a block still pays for reading the whole table.

**Room.** The mixer has `room` places for live crosspoints. If the table has more, only those that
don't fit miss out.
- One that was sounding when the last block ended keeps its place while it's live, and follows its
  fader.
- One that's no longer live fades out, and its place is free in that same block.
- Free places go to the others, lowest output first and then lowest input, and those fade in. The rest
  wait, unheard, and stay in the table.

**While others wait, a source that you mute for even one block loses its place.** When you unmute it, it
waits too.

Who has a place depends on earlier blocks. A standby is only promised to match the main while some
wait if it has the same room, starts from the same mixer gains, and gets the same table gains at each
block. To start it from the main's gains, have it [take over](#taking-over).

| If | Then |
|-|-|
| Some crosspoints wait | It reports `:no_room(count)`, with the number that wait. |
| Some have a port that the mixer lacks | They're left out, take no room and don't count as waiting. If none wait, it reports `:left_out(count)`. |
| An input sample is a NaN or an infinity | It counts as silence. |
| An input sample's size is below 2^-50 (about -301 dB) | It counts as silence. An output may still be smaller than that. |
| An output sample's arithmetic overflows | It's zero. |
| `samples` and `places` don't have the same whole n | It fails with `WrongSize`, and nothing changes. |
| n is 0 | Nothing changes. It reports what a longer block would. |

### Taking over
A mixer's room is fixed. To change it without a click, make another mixer outside the audio callback,
and have that one take over inside it, between two blocks.

```stet
fn change_mixers(edit on_air: Mixer, edit spare: Mixer) {
  claim never allocates
  claim never frees

  spare.take_over(on_air)
  swap(edit on_air, edit spare)  // Drop the old one later, outside the callback.
}
```

- It carries on from the gains on which the other's last block ended. It forgets its own, with no
  fade, so take over from the mixer that played the last block.
- The crosspoints that were sounding keep their places, and its own room applies from then on. Any
  that were waiting fade in, as far as that room allows.
- The other mixer is unchanged.
- It fails with `:other_ports` if the two have different numbers of inputs or of outputs, or else with
  `:too_little_room` if more crosspoints are sounding than it has room for. Then nothing changes.

## Speed
### The table
A table never grows by itself, and works until its last slot is taken. But it slows down as it gets
close, so size it with `slots_for`. These are rough times from [bench/main.stet](bench/main.stet), on
a 2.1 GHz Xeon with AVX2, for a table of 131,072 slots.

| | Half full | 90% full | Full |
|-|-:|-:|-:|
| Read any crosspoint | 20 ns | 50 ns | 450 ns |
| Change a live one | 25 ns | 100 ns | 3 µs |
| Clear one and set it again | 80 ns | 1 µs | 0.8 ms |
| List an output with a few dozen live inputs | 35 µs | 35 µs | 35 µs |

Those are averages. In the full table, one `clear` can take 3 ms, which is longer than many audio
buffers last. `resized` takes about 10 ms if the copy is at most 90% full, but 0.3 s if it's full.

**Shrinking a table to fit exactly takes time that grows faster than the table:** about 0.5 s for
262,144 crosspoints, and 39 s for 4,194,304. So size the copy with `slots_for` too.

The system may not map a table's memory until it's first used. So the early calls on a new or resized
table can take page faults, even those that don't allocate: about 400 in all for a table of this size.
If your audio thread mustn't take any, have the host lock its memory, as `mlockall` does.

### The mixer
These are median times for a block, from [bench/mixer.stet](bench/mixer.stet), on a 2.0 GHz Xeon with
AVX-512. The sources are picked at random, and the table is half full. In the last column, each block
is a crossfade to other crosspoints, so twice as many are sounding.

| Ports each way | Sources on each | Samples | Lasts, at 48 kHz | Steady | Every gain changing | Every source replaced |
|-:|-:|-:|-:|-:|-:|-:|
| **4,096** | **8** | **48** | **1 ms** | **0.63 ms** | **0.63 ms** | **0.92 ms** |
| The same, with only AVX2 | | | 1 ms | 0.70 ms | 0.70 ms | 1.15 ms |
| 4,096 | 8 | 16 | 0.33 ms | 0.56 ms | 0.56 ms | 0.80 ms |
| 4,096 | 8 | 64 | 1.3 ms | 0.63 ms | 0.63 ms | 0.96 ms |
| 4,096 | 8 | 256 | 5.3 ms | 2.6 ms | 2.7 ms | 5.1 ms |
| 4,096 | 8 | 1,024 | 21 ms | 16 ms | 17 ms | 26 ms |
| 65,536 | 1 | 48 | 1 ms | 4.0 ms | 4.5 ms | 6.7 ms |

That machine is a shared virtual one. In its busy spells the medians were up to 1.8 times these, and
in the first row about one block in a hundred took 1.1 ms, or 1.7 ms in the last column. So time your
own, on a core that the audio has to itself.

- Each block reads every slot, at about 1.3 ns each, and sorts the live crosspoints. That's about half
  of the first row's time. So don't make a table much larger than `slots_for` says.
- A block of quiet inputs takes as long as one of noise, and the host needn't set any mode. Samples
  below 2^-50 count as silence, which keeps the arithmetic clear of slow, subnormal numbers.

**While some crosspoints wait,** a block takes longer. These are medians for the first row's router,
with room for 32,768, and 48 samples that last 1 ms. In the same runs, a steady table that fits took
0.60 ms.

| Waiting | Slots | No place is free | One place changes hands | Every source replaced |
|-:|-:|-:|-:|-:|
| **10** | **65,536** | **0.87 ms** | **1.4 ms** | **1.9 ms** |
| 32,768 | 131,072 | 1.2 ms | 2.7 ms | 3.1 ms |
| 32,768 | 65,536, all taken | 11 ms | 11 ms | 12 ms |
| 1,000,000 | 2,097,152 | 2.0 ms | 34 ms | 37 ms |

Each such block looks up every sounding crosspoint, which is slow in a table that's nearly full. One
that gives out a place also makes up to 32 quick passes over the slots, to find who's next. So at this
size it misses its millisecond, even with only a few waiting.

`take_over` copies 6 bytes for each sounding crosspoint. That took 8 µs for 32,768 of them, or 0.14 ms
into a mixer whose memory hadn't been used yet, and 1 to 2.5 ms for a million.

A mixer takes 18 bytes for each crosspoint of its room, and 8 for each input or each output, whichever
are more. That's 608 KiB for the first row's router, and 1.6 MiB for the last row's, besides the table
and your samples. Like a new table, a new mixer can take page faults.

## What's proved
These hold for every table size and every secret. A search for a crosspoint starts at its *home
slot*, which the hash picks, and each single slot that it visits is a *probe*.

### The table
- Unpacking a packed pair gives back exactly its input and output, for all ports below the limits.
- In a table of 2^k slots, the first 2^k probes from any slot visit every slot exactly once.
- A new table reads as zero everywhere. After `set`, the crosspoint reads as the rounded gain, and
  after `clear` as zero. Neither changes any other crosspoint.
- A crosspoint takes a slot exactly while its gain isn't zero. `set` fails only if the rounded gain
  isn't finite, or if it needs a new slot and none is free, and then it changes nothing.
- `set` never refuses a gain of zero, and never calls a gain invalid if its size is at most 65,504.
  Once it's set, such a gain reads back within one part in 2,048, plus 3e-8, and never with the
  opposite sign.
- `gain` never returns a NaN or an infinity.
- `live_crosspoints` lists exactly the output's live crosspoints, with their gains, once each and in
  order of input.
- `resized` keeps every gain, and fails only if there would be fewer slots than live crosspoints.
- A table hashes with all 16 bytes of the secret that it was given. `set`, `clear` and `resized`
  keep that secret.

### The mixer
- Every output sample is, bit for bit, the sum of that output's sources that's described under Mixing,
  by the formula for fades. An input sample counts as silence just when it's a NaN, an infinity or
  below 2^-50 in size. An output is never a NaN or an infinity.
- A new mixer's gains are zero. A block with samples ends on the table's gains, for the ports that the
  mixer has, except that a crosspoint that waits is at zero. A block of no samples changes no gain.
- However many crosspoints the table has, one that you cleared is down to zero after one block with
  samples. One that's sounding and still live keeps its place, and follows its fader.
- None waits unless every place is taken, and free places go in order of output and then of input.
- A crosspoint whose gain is zero at both ends of a block isn't heard, and an output that has no other
  kind is silent.
- An output depends only on the mixer's gains for it and on its sources' samples. No other input
  reaches it.
- Two mixers with the same ports and room stay alike, bit for bit, if they start on the same gains and
  get the same samples and table gains in every block. The secret, the slot count and the order of the
  changes between two blocks make no difference. This doesn't cover a standby that starts late without
  taking over, or gets a change in another block: while any crosspoint waits, it can play other ones
  than the main.
- `mix` fails exactly when a size is wrong, and then changes neither the mixer nor the places.
  Otherwise its report is right, and so is the number that wait or are left out.
- `take_over` fails exactly when the ports differ or its room is too small for what's sounding, and
  then changes nothing. Otherwise the mixer has just the other's gains, and keeps its own room.
- If a block with samples follows a takeover, each gain fades from where the other mixer left it. Each
  crosspoint that the other was playing ends on the table's gain, whatever the room.
- With the same room, that block is the one that the other mixer would have played, bit for bit. The
  report is the same, and so are the gains on which it ends.

### Limits on work
- A read goes no farther than it must to tell whether the crosspoint is there. To pass n slots, it
  compares at most n / 8 + 1 windows of eight slots, and makes at most n + 1 probes. Even in a full
  table, n is at most one more than the farthest that any entry is from its home slot.
- While a slot is free, `set` and `clear` make at most n + 2 probes, where n is the number of taken
  slots in a row from the crosspoint's home slot on.
- A block of n samples looks for an output's next source at most n × (outputs + sounding) times, where
  `sounding` is the number of nonzero gains at its start plus the number at its end.
- To give out places, a block makes at most 33 counting passes over the slots, and one lookup for each
  crosspoint that was sounding. If none waits, it makes no lookup and at most one such pass, which is
  only for a table with more live crosspoints than the room.
- Besides its quick pass over the table, the scan inside `live_crosspoints` reads at most 64 single
  slots for each crosspoint that it finds. The work of the whole call is only tested, on outputs with
  nothing live.
- Each of the mixer's lists is as long as its room, or as its larger number of ports.

### Panics, hangs and allocation
No call in the list of calls panics or hangs, if its arguments are valid and memory doesn't run out.

The compiler also checks that the calls marked "No" above never allocate or free. It checks this
package's own native build, so put `claim never allocates` and `claim never frees` on your audio
callback too, as the demo does.

### Where the proofs stop
- They take std's SipHash and its conversion to and from 16-bit floats as given.
- They take the processor to be in its usual floating-point mode, without flush-to-zero.
- The limits on work count windows, probes, single slots, lookups, counting passes and searches for a
  source, and wouldn't see a loop that used none of them. The times above are only measured, and so
  are the bytes that a table or a mixer takes.
- They don't say that entries are close to their homes, which depends on the hash and on the secret
  staying secret. Nor do they limit the work of resizing, or of `set` and `clear` in a full table.
  In one that's nearly full, their limit can be most of the table.

### Only tested
- That a gain rounds to the nearest 16-bit float, at every halfway point, and the two thresholds
  above. So is that a NaN, an infinity or a gain from 65,520 up counts as invalid.
- That the hash is SipHash-1-3 of the whole pair, against OpenSSL's answers, and that it keeps regular
  patches close to their homes.
- That all the work of `gain`, `set` and `clear` on an absent crosspoint stays small in a full table.
- That it stays small on a live crosspoint too, in a half-full table.
- That the formula for fades gives exactly the new gain at the last sample and when nothing changes,
  and that it stays close to the line and never turns back.
- That all of a block's work, with its sorting, doesn't grow with inputs times outputs or unused room,
  or with free places times waiting crosspoints.
- That quiet inputs make no subnormal product or sum, and that a block of them takes at most 1.4 times
  as long as one of noise, at every power of two down to zero.
- That swapped ports don't compile.

The tests also compare the table with a full grid, and run the built package with a million live
crosspoints. They compare the mixer with one that goes through every crosspoint, and run the built
mixer with 65,536 ports, with a million crosspoints waiting, through a takeover, and beside a standby.

### Checked at run time
A call panics unless a secret has 16 bytes, a slot count is a power of two in range, the number in
`Input(n)` or `Output(n)` is a port, a mixer has from 1 to 65,536 ports each way, and its room isn't
negative. Each of those panics is tested.
