# crosspoint
This Stet package stores the gains of an audio matrix with thousands of inputs and outputs, and mixes
audio by them without clicks. Each pair of an input and an output is a *crosspoint*, and almost all of
them are off. So the package keeps only the *live* ones, whose gains aren't zero, as 16-bit floats in
a hash table that's keyed by a secret. 65,536 live crosspoints take 768 KiB, where a full 4,096 by
4,096 grid would take 32 MiB.

## Mixing a block
Add the package to a program with `stet add PATH_TO_THIS_FOLDER audio/crosspoint`. Put this in the
program's src/main.stet, and start it with `stet run`.

```stet
import audio/crosspoint { GainTable, Mixer, slots_for }

fn main() {
  // The table is sized for 1,000 live crosspoints. The 16 random bytes are the hash's secret.
  var matrix = GainTable(slots_for(1000), Random.bytes(16))
  matrix.set(2, 0, 0.5)  // Input 2 feeds output 0.

  // There are 3 inputs and 2 outputs, with 4 samples each. The mixer has room for 1,000 crosspoints.
  var mixer = Mixer(3, 2, 1000)
  samples: [F32; 12] = [1.0, 1.0, 1.0, 1.0, 5.0, 5.0, 5.0, 5.0, 8.0, 8.0, 8.0, 8.0]
  var outputs = [F32(0); 8]

  // The new crosspoint fades in, so this prints [1, 2, 3, 4, 0, 0, 0, 0].
  match mixer.mix(matrix, samples, edit outputs) {
    :complete => Console.print("{outputs}")
    :left_out(count) => Log.line("{count} crosspoints have ports that the mixer lacks")
    :no_room(count) => Log.line("{count} crosspoints are waiting for a place")
  }

  // This prints "input 2 at 0.5".
  for live in matrix.live_crosspoints(0) { Console.print("input {live.input} at {live.gain}") }
}
```

Make the table and the mixer outside the audio callback, and call `mix` inside it, once for each
*block* of audio. Each gain fades to the table's during the block. A mixer has a fixed *room*, which is
a number of *places*. A crosspoint is *sounding* if its gain wasn't zero when the last block ended, and
each of those takes a place. If the room is too small, the others *wait*, unheard.

[demo/main.stet](demo/main.stet) is a longer example, which you can run in this folder with
`stet run demo/main.stet`.

## What's proved
These hold for every table size and every secret. [The last section](#more-about-the-proofs) has the
limits on work, and says where the proofs stop.
- Unpacking a packed pair gives back exactly its ports. In a table of 2^k slots, the first 2^k probes
  from any slot visit every slot exactly once.
- A crosspoint reads as zero until you set it, then as its rounded gain, and as zero once you clear it.
  No other crosspoint changes. It takes a slot exactly while its gain isn't zero, and never reads as a
  NaN or an infinity.
- `set` fails only if the rounded gain isn't finite, or if it needs a slot and none is free, and then
  it changes nothing. It never refuses zero. A gain whose size is at most 65,504 is valid, and reads back
  within one part in 2,048, plus 3e-8, and never with the opposite sign.
- `live_crosspoints` and `resized` do what's said [below](#the-calls), and a table and its resized
  copies always hash with all 16 bytes of its secret.
- Each output sample is, bit for bit, the sum that's [described below](#how-the-mixer-behaves), and is
  never a NaN or an infinity. It depends only on that output's gains and its sources' samples. A
  crosspoint whose gain is zero at both ends of a block isn't heard.
- A new mixer's gains are zero. A block with samples ends on the table's gains, except for crosspoints
  that wait or are left out, and one of no samples changes no gain. Places are given out by the rules
  under [Room](#room), and a standby matches as that section says.
- `mix` and `take_over` fail exactly when they're said to, and then change nothing. Otherwise each
  report and its count are right.
- In a block with samples that follows a takeover, each gain fades from where the other mixer left it,
  and each crosspoint that was sounding ends on the table's gain. With the same room, the samples, the
  report and the final gains are just what the other mixer's would have been.
- No call panics or hangs, if its arguments are valid and memory doesn't run out. Those that are marked
  "No" below never allocate or free. That's checked in this package's own native build, so put
  `claim never allocates` and `claim never frees` on your audio callback too, as the demo does.

## What's only tested
- A gain rounds to the nearest 16-bit float, and is zero or invalid at just the thresholds given below.
- The hash is SipHash-1-3 of the whole pair, and it scatters regular patches well.
- The formula for fades ends exactly on the new gain, keeps a steady gain exact, stays close to the
  line and never turns back.
- Quiet inputs make no subnormal product or sum, and a block of them takes at most 1.4 times as long as
  one of noise.
- All the work of `gain`, `set` and `clear` stays small on an absent crosspoint in a full table, and on
  a live one in a half-full table. So does that of listing an output with nothing live.
- All the work of a block doesn't grow with inputs times outputs, with unused room, or with free places
  times waiting crosspoints.
- Swapped ports don't compile, and the invalid arguments listed below panic.

The tests also compare the table and the mixer with slow, plain versions. Scripts run them with a
million crosspoints and 65,536 ports, both with and without vector instructions.

## The calls
| Call | What it does | Allocates |
|-|-|-|
| `GainTable(slot_count, secret)` | Makes a table with every crosspoint off. `slot_count` is a power of two up to 2^32, and a slot takes 6 bytes. | Yes |
| `slots_for(live_count)` | Returns a slot count at which that many crosspoints fill at most half the table, or else 2^32. | No |
| `gain(input, output)` | Returns the gain, or zero if the crosspoint is off. | No |
| `set(input, output, gain)` | Stores the nearest 16-bit float, or clears the crosspoint if that's zero. Fails with `:invalid_gain` or `:full`. | No |
| `clear(input, output)` | Turns the crosspoint off. | No |
| `live_crosspoints(output)` | Lists the output's live crosspoints and their gains, in order of input. | Yes |
| `resized(slot_count)` | Returns a copy with the same gains and another number of slots. Fails with `:full` if they're too few. | Yes |
| `live_count()`, `slot_count()` | Say how full the table is. | No |
| `Mixer(input_count, output_count, room)` | Makes a mixer whose gains are all zero. It has from 1 to 65,536 ports each way, and `room` places. | Yes |
| `mixer.mix(matrix, samples, edit places)` | Mixes a block, and reports how much of the table it used. Fails with `WrongSize`. | No |
| `mixer.take_over(other)` | Carries on from the gains on which the other mixer's last block ended. Fails with `:other_ports` or `:too_little_room`. | No |

Ports run from 0 to 65,535. `Input` and `Output` are distinct types, so two variables can't be passed
in the wrong order. Make one with `Input(n)`, or with `Input.of(n)`, which returns none if `n` is out
of range.

A gain is a linear factor, and may be negative. One whose size is at most 2^-25 (about -150 dB) rounds
to zero. A NaN, or one whose size is 65,520 or more, is invalid.

A call panics unless a secret has 16 bytes, a slot count is a power of two in range, the number in
`Input(n)` or `Output(n)` is a port, a mixer has from 1 to 65,536 ports each way, and its room isn't
negative.

## How the mixer behaves
`samples` has n samples for input 0, then n for input 1, and so on. `places` has n for each output in
the same way, and every one is overwritten. Despite its name, that parameter has nothing to do with the
room. The table and n may differ from block to block.

An output sample starts at zero, and each source's sample times its gain is added, in order of input.
Each product and each sum is rounded to 32 bits.

| If | Then |
|-|-|
| Some crosspoints wait | It reports `:no_room(count)`, with the number that wait. |
| Some have a port that the mixer lacks | They're left out, take no room and don't count as waiting. If none wait, it reports `:left_out(count)`. |
| An input sample is a NaN or an infinity | It counts as silence. |
| An input sample's size is below 2^-50 (about -301 dB) | It counts as silence. An output may still be smaller than that. |
| An output sample's arithmetic overflows | It's zero. |
| `samples` and `places` don't have the same whole n | It fails with `WrongSize`, and nothing changes. |
| n is 0 | Nothing changes. It reports what a longer block would. |

### Fades
Each gain moves in a straight line, from where the last block ended (`old`) to the table's (`new`).
At sample k, counted from 1, it's

    new + (old - new) * ((n - k) / n)

The whole numbers n - k and n become 32-bit floats, which is exact up to 2^24. The division, the
subtraction of the gains, the product and the sum are each rounded to the nearest 32-bit float, and
none is fused. So the last sample has exactly the new gain, as does every sample if the gain hasn't
changed. In between, it's off the line by at most 5e-7 times the larger gain's size.

A new crosspoint fades in, a cleared one fades out, and another table gives a crossfade. Those that
are fading out don't count against the room.

**A fade lasts one block, so a very short block makes a fader jump.** In a block of one sample, a source
at 4 that you clear goes straight to 0. Such a block still pays for reading the whole table.

### Room
If the table has more live crosspoints than the mixer has places, only those that don't fit miss out.
- One that's sounding keeps its place while it's live, and follows its fader.
- One that's no longer live fades out, and its place is free in that same block.
- Free places go to the others, lowest output first and then lowest input, and those fade in. The rest
  wait, unheard, and stay in the table.

**While others wait, a source that you mute for even one block loses its place.** When you unmute it, it
waits too.

Two mixers with the same ports and room stay alike, bit for bit, if they start on the same gains and get
the same samples and table gains in every block. The secret, the slot count and the order of the changes
between two blocks make no difference. But who has a place depends on earlier blocks. So while any
crosspoint waits, a standby can play other ones than the main if it gets a change in another block, or
starts late without [taking over](#taking-over).

### Taking over
A mixer's room is fixed. To change it without a click, make another mixer outside the audio callback,
and have that one take over inside it, between two blocks.

```stet
fn change_mixers(edit on_air: Mixer, edit spare: Mixer) {
  claim never allocates
  claim never frees

  spare.take_over(on_air)
  swap(edit on_air, edit spare)  // Drop the old one later, outside the callback.
}
```

- It carries on from the gains on which the other's last block ended. It forgets its own, with no
  fade, so take over from the mixer that played the last block.
- The crosspoints that were sounding keep their places, and its own room applies from then on. Any
  that were waiting fade in, as far as that room allows.
- The other mixer is unchanged.
- It fails with `:other_ports` if the two have different numbers of inputs or of outputs, or else with
  `:too_little_room` if more crosspoints are sounding than it has room for. Then nothing changes.

## Speed
### The table
A table never grows by itself, and works until its last slot is taken. But it slows down as it gets
close, so size it with `slots_for`. These are rough times from [bench/main.stet](bench/main.stet), on
a 2.1 GHz Xeon with AVX2, for a table of 131,072 slots.

| | Half full | 90% full | Full |
|-|-:|-:|-:|
| Read any crosspoint | 20 ns | 50 ns | 450 ns |
| Change a live one | 25 ns | 100 ns | 3 µs |
| Clear one and set it again | 80 ns | 1 µs | 0.8 ms |
| List an output with a few dozen live inputs | 35 µs | 35 µs | 35 µs |

Those are averages. In the full table, one `clear` can take 3 ms, which is longer than many audio
buffers last. `resized` takes about 10 ms if the copy is at most 90% full, but 0.3 s if it's full.

**Shrinking a table to fit exactly takes time that grows faster than the table:** about 0.5 s for
262,144 crosspoints, and 39 s for 4,194,304. So size the copy with `slots_for` too.

The system may not map a table's memory until it's first used. So the early calls on a new or resized
table can take page faults, even those that don't allocate: about 400 in all for a table of this size.
If your audio thread mustn't take any, have the host lock its memory, as `mlockall` does.

### The mixer
These are median times for a block, from [bench/mixer.stet](bench/mixer.stet), on a 2.1 GHz Xeon with
AVX-512. Each is from the quickest of five runs. The sources are picked at random, and the table is half
full. In the last column, each block is a crossfade to other crosspoints, so it mixes twice as many.

| Ports each way | Sources on each | Samples | Lasts, at 48 kHz | Steady | Every gain changing | Every source replaced |
|-:|-:|-:|-:|-:|-:|-:|
| **4,096** | **8** | **48** | **1 ms** | **0.60 ms** | **0.60 ms** | **0.89 ms** |
| The same, with only AVX2 | | | 1 ms | 0.73 ms | 0.73 ms | 1.2 ms |
| 4,096 | 8 | 16 | 0.33 ms | 0.56 ms | 0.56 ms | 0.79 ms |
| 4,096 | 8 | 64 | 1.3 ms | 0.64 ms | 0.64 ms | 1.0 ms |
| 4,096 | 8 | 256 | 5.3 ms | 2.0 ms | 2.2 ms | 4.2 ms |
| 4,096 | 8 | 1,024 | 21 ms | 12 ms | 12 ms | 23 ms |
| 65,536 | 1 | 48 | 1 ms | 2.8 ms | 2.9 ms | 4.1 ms |

That machine is a shared virtual one. In its busy spells the medians were up to 1.8 times these, and
in the first row about one block in a hundred took 1.1 ms, or 1.9 ms in the last column. So time your
own, on a core that the audio has to itself.

- Each block reads every slot, at about 1.3 ns each, and sorts the live crosspoints. That's about half
  of the first row's time. So don't make a table much larger than `slots_for` says.
- A block of quiet inputs takes as long as one of noise, and the host needn't set any mode. Samples
  below 2^-50 count as silence, which keeps the arithmetic clear of slow, subnormal numbers.

**While some crosspoints wait, a block takes longer.** These times are from the same runs, for the first
row's router with room for 32,768. The third row varied from 7.5 to 25 ms in these and other runs.

| Waiting | Slots | No place is free | One place changes hands | Every source replaced |
|-:|-:|-:|-:|-:|
| **10** | **65,536** | **0.81 ms** | **1.4 ms** | **2.0 ms** |
| 32,768 | 131,072 | 0.96 ms | 2.1 ms | 3.2 ms |
| 32,768 | 65,536, all taken | 9.2 ms | 7.5 ms | 10 ms |
| 1,000,000 | 2,097,152 | 2.0 ms | 34 ms | 37 ms |

Each such block looks up every sounding crosspoint, which is slow in a table that's nearly full. One
that gives out a place also makes up to 32 quick passes over the slots, to find who's next. So at this
size it misses its millisecond, even with only a few waiting.

`take_over` copies 6 bytes for each sounding crosspoint. That took 8 µs for 32,768 of them, or 0.14 ms
into a mixer whose memory hadn't been used yet, and 1 to 2.5 ms for a million.

A mixer takes 18 bytes for each crosspoint of its room, and 8 for each input or each output, whichever
are more. That's 608 KiB for the first row's router, and 1.6 MiB for the last row's, besides the table
and your samples. Like a new table, a new mixer can take page faults.

## More about the proofs
### Limits on work
These are proved. A search for a crosspoint starts at its *home slot*, which the hash picks, and each
single slot that it visits is a *probe*.
- A read goes no farther than it must to tell whether the crosspoint is there. To pass n slots, it
  compares at most n / 8 + 1 windows of eight slots, and makes at most n + 1 probes. Even in a full
  table, n is at most one more than the farthest that any entry is from its home slot.
- While a slot is free, `set` and `clear` make at most n + 2 probes, where n is the number of taken
  slots in a row from the crosspoint's home slot on.
- A block of n samples looks for an output's next source at most n × (outputs + g) times, where
  g is the number of nonzero gains at its start plus the number at its end.
- To give out places, a block makes at most 33 counting passes over the slots, and one lookup for each
  crosspoint that was sounding. If none waits, it makes no lookup and at most one such pass, which is
  only for a table with more live crosspoints than the room.
- Besides its quick pass over the table, the scan inside `live_crosspoints` reads at most 64 single
  slots for each crosspoint that it finds.
- Each of the mixer's lists is as long as its room, or as its larger number of ports.

### Where the proofs stop
- They take std's SipHash and its conversion to and from 16-bit floats as given.
- They take the processor to be in its usual floating-point mode, without flush-to-zero.
- The limits on work count windows, probes, single slots, lookups, counting passes and searches for a
  source, and wouldn't see a loop that used none of them. The times above are only measured, and so
  are the bytes that a table or a mixer takes.
- They don't say that entries are close to their homes, which depends on the hash and on the secret
  staying secret. Nor do they limit the work of resizing, or of `set` and `clear` in a full table.
  In one that's nearly full, their limit can be most of the table.
