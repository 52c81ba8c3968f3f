# Reviews

## 2027-01-07, at 2619d99
I found one bug, in what README.md promises about flush-to-zero. I found no wrong gain, sample or
report.

### What I tried
I added the package to a new project, built README.md's examples and the demo, and called the package
from C through thin exports, on an AMD EPYC.
- About 10 million random blocks, over a quarter of them crowded, matched a model written in C, bit
  for bit. So did every read, list, count and refusal between them. They had the lowest and highest
  ports, missing ports, full and resized tables, swapped tables, rooms from 0 up, wrong sizes, 0 to
  1,099 samples, and NaN, infinite, huge and subnormal values. They ran in a plain build, one without
  AVX-512, a development build and a release.
- A table of 2^32 slots was set, read, mixed and shrunk correctly. Fades of over 2^25 samples ended
  exactly, and stayed within 3.3e-7 of the line, relative to the larger gain.
- I timed blocks while changing one thing: the length, the room, the shape of the patch, and the
  number waiting or left out. I also timed resizing, with up to 2 million crosspoints, and measured
  the memory. Nothing was out of line with README.md.

### Bug: a host's flush-to-zero mode has no effect
**Input.** A C host calls `mix` through an `export fn`, in a library made by `stet release --lib c`.
It first turns on flush-to-zero, by `_mm_setcsr(_mm_getcsr() | 0x8040)`, or with `0x8000` alone. The
mixer is `Mixer(2, 2, 4)`, the table has 0→0 at 1, and input 0 has one sample, 1e-40.

**The right answer,** by README.md, is 0. Under Speed, it says that a block of subnormal samples took
6.4 ms, and that "a host can avoid that with the processor's flush-to-zero mode, which makes such
values zero".

**What it did.** Output 0 was 9.99995e-41 (bits `0x000116c2`), just as with the mode off. The router
with 4,096 ports put out subnormal samples too. So a host that follows the advice still does the
arithmetic that README.md times at six times the block's length, and isn't told. I couldn't see the
delay itself, since this processor is as quick on subnormals as on other samples.

That output does follow the rule in NOTES.md that subnormal samples are mixed exactly. But it's the
only remedy that README.md offers for those blocks, and the owner may have counted on it in deciding
that rule.

### For the owner to decide
These all follow the rules as written, and each could hurt a user. The first three use a mixer with
3 inputs, 2 outputs and room for 1, and inputs at 4, 8 and 16.
1. **A late standby plays other audio than the main.** The main plays 2→1, and then 0→0 is set. A
   standby starts on that same table. After 1,000 blocks, the main's outputs are 0 and 16, and the
   standby's are 4 and 0. Both report `:no_room(1)`, so the reports don't show it, and no call says
   which crosspoints have places. (This is an open question in NOTES.md.)
2. **A high port can wait for ever.** 2→1 waited through 1,000 blocks, while the one place was freed
   in each and went to a newer crosspoint on output 0. (This is the other open question.)
3. **Muting for one block can take a source off the air for good.** 2→1 is sounding, and 0→0 waits.
   Set 2→1 to 0 for one block, and then back to 1. It stays silent for as long as 0→0 is live, though
   the table reads it as 1, and the console's list would show it.
4. **Too many patches can still make every output miss its deadline.** With 4,096 ports, blocks of
   1 ms and room for 32,768, a table of 65,536 slots that's half full took 0.35 ms a block. With every
   slot taken, it took 5 ms. `set` accepts all of those patches. README.md gives this cost, and also
   that of handing out a place.
