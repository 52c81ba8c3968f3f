# Reviews

## 2027-01-07, at 2619d99
I found one bug, in what README.md promises about flush-to-zero. I found no wrong gain, sample or
report.

### What I tried
I added the package to a new project, built README.md's examples and the demo, and called the package
from C through thin exports, on an AMD EPYC.
- About 10 million random blocks, over a quarter of them crowded, matched a model written in C, bit
  for bit. So did every read, list, count and refusal between them. They had the lowest and highest
  ports, missing ports, full and resized tables, swapped tables, rooms from 0 up, wrong sizes, 0 to
  1,099 samples, and NaN, infinite, huge and subnormal values. They ran in a plain build, one without
  AVX-512, a development build and a release.
- A table of 2^32 slots was set, read, mixed and shrunk correctly. Fades of over 2^25 samples ended
  exactly, and stayed within 3.3e-7 of the line, relative to the larger gain.
- I timed blocks while changing one thing: the length, the room, the shape of the patch, and the
  number waiting or left out. I also timed resizing, with up to 2 million crosspoints, and measured
  the memory. Nothing was out of line with README.md.

### Bug: a host's flush-to-zero mode has no effect
**Input.** A C host calls `mix` through an `export fn`, in a library made by `stet release --lib c`.
It first turns on flush-to-zero, by `_mm_setcsr(_mm_getcsr() | 0x8040)`, or with `0x8000` alone. The
mixer is `Mixer(2, 2, 4)`, the table has 0→0 at 1, and input 0 has one sample, 1e-40.

**The right answer,** by README.md, is 0. Under Speed, it says that a block of subnormal samples took
6.4 ms, and that "a host can avoid that with the processor's flush-to-zero mode, which makes such
values zero".

**What it did.** Output 0 was 9.99995e-41 (bits `0x000116c2`), just as with the mode off. The router
with 4,096 ports put out subnormal samples too. So a host that follows the advice still does the
arithmetic that README.md times at six times the block's length, and isn't told. I couldn't see the
delay itself, since this processor is as quick on subnormals as on other samples.

That output does follow the rule in NOTES.md that subnormal samples are mixed exactly. But it's the
only remedy that README.md offers for those blocks, and the owner may have counted on it in deciding
that rule.

### For the owner to decide
These all follow the rules as written, and each could hurt a user. The first three use a mixer with
3 inputs, 2 outputs and room for 1, and inputs at 4, 8 and 16.
1. **A late standby plays other audio than the main.** The main plays 2→1, and then 0→0 is set. A
   standby starts on that same table. After 1,000 blocks, the main's outputs are 0 and 16, and the
   standby's are 4 and 0. Both report `:no_room(1)`, so the reports don't show it, and no call says
   which crosspoints have places. (This is an open question in NOTES.md.)
2. **A high port can wait for ever.** 2→1 waited through 1,000 blocks, while the one place was freed
   in each and went to a newer crosspoint on output 0. (This is the other open question.)
3. **Muting for one block can take a source off the air for good.** 2→1 is sounding, and 0→0 waits.
   Set 2→1 to 0 for one block, and then back to 1. It stays silent for as long as 0→0 is live, though
   the table reads it as 1, and the console's list would show it.
4. **Too many patches can still make every output miss its deadline.** With 4,096 ports, blocks of
   1 ms and room for 32,768, a table of 65,536 slots that's half full took 0.35 ms a block. With every
   slot taken, it took 5 ms. `set` accepts all of those patches. README.md gives this cost, and also
   that of handing out a place.

## 2027-01-07, at 46397fb
I found no new bug. The flush-to-zero bug above is still there, and I saw the delay that the last
review couldn't.

### What I tried
I added the package to a new project, and called it from Stet and from C, on a shared 2.1 GHz Intel
Xeon with AVX-512.
- **Every gain.** All 2^32 32-bit floats were set and read back. Each value, refusal and live count
  matched the processor's own conversion to 16 bits.
- **A standby on another target.** The same 4,000 random blocks gave the same checksum of samples and
  reports natively, with `--min`, under Valgrind, as JavaScript and as Wasm, across three secrets and
  slot counts. They had small rooms, missing ports, and samples of any bit pattern. The package's own
  tests pass as JavaScript, and as Wasm but for nine that can't run there. I didn't try Arm.
- **Threads.** Three mixers read one table at once, while a fourth thread listed its outputs. Each
  mixer played what one does alone, and each list had the right length.
- **The secret.** Printing a table, comparing two, encoding one as JSON and calling `hash_secret` from
  code or a `require` don't compile. Neither `trace` nor the panic for a wrong size shows the secret.
- **Mixing in place.** One slice can't be passed as both the samples and the places. One List can, and
  is copied, which `claim never allocates` on the callback catches. A callback in the new project that
  sets, clears, reads and mixes was proved never to allocate, free, panic or hang.
- **An old table.** After 20 million patches and clears, a block took as long as with a new table. It
  took a fifth longer if half of the cleared patches had had a port that the mixer lacks. Both
  benchmarks were in line with README.md, allowing for its busy spells.

### Still open: a host's flush-to-zero mode has no effect
**Input.** A C host calls `mix`, as in the last review. The router has 4,096 ports and 8 sources on
each output, all at 0.5, and input 0 is a source of every output. Blocks have 48 samples, and last 1 ms.

**The right answer,** by README.md, is that turning the mode on avoids the slow blocks.

**What it did.** These are medians of 301 blocks, with the cases taken in turn.

| Samples | Mode off | Mode on |
|-|-:|-:|
| Noise | 0.72 ms | 0.67 ms |
| Input 0 is 1e-40, and the rest are noise | 1.6 ms | 1.4 ms |
| All are 1e-40 | 7.2 ms | 7.0 ms |
| All are 2e-38, which isn't subnormal | 7.0 ms | 7.0 ms |

So one input that has decayed to a subnormal value, if it feeds every output, makes the whole router
miss its deadline. Nor is it enough for a host to zero its subnormal samples itself, since a subnormal
product is as slow. Samples of 1e-36 at gains of 0.001 took 6.6 ms, and samples of 1e-30 took 0.6 ms.

### For the owner to decide
These follow the rules as written, and add to the four above.
1. **Making more room clicks on every output.** The room is fixed, so more of it takes a new mixer,
   whose gains start at zero. With 0→0 at 1 and input 0 at 4, output 0 was 4, 4, 4, 4 from the old
   mixer, and then 1, 2, 3, 4 from the new one. Mixing one block with the new mixer first, and throwing
   it away, avoids that. README.md doesn't mention it.
2. **A very short block makes a fader jump.** A fade lasts one block, so in a block of one sample, a
   cleared crosspoint went from 4 straight to 0. A host that splits its buffer at each fader move can
   get such blocks. Each also pays for reading the table: on the router above, 1 sample took 0.8 ms,
   and 15 took 1.8 ms, where 48 took 0.9 ms in the same run.
3. **Shrinking a large table to fit can take half a minute.** A full 2,048 by 2,048 matrix took 0.75 s
   to set in 2^23 slots, and 35 s to resize to 2^22. For 1,024 by 1,024 in 2^20, resizing took 4.3 s.
   README.md gives 0.3 s for 131,072 slots, but doesn't say that this grows faster than the table.
