# Notes

## Open questions about the spec
- **Who declares the port limits?** The spec doesn't say, and gives no numbers. The package declares
  them: 65,536 inputs and 65,536 outputs, numbered from 0. A table isn't told the size of its own
  matrix, so a router with fewer ports has to check its own numbers.
- **Does a table grow?** "A table with a free slot" suggests that one can fill up. It never grows by
  itself, since that would stall the audio. A full table refuses a new crosspoint, and the caller
  can ask for a resized copy.
- **What happens to a gain that 16 bits can't hold?** One that rounds to zero turns the crosspoint
  off. A NaN, or one that rounds to infinity, is refused.
- **Must a table stay fast when it's full?** The spec only says that an insert succeeds while a slot
  is free. So every slot can be used, and near the end a `set` or a `clear` can take milliseconds, and
  resizing to a full table of four million slots takes most of a minute. Keeping spare slots that
  the caller can't fill would prevent both, and take more memory.
- **Does a page fault count as allocating?** It's taken not to. A new table's memory is mapped as
  it's first used, so the first reads in the audio callback can wait for the system. Touching every
  page up front would prevent that, but a large table would then take all of its memory at once.

## Rules that must always hold
1. Audio never goes to the wrong port: a packed pair unpacks to exactly the input and output that it
   was made from.
2. While the table has a free slot, I can always add a crosspoint: in a table of 2^k slots, the
   first 2^k probes visit every slot exactly once.
3. A crosspoint reads as the gain that I last gave it, and changing one never changes another.
4. Setting a gain to zero removes its entry, and a crosspoint with no entry reads as zero.
5. Reading a gain never allocates, frees, panics or hangs, so it's safe in the audio callback. Even
   in a full table, it gives up on an absent crosspoint without walking through the other slots.
6. My console shows every live crosspoint of an output, once each, and nothing else.
7. A NaN or an infinity never reaches the mix, and a change that's refused changes nothing.
8. Nobody without my secret can tell where a crosspoint will go: the table hashes with all 16 bytes
   that I gave it, for as long as it lives, and so does a resized copy.
