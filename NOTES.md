# Notes

## Open questions about the spec
None.

## Rules that must always hold
1. Audio never goes to the wrong port: a packed pair unpacks to exactly the input and output that it
   was made from.
2. While the table has a free slot, I can always add a crosspoint: in a table of 2^k slots, the
   first 2^k probes visit every slot exactly once.
3. A crosspoint reads as the gain that I last gave it, and changing one never changes another.
4. Setting a gain to zero removes its entry, and a crosspoint with no entry reads as zero.
5. Reading a gain never allocates, frees, panics or hangs, so it's safe in the audio callback. Even
   in a full table, it gives up on an absent crosspoint without walking through the other slots.
6. My console shows every live crosspoint of an output, once each, and nothing else.
7. A NaN or an infinity never reaches the mix, and a change that's refused changes nothing.
8. Nobody without my secret can tell where a crosspoint will go: the table hashes with all 16 bytes
   that I gave it, for as long as it lives, and so does a resized copy.
9. An output carries exactly its own sources at their gains, and nothing from any other input. A
   crosspoint that I cleared is silent once its fade is over, and one that waits is unheard.
10. My main and standby routers sound the same, bit for bit: the mix depends on the gains and samples,
    and never on the secret, the slot count or the order in which I made the changes. While some
    crosspoints wait, that's only promised of a standby that has the same room, starts from the same
    mixer gains, and gets the same table gains at each block.
11. Mixing never allocates, frees, panics or hangs, and never puts out a NaN or an infinity.
12. However many crosspoints the table has, one that I cleared is silent after one block of audio.
13. A live crosspoint that's sounding is never dropped to make way for another.
14. No crosspoint waits while a place is free.
15. However quiet my inputs get, a block takes about as long as one of ordinary audio.
16. A mixer that takes over from one with the same room plays just what that one would have. With
    another room, nothing that the other was playing dips or jumps.
17. Taking over never allocates, frees, panics or hangs.

## Other rules
These were open questions, and the owner has decided them.
- There are 65,536 inputs and 65,536 outputs. A table isn't told the size of its own matrix.
- A table never grows by itself. A full one refuses a new crosspoint.
- A gain that rounds to zero in 16 bits turns its crosspoint off. A NaN, or a gain that rounds to
  infinity, is refused.
- Every slot can be used, though a full table is slow, for the mixer too.
- A page fault isn't an allocation.
- A block of no samples changes nothing, and reports what a longer one would.
- Free places go to the lowest output and then the lowest input, however long the others have waited.
