# Notes

## Open questions about the spec
None.

## Rules that must always hold
1. Audio never goes to the wrong port. A packed pair unpacks to exactly the input and output that it
   was made from, and an output carries exactly its own sources at their gains, and nothing from any
   other input.
2. While the table has a free slot, I can always add a crosspoint: in a table of 2^k slots, the
   first 2^k probes visit every slot exactly once.
3. A crosspoint reads as the gain that I last gave it, and changing one never changes another. A
   change that's refused changes nothing.
4. Setting a gain to zero removes its entry, and a crosspoint with no entry reads as zero. However
   many crosspoints the table has, one that I cleared is silent after one block of audio.
5. My console shows every live crosspoint of an output, once each, and nothing else.
6. Reading a gain, mixing and taking over never allocate, free, panic or hang, so they're safe in the
   audio callback.
7. Even in a full table, a read gives up on an absent crosspoint without walking through the other
   slots.
8. However quiet my inputs get, a block takes about as long as one of ordinary audio.
9. A NaN or an infinity never reaches the mix, and never comes out of it.
10. Nobody without my secret can tell where a crosspoint will go: the table hashes with all 16 bytes
    that I gave it, for as long as it lives, and so does a resized copy.
11. A live crosspoint that's sounding is never dropped to make way for another. None waits while a
    place is free, and one that waits is unheard.
12. My main and standby routers sound the same, bit for bit: the mix depends on the gains and samples,
    and never on the secret, the slot count or the order in which I made the changes. While some
    crosspoints wait, that's only promised of a standby that has the same room, starts from the same
    mixer gains, and gets the same table gains at each block.
13. A mixer that takes over from one with the same room plays just what that one would have. With
    another room, nothing that was sounding in the other dips or jumps.

## Other rules
- A table isn't told the size of its own matrix, so it accepts any pair of ports.
- How long a crosspoint has waited doesn't count when a place is given out, so one with a high port
  can wait for ever.
