// What the tests of the table and of the mixer share.

import runtime
import sim
import tasks

pub const secret = [u8(7); 16]

// The quietest input sample that isn't silence.
pub const floor: F32 = F32(1).ldexp(-50)

// Returns the kind of check that stops a call, or none if it returns. The kind tells a check that
// was promised from an index that happens to be out of range later.
pub fn panic_of<E: Copy>(call: concurrent fn() -> Int fails E) -> Text? fails E {
  sim.allow_panics(1)

  // If a check is lost, a huge table mustn't take the machine's memory.
  _ = tasks.isolated(limits: tasks.Limits { memory: 64 << 20 }, call) catch tasks.StopReport(_) {
    return runtime.last_stop()?.kind
  }

  none
}
