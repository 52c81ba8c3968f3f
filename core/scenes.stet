// A scene is the gains that a mixer has at one moment: a list of the crosspoints whose gains aren't
// zero, in order of key. The one on which its last block ended is `sounding`, and each block fades
// from that to the `next`.

import half { F16 }
import ./gains { off }
import ./pairs { Ports }
import ./slots { Entry }
import ./sorting { is_in_order }

// Whether a list is a scene of a mixer with these ports.
pub spec fn is_scene(entries: [Entry], ports: Ports) -> Bool {
  is_in_order(entries) and every entry in entries {
    pairs.input_of(entry.key) < ports.input_count
      and pairs.output_of(entry.key) < ports.output_count
      and entry.gain.to_f32() != 0.0
      and entry.gain.to_f32().is_finite()
  }
}

// The gain that a scene has for a crosspoint, or zero if it has none.
pub spec fn gain_in(scene: [Entry], input: Int, output: Int) -> F32 {
  stored_in(scene, pairs.key_of(input, output)).to_f32()
}

pub spec fn stored_in(scene: [Entry], key: Int) -> F16 {
  at = index_of(scene, key)
  if at < scene.size { scene[at].gain } else { off }
}

// Where a scene has a key, or else its size.
pub spec fn index_of(scene: [Entry], key: Int) -> Int {
  opaque

  claim result == scene.size or (0 <= result < scene.size and scene[result].key == key)
  claim every at in 0..scene.size {
    if scene[at].key == key { result < scene.size }
  }

  scene.find_where(entry => entry.key == key) else scene.size
}

// Whether just the entries before `split` have lower keys than this one.
pub spec fn is_split(scene: [Entry], split: Int, key: Int) -> Bool {
  0 <= split <= scene.size and every at in 0..scene.size { (scene[at].key < key) == (at < split) }
}

// Returns where the keys of a scene reach the cutoff.
pub fn split_at(scene: [Entry], cutoff: u32) -> Size {
  proved require is_in_order(scene)
  claim is_split(scene, result, cutoff)

  scene.partition_point(entry => entry.key < cutoff)
}
