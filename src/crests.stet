// What the two searches for a flat top have in common. Both compare the samples that a crest holds,
// within some depth of its summit, with those on its shoulders, which lie deeper.

// A crest's shoulders reach this many times as deep.
pub const shoulder_depth = 8.0

// An extreme is only a crest if the sound's swing is less than this many times its height. Silence
// is no crest, though it's an extreme of a sound that only goes one way.
pub const most_swing_per_height = 10.0

// How many samples a crest holds beyond twice those on its shoulders. A round crest holds only half
// as many as its shoulders do, at any rate.
pub fn overstay(held: Int, shoulders: Int) -> Int { held - 2 * shoulders }

// The smallest step between neighboring samples, which shows how finely they were rounded.
pub fn finest_step(samples: [F64]) -> F64 {
  var finest = F64.infinity()
  for at in 1..samples.size {
    step = (samples[at] - samples[at - 1]).abs()
    if step > 0.0 { finest = min(finest, step) }
  }

  finest
}
