// The two plain signs that a sound was clipped. blurring.stet has a third.
import math

// This leaves room for a recorder whose highest sample is one step short of full scale.
const clipping_level = 0.99

// How far hiss may roughen a flat top, as shares of the sound's swing. Each is tried, since the
// more that's allowed, the harder the clipping has to be to show.
const roughnesses = [0.0005, 0.002, 0.004, 0.008]

pub spec fn is_inside_scale(sample: F64) -> Bool { -0.99 < sample < 0.99 }

pub spec fn is_unclipped(samples: [F64]) -> Bool {
  every sample in samples { is_inside_scale(sample) } and not has_flat_top(samples)
}

pub fn reaches_full_scale(samples: [F64]) -> Bool {
  claim result == any sample in samples { not is_inside_scale(sample) }

  not samples.all(sample => sample.abs() < clipping_level)
}

// The smallest step between neighboring samples, which shows how finely they were rounded.
pub fn finest_step(samples: [F64]) -> F64 {
  var finest = F64.infinity()
  for at in 1..samples.size {
    step = (samples[at] - samples[at - 1]).abs()
    if step > 0.0 { finest = min(finest, step) }
  }

  finest
}

// A sound's extremes, its finest step, and the fall that's too sharp to come from rounding.
data Crests { highest: F64, lowest: F64, step: F64, sharp_fall: F64 }

fn crests_of(samples: [F64]) -> Crests? {
  highest = try samples.max_by(sample => sample)
  lowest = try samples.min_by(sample => sample)
  step = finest_step(samples)
  Crests { highest, lowest, step, sharp_fall: max(8.0 * step, 0.001 * (highest - lowest)) }
}

// The three samples before `at` hold a crest that the sound didn't start on, and then it falls
// away.
spec fn ends_flat_top(samples: [F64], at: Int, crests: Crests) -> Bool {
  require 3 <= at < samples.size

  held = samples[at - 1]
  (held == crests.highest or held == crests.lowest)
    and samples[at - 2] == held
    and samples[at - 3] == held
    and samples[at] != held
    and any earlier in 1..at - 2 { samples[earlier] != samples[earlier - 1] }
    and (samples[at] - held).abs() > crests.sharp_fall
}

// Whether the wave holds its highest or lowest value for three samples, and then falls away
// sharply. Rounding flattens a quiet crest too, but that one falls away a step at a time.
fn drops_from_crest(samples: [F64], crests: Crests) -> Bool {
  claim result == any at in 3..samples.size { ends_flat_top(samples, at, crests) }

  // The run has to start inside the tap, since silence before a strike isn't a crest.
  var run = 0
  for at in 1..samples.size {
    invariant every earlier in 3..at { not ends_flat_top(samples, earlier, crests) }
    invariant 0 <= run < at
    invariant every same in at - run..at - 1 { samples[same] == samples[at - 1] }
    invariant if run == 0 {
      every earlier in 1..at { samples[earlier] == samples[earlier - 1] }
    } else {
      samples[at - run] != samples[at - run - 1]
    }

    held = samples[at - 1]
    if samples[at] == held {
      if run > 0 { run += 1 }
      continue
    }

    is_crest = held == crests.highest or held == crests.lowest
    if run >= 3 and is_crest and (samples[at] - held).abs() > crests.sharp_fall { return true }

    run = 1
  }

  false
}

// Whether the wave stays within `depth` of `crest` for over twice as long as it spends on the
// shoulders, which reach eight times as deep. A round crest stays for half as long, at any rate.
fn lingers_at(samples: [F64], crest: F64, depth: F64) -> Bool {
  var held = 0, shoulders = 0, run = 0
  for sample in samples {
    distance = (sample - crest).abs()
    run = if distance < depth { run + 1 } else { 0 }

    // Two samples can lie level on either side of a round crest.
    if run > 2 { held += 1 }
    if depth <= distance < 8.0 * depth { shoulders += 1 }
  }

  // Sampling may have missed a sample's worth of each shoulder.
  held >= 2 * (shoulders + 2)
}

fn lingers_at_crest(samples: [F64], crests: Crests) -> Bool {
  swing = crests.highest - crests.lowest
  rest = math.sum(samples) / F64(samples.size)
  [crests.highest, crests.lowest].any(crest => roughnesses.any(roughness => {
    depth = max(roughness * swing, crests.step / 2.0)

    // Silence is no crest, though it's an extreme of a sound that only goes one way.
    (crest - rest).abs() > max(8.0 * depth, swing / 10.0) and lingers_at(samples, crest, depth)
  }))
}

// Finds clipping below full scale, as from a preamplifier or a recording that was turned down
// afterward. A brief flat top shows by its corner, and a long or a hissing one by its length.
pub fn has_flat_top(samples: [F64]) -> Bool {
  claim result
    == (crests_of(samples) is some(found)
      and (lingers_at_crest(samples, found)
        or any at in 3..samples.size { ends_flat_top(samples, at, found) }))

  crests = crests_of(samples) else return false
  drops_from_crest(samples, crests) or lingers_at_crest(samples, crests)
}
