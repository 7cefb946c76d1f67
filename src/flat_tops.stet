// Finds tops that are flat as they were recorded. clipping.stet says how this differs from
// blurred_tops.stet.
import math
import ./crests { finest_step, most_swing_per_height, overstay, shoulder_depth }

// How far hiss may roughen a flat top. Each is tried, since the more that's allowed, the harder the
// clipping has to be to show. They're shares of the sound's swing, which is about twice a crest's
// height.
const roughnesses_of_swing = [0.0005, 0.002, 0.004, 0.008]

// A sound's extremes, its finest step, and the fall that's too sharp to come from rounding.
data Crests { highest: F64, lowest: F64, step: F64, sharp_fall: F64 }

fn crests_of(samples: [F64]) -> Crests? {
  highest = try samples.max_by(sample => sample)
  lowest = try samples.min_by(sample => sample)
  step = finest_step(samples)
  Crests { highest, lowest, step, sharp_fall: max(8.0 * step, 0.001 * (highest - lowest)) }
}

// The three samples before `at` hold a crest that the sound didn't start on, and then it falls
// away.
spec fn ends_flat_top(samples: [F64], at: Int, crests: Crests) -> Bool {
  require 3 <= at < samples.size

  held = samples[at - 1]
  (held == crests.highest or held == crests.lowest)
    and samples[at - 2] == held
    and samples[at - 3] == held
    and samples[at] != held
    and any earlier in 1..at - 2 { samples[earlier] != samples[earlier - 1] }
    and (samples[at] - held).abs() > crests.sharp_fall
}

// Whether the wave holds its highest or lowest value for three samples, and then falls away
// sharply. Rounding flattens a quiet crest too, but that one falls away a step at a time.
fn drops_from_crest(samples: [F64], crests: Crests) -> Bool {
  claim result == any at in 3..samples.size { ends_flat_top(samples, at, crests) }

  // The run has to start inside the tap, since silence before a strike isn't a crest.
  var run = 0
  for at in 1..samples.size {
    invariant every earlier in 3..at { not ends_flat_top(samples, earlier, crests) }
    invariant 0 <= run < at
    invariant every same in at - run..at - 1 { samples[same] == samples[at - 1] }
    invariant if run == 0 {
      every earlier in 1..at { samples[earlier] == samples[earlier - 1] }
    } else {
      samples[at - run] != samples[at - run - 1]
    }

    held = samples[at - 1]
    if samples[at] == held {
      if run > 0 { run += 1 }
      continue
    }

    is_crest = held == crests.highest or held == crests.lowest
    if run >= 3 and is_crest and (samples[at] - held).abs() > crests.sharp_fall { return true }

    run = 1
  }

  false
}

// Whether the wave overstays within `depth` of `crest`, counting all of its visits there together.
fn lingers_at(samples: [F64], crest: F64, depth: F64) -> Bool {
  var held = 0, shoulders = 0, run = 0
  for sample in samples {
    distance = (sample - crest).abs()
    run = if distance < depth { run + 1 } else { 0 }

    // Two samples can lie level on either side of a round crest.
    if run > 2 { held += 1 }
    if depth <= distance < shoulder_depth * depth { shoulders += 1 }
  }

  // Sampling may have missed a sample's worth of each shoulder.
  overstay(held, shoulders + 2) >= 0
}

fn lingers_at_crest(samples: [F64], crests: Crests) -> Bool {
  swing = crests.highest - crests.lowest
  rest = math.sum(samples) / F64(samples.size)
  [crests.highest, crests.lowest].any(crest => roughnesses_of_swing.any(roughness => {
    depth = max(roughness * swing, crests.step / 2.0)
    (crest - rest).abs() > max(shoulder_depth * depth, swing / most_swing_per_height)
      and lingers_at(samples, crest, depth)
  }))
}

// A brief flat top shows by its corner, and a long or a hissing one by its length.
pub fn has_flat_top(samples: [F64]) -> Bool {
  claim result
    == (crests_of(samples) is some(found)
      and (lingers_at_crest(samples, found)
        or any at in 3..samples.size { ends_flat_top(samples, at, found) }))

  crests = crests_of(samples) else return false
  drops_from_crest(samples, crests) or lingers_at_crest(samples, crests)
}
