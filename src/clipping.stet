// Decides whether a sound was clipped. That may be at full scale, or below it, as by a preamplifier
// or in a recording that was turned down afterward.
//
// Below full scale, there are two searches, and each finds what the other misses:
// - flat_tops.stet takes the samples as they are, and allows them little roughness. So it can see
//   slight clipping, whose shallow tops would be lost in a larger allowance.
// - blurred_tops.stet first undoes the sound input's filter, and allows much more. So it can see
//   tops that are tilted or in hiss, but only if the clipping is harder, and a hum can fool it.
import ./flat_tops { has_flat_top }

// This leaves room for a recorder whose highest sample is one step short of full scale.
const clipping_level = 0.99

pub spec fn is_inside_scale(sample: F64) -> Bool { -0.99 < sample < 0.99 }

pub spec fn is_unclipped(samples: [F64]) -> Bool {
  every sample in samples { is_inside_scale(sample) } and not has_flat_top(samples)
}

pub fn reaches_full_scale(samples: [F64]) -> Bool {
  claim result == any sample in samples { not is_inside_scale(sample) }

  not samples.all(sample => sample.abs() < clipping_level)
}
