// Decides whether a sound was clipped. That may be at full scale, or below it, as by a preamplifier
// or in a recording that was turned down afterward.
//
// Below full scale, there are two searches, and each finds what the other misses:
// - flat_tops.stet takes the samples as they are, and allows them little roughness. So it can see
//   slight clipping, whose shallow tops would be lost in a larger allowance.
// - blurred_tops.stet first undoes the sound input's filter, and allows much more. So it can see
//   tops that are tilted or in hiss, but only if the clipping is harder, and a hum can fool it.
import ./blurred_tops { has_blurred_top }
import ./flat_tops { has_flat_top }
import ./notebook { Rate }

// This leaves room for a recorder whose highest sample is one step short of full scale.
const clipping_level = 0.99

pub spec fn is_inside_scale(sample: F64) -> Bool { -0.99 < sample < 0.99 }

// It has one of the two signs of clipping that count in any sound. A blurred top is the third.
pub spec fn is_plainly_clipped(samples: [F64]) -> Bool {
  any sample in samples { not is_inside_scale(sample) } or has_flat_top(samples)
}

fn reaches_full_scale(samples: [F64]) -> Bool {
  claim result == any sample in samples { not is_inside_scale(sample) }

  not samples.all(sample => sample.abs() < clipping_level)
}

pub type Clipping = at_full_scale | below_full_scale

// A hum's crests can pass for blurred tops, so those don't count in a sound that may be just a hum.
pub fn find(samples: [F64], rate: Rate, may_be_hum: Bool) -> Clipping? {
  claim (result is some(:at_full_scale)) == any sample in samples { not is_inside_scale(sample) }
  claim (result is not none)
    == (is_plainly_clipped(samples) or (not may_be_hum and has_blurred_top(samples, rate)))

  if reaches_full_scale(samples) { return :at_full_scale }
  if has_flat_top(samples) { return :below_full_scale }
  if not may_be_hum and has_blurred_top(samples, rate) { :below_full_scale } else { none }
}
