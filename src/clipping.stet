// The two signs that a sound was clipped.

// This leaves room for a recorder whose highest sample is one step short of full scale.
const clipping_level = 0.99

pub spec fn is_inside_scale(sample: F64) -> Bool { -0.99 < sample < 0.99 }

pub spec fn is_unclipped(samples: [F64]) -> Bool {
  every sample in samples { is_inside_scale(sample) } and not has_flat_top(samples)
}

pub fn reaches_full_scale(samples: [F64]) -> Bool {
  claim result == any sample in samples { not is_inside_scale(sample) }

  not samples.all(sample => sample.abs() < clipping_level)
}

// The smallest step between neighboring samples, which shows how finely they were rounded.
fn finest_step(samples: [F64]) -> F64 {
  var finest = F64.infinity()
  for at in 1..samples.size {
    step = (samples[at] - samples[at - 1]).abs()
    if step > 0.0 { finest = min(finest, step) }
  }

  finest
}

// Finds clipping below full scale, as from a preamplifier or a recording that was turned down
// afterward: the wave holds its highest or lowest value for three samples, and then falls away
// sharply. Rounding flattens a quiet crest too, but that one falls away a step at a time.
pub fn has_flat_top(samples: [F64]) -> Bool {
  highest = samples.max_by(sample => sample) else return false
  lowest = samples.min_by(sample => sample) else return false
  sharp_fall = max(8.0 * finest_step(samples), 0.001 * (highest - lowest))

  // The run has to start inside the tap, since silence before a strike isn't a crest.
  var run = 0
  for at in 1..samples.size {
    held = samples[at - 1]
    if samples[at] == held {
      if run > 0 { run += 1 }
      continue
    }

    is_crest = held == highest or held == lowest
    if run >= 3 and is_crest and (samples[at] - held).abs() > sharp_fall { return true }
    run = 1
  }

  false
}
