// The weights through which a sound is listened to.
import math { pi }

// A tap is only faded out, since most of its sound is at the start.
pub fn fade_out(count: Size) -> List<F64> {
  List.filled_by(count, at => (0.5 * pi * F64(at) / F64(count)).cos().powi(2))
}

pub fn fade_in_and_out(count: Size) -> List<F64> {
  List.filled_by(count, at => (pi * (F64(at) + 0.5) / F64(count)).sin().powi(2))
}

// Rises gently enough to mute the strike, but is fully open, at 1, by a third of the way, before a
// damped resonance has died away.
pub fn fade_in_early(count: Size) -> List<F64> {
  List.filled_by(count, at => {
    gone = (F64(at) + 0.5) / F64(count)
    (6.75 * gone * (1.0 - gone) * (1.0 - gone)).powi(2)
  })
}

// The mean of the values within `reach` of `center`, in which the nearer ones count for more.
pub fn smoothed(values: [F64], center: F64, reach: F64) -> F64 {
  first = (center - reach).ceil().to_int_clamped(0, values.size - 1)
  last = (center + reach).floor().to_int_clamped(0, values.size - 1)
  var total = 0.0, weights = 0.0
  for at in first..=last {
    weight = 1.0 - (F64(at) - center).abs() / reach
    total += weight * values[at]
    weights += weight
  }

  total / weights
}

// Removes any constant offset from the samples, and shapes them by `window`.
pub fn shaped(samples: [F64], window: [F64]) -> List<F64> {
  offset = math.dot(samples, window) / math.sum(window)
  List.filled_by(samples.size, at => (samples[at] - offset) * window[at])
}
