// Lowers a sound's sample rate, quickly and roughly. KeptTap.new does it more cleanly, and says
// why.
import math

// Returns the mean of each `step` samples, without any constant offset.
pub fn slowed(samples: [F64], step: Size) -> List<F64> {
  offset = math.sum(samples) / F64(samples.size)
  List.filled_by(
    samples.size / step,
    at => math.sum(samples[at * step..][..step]) / F64(step) - offset,
  )
}
