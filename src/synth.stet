// Makes the sound of a tapped plate whose resonances are known.
import math { tau }
import random

// A resonance rings for about `quality` cycles. For spruce, that's near 50. `start` is the phase
// at which the microphone first hears it, in radians.
pub data Mode { hertz: F64, amplitude: F64 = 0.2, quality: F64 = 50.0, start: F64 = 0.0 }

// Returns `count` samples of the modes, all struck at the first sample.
pub fn ring(modes: [Mode], rate: Int, count: Size) -> List<F64> {
  var samples = List.filled(count, 0.0)
  for mode in modes {
    step = tau * mode.hertz / F64(rate)
    for index, edit sample in samples {
      phase = step * F64(index)
      sample += mode.amplitude * (-phase / (2.0 * mode.quality)).exp() * (mode.start + phase).sin()
    }
  }

  samples
}

pub fn with_noise(take samples: List<F64>, level: F64, edit rng: random.Rng) -> List<F64> {
  for edit sample in samples { sample += level * rng.normal() }
  samples
}

// The samples after a sound input's first-order filter, which keeps out what's below `cutoff`
// hertz.
pub fn high_passed(samples: [F64], cutoff: F64, rate: Int) -> List<F64> {
  kept = 1.0 / (1.0 + tau * cutoff / F64(rate))
  var passed = List<F64>(), level = 0.0, last = 0.0
  for sample in samples {
    level = kept * (level + sample - last)
    last = sample
    passed.push(level)
  }

  passed
}

// The text of a 16-bit recording, which clips what's beyond full scale.
pub fn as_16_bit(samples: [F64]) -> Text {
  samples.map(sample => "{(sample * 32768.0).round().to_int_clamped(-32768, 32767)}\n").join("")
}
