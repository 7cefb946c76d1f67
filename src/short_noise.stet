// Measures the noise in a short tap. The spectrum of its tail won't do by itself, since the plate
// still rings there, and so brief a sound smears each tone over a whole octave. But the tones can
// be foretold, and the noise is what can't.
import ./notebook { Rate }
import ./prediction { Unforetold }
import ./slowing { slowed }

// The spectrum of a longer tail is sharp enough.
const longest_tail_ms = 250

// The rate is lowered to about this, and frequencies are trusted up to this share of it.
const working_rate = 2000
const trusted_share = 0.4

// Each tone takes two samples of memory.
const most_memory = 32

// The noise is taken to be between these multiples of what wasn't foretold.
const least_multiple = 0.5
const most_multiple = 4.0

// A ring that's cut off into silence ripples the spectrum. The ripples stand about as high as noise
// of this level would, for each unit of the ring's swing at the cut.
const ripple_level = 0.0004

pub type ShortNoise { unforetold: Unforetold, rate: F64, scale: F64, ripples: F64? }

// It's none for a tail that's long, or has too few samples to learn from. The tap's spectrum is
// made through a window whose squares add up to `window_energy`. If silence follows the tail,
// `cut_swing` is what that window leaves of the last sound.
pub fn of(tail: [F64], rate: Rate, window_energy: F64, cut_swing: F64?) -> ShortNoise? {
  step = max(rate / working_rate, 1)
  memory = min(tail.size / step / 3, most_memory)
  if tail.size >= rate * longest_tail_ms / 1000 or memory < 2 { return none }

  ShortNoise {
    unforetold: Unforetold(slowed(tail, step), memory),
    rate: F64(rate) / F64(step),
    scale: F64(step) * window_energy / F64(rate * rate),
    ripples: cut_swing.map(swing => (ripple_level * swing).powi(2)),
  }
}

// The noise's power at `hertz`, where the tail's spectrum has `measured`.
pub fn ShortNoise.power_at(self, hertz: F64, measured: F64) -> F64 {
  if hertz >= trusted_share * @rate { return measured }
  expected = @scale * @unforetold.power_at(hertz / @rate)

  // The tail of a tap that ends in silence may be just its last few steps, which aren't noise.
  if @ripples is some(ripples) { return min(measured, most_multiple * expected + ripples) }
  max(min(measured, most_multiple * expected), least_multiple * expected)
}
