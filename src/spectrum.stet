// Measures a sound's power at points that are evenly spaced in pitch, so that taps of any length
// and sample rate can be mixed.
import ./bands { Band }
import ./fft
import ./notebook { Rate }
import ./windows { smoothed }

// A plate has stopped ringing by then, and the rest of a tap would only add noise.
pub const listening_seconds = 1

// Each point takes in the power this far to either side, which calms the noise. It's well under
// the width of a wooden plate's resonance.
const smoothing_cents = 10.0

// The power of the samples at the first `count` points of the band.
pub fn powers_of(samples: [F64], rate: Rate, band: Band, count: Size) -> List<F64> {
  // The padding puts bins at most half a hertz apart, however short the tap is.
  size = fft.power_of_two_from(2 * rate * listening_seconds)
  bins = fft.powers(samples, size)
  spread = (smoothing_cents / 1200.0).exp2() - 1.0
  List.filled_by(count, point => {
    center = band.hertz_at(F64(point)) * F64(size) / F64(rate)
    smoothed(bins, center, max(center * spread, 2.0)) / F64(rate * rate)
  })
}

// `levels` has the decibels at each point of the band, counted from the strongest that's charted.
// It's empty if there were no clean taps.
pub data Spectrum { band: Band, tap_count: Size, levels: List<F64> }
