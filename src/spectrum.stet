// Averages the spectra of clean taps. They're compared at points that are evenly spaced in pitch,
// so taps of any length and sample rate can be mixed.
import math { pi }
import ./fft
import ./notebook { Rate }
import ./notes { Hertz }
import ./screening { CleanTap }

pub const cents_per_point = 5
pub const points_per_octave = 1200 / cents_per_point

// A plate has stopped ringing by then, and the rest of a tap would only add noise.
const listening_seconds = 1

// Each point takes in the power this far to either side, which calms the noise. It's well under
// the width of a wooden plate's resonance.
const smoothing_cents = 10.0

// The frequencies that are charted.
pub data Band { low: Hertz, high: Hertz } where low < high

// Points run from `low` up to the last one that isn't above `high`.
pub fn Band.point_count(self) -> Size {
  ((@high / @low).log2() * F64(points_per_octave)).to_int_clamped(0, 1 << 20) + 1
}

pub fn Band.hertz_at(self, point: F64) -> F64 { @low * (point / F64(points_per_octave)).exp2() }

// A recording only holds frequencies below half of its sample rate.
pub fn Band.fits(self, rate: Rate) -> Bool { 2.0 * @high < F64(rate) }

// Removes any constant offset, and fades the tap out. The strike itself isn't faded in, since
// that's where most of a tap's sound is.
fn faded(samples: [F64]) -> List<F64> {
  count = F64(samples.size)
  fade = List.filled_by(samples.size, at => 0.5 + 0.5 * (pi * F64(at) / count).cos())
  offset = math.dot(samples, fade) / math.sum(fade)
  List.filled_by(samples.size, at => (samples[at] - offset) * fade[at])
}

// The mean of the bins within `reach` of `center`, in which the nearer ones count for more.
fn smoothed(bins: [F64], center: F64, reach: F64) -> F64 {
  first = (center - reach).ceil().to_int_clamped(0, bins.size - 1)
  last = (center + reach).floor().to_int_clamped(0, bins.size - 1)
  var total = 0.0, weights = 0.0
  for bin in first..=last {
    weight = 1.0 - (F64(bin) - center).abs() / reach
    total += weight * bins[bin]
    weights += weight
  }

  total / weights
}

fn powers_of(tap: CleanTap, band: Band) -> List<F64> {
  heard = faded(tap.samples.first_items(tap.rate * listening_seconds))

  // The padding puts bins at most half a hertz apart, however short the tap is.
  size = fft.power_of_two_from(2 * tap.rate * listening_seconds)
  bins = fft.powers(heard, size)
  rate = F64(tap.rate)
  spread = (smoothing_cents / 1200.0).exp2() - 1.0
  List.filled_by(band.point_count(), point => {
    center = band.hertz_at(F64(point)) * F64(size) / rate
    smoothed(bins, center, max(center * spread, 2.0)) / (rate * rate)
  })
}

// The mean power of the taps that have been added.
pub type Average { pub readonly band: Band, pub readonly tap_count: Size, totals: List<F64> }

pub fn Average.new(band: Band) -> Average {
  Average { band, tap_count: 0, totals: List.filled(band.point_count(), 0.0) }
}

pub fn Average.add(edit self, tap: CleanTap) {
  require @band.fits(tap.rate)

  for point, power in powers_of(tap, @band) { @totals[point] += power }
  @tap_count += 1
}

// Returns the level at each point, in decibels from the strongest. It's empty if there are no taps.
pub fn Average.levels(self) -> List<F64> {
  if @tap_count == 0 { return [] }

  // A power of 0 has no logarithm.
  decibels = @totals.map(total => 10.0 * max(total, F64.smallest_normal()).log10())
  strongest = decibels.max_by(level => level) else panic("a band has at least one point")
  decibels.map(level => level - strongest)
}
