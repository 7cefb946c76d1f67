// Averages the spectra of clean taps. They're compared at points that are evenly spaced in pitch,
// so taps of any length and sample rate can be mixed.
import math { pi }
import ./fft
import ./notebook { Rate }
import ./notes { Hertz }
import ./screening { CleanTap }

pub const cents_per_point = 5
pub const points_per_octave = 1200 / cents_per_point

// A plate has stopped ringing by then, and the rest of a tap would only add noise.
const listening_seconds = 1

// Each point takes in the power this far to either side, which calms the noise. It's well under
// the width of a wooden plate's resonance.
const smoothing_cents = 10.0

// The frequencies that are charted.
pub data Band { low: Hertz, high: Hertz } where low < high

// Points run from `low` up to the last one that isn't above `high`.
pub fn Band.point_count(self) -> Size {
  ((@high / @low).log2() * F64(points_per_octave)).to_int_clamped(0, 1 << 20) + 1
}

pub fn Band.hertz_at(self, point: F64) -> F64 { @low * (point / F64(points_per_octave)).exp2() }

// A recording only holds frequencies below half of its sample rate.
pub fn Band.fits(self, rate: Rate) -> Bool { 2.0 * @high < F64(rate) }

// The mean of the bins within `reach` of `center`, in which the nearer ones count for more.
fn smoothed(bins: [F64], center: F64, reach: F64) -> F64 {
  first = (center - reach).ceil().to_int_clamped(0, bins.size - 1)
  last = (center + reach).floor().to_int_clamped(0, bins.size - 1)
  var total = 0.0, weights = 0.0
  for bin in first..=last {
    weight = 1.0 - (F64(bin) - center).abs() / reach
    total += weight * bins[bin]
    weights += weight
  }

  total / weights
}

// Removes any constant offset from the samples, and shapes them by `window`.
fn powers_of(samples: [F64], window: [F64], rate: Rate, band: Band) -> List<F64> {
  offset = math.dot(samples, window) / math.sum(window)
  shaped = List.filled_by(samples.size, at => (samples[at] - offset) * window[at])

  // The padding puts bins at most half a hertz apart, however short the tap is.
  size = fft.power_of_two_from(2 * rate * listening_seconds)
  bins = fft.powers(shaped, size)
  spread = (smoothing_cents / 1200.0).exp2() - 1.0
  List.filled_by(band.point_count(), point => {
    center = band.hertz_at(F64(point)) * F64(size) / F64(rate)
    smoothed(bins, center, max(center * spread, 2.0)) / F64(rate * rate)
  })
}

// A tap is only faded out, since most of its sound is at the start.
fn fade_out(count: Size) -> List<F64> {
  List.filled_by(count, at => (0.5 * pi * F64(at) / F64(count)).cos().powi(2))
}

fn fade_in_and_out(count: Size) -> List<F64> {
  List.filled_by(count, at => (pi * (F64(at) + 0.5) / F64(count)).sin().powi(2))
}

// The second half of a tap, which is mostly the noise of the room and the recorder. Any silence
// that pads its end is left out, or the recording would seem to have no noise.
fn tail_of(samples: [F64]) -> [F64] {
  padding = samples[samples.size - 1]
  last_sound = samples.find_last_where(sample => sample != padding) else 0
  samples[last_sound / 2..last_sound + 1]
}

// `levels` has the decibels at each point of the band, counted from the strongest, and `noise` has
// what noise alone would give there. Both are empty if there were no clean taps.
pub data Spectrum { band: Band, tap_count: Size, levels: List<F64>, noise: List<F64> }

// The total power of the taps that have been added.
pub type Average { band: Band, tap_count: Size, sound: List<F64>, noise: List<F64> }

pub fn Average.new(band: Band) -> Average {
  zeros = List.filled(band.point_count(), 0.0)
  Average { band, tap_count: 0, sound: zeros, noise: zeros }
}

pub fn Average.add(edit self, tap: CleanTap) {
  require @band.fits(tap.rate)

  heard = tap.samples.first_items(tap.rate * listening_seconds)
  window = fade_out(heard.size)
  for point, power in powers_of(heard, window, tap.rate, @band) { @sound[point] += power }

  tail = tail_of(heard)
  tail_window = fade_in_and_out(tail.size)
  scale = math.dot(window, window) / math.dot(tail_window, tail_window)
  for point, power in powers_of(tail, tail_window, tap.rate, @band) {
    @noise[point] += scale * power
  }

  @tap_count += 1
}

// A power of 0 has no logarithm.
fn decibels(power: F64) -> F64 { 10.0 * max(power, F64.smallest_normal()).log10() }

pub fn Average.spectrum(self) -> Spectrum {
  if @tap_count == 0 {
    return Spectrum { band: @band, tap_count: 0, levels: [], noise: [] }
  }

  strongest = decibels(@sound.max_by(power => power) else panic("a band has at least one point"))
  Spectrum {
    band: @band,
    tap_count: @tap_count,
    levels: @sound.map(power => decibels(power) - strongest),
    noise: @noise.map(power => decibels(power) - strongest),
  }
}
