// Averages the spectra of a session's clean taps, and answers the peak finder's questions about
// them.
import math { pi }
import ./bands { Band }
import ./kept_tap { Half, KeptTap, Strike }
import ./notebook { Rate }
import ./screening { CleanTap }
import ./spectrum { Spectrum, listening_seconds, powers_of }
import ./tails { Tail, unpadded }
import ./windows { fade_out, shaped }

// The levels that noise alone would give, on a spectrum's scale. Only the peak finder needs them.
pub data Noise { total: List<F64>, by_tap: List<List<F64>> }

// The taps that have been added. Its powers are at each point of `searched`. That's wider than the
// charted `band`, which starts at `first_charted`, since a peak is judged by what lies around it.
pub type Average {
  pub readonly band: Band,
  searched: Band,
  first_charted: Size,
  taps: List<KeptTap>,
  power: List<F64>,               // of all the taps together
  tail_power: List<F64>,          // of their second halves, whether that's noise or a tone
  noise_by_tap: List<List<F64>>,  // of each tap's noise alone
  energy: F64,                    // the area under the whole spectrum, searched or not
}

pub spec fn Average.tap_count(self) -> Int { @taps.size }

// `rate` is the lowest that its taps may have.
pub fn Average.new(band: Band, rate: Rate) -> Average {
  claim result.tap_count() == 0 and identical(result.band, band)

  (searched, first_charted) = band.widened(rate)

  // Where the two bands end together, rounding mustn't lose the last charted point.
  zeros = List.filled(max(searched.point_count(), first_charted + band.point_count()), 0.0)
  Average {
    band,
    searched,
    first_charted,
    taps: [],
    power: zeros,
    tail_power: zeros,
    noise_by_tap: [],
    energy: 0.0,
  }
}

pub fn Average.add(edit self, tap: CleanTap) {
  require @searched.fits(tap.rate)
  claim @tap_count() == (old self).tap_count() + 1 and identical(@band, old @band)

  heard = tap.samples.first_items(tap.rate * listening_seconds)
  window = fade_out(heard.size)
  @add_sound(shaped(heard, window), tap.rate)
  @add_tail(Tail(heard, window, tap.rate, @searched, @power.size))
  @taps.push(KeptTap(unpadded(heard), tap.rate, tap.background, @band))
}

fn Average.add_sound(edit self, faded: [F64], rate: Rate) {
  for point, power in powers_of(faded, rate, @searched, @power.size) { @power[point] += power }
  @energy += math.dot(faded, faded) / F64(2 * rate)
}

fn Average.add_tail(edit self, take tail: Tail) {
  for point, power in tail.power { @tail_power[point] += power }
  @noise_by_tap.push(take tail.noise)
}

// A power of 0 has no logarithm.
fn decibels(power: F64) -> F64 { 10.0 * max(power, F64.smallest_normal()).log10() }

fn Average.strongest(self) -> F64 {
  charted = @power[@first_charted..@first_charted + @band.point_count()]
  decibels(charted.max_by(power => power) else panic("a band has at least one point"))
}

// The levels of `band`, which starts at the searched point `first`. There are none without a tap.
fn Average.levels(self, powers: [F64], band: Band, first: Size) -> List<F64> {
  if @taps.is_empty() { return [] }
  strongest = @strongest()
  powers[first..first + band.point_count()].map(power => decibels(power) - strongest)
}

fn Average.part(self, band: Band, first: Size) -> Spectrum {
  claim result.tap_count == @tap_count()

  Spectrum { band, tap_count: @taps.size, levels: @levels(@power, band, first) }
}

// The spectrum that's charted.
pub fn Average.spectrum(self) -> Spectrum {
  claim result.tap_count == @tap_count()

  @part(@band, @first_charted)
}

pub fn Average.searched_spectrum(self) -> Spectrum { @part(@searched, 0) }

// The noise at each point of the searched spectrum.
pub fn Average.noise(self) -> Noise {
  total = List.filled_by(@power.size, point => math.sum_of(@noise_by_tap, own => own[point]))
  Noise {
    total: @levels(total, @searched, 0),
    by_tap: @noise_by_tap.map(own => @levels(own, @searched, 0)),
  }
}

// The level of all that's still sounding in the taps' tails, at a point of the searched spectrum.
pub fn Average.tail_level(self, point: Size) -> F64 { decibels(@tail_power[point]) - @strongest() }

// The level at `hertz` of the `seconds` after each tap's strike, faded in so that the strike itself
// isn't heard. It's on the same scale as the spectrum's levels.
pub fn Average.ringing_level(self, hertz: F64, strike: Strike, seconds: F64) -> F64 {
  decibels(math.sum_of(@taps, tap => tap.ringing_power(hertz, strike, seconds))) - @strongest()
}

// The level at `hertz` in one half of each tap, or at the frequency beside it that has
// `extra_cycles` more in that time.
pub fn Average.half_level(self, half: Half, hertz: F64, extra_cycles: F64 = 0.0) -> F64 {
  decibels(math.sum_of(@taps, tap => tap.half_power(half, hertz, extra_cycles))) - @strongest()
}

// Whether the room was too quiet before some tap to hold the tone that it ends with at `hertz`.
pub fn Average.begins_at_a_strike(self, hertz: F64) -> Bool {
  @taps.any(tap => tap.background is some(swing) and swing < tap.late_amplitude(hertz) / 2.0)
}

// The share of all the sound that a resonance would hold, if it had its summit at `point` and fell
// to half of that power `half_width` hertz to either side.
pub fn Average.share_at(self, point: Size, half_width: F64) -> F64 {
  pi * half_width * @power[point] / @energy
}

// How long the longest tap sounds for, without the silence before and after it.
pub fn Average.longest_seconds(self) -> F64 {
  @taps.map(tap => tap.seconds()).max_by(each => each) else 0.0
}

pub fn Average.shortest_seconds(self) -> F64 {
  @taps.map(tap => tap.seconds()).min_by(each => each) else 0.0
}

// How long a tone is heard for. Each tap counts by the tone's power in its second half.
pub fn Average.heard_seconds(self, hertz: F64) -> F64 {
  powers = @taps.map(tap => tap.half_power(:late, hertz, 0.0))
  math.dot(powers, @taps.map(tap => tap.seconds())) / max(math.sum(powers), F64.smallest_normal())
}
