// Picks the prominent resonances out of a spectrum.
import math
import ./averaging { Average, Noise }
import ./bands { Band, cents_per_point, points_per_octave }
import ./kept_tap { Strike }
import ./spectrum { Spectrum }

// `level` is in decibels from the strongest charted point of the same spectrum.
pub data Peak { hertz: F64, level: F64 }

pub fn Peak.hertz_text(self) -> Text { "{@hertz.to_fixed(1)} Hz" }

pub fn Peak.level_text(self) -> Text {
  if @level > -0.5 { "0 dB" } else { "−{(-@level).round()} dB" }
}

// A peak rises at least this many decibels above the valleys on both sides of it.
const least_prominence = 4.0

// Nothing fainter than this is a peak, or is drawn.
pub const faintest_level = -45.0

// A summit that holds this share of all the sound is too strong to be a hump.
const sure_share = 0.125

// Even a steady tone's half width is 0.44 Hz, divided by the seconds that it lasts. What's narrower
// may be a ripple, from a tap that's cut off into silence, so it has to top both of its sides.
const least_width_times_seconds = 0.4

// With the strike left out, a resonance loses about 11 decibels. It may lose this many, and has to
// stay this far above the mean of the levels on its two sides.
const most_ringing_loss = 22.0
const least_ringing_rise = 0.5

// A summit is made by a lasting tone if the taps' tails hold these shares of its amplitude, and of
// its rise over the spectrum 60 cents to either side.
const lasting_share = 0.15
const lasting_share_of_rise = 0.6
const side_points = 60 / cents_per_point

// In decibels a second. A tone that fades more slowly than the first is steady, and one that fades
// as fast as the second isn't. Between them, it depends on how clearly the tone is heard.
const slowest_fading = 1.5
const sure_fading = 9.0

// A steady tone may waver by this many decibels. Two resonances that beat waver by more.
const most_wavering = 1.0

// How many decibels a peak's rise has to clear the noise by. The noise in a single tap has tall
// spikes of its own, which each further tap helps to average away.
fn noise_margin(tap_count: F64) -> F64 { 6.0 + 13.0 / tap_count.sqrt() }

// The lower quartile of the surrounding octave, which passes over resonances that were still
// ringing when the noise was measured.
fn noise_floor(levels: [F64], point: Size) -> F64 {
  around = levels[max(point - points_per_octave / 2, 0)..].first_items(points_per_octave)
  around.sorted_by(level => level)[around.size / 4]
}

// How many equally noisy taps would average as well as these do near `point`. It's close to 1 if
// one tap's noise drowns that of the others.
fn even_tap_count(noise: Noise, point: Size) -> F64 {
  total = noise_floor(noise.total, point)
  shares = noise.by_tap.map(own => amplitude(noise_floor(own, point) - total).powi(2))
  measured = math.sum(shares).powi(2) / math.dot(shares, shares)

  // A single tap's floor is measured roughly, so even equal taps come out up to a third short.
  min(1.0 + 1.5 * (measured - 1.0), F64(noise.by_tap.size))
}

// The higher of the two valleys that part a point from higher ground, or from the ends of the band.
// Of two equal summits, the left one counts as the higher.
fn valley(levels: [F64], point: Size) -> F64 {
  claim if point == 0
      or point == levels.size - 1
      or levels[point - 1] >= levels[point]
      or levels[point + 1] > levels[point] {
    not (result < levels[point])
  }

  summit = levels[point]
  var left_valley = summit, right_valley = summit
  for _, level in reverse levels[..point] {
    if level >= summit { break }
    left_valley = min(left_valley, level)
  }

  for level in levels[point + 1..] {
    if level > summit { break }
    right_valley = min(right_valley, level)
  }

  max(left_valley, right_valley)
}

fn amplitude(decibels: F64) -> F64 { 10.0.pow(decibels / 20.0) }

// It isn't at an end of the band, neither neighbor is higher, and it isn't too faint to draw.
spec fn is_summit(levels: [F64], point: Int) -> Bool {
  0 < point < levels.size - 1
    and not (levels[point - 1] >= levels[point]
      or levels[point + 1] > levels[point]
      or levels[point] < -45.0)
}

fn is_prominent(sound: Spectrum, noise: Noise, point: Size) -> Bool {
  claim if result { is_summit(sound.levels, point) }

  summit = sound.levels[point]
  base = valley(sound.levels, point)
  if not (summit >= faintest_level and summit - base >= least_prominence) { return false }

  // Noise ripples the slopes of a strong resonance too, so it's the rise that has to clear it.
  tallest_noise = noise_floor(noise.total, point) + noise_margin(even_tap_count(noise, point))
  amplitude(summit) - amplitude(base) > amplitude(tallest_noise)
}

// How many hertz it is from a prominent summit down to half of its power, on the steeper side. The
// other may be the slope of a neighbor.
fn half_width(sound: Spectrum, point: Size) -> F64 {
  half = sound.levels[point] - 3.0
  below = sound.levels[..point].find_last_where(level => level < half) else panic("it's prominent")
  above = sound.levels[point..].find_where(level => level < half) else panic("it's prominent")
  hertz = sound.band.hertz_at(F64(point))
  min(hertz - sound.band.hertz_at(F64(below)), sound.band.hertz_at(F64(point + above)) - hertz)
}

// Where the slopes of resonances cancel in two places, they leave a hump between the dips. Those
// slopes come from the suddenness of the strike, so without it a hump sinks or turns into a hollow,
// while a resonance still stands out. A wider summit dies sooner, and is listened to for less time.
fn is_ringing(average: Average, sound: Spectrum, point: Size) -> Bool {
  width = half_width(sound, point)
  if average.share_at(point, width) >= sure_share { return true }

  // Any one tap may have been cut off, and the shortest would make the widest ripples.
  may_be_ripple = width * average.shortest_seconds() < least_width_times_seconds
  hertz = sound.band.hertz_at(F64(point))
  seconds = 2.0 / width
  Strike.all.any(strike => {
    middle = average.ringing_level(hertz, strike, seconds)
    below = average.ringing_level(hertz - 1.5 * width, strike, seconds)
    above = average.ringing_level(hertz + 1.5 * width, strike, seconds)
    sound.levels[point] - middle <= most_ringing_loss
      and middle - (below + above) / 2.0 >= least_ringing_rise
      and (not may_be_ripple or middle > max(below, above))
  })
}

// Whether most of a summit is still sounding in the taps' tails. That isn't so of a resonance over
// a weaker hum.
fn is_lasting(average: Average, sound: Spectrum, point: Size) -> Bool {
  summit = amplitude(sound.levels[point])
  below = amplitude(sound.levels[max(point - side_points, 0)])
  above = amplitude(sound.levels[min(point + side_points, sound.levels.size - 1)])
  rise = summit - (below + above) / 2.0
  amplitude(average.tail_level(point)) >= max(lasting_share * summit, lasting_share_of_rise * rise)
}

// The frequency of the tone that lasts at a summit. It may be a hertz and a point or so away.
fn lasting_hertz(average: Average, summit: F64) -> F64 {
  // The longest tap gives the tone its narrowest summit, which the steps mustn't pass over.
  seconds = average.longest_seconds()
  steps = ((1.0 + 0.004 * summit) * seconds).to_int() else panic("a frequency is finite")
  tried = List.filled_by(2 * steps + 1, step => summit + F64(step - steps) / seconds)
  tried.max_by(hertz => average.half_level(:late, hertz)) else panic("the summit itself is tried")
}

// How many decibels noise and neighbors could move a tone that's heard at `level`. That's judged on
// its quieter side, since the other may hold a neighbor itself, and not just what leaks from it.
fn level_doubt(average: Average, hertz: F64, level: F64) -> F64 {
  var below = 0.0, above = 0.0
  for cycles in [2.0, 3.0, 4.0] {
    below = max(below, amplitude(average.half_level(:early, hertz, -cycles) - level))
    above = max(above, amplitude(average.half_level(:early, hertz, cycles) - level))
  }

  20.0 * (1.0 + 4.0 * min(below, above)).log10()
}

// Whether a summit is a hum or another tone that holds its level to the end of the taps.
fn is_steady(average: Average, sound: Spectrum, point: Size) -> Bool {
  if not is_lasting(average, sound, point) { return false }

  hertz = lasting_hertz(average, sound.band.hertz_at(F64(point)))
  early = average.half_level(:early, hertz)
  middle = average.half_level(:middle, hertz)
  late = average.half_level(:late, hertz)

  // Those levels come mostly from the taps in which the tone is strong, so it's their length that
  // says how long it had to fade. The late half starts half of that after the early one.
  seconds = average.heard_seconds(hertz) / 2.0
  highest = max(early, max(middle, late))
  lowest = min(early, min(middle, late))

  // Only a tone that may have been sounding already gets the benefit of the doubt.
  if average.begins_at_a_strike(hertz) { return highest - lowest < slowest_fading * seconds }

  doubt = level_doubt(average, hertz, late)
  highest - late < doubt.clamp(slowest_fading * seconds, sure_fading * seconds)
    and highest - lowest < doubt + most_wavering
}

fn is_resonance(average: Average, sound: Spectrum, point: Size) -> Bool {
  claim result == (is_ringing(average, sound, point) and not is_steady(average, sound, point))

  is_ringing(average, sound, point) and not is_steady(average, sound, point)
}

// Finds the summit between the points, from a parabola through the three highest. The frequency is
// rounded here, so that the note name is that of the number which the maker reads.
fn refined(levels: [F64], point: Size, band: Band) -> Peak {
  rise = levels[point] - levels[point - 1]
  fall = levels[point] - levels[point + 1]
  offset = 0.5 * (rise - fall) / (rise + fall)
  Peak { hertz: band.hertz_at(F64(point) + offset).round_to(1), level: levels[point] }
}

// Returns the points of the prominent summits, from the lowest frequency up.
fn summits(sound: Spectrum, noise: Noise) -> List<Size> {
  claim every at in 1..result.size { result[at - 1] < result[at] }
  claim every point in result { is_summit(sound.levels, point) }
  claim every point in 0..sound.levels.size {
    result.has(point) == is_prominent(sound, noise, point)
  }

  var points = List<Size>()
  for point in 0..sound.levels.size {
    if is_prominent(sound, noise, point) { points.push(point) }
  }

  points
}

pub fn rise_within(peaks: [Peak], band: Band) -> Bool {
  peaks.all(peak => band.low <= peak.hertz <= band.high)
    and every at in 1..peaks.size { peaks[at - 1].hertz < peaks[at].hertz }
}

// Returns the peaks in the charted band and around it, from the lowest frequency up.
fn search(average: Average) -> List<Peak> {
  // The tests for humps and steady tones only remove summits. Each reading comes from the spectrum
  // alone.
  spec heard = average.searched_spectrum()
  spec kept = summits(heard, average.noise()).filter(point => is_resonance(average, heard, point))
  claim result.size == kept.size and every at, point in kept {
    identical(result[at], refined(heard.levels, point, heard.band))
      and identical(result[at].level, heard.levels[point])
  }

  // This is checked on every call, since a proof can't follow the power that turns points to hertz.
  claim rise_within(result, heard.band)

  sound = average.searched_spectrum()
  ringing = summits(sound, average.noise()).filter(point => is_resonance(average, sound, point))
  peaks = ringing.map(point => refined(sound.levels, point, sound.band))
  if not rise_within(peaks, sound.band) { panic("a summit is wider than its reading's rounding") }
  peaks
}

// The peaks in the charted band, and those around it, each from the lowest frequency up.
pub data Found { charted: List<Peak>, uncharted: List<Peak> }

pub fn find(average: Average) -> Found {
  spec band = average.band
  spec all = search(average)
  claim identical(result.charted, all.filter(peak => band.low <= peak.hertz <= band.high))
  claim identical(result.uncharted, all.filter(peak => not (band.low <= peak.hertz <= band.high)))

  peaks = search(average)
  Found {
    charted: peaks.filter(peak => average.band.has(peak.hertz)),
    uncharted: peaks.filter(peak => not average.band.has(peak.hertz)),
  }
}
