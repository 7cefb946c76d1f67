import math { pi, tau }
import random
import ./averaging { average_of, charted_noise }
import ./bands { Band, points_per_octave }
import ./notebook { Rate }
import ./notes
import ./recording { Tap }
import ./screening
import ./sounds { hum, mixed, rounded, silence, waning_hum, with_hum }
import ./synth { Mode }

const band = Band { low: 60.0, high: 1000.0 }
const rate = 2048

fn tap_of(samples: [F64]) -> Tap { Tap { rate, start: 0, samples: copy samples } }

fn tap_with_hiss(sound: [F64], level: F64, edit rng: random.Rng) -> Tap {
  tap_of(synth.with_noise(copy sound, level, edit rng))
}

fn peaks_in(shown: Band, taps: [Tap], lowest_rate: Rate = rate) -> List<Peak> {
  find(average_of(taps, shown, lowest_rate)).charted
}

fn peaks_heard(modes: [Mode], noise: F64, tap_count: Size, seed: Int) -> List<Peak> {
  var rng = random.new(seed)
  sound = synth.ring(modes, rate, rate)
  peaks_in(band, List.filled_by(tap_count, _ => tap_with_hiss(sound, noise, edit rng)))
}

fn prominent(sound: Spectrum, noise: Noise) -> List<Peak> {
  summits(sound, noise).map(point => refined(sound.levels, point, sound.band))
}

fn expect_modes(peaks: [Peak], modes: [Mode], cents: Int) {
  expect peaks.size == modes.size
  for index, mode in modes {
    expect notes.cents_between(mode.hertz, peaks[index].hertz).abs() <= cents
  }
}

type TapCount = Int where 1 <= it <= 4

test "a plate's resonances are found within 5 cents, and nothing else is" (
  seed: u16,
  taps: TapCount,
) {
  var rng = random.new(seed), modes = List<Mode>()
  for near in [80.0, 160.0, 260.0, 350.0, 500.0, 700.0] {
    hertz = near * (1.0 + 0.1 * rng.float())
    modes.push(Mode { hertz, amplitude: 0.06 + 0.08 * rng.float() })
  }

  expect_modes(peaks_heard(modes, 0.0005, taps, seed), modes, 5)
}

// What may happen to a plate's sound before it's in a file.
type Handling = as_it_rang | damped | cut_short | cut_and_padded | offset_and_noisy | at_a_high_rate

// Six resonances of uneven strength. Half of the plates start each one up or down, and the rest at
// any phase.
fn drawn_plate(handling: Handling, edit rng: random.Rng) -> List<Mode> {
  var modes = List<Mode>()
  is_up_or_down = rng.chance(0.5)
  for near in [85.0, 160.0, 250.0, 350.0, 480.0, 650.0] {
    modes.push(Mode {
      hertz: near * (1.0 + 0.1 * rng.float()),
      amplitude: near / 3000.0 * 0.1.pow(rng.float()),
      quality: (if handling is :damped { 15.0 } else { 35.0 }) * (1.0 + rng.float()),
      start: if is_up_or_down { pi * F64(rng.below(2)) } else { tau * rng.float() },
    })
  }

  modes
}

fn with_offset_and_noise(samples: [F64], edit rng: random.Rng) -> List<F64> {
  synth.with_noise(samples.map(x => x + 0.2), 0.0001, edit rng)
}

// Taps the plate up to three times, each after a moment of silence.
fn tapped(modes: [Mode], handling: Handling, edit rng: random.Rng) -> List<Tap> {
  tap_rate = if handling is :at_a_high_rate { 16_000 } else { rate }
  is_cut = handling is :cut_short | :cut_and_padded
  sound = synth.ring(modes, tap_rate, if is_cut { tap_rate / 5 } else { tap_rate * 3 / 4 })
  var taps = List<Tap>()
  for _ in 0..=rng.below(3) {
    var samples = silence(rng.below(tap_rate / 50)) + sound
    match handling {
      :cut_and_padded => samples.grow_to(tap_rate, 0.0)
      :offset_and_noisy => samples = with_offset_and_noise(samples, edit rng)
      :as_it_rang | :damped | :cut_short | :at_a_high_rate => {}
    }

    taps.push(Tap { rate: tap_rate, start: 0, samples })
  }

  taps
}

// Joins taps into a 16-bit recording, after up to half a second of waiting, and splits that again.
fn recorded(taps: [Tap], handling: Handling, edit rng: random.Rng) -> List<Tap> {
  tap_rate = taps[0].rate
  var sound = silence(rng.below(tap_rate / 2))
  if handling is :offset_and_noisy { sound = with_offset_and_noise(sound, edit rng) }
  for tap in taps { sound.extend(tap.samples) }
  recording.split_taps(rounded(sound), tap_rate)
}

// How the taps reach the screening.
type Route = ready_cut | a_recording_each | one_recording

fn heard(modes: [Mode], handling: Handling, route: Route, edit rng: random.Rng) -> Average {
  struck = tapped(modes, handling, edit rng)
  var taps = List<Tap>()
  match route {
    :ready_cut => taps.extend(struck)
    :a_recording_each => for tap in struck { taps.append(recorded([tap], handling, edit rng)) }
    :one_recording => taps = recorded(struck, handling, edit rng)
  }

  expect taps.size == struck.size
  average = average_of(taps, band, struck[0].rate)
  expect average.spectrum().tap_count == struck.size
  average
}

// The slopes of its neighbors can push a weak resonance's summit aside by about its own width.
fn is_reading_of(peak: Peak, mode: Mode) -> Bool {
  (peak.hertz - mode.hertz).abs() <= 2.0 + 1.5 * mode.hertz / mode.quality
}

// A resonance's summit is as high as its amplitude times the time for which it rings.
fn height(mode: Mode) -> F64 { mode.amplitude * mode.quality / mode.hertz }

fn expect_true_peaks(handling: Handling, seed: Int, route: Route = :ready_cut) {
  var rng = random.new(seed)
  modes = drawn_plate(handling, edit rng)
  average = heard(modes, handling, route, edit rng)
  Found { charted: peaks, uncharted } = find(average)
  expect uncharted == []
  expect peaks.filter(peak => not modes.any(mode => is_reading_of(peak, mode))) == []

  strong = modes.filter(mode => modes.all(other => height(mode) > 0.5 * height(other)))
  expect strong.filter(mode => not peaks.any(peak => is_reading_of(peak, mode))) == []

  // However faint it is, a summit that's close to a resonance is kept, with its reading.
  plain = prominent(average.spectrum(), charted_noise(average)).filter(peak => {
    modes.any(mode => notes.cents_between(mode.hertz, peak.hertz).abs() <= 40)
  })

  expect plain.filter(peak => not peaks.has(peak)) == []
}

test "every peak is a resonance, and every strong resonance is a peak, at any phase" {
  expect_true_peaks(each(Handling.all), each(0..300))
}

test "the same plates are heard as well when their taps have to be split out of recordings" {
  expect_true_peaks(each(Handling.all), each(0..300), each(:a_recording_each, :one_recording))
}

test "a clipped tap is listed under its number, and lends no peak to its recording" {
  var rng = random.new(each(0..50))
  (ceiling, reason) = each((1.0, screening.Reason.full_scale), (0.7, screening.Reason.flat_top))
  modes = drawn_plate(:at_a_high_rate, edit rng)
  var struck = tapped(modes, :at_a_high_rate, edit rng)

  // No drawn plate rings near 120 Hz.
  loud = synth.ring([Mode { hertz: 120.0, amplitude: 1.5 + rng.float() }], 16_000, 16_000)
  position = rng.below(struck.size + 1)
  struck.insert(position, Tap { ..struck[0], samples: loud.map(x => x.clamp(-ceiling, ceiling)) })

  taps = recorded(struck, :at_a_high_rate, edit rng)
  screened = screening.screen(taps)
  expect screened.rejected.map(tap => (tap.number, tap.reason)) == [(position + 1, reason)]
  expect screened.clean.size == struck.size - 1

  peaks = peaks_in(band, taps)
  expect not peaks.is_empty() and peaks.all(peak => modes.any(mode => is_reading_of(peak, mode)))
}

test "a summit that keeps its shape without the strike, but not its level, isn't a peak" {
  expect_true_peaks(:cut_and_padded, 1120)
  expect_true_peaks(:offset_and_noisy, 3579)
}

test "crowded resonances are found in a single tap" {
  modes = List.filled_by(10, step => Mode { hertz: 250.0 + 50.0 * F64(step), amplitude: 0.05 })
  expect_modes(peaks_heard(modes, 0.0005, 1, 1), modes, 10)
}

test "resonances a semitone apart are told apart" {
  modes = [Mode { hertz: 330.0 }, Mode { hertz: 349.6 }]
  expect_modes(peaks_heard(modes, 0.0005, 3, 1), modes, 10)
}

test "a damped resonance is kept beside one that rings on" {
  modes = [
    Mode { hertz: 300.0, quality: 8.0 },
    Mode { hertz: 330.0, amplitude: 0.05, quality: 100.0 },
  ]
  expect_modes(peaks_heard(modes, 0.0, 1, 1), modes, 40)
}

test "a damped resonance is kept where two others start by canceling" {
  modes = [
    Mode { hertz: 100.0, amplitude: 0.4 },
    Mode { hertz: 105.0, amplitude: -0.4 },
    Mode { hertz: 700.0, amplitude: 0.1, quality: 15.0 },
  ]

  // The two are too close to be told apart.
  expect_modes(peaks_heard(modes, 0.0, 1, 1), [modes[0], modes[2]], 10)
}

test "a damped resonance is kept where a loud hum comes before the strike" {
  damped = Mode { hertz: 500.0, amplitude: 0.4, quality: 10.0 }
  tap = silence(rate / 4) + synth.ring([damped], rate, rate * 3 / 4)
  samples = mixed(tap, List.filled_by(rate, at => 0.15 * (tau * 50.0 * F64(at) / F64(rate)).sin()))
  expect_modes(peaks_in(band, [tap_of(samples)]), [damped], 10)
}

test "a faint steady hum isn't a peak" {
  modes = [waning_hum(100.0, 0.001), Mode { hertz: 350.0 }]
  expect_modes(peaks_heard(modes, 0.0, 1, 1), modes[1..], 10)
}

test "a resonance is found in heavy noise" {
  modes = [Mode { hertz: 170.0 }]
  expect_modes(peaks_heard(modes, 0.02, 3, each(0..10)), modes, 10)
}

test "noise alone has no peaks" {
  expect peaks_heard([], 0.05, each(1, 2, 5), each(0..20)) == []
}

test "there are no peaks without taps" { expect peaks_heard([], 0.0, 0, 0) == [] }

// The prominent peaks of a level floor of noise that has these points raised.
fn prominent_among(raised: [(Int, F64)]) -> List<Peak> {
  noise = List.filled(band.point_count(), -80.0)
  var levels = noise
  for (point, level) in raised { levels[point] = level }
  prominent(Spectrum { band, tap_count: 1, levels }, Noise { total: noise, by_tap: [noise] })
}

test "a faint peak, a shoulder and the ends of the band aren't peaks" {
  ends = [(0, -3.0), (band.point_count() - 1, -3.0)]
  shoulder = [(240, 0.0), (241, -10.0), (242, -6.1), (239, -10.0), (238, -6.0)]
  peaks = prominent_among(ends[..] + shoulder + [(480, -45.1), (720, -45.0)])
  expect peaks.map(peak => peak.level) == [-6.0, 0.0, -45.0]
}

test "two equal points make one peak, between them" {
  expect prominent_among([(480, 0.0), (481, 0.0)]) == [Peak { hertz: 240.3, level: 0.0 }]
}

test "peaks rise and stay inside a band that's low, narrow or ends beside a resonance" {
  var rng = random.new(each(0..400))
  center = 2.0 * 400.0.pow(rng.float())
  modes = List.filled_by(3, step => Mode {
    hertz: center + 2.0 * F64(step) * rng.float(),
    quality: 10.0.pow(1.0 + 4.0 * rng.float()),
    start: tau * rng.float(),
  })

  reach = (3.0 + center / 50.0) * each(0.3, 1.0, 3.0)
  narrow = Band { low: max(center - reach * rng.float(), 1.0), high: center + reach * rng.float() }

  peaks = peaks_in(narrow, [tap_of(synth.ring(modes, rate, rate))])

  readings = [F64(narrow.low)] + peaks.map(peak => peak.hertz) + [F64(narrow.high)]
  for at in 1..readings.size { expect readings[at - 1] < readings[at] }
}

test "a narrower band keeps each peak that lies in it, with its reading" {
  var rng = random.new(each(0..40))
  handling = each(Handling.all)
  taps = tapped(drawn_plate(handling, edit rng), handling, edit rng)
  readings = peaks_in(band, taps, taps[0].rate).map(peak => peak.hertz)

  // The narrow band starts at one of the wide one's points, so that the two are read alike.
  chosen = rng.choice(readings) else panic("a drawn plate has a peak")
  point = (F64(points_per_octave) * (chosen / band.low).log2()).floor()
  narrow = Band {
    low: band.hertz_at(point - F64(1 + rng.below(60))),
    high: band.hertz_at(point + F64(1 + rng.below(60))),
  }

  expect peaks_in(narrow, taps, taps[0].rate).map(peak => peak.hertz)
    == readings.filter(hertz => narrow.low <= hertz <= narrow.high)
}

test "one noisy tap among quiet ones adds no peak" {
  var rng = random.new(1)
  modes = [Mode { hertz: 700.0 }]
  sound = synth.ring(modes, rate, rate)
  var taps: List<Tap> = [tap_with_hiss(sound, 0.02, edit rng)]
  for _ in 0..9 { taps.push(tap_with_hiss(sound, 0.0005, edit rng)) }
  expect_modes(peaks_in(band, taps), modes, 10)
}

// Noise that's mostly below 150 Hz, as from a passing truck.
fn rumble(level: F64, edit rng: random.Rng) -> List<F64> {
  var samples = synth.with_noise(silence(rate), level, edit rng)
  for at in 1..rate { samples[at] += 0.65 * samples[at - 1] }
  samples
}

test "however unevenly noise falls on the taps, the resonance is their only peak" {
  var rng = random.new(each(0..100)), taps = List<Tap>()
  modes = [Mode { hertz: 300.0 + 500.0 * rng.float(), amplitude: 0.4 }]
  for _ in 0..2 + rng.below(12) {
    var tap = tap_with_hiss(synth.ring(modes, rate, rate), 0.01 * 0.01.pow(rng.float()), edit rng)
    if rng.chance(0.15) { tap.samples = mixed(tap.samples, rumble(0.01, edit rng)) }
    taps.push(tap)
  }

  expect_modes(peaks_in(band, taps), modes, 10)
}

test "more taps in the same noise bring out a resonance that one tap can't show" {
  modes = [Mode { hertz: 350.0, amplitude: 0.05 }]
  seed = each(0..10)
  expect peaks_heard(modes, 0.02, 1, seed) == []
  expect_modes(peaks_heard(modes, 0.02, 12, seed), modes, 10)
}

// Up to three taps in one recording, which hums from its start to its end.
fn heard_over(tones: [Mode], modes: [Mode], edit rng: random.Rng) -> Average {
  tap_rate = [2400, 6000][rng.below(2)]
  var sound = silence(tap_rate / 4)
  for _ in 0..=rng.below(3) { sound.append(synth.ring(modes, tap_rate, tap_rate)) }
  sound = with_hum(sound, tones, tap_rate)
  taps = recording.split_taps(synth.with_noise(sound, 0.0001, edit rng), tap_rate)
  average_of(taps, band, tap_rate)
}

test "a steady tone of any frequency is no peak, and the resonances keep their readings" {
  var rng = random.new(each(0..100))
  modes = drawn_plate(:as_it_rang, edit rng)
  base = each(50.0, 60.0, 35.0 * 10.0.pow(rng.float()))

  // A hum that's as strong as a resonance and close beside it can't be told from it.
  tones = [1.0, 2.0, 3.0, 5.0]
    .map(harmonic => base * harmonic)
    .filter(hertz => modes.all(mode => notes.cents_between(mode.hertz, hertz).abs() > 100))
    .map(hertz => hum(hertz, 0.01 * rng.float(), start: hertz))

  average = heard_over(tones, modes, edit rng)
  real = prominent(average.searched_spectrum(), average.noise())
    .filter(peak => modes.any(mode => is_reading_of(peak, mode)))
  expect not real.is_empty()
  expect find(average) == Found { charted: real, uncharted: [] }
}

test "a resonance is a peak however long it rings, even in a short tap" {
  modes = [Mode { hertz: each(65.0, 100.0, 350.0, 900.0), quality: each(100.0, 300.0, 800.0) }]
  samples = synth.ring(modes, rate, rate / each(1, 2, 5))
  expect_modes(peaks_in(band, [tap_of(samples)]), modes, 10)
}

test "a resonance is a peak over a much weaker hum at its own frequency" {
  var rng = random.new(each(0..100))
  mode = Mode { hertz: 70.0 * 8.0.pow(rng.float()), amplitude: 0.3 }
  tone = hum(mode.hertz, 0.01 * rng.float(), start: tau * rng.float())
  peaks = find(heard_over([tone], [mode], edit rng)).charted
  expect not peaks.is_empty() and peaks.all(peak => is_reading_of(peak, mode))
}

test "two resonances aren't taken for a steady tone where their beat makes up for their fading" {
  modes = [Mode { hertz: 90.0 }, Mode { hertz: 93.0, start: tau * F64(each(0..24)) / 24.0 }]
  samples = synth.ring(modes, rate, rate / each(1, 2, 4))
  expect not peaks_in(band, [tap_of(samples)]).is_empty()
}

test "in a quiet room, resonances that ring for long aren't taken for hum where they crowd" {
  var rng = random.new(each(0..100))
  lowest = 70.0 + 30.0 * rng.float()
  modes = List.filled_by(3, at => Mode {
    hertz: lowest + 10.0 * F64(at),
    quality: 150.0 + 250.0 * rng.float(),
    start: tau * rng.float(),
  })

  sound = silence(rate / 4) + synth.ring(modes, rate, rate / each(1, 2))
  taps = recording.split_taps(synth.with_noise(sound, 0.0001, edit rng), rate)
  average = average_of(taps, band, rate)
  searched = average.searched_spectrum()
  expect not summits(searched, average.noise()).is_empty()
  expect not summits(searched, average.noise()).any(point => is_steady(average, searched, point))
}

// Where a tap that's cut short stands in its session.
type Company = alone | after_a_whole_tap | in_its_own_recording

fn is_among(peaks: [Peak], mode: Mode) -> Bool { peaks.any(peak => is_reading_of(peak, mode)) }

test "however short a tap that's kept, each strong resonance is a peak, and nothing else is" {
  var rng = random.new(each(0..150))
  tap_rate = [2400, 8000][rng.below(2)]
  modes = [80.0, 170.0, 350.0, 600.0][..1 + rng.below(4)].map(near => Mode {
    hertz: near * (0.8 + 0.4 * rng.float()),
    amplitude: 0.2 * 0.3.pow(rng.float()),
    quality: 25.0 * 6.0.pow(rng.float()),
    start: tau * rng.float(),
  })

  room = silence(tap_rate / 5)
  short = synth.ring(modes, tap_rate, tap_rate / 10 + rng.below(tap_rate / each(50, 5)))
  softness = 0.1.pow(rng.float())
  whole = synth.ring(modes, tap_rate, tap_rate).map(x => softness * x)
  recordings: List<List<F64>> = match each(Company.all) {
    :alone => [room + short]
    :after_a_whole_tap => [room + whole + short]
    :in_its_own_recording => [whole, short]
  }

  hiss = 0.0001 * F64(rng.below(2))
  taps = recordings.flat_map(sound => {
    recording.split_taps(synth.with_noise(sound, hiss, edit rng), tap_rate)
  })

  expect screening.screen(taps).rejected == []
  peaks = peaks_in(band, taps, tap_rate)
  strong = modes.filter(mode => modes.all(other => height(mode) > 0.2 * height(other)))
  expect strong.filter(mode => not is_among(peaks, mode)) == []
  expect peaks.filter(peak => not modes.any(mode => is_reading_of(peak, mode))) == []
}

test "a short tap that's cut off into silence costs no resonance, and its ripples are no peaks" {
  var rng = random.new(each(0..100))
  modes = [80.0, 170.0, 350.0].map(near => Mode {
    hertz: near * (0.8 + 0.4 * rng.float()),
    amplitude: 0.1 + 0.1 * rng.float(),
  })

  whole = synth.ring(modes, rate, rate)
  cut = whole[..rate / 10 + rng.below(rate / 10)] + silence(rate / 2)
  sound = if each(true, false) { whole.map(x => x / 2.0) + cut } else { cut }
  peaks = peaks_in(band, recording.split_taps(silence(rate / 5) + sound, rate))
  expect peaks.size == modes.size and modes.all(mode => is_among(peaks, mode))
}

test "hiss, rumble and hum are no peaks in a short tap" {
  var rng = random.new(each(0..100))
  modes = [Mode { hertz: 300.0 + 500.0 * rng.float(), amplitude: 0.4 }]
  sound = silence(rate / 5) + synth.ring(modes, rate, rate / 8 + rng.below(rate / 5))
  tone = hum(60.0 + 90.0 * rng.float(), 0.03 * rng.float())
  noise = each(
    synth.with_noise(silence(rate), 0.003, edit rng),
    rumble(0.003, edit rng),
    synth.ring([tone], rate, rate),
  )

  expect_modes(peaks_in(band, recording.split_taps(mixed(sound, noise), rate)), modes, 20)
}

test "a tap that fades into silence is never given more noise than its tail has" {
  var rng = random.new(each(0..60))
  modes = List.filled_by(20, _ => Mode {
    hertz: 70.0 + 900.0 * rng.float(),
    amplitude: 4.0 * rng.float(),
    start: tau * rng.float(),
  })

  samples = synth.ring(modes, rate, rate).map(x => x.round() / 128.0)
  average = average_of([tap_of(samples)], band, rate)
  for point, level in average.noise().total { expect level <= average.tail_level(point) }
}
