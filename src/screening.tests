import math { tau }
import random
import ./sounds { bounced, hum, mixed, rounded, silence, struck, waning_hum, with_hum }
import ./synth { Mode }

const rate = 8000

fn tap_of(samples: [F64]) -> Tap { Tap { rate, start: 0, samples: copy samples } }

fn ringing(amplitude: F64) -> List<F64> {
  synth.ring([Mode { hertz: 170.0, amplitude }], rate, rate / 4)
}

test "a tap that reaches full scale, even once, is clipped" {
  var samples = ringing(0.5)
  samples[each(0, 700, samples.size - 1)] = each(1.0, -1.0, 32767.0 / 32768.0, 127.0 / 128.0)
  expect fault(tap_of(samples)) == :full_scale
}

test "a loud tap that stays inside full scale is clean" {
  expect fault(tap_of(ringing(0.98))) is none
}

test "a tap that was clipped below full scale is found on either side" {
  (low, high) = each((-0.4, 0.4), (-1.0, 0.4), (-0.4, 1.0))
  samples = ringing(each(0.45, 0.9)).map(sample => sample.clamp(low, high))
  expect fault(tap_of(samples)) == :flat_top
}

test "rounding a quiet, low tap doesn't make it look clipped" (seed: u8) {
  var rng = random.new(seed)
  mode = Mode { hertz: 60.0 + 100.0 * rng.float(), amplitude: 10.0 + 3000.0 * rng.float() }
  sound = silence(100) + synth.ring([mode], 96_000, 10_000)
  samples = rounded(synth.with_noise(sound, F64(rng.below(3)), edit rng).map(x => x / 32768.0))
  expect fault(Tap { rate: 96_000, start: 0, samples }) is none
}

test "silent and short taps are rejected" {
  expect fault(tap_of([])) == :silent
  expect fault(tap_of(List.filled(rate, 0.25))) == :silent
  expect fault(tap_of(ringing(0.5)[..799])) == :too_short
  expect fault(tap_of(ringing(0.5)[..800])) is none
}

test "a tap below 5% of its recording's loudest sound is too faint, unless it has another fault" {
  expect fault(Tap { ..tap_of(ringing(0.5)), loudness: 0.05 }) is none
  (samples, reason) = each(
    (ringing(0.5), Reason.too_faint),
    (copy ringing(0.5)[..799], Reason.too_short),
    (ringing(0.5).map(x => x.clamp(-0.02, 0.02)), Reason.flat_top),
  )

  expect fault(Tap { ..tap_of(samples), loudness: 0.0499 }) == reason
}

test "a clipped tap is listed, and its neighbors are kept" {
  clipped = Tap { rate, start: 12_000, samples: ringing(2.0).map(x => x.clamp(-1.0, 1.0)) }
  screened = screen([tap_of(ringing(0.5)), clipped, tap_of(ringing(0.3))])
  expect screened.rejected == [Rejection { number: 2, seconds: 1.5, reason: :full_scale }]
  expect screened.clean.map(tap => tap.samples) == [ringing(0.5), ringing(0.3)]
}

test "a flat top is found at a high rate, where the wave leaves it by small steps" {
  (fast, ceiling, overdrive) = each((44_100, 0.02, 1.5), (96_000, 0.02, 2.0), (192_000, 0.7, 1.2))
  sound = synth.ring([Mode { hertz: 90.3, amplitude: ceiling * overdrive }], fast, fast / 4)
  samples = rounded(sound.map(x => x.clamp(-ceiling, ceiling)))
  expect fault(Tap { rate: fast, start: 0, samples }) == :flat_top
}

test "a flat top is found under the hiss that the recorder adds to it" {
  var rng = random.new(1)
  clipped = ringing(2.0).map(x => x.clamp(-0.6, 0.6))
  expect fault(tap_of(synth.with_noise(clipped, each(0.00002, 0.0002), edit rng))) == :flat_top
}

test "slight clipping is found under hiss, though it's too shallow for a blurred top" {
  var rng = random.new(each(0..10))
  sound = synth.ring([Mode { hertz: 90.3, amplitude: 0.55 }], 44_100, 11_025)
  samples = synth.with_noise(sound.map(x => x.clamp(-0.5, 0.5)), 0.0001, edit rng)
  expect not has_blurred_top(samples, 44_100)
  expect fault(Tap { rate: 44_100, start: 0, samples }) == :flat_top
}

// Up to four resonances in any phase, scaled so that the loudest sample is 1.
fn drawn_sound(tap_rate: Int, edit rng: random.Rng) -> List<F64> {
  modes = List.filled_by(1 + rng.below(4), _ => Mode {
    hertz: 60.0 * 12.0.pow(rng.float()),
    amplitude: 0.1.pow(rng.float()),
    quality: 20.0 + 80.0 * rng.float(),
    start: tau * rng.float(),
  })

  struck(modes, tap_rate / 8, loudest: 1.0, rate: tap_rate, wait: tap_rate / 100)
}

test "at any rate, level and hiss, a tap that was cut off is rejected, and one that wasn't is kept" {
  var rng = random.new(each(0..150))
  tap_rate = each(16_000, 44_100, 96_000, 192_000)
  sound = drawn_sound(tap_rate, edit rng)
  ceiling = 0.9 * 0.02.pow(rng.float())
  hiss = if rng.chance(0.5) { 0.0 } else { 0.001 * ceiling * rng.float() }
  is_clipped = each(true, false)
  gain = ceiling * if is_clipped { 2.0 + 3.0 * rng.float() } else { 1.0 }

  limited = sound.map(x => (gain * x).clamp(-ceiling, ceiling))
  samples = rounded(synth.with_noise(limited, hiss, edit rng))
  expect fault(Tap { rate: tap_rate, start: 0, samples })
    == if is_clipped { some(Reason.flat_top) } else { none }
}

test "each strike from 1% of the loudest sound is numbered, and is kept only from 5%" {
  var rng = random.new(each(0..100))
  modes = [Mode { hertz: 150.0 + 50.0 * rng.float() }, Mode { hertz: 300.0 + 99.0 * rng.float() }]
  is_clipped = rng.chance(0.3)
  tap = synth.ring(modes, rate, rate).map(x => 2.4 * x)
  var shares = List.filled_by(rng.below(5), _ => [0.007, 0.016, 0.04, 0.08, 0.5][rng.below(5)])
  shares.insert(rng.below(shares.size + 1), if is_clipped { 3.0 } else { 1.0 })

  sound =
    silence(rng.below(rate)) + shares.flat_map(share => tap.map(x => (share * x).clamp(-1.0, 1.0)))
  screened = screen(recording.split_taps(synth.with_noise(sound, 0.0001, edit rng), rate))

  var expected = List<Text>()
  for at, share in shares.filter(share => share >= 0.01) {
    if share < 0.05 { expected.push("{at + 1}: too faint") }
    if share > 1.0 { expected.push("{at + 1}: clipped at full scale") }
  }

  expect screened.rejected.map(listed => "{listed.number}: {listed.reason.text}") == expected
  expect screened.clean.size == shares.count(share => 0.05 <= share <= 1.0)
}

// Three quarters of a second of a plate with up to five resonances, two of which may beat. Its
// loudest sample is 0.15.
fn drawn_strike(tap_rate: Int, edit rng: random.Rng) -> List<F64> {
  var frequencies = List.filled_by(1 + rng.below(4), _ => 70.0 * 10.0.pow(rng.float()))
  if rng.chance(0.5) { frequencies.push(frequencies[0] + 5.0 + 35.0 * rng.float()) }
  spread = if rng.chance(0.5) { 0.0 } else { tau }
  modes = frequencies.map(hertz => Mode {
    hertz,
    amplitude: 0.3.pow(rng.float()),
    quality: 25.0 + 75.0 * rng.float(),
    start: spread * rng.float(),
  })

  struck(modes, tap_rate * 3 / 4, loudest: 0.15, rate: tap_rate)
}

// The fault of each tap in a recording of a drawn plate that's struck again after `seconds`.
fn faults_of_bounce(seconds: F64, strength: F64, edit rng: random.Rng) -> List<Reason?> {
  tap_rate = [2048, 2400, 8000, 22_050][rng.below(4)]
  strike = drawn_strike(tap_rate, edit rng)
  waiting = if rng.chance(0.2) { 0 } else { rng.below(tap_rate / 4) }
  delay = (seconds * F64(tap_rate)).to_int() else panic("it's a short time")
  taps = silence(waiting) + bounced(strike, delay, strength)

  mains = synth.ring([hum(100.0, 0.005 * F64(rng.below(2)))], tap_rate, taps.size)
  offset = 0.05 * F64(rng.below(2))
  sound = mixed(taps, mains.map(x => x + offset))
  samples = synth.with_noise(sound, 0.0001 * F64(rng.below(3)), edit rng)
  recording.split_taps(samples, tap_rate).map(tap => fault(tap))
}

test "a tap that's struck again, at least half as hard and 0.02 to 0.15 s later, is rejected" {
  var rng = random.new(each(0..100))
  seconds = each(0.02, 0.02 + 0.13 * rng.float(), 0.15)
  faults = faults_of_bounce(seconds, each(0.5, 0.5 + 2.0 * rng.float()), edit rng)

  // A late strike may be split off as a tap of its own.
  reasons = faults.filter_map(reason => reason?.text)
  if seconds > 0.1 and faults.size == 2 {
    expect not reasons.has("struck twice") and faults[1] is none
  } else {
    expect faults.size == 1 and reasons == ["struck twice"]
  }
}

test "a tap is clean if it's struck once, or again only slightly, or outside that time" {
  var rng = random.new(each(0..200))
  (seconds, strength) = each((0.0, 0.0), (0.15 * rng.float(), 0.15), (0.003, 0.8), (0.165, 0.8))
  expect faults_of_bounce(seconds, strength, edit rng).all(reason => reason is none)
}

test "a ring that's cut off into silence wasn't struck twice" {
  samples = synth.ring([Mode { hertz: 90.0, quality: 200.0 }], rate, 800 + 10 * each(0..40))
  expect fault(tap_of(samples + silence(rate / 2))) is none
}

test "a tap that bounces is listed for any other fault first" {
  samples = bounced(ringing(0.3), 400, 1.0)
  expect fault(tap_of(samples))?.text == "struck twice"
  expect fault(Tap { ..tap_of(samples), loudness: 0.02 }) == :too_faint
  expect fault(tap_of(samples[..799])) == :too_short
}

// Values that repeat, as those of a quiet or a damaged recording do.
test "any sound, at any rate, is judged without a panic" (steps: List<i8>, tap_rate: Rate) {
  held = tap_rate / 10 / max(steps.size, 1) + 1
  samples = steps.flat_map(step => List.filled(held, F64(step) / 200.0))
  _ = is_struck_twice(Tap { rate: tap_rate, start: 0, samples })
  _ = has_blurred_top(samples, tap_rate)
}

// Which sides of a wave an overdriven preamplifier cuts off.
type Cut = neither | both | upper | lower

// A 16-bit recording of a tap that's overdriven two to four times, or else just reaches the
// ceiling. The input may then add a filter of up to 20 Hz, hiss up to 48 dB below the ceiling, and
// an offset.
fn through_an_input(cut: Cut, tap_rate: Int, edit rng: random.Rng) -> List<F64> {
  modes = [90.0, 170.0, 350.0].map(near => Mode {
    hertz: near * (0.7 + 0.6 * rng.float()),
    amplitude: 0.2.pow(rng.float()),
    quality: 25.0 + 75.0 * rng.float(),
    start: tau * rng.float(),
  })

  rung = synth.ring(modes, tap_rate, tap_rate / (2 + rng.below(6)))
  sound = silence(rng.below(tap_rate / 5)) + rung
  ceiling = 0.15 * 0.1.pow(rng.float())
  gain = 2.0 * ceiling / recording.swing(sound)
  overdrive = 2.0 + 2.0 * rng.float()
  limited = sound.map(x => match cut {
    :neither => gain * x
    :both => (overdrive * gain * x).clamp(-ceiling, ceiling)
    :upper => min(overdrive * gain * x, ceiling)
    :lower => max(overdrive * gain * x, -ceiling)
  })

  cutoff = [0.0, 5.0, 20.0, 20.0 * rng.float()][rng.below(4)]
  hiss = 0.004 * ceiling * [0.0, 1.0, rng.float()][rng.below(3)]
  offset = 0.02 * F64(rng.below(2))
  noisy = synth.with_noise(synth.high_passed(limited, cutoff, tap_rate), hiss, edit rng)
  rounded(noisy.map(x => x + offset))
}

test "through any ordinary input, a tap is listed as clipped if it was cut off, and else is kept" {
  var rng = random.new(each(0..100))
  cut = each(Cut.all)
  tap_rate = each(8000, 22_050, 48_000)
  screened = screen(recording.split_taps(through_an_input(cut, tap_rate, edit rng), tap_rate))
  if cut is :neither {
    expect screened.clean.size == 1 and screened.rejected.is_empty()
  } else {
    expect screened.clean.is_empty() and screened.rejected.map(tap => tap.reason) == [:flat_top]
  }
}

test "a hum with flattish crests isn't a clipped tap, before a strike or under it" {
  var rng = random.new(each(0..20))
  third = each(0.11, 0.14, 0.17)
  mains = [hum(50.0, 0.01), hum(150.0, 0.01 * third)]
  sound = with_hum(silence(rate / 2) + drawn_strike(rate, edit rng), mains, rate)
  screened = screen(recording.split_taps(synth.with_noise(sound, 0.00004, edit rng), rate))
  expect screened.clean.size == 1 and screened.rejected.is_empty()
}

test "a tap whose tops are blurred is listed even if a hum hides its strike" {
  var rng = random.new(1)
  humming = synth.ring([waning_hum(100.0, 0.2)], rate, 2 * rate)
  sound = mixed(humming, ringing(1.5), rate) + silence(rate / 5) + ringing(0.4)
  tilted = synth.high_passed(sound.map(x => x.clamp(-0.45, 0.45)), 5.0, rate)
  screened = screen(recording.split_taps(synth.with_noise(tilted, 0.002, edit rng), rate))
  expect screened.rejected == [Rejection { number: 1, seconds: 0.0, reason: :flat_top }]
  expect screened.clean.size == 1
}

test "a bright tap, whose tops are brief, is known to be clipped at the usual rate" {
  var rng = random.new(each(0..30))
  modes =
    List.filled_by(20, _ => Mode { hertz: 70.0 + 2900.0 * rng.float(), start: tau * rng.float() })
  sound = synth.ring(modes, 44_100, 6000)
  gain = 1.0 / recording.swing(sound)
  (ceiling, expected) = each((0.15, some(Reason.flat_top)), (1.0, none))
  tilted = synth.high_passed(sound.map(x => (gain * x).clamp(-ceiling, ceiling)), 20.0, 44_100)
  samples = synth.with_noise(tilted, 0.0006, edit rng)
  expect fault(Tap { rate: 44_100, start: 0, samples }) == expected
}
