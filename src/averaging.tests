import random
import ./recording { Tap }
import ./sounds { silence }
import ./synth { Mode }

// 100, 200 and 400 Hz are points 240, 480 and 720.
const band = Band { low: 50.0, high: 800.0 }

fn tone(hertz: F64, amplitude: F64, rate: Rate = 2000, seconds: Int = 1) -> Tap {
  Tap { rate, start: 0, samples: synth.ring([Mode { hertz, amplitude }], rate, rate * seconds) }
}

// The average of those taps that are clean. None of them has a lower rate than `rate`.
pub fn average_of(taps: [Tap], charted: Band, rate: Rate) -> Average {
  var average = Average(charted, rate)
  for clean in screening.screen(taps).clean { average.add(clean) }
  average
}

// The part of the noise that lies in the charted band.
pub fn charted_noise(average: Average) -> Noise {
  first = average.first_charted
  end = first + average.band.point_count()
  Noise { total, by_tap } = average.noise()
  Noise { total: copy total[first..end], by_tap: by_tap.map(own => copy own[first..end]) }
}

fn levels_of(taps: [Tap]) -> List<F64> { average_of(taps, band, 2000).spectrum().levels }

test "a resonance is strongest at its own frequency, at any sample rate" {
  (hertz, point) = each((100.0, 240), (200.0, 480), (400.0, 720))
  levels = levels_of([tone(hertz, 0.5, each(2000, 11_025))])
  expect levels.size == 961
  expect levels[point] == 0.0
  expect levels[point - 120] < -25.0 and levels[point + 120] < -25.0
}

test "taps are averaged by their power, whatever their rates and lengths" {
  even = levels_of([tone(200.0, 0.4), tone(400.0, 0.4)])
  doubled = levels_of([tone(200.0, 0.4), tone(400.0, 0.4), tone(200.0, 0.4, 8000, 2)])
  halved = levels_of([tone(200.0, 0.4), tone(400.0, 0.2)])
  expect (even[720] - doubled[720] - 3.01).abs() < 0.1
  expect (even[720] - halved[720] - 6.02).abs() < 0.1
}

test "a constant offset changes nothing" {
  plain = tone(200.0, 0.1)
  raised = levels_of([Tap { ..plain, samples: plain.samples.map(sample => sample + 0.5) }])
  for point, level in levels_of([plain]) { expect (level - raised[point]).abs() < 1e-6 }
}

test "a clipped tap changes nothing" {
  expect levels_of([tone(200.0, 0.1), tone(400.0, 3.0)]) == levels_of([tone(200.0, 0.1)])
  expect levels_of([tone(400.0, 3.0)]) == []
}

test "noise is measured at its true level, even if silence pads the tap" {
  var rng = random.new(1)
  taps = List.filled_by(20, _ => {
    hiss = synth.with_noise(silence(1500), 0.01, edit rng)
    Tap { rate: 2000, start: 0, samples: hiss + silence(500) }
  })

  found = average_of(taps, band, 2000)
  expect (math.sum(found.spectrum().levels) - math.sum(charted_noise(found).total)).abs() / 961.0
    < 1.0
}

test "a bare click has a spectrum" {
  click = Tap { rate: 2000, start: 0, samples: List.filled(1, 0.5) + silence(999) }
  found = average_of([click], band, 2000)
  expect found.spectrum().levels.all(level => -1.0 < level <= 0.0)
  expect charted_noise(found).total.all(level => level.is_finite())
}

test "any band that a recording holds is charted whole" (shown: Band, tap_rate: Rate) {
  if not shown.fits(tap_rate) { return }
  average = Average(shown, tap_rate)
  expect average.searched.fits(tap_rate)
  expect average.first_charted + shown.point_count() <= average.power.size
  expect (average.searched.hertz_at(F64(average.first_charted)) / shown.low - 1.0).abs() < 1e-12
}
