import random
import ./sounds { mixed, silence, waning_hum }
import ./synth { Mode }

const rate = 4000
const sixteen_bit = Recorder { rate, full_scale: 32768.0 }

test "samples are scaled to full scale" {
  expect parse_samples("\u{feff}# take 1\r\n16384\r\n\n -8192,0 \n4.096e3\n-99999", sixteen_bit)
    == [0.5, -0.25, 0.125, -1.0]
}

test "a line that isn't one number is refused" {
  line = each("x", "1 2", "1,2,3", "1, 2", "1;2", "nan", "inf", "1e999")
  expect parse_samples("0\n\n{line}\n", sixteen_bit) fails BadSample { line: 3 }
}

fn second_of_ringing(amplitude: F64) -> List<F64> {
  synth.ring([Mode { hertz: 90.0, amplitude }, Mode { hertz: 350.0, amplitude }], rate, rate)
}

type Loudness = Int where 5 <= it <= 40
type Loudnesses = List<Loudness> where 1 <= it.size <= 4

test "each strike starts one tap" (loudnesses: Loudnesses, lead_in: u8, offset: Bool, seed: u8) {
  var rng = random.new(seed), sound = silence(lead_in)
  for loudness in loudnesses { sound.append(second_of_ringing(F64(loudness) / 100.0)) }
  samples = synth.with_noise(sound, 0.001, edit rng).map(x => if offset { x + 0.1 } else { x })

  taps = split_taps(samples, rate)
  expect taps.size == loudnesses.size
  for index, tap in taps {
    strike = Int(lead_in) + index * rate
    expect strike - rate / 50 <= tap.start <= strike
  }

  expect taps.flat_map(tap => tap.samples) == samples[taps[0].start..]
}

test "two resonances that beat are still one tap" {
  apart = F64(each(1..20))
  samples = synth.ring([Mode { hertz: 170.0 }, Mode { hertz: 170.0 + apart }], rate, 2 * rate)
  expect split_taps(samples, rate).size == 1
}

test "a recording with no strike is kept whole" {
  steady = synth.ring([waning_hum(200.0, 0.2)], rate, rate)
  expect split_taps(steady, rate) == [Tap { rate, start: 0, samples: steady }]
  expect split_taps([], rate) == [Tap { rate, start: 0, samples: [] }]
}

test "what comes before the first strike is a tap only if it's clipped" {
  (loudest, ceiling, starts) =
    each((0.9, 1.0, "[7960]"), (1.3, 1.0, "[0, 7960]"), (1.3, 0.6, "[0, 7960]"))

  // A tone that swells too slowly to be a strike, and dies away.
  swell = List.filled_by(2 * rate, at => {
    envelope = loudest * (-8.0 * F64((at - rate).abs()) / F64(rate)).exp()
    (envelope * (0.3 * F64(at)).sin()).clamp(-ceiling, ceiling)
  })

  expect "{split_taps(swell + second_of_ringing(0.2), rate).map(tap => tap.start)}" == starts
}

test "a sound below 1% of the loudest isn't a strike, and a louder one's share is known" {
  share = each(0.0099, 0.0101, 0.049, 0.051)
  taps = split_taps(second_of_ringing(0.4 * share) + second_of_ringing(0.4), rate)
  expect taps.map(tap => tap.loudness.round_to(6)) == [share, 1.0].filter(each => each >= 0.01)
}

test "a faint sound just before a strike doesn't move the start of its tap" {
  blocks = each(1..=20)
  touch = second_of_ringing(0.012)[..40 * blocks]
  taps = split_taps(silence(rate - touch.size) + touch + second_of_ringing(0.4), rate)
  expect taps.last()?.start == rate - 40
  expect taps.size == if blocks <= 2 { 1 } else { 2 }
}

test "a hum that's there from the start isn't a faint strike" {
  var rng = random.new(each(0..200))
  mains = each(25.0, 50.0, 60.0)
  hum = List.filled_by(4, at => {
    waning_hum(mains * F64(at + 1), 0.003 * rng.float(), start: 6.3 * rng.float())
  })

  sound = mixed(synth.ring(hum, rate, 2 * rate), second_of_ringing(0.2), rate / 2)
  expect split_taps(sound, rate).size == 1
}
