// The ways in which the tests build a sound. Full scale is 1.
import ./synth { Mode }

pub fn silence(count: Size) -> List<F64> { List.filled(count, 0.0) }

// A tone that holds its level.
pub fn hum(hertz: F64, amplitude: F64, start: F64 = 0.0) -> Mode {
  Mode { hertz, amplitude, quality: 1e12, start }
}

// A hum that isn't quite steady. It loses up to a millionth of its level in a second.
pub fn waning_hum(hertz: F64, amplitude: F64, start: F64 = 0.0) -> Mode {
  Mode { ..hum(hertz, amplitude, start), quality: 1e9 }
}

// Adds `other` to the sound, from the sample `from` on. What's past the sound's end is cut off.
pub fn mixed(take sound: List<F64>, other: [F64], from: Size = 0) -> List<F64> {
  for at, sample in other.first_items(sound.size - from) { sound[from + at] += sample }
  sound
}

// Adds tones that last for the whole of the sound.
pub fn with_hum(sound: [F64], tones: [Mode], rate: Int) -> List<F64> {
  mixed(sound, synth.ring(tones, rate, sound.size))
}

// Adds the same sound again, `delay` samples later and `strength` times as hard.
pub fn bounced(sound: [F64], delay: Size, strength: F64) -> List<F64> {
  mixed(sound, sound.map(sample => strength * sample), delay)
}

// Rounds to the steps of a 16-bit recording.
pub fn rounded(sound: [F64]) -> List<F64> {
  sound.map(sample => (sample * 32768.0).round() / 32768.0)
}

// `wait` samples of silence, and then `count` of a tap. It's scaled so that its loudest sample is
// `loudest`, unless that's none.
pub fn struck(
  modes: [Mode],
  count: Size = 1800,
  loudest: F64? = 0.5,
  rate: Int = 2400,
  wait: Size = 0,
) -> List<F64> {
  ring = synth.ring(modes, rate, count)
  wanted = loudest else return silence(wait) + ring
  top = ring.max_by(sample => sample.abs()) else panic("a tap has samples")
  silence(wait) + ring.map(sample => sample * wanted / top.abs())
}
