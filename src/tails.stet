// Measures the second half of a tap, which shows the noise and any tone that lasts.
import math
import ./bands { Band }
import ./notebook { Rate }
import ./recording { swing }
import ./short_noise
import ./spectrum { powers_of }
import ./windows { fade_in_and_out, shaped }

// Leaves out any silence that pads the end of a tap.
pub fn unpadded(samples: [F64]) -> [F64] {
  padding = samples[samples.size - 1]
  last_sound = samples.find_last_where(sample => sample != padding) else 0
  samples[..last_sound + 1]
}

// The second half of a tap, which is mostly the noise of the room and the recorder. With its
// padding, the recording would seem to have no noise.
fn tail_of(samples: [F64]) -> [F64] {
  sound = unpadded(samples)
  sound[(sound.size - 1) / 2..]
}

// What `window` leaves of a sound's last 0.02 s, or none unless at least as much silence follows.
fn cut_swing(sounding: [F64], window: [F64], rate: Rate) -> F64? {
  moment = rate / 50
  if window.size - sounding.size < moment { return none }
  window[sounding.size - 1] * swing(sounding.last_items(moment))
}

// `power` is that of all that sounds in the tail, at each point, as if it had sounded for the whole
// tap. `noise` is the same, except in a short tap, whose plate is still ringing.
pub data Tail { power: List<F64>, noise: List<F64> }

// It has the band's first `count` points, on the scale of a spectrum that's made through `window`.
pub fn Tail.new(heard: [F64], window: [F64], rate: Rate, band: Band, count: Size) -> Tail {
  tail = tail_of(heard)
  tail_window = fade_in_and_out(tail.size)
  window_energy = math.dot(window, window)
  scale = window_energy / math.dot(tail_window, tail_window)
  power = powers_of(shaped(tail, tail_window), rate, band, count).map(each => scale * each)

  cut = cut_swing(unpadded(heard), window, rate)
  short = short_noise.of(tail, rate, window_energy, cut) else return Tail { power, noise: power }
  noise = List.filled_by(count, point => short.power_at(band.hertz_at(F64(point)), power[point]))
  Tail { power, noise }
}
