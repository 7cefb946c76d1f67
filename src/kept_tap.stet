// A clean tap that's kept after it has been averaged, so that single frequencies can be listened to
// again in parts of it.
import math
import ./bands { Band }
import ./fft
import ./notebook { Rate }
import ./windows { fade_in_and_out, fade_in_early, shaped, smoothed }

// The moments that may be a tap's strike: when it first tops the background and reaches this share
// of its loudest. The first sound may be only a knock, and beats may put off the loudest until a
// resonance has died.
pub table Strike | share: F64 {
  first_sound    | 0.1
  loudest        | 1.0
}

// `strikes` has the position of each Strike.
pub type KeptTap {
  rate: F64,
  samples: List<F64>,
  strikes: List<Size>,
  pub readonly background: F64?,
}

// The rate is lowered to save memory, but only to eight times the top of the band, or of a plate's
// strong resonances if that's higher, so that what folds back into the band is faint. It's
// lowered by `smoothed` and not by `slowed`, whose plain mean lets much more fold back. That does
// little harm to a wave's shape, but here it would be heard as a tone at the wrong frequency.
pub fn KeptTap.new(sound: [F64], rate: Rate, background: F64?, band: Band) -> KeptTap {
  step = (F64(rate) / (8.0 * max(band.high, 1000.0))).to_int_clamped(1, rate)
  count = sound.size.ceil_div(step)
  samples = List.filled_by(count, at => smoothed(sound, F64(at * step), F64(step)))

  offset = math.sum(samples) / F64(samples.size)
  loudness = samples.map(sample => (sample - offset).abs())
  loudest = loudness.max_by(each => each) else panic("a clean tap has samples")
  strikes: List<Size> = Strike.all.map(strike => {
    least = (background else 0.0).clamp(strike.share * loudest, loudest)
    loudness.find_where(each => each >= least) else panic("the loudest sample is loud enough")
  })

  KeptTap { rate: F64(rate) / F64(step), samples, strikes, background }
}

fn KeptTap.from(self, strike: Strike) -> [F64] { @samples[@strikes[Int(strike)]..] }

pub fn KeptTap.seconds(self) -> F64 { F64(@from(:first_sound).size) / @rate }

pub fn KeptTap.ringing_power(self, hertz: F64, strike: Strike, seconds: F64) -> F64 {
  rest = @from(strike)
  heard = rest[..(seconds * @rate).to_int_clamped(1, rest.size)]
  fft.power_at(shaped(heard, fade_in_early(heard.size)), hertz / @rate) / (@rate * @rate)
}

// Half of a tap, which starts so many quarters of the way through it.
pub table Half | quarters: Int {
  early        | 0
  middle       | 1
  late         | 2
}

pub fn KeptTap.half_power(self, half: Half, hertz: F64, extra_cycles: F64) -> F64 {
  rest = @from(:first_sound)
  heard = rest[rest.size * half.quarters / 4..][..rest.size.ceil_div(2)]
  frequency = hertz / @rate + extra_cycles / F64(heard.size)
  fft.power_at(shaped(heard, fade_in_and_out(heard.size)), frequency) / (@rate * @rate)
}

// A tone's amplitude comes out of `half_power` multiplied by an eighth of the tap's seconds.
pub fn KeptTap.late_amplitude(self, hertz: F64) -> F64 {
  8.0 * @half_power(:late, hertz, 0.0).sqrt() / @seconds()
}
