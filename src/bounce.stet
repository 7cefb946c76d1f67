// Tells a second strike from the beating of a single one. A plate that's left alone rings on in a
// way that its last few samples foretell, however its tones beat, and only a strike upsets that.
import ./prediction { Predictor }
import ./recording { Tap, swing }
import ./slowing { slowed }

// A bounce comes 0.02 to 0.15 s after the strike, and is at least half as hard. These leave room
// for error in measuring it.
const earliest_seconds = 0.017
const latest_seconds = 0.155
const least_hardness = 0.33

// It has this share of the strike's surprise too, since a crowded plate is foretold only roughly.
const least_surprise = 0.25

// A jolt is this many times the surprise that's usual in its tap.
const jolt_rise = 3.5

// The first strike is the first jolt that has this share of the largest. It takes more at the very
// start of a recording, where a hum sets in with a jolt too.
const least_first_jolt = 0.05
const least_opening_jolt = 0.3

// The rate is lowered to about this, which still holds a plate's strong resonances.
const working_rate = 2000

// How much of the past a sample is foretold from. A strike upsets that for just as long, so it has
// to be shorter than the earliest bounce. Each resonance takes two samples of it.
const memory_ms = 13
const least_memory = 16

// A moment at which the sound stops being what was foretold, and the sound that's added there.
data Jolt { at: Size, surprise: F64, added: F64 }

// Each of the two measures is rough by itself.
fn Jolt.hardness(self) -> F64 { (@surprise * @added).sqrt() }

// Whether the sound has all but stopped `delay` samples after `at`, as where a ring is cut off.
fn is_hushed(sound: [F64], at: Size, delay: Size) -> Bool {
  after = sound[min(at + delay, sound.size)..].first_items(3 * delay / 4)
  swing(after) < 0.04 * swing(sound[..at].last_items(delay))
}

// Returns those of the tap that begins at `start`. One at its very end belongs to the next tap.
fn find_jolts(sound: [F64], start: Size, memory: Size) -> List<Jolt> {
  // The first strike comes within 0.02 s. A fit that began with it could take beats for strikes.
  predictor = Predictor(sound, memory, start + 5 * memory / 2)
  span = 2 * memory / 3
  surprises = predictor.surprises(sound, span)
  usual = surprises.sorted_by(surprise => surprise)[surprises.size / 2]
  var jolts = List<Jolt>()
  for at, surprise in surprises {
    if start - memory < at < sound.size - 2 * span
        and surprise > jolt_rise * usual
        and surprises[..at].last_items(memory).all(other => other < surprise)
        and surprises[at..].first_items(span).all(other => other <= surprise)
        and not is_hushed(sound, at, span) {
      // The surprise is about level for as long as the strike lies within the span ahead.
      ahead = surprises[at..].first_items(span).count(other => other > 0.8 * surprise)
      jolts.push(Jolt { at: at + ahead, surprise, added: predictor.added_sound(sound, at) })
    }
  }

  jolts
}

pub fn is_struck_twice(tap: Tap) -> Bool {
  step = max(tap.rate / working_rate, 1)
  memory = max(tap.rate / step * memory_ms / 1000, least_memory)

  // The silence gives a past to a strike on the recording's first sample.
  silence = 2 * memory
  heard = slowed(tap.before + tap.samples.first_items(tap.rate / 4), step)
  jolts = find_jolts(List.filled(silence, 0.0) + heard, silence + tap.before.size / step, memory)

  first = jolts.first_where(jolt => {
    share = if jolt.at < silence + memory { least_opening_jolt } else { least_first_jolt }
    jolts.all(
      other => jolt.surprise >= share * other.surprise and jolt.added >= share * other.added
    )
  }) else return false

  jolts.any(jolt => {
    earliest_seconds <= F64((jolt.at - first.at) * step) / F64(tap.rate) <= latest_seconds
      and jolt.surprise >= least_surprise * first.surprise
      and jolt.hardness() >= least_hardness * first.hardness()
  })
}
