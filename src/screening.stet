// Sorts a recording's taps into the clean ones and those that are rejected.
import ./notebook { Rate }
import ./recording { Tap }

// This leaves room for a recorder whose highest sample is one step short of full scale.
const clipping_level = 0.99

// A shorter tap can't tell two low resonances apart.
const shortest_tap_ms = 100

pub table Reason | text: Str {
  full_scale     | "clipped at full scale"
  flat_top       | "clipped, with a flat top"
  silent         | "silent"
  too_short      | "shorter than 0.1 s"
}

// A spectrum can only be made from one of these.
pub type CleanTap { pub readonly rate: Rate, pub readonly samples: List<F64> }
  claim every sample in @samples { -0.99 < sample < 0.99 }
  claim not has_flat_top(@samples)

// `number` counts a recording's taps from 1, and `seconds` is when this one starts.
pub data Rejection { number: Int, seconds: F64, reason: Reason }

pub data Screened { clean: List<CleanTap>, rejected: List<Rejection> }

// The smallest step between neighboring samples, which shows how finely they were rounded.
fn finest_step(samples: [F64]) -> F64 {
  var finest = F64.infinity()
  for at in 1..samples.size {
    step = (samples[at] - samples[at - 1]).abs()
    if step > 0.0 { finest = min(finest, step) }
  }

  finest
}

// Finds clipping below full scale, as from a preamplifier or a recording that was turned down
// afterward: the wave holds its highest or lowest value for three samples, and then falls away
// sharply. Rounding flattens a quiet crest too, but that one falls away a step at a time.
pub fn has_flat_top(samples: [F64]) -> Bool {
  highest = samples.max_by(sample => sample) else return false
  lowest = samples.min_by(sample => sample) else return false
  sharp_fall = max(8.0 * finest_step(samples), 0.001 * (highest - lowest))

  // The run has to start inside the tap, since silence before a strike isn't a crest.
  var run = 0
  for at in 1..samples.size {
    held = samples[at - 1]
    if samples[at] == held {
      if run > 0 { run += 1 }
      continue
    }

    is_crest = held == highest or held == lowest
    if run >= 3 and is_crest and (samples[at] - held).abs() > sharp_fall { return true }
    run = 1
  }

  false
}

fn fault(tap: Tap) -> Reason? {
  if not tap.samples.all(sample => sample.abs() < clipping_level) { return :full_scale }
  if has_flat_top(tap.samples) { return :flat_top }
  if recording.swing(tap.samples) == 0.0 { return :silent }
  if tap.samples.size < tap.rate * shortest_tap_ms / 1000 { return :too_short }
  none
}

pub fn screen(taps: [Tap]) -> Screened {
  // No tap is dropped, and one that reaches full scale is listed as clipped.
  claim result.clean.size + result.rejected.size == taps.size
  claim every index, tap in taps {
    if tap.samples.any(sample => sample.abs() >= 0.99) {
      result.rejected.any(listed => listed.number == index + 1 and listed.reason is :full_scale)
    }
  }

  var clean = List<CleanTap>(), rejected = List<Rejection>()
  for index, tap in taps {
    if fault(tap) is some(reason) {
      seconds = F64(tap.start) / F64(tap.rate)
      rejected.push(Rejection { number: index + 1, seconds, reason })
    } else {
      clean.push(CleanTap { rate: tap.rate, samples: tap.samples })
    }
  }

  Screened { clean, rejected }
}
