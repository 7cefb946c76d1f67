// Finds flat tops that the sound input has blurred, since its filter tilts them and its hiss
// roughens them. With the filter undone, they lie level again, and all at one ceiling.
// clipping.stet says how this differs from flat_tops.stet.
import math { tau }
import ./crests { finest_step, most_swing_per_height, overstay, shoulder_depth }
import ./notebook { Rate }
import ./slowing { slowed }

// The filter isn't known, so each whole number of hertz up to this is tried.
const highest_cutoff = 30

// A higher rate is lowered toward this, which is enough for the briefest top of a bright tap.
const working_rate = 44_000

// The tops are sought for this long on each side of the loudest moment.
const reach_ms = 100

// A crest is at the ceiling if it has this share of the highest one's height.
const ceiling_share = 0.98

// How far a top may be from level. These are shares of that height, since each side of the wave is
// judged by itself.
const roughnesses_of_height = [0.015, 0.04]

// The crests' flatness has to add up to this. That takes one sheer top of five samples, or two of
// three.
const least_flatness = 0.3

// The wave as it was before a first-order high-pass filter, whose cutoff is in cycles per sample.
fn unfiltered(wave: [F64], cutoff: F64) -> List<F64> {
  var restored = copy wave, lost = 0.0
  for at, sample in wave {
    restored[at] += lost
    lost += tau * cutoff * sample
  }

  restored
}

// The samples around `summit`, until the wave has fallen by `depth` on each side. It's none if the
// wave rises higher first, or ends. Of two equal samples, the later counts as the higher.
fn crest_at(wave: [F64], summit: Size, depth: F64) -> [F64]? {
  top = wave[summit]
  end = summit + 1 + try wave[summit + 1..].find_where(sample => not (top - depth < sample < top))
  if wave[end] >= top { return none }
  start = try wave[..summit].find_last_where(sample => not (top - depth < sample <= top))
  if wave[start] > top { none } else { wave[start + 1..end] }
}

// This is 0 unless a single crest overstays within `depth` of its summit, and it nears 1 for a long
// top with sheer sides.
fn flatness(wave: [F64], summit: Size, depth: F64) -> F64 {
  crest = crest_at(wave, summit, shoulder_depth * depth) else return 0.0
  held = crest.count(sample => sample > wave[summit] - depth)
  shoulders = crest.size - held

  // Two samples can lie level on either side of a round crest, and a few more by chance.
  F64(max(overstay(held - 2, shoulders), 0)) / F64(crest.size + 3)
}

// Whether the wave's highest crests are flat. Rounding to `step` doesn't count as making them so.
fn has_ceiling(wave: [F64], step: F64) -> Bool {
  height = wave.max_by(sample => sample) else return false
  deepest_trough = (1.0 - most_swing_per_height) * height
  if wave.any(sample => sample <= deepest_trough) { return false }

  var summits = List<Size>()
  for at in 1..wave.size {
    if wave[at] >= ceiling_share * height and wave[at] >= wave[at - 1] { summits.push(at) }
  }

  roughnesses_of_height.any(roughness => {
    depth = max(roughness * height, step)
    math.sum_of(summits, summit => flatness(wave, summit, depth)) >= least_flatness
  })
}

pub fn has_blurred_top(samples: [F64], rate: Rate) -> Bool {
  slowing = max(rate / working_rate, 1)
  sound = slowed(samples, slowing)
  loudest = sound.find_max_by(sample => sample.abs()) else return false
  reach = rate / slowing * reach_ms / 1000
  loud_part = sound[max(loudest - reach, 0)..min(loudest + reach, sound.size)]

  step = finest_step(samples)
  for cutoff in 0..=highest_cutoff {
    wave = unfiltered(loud_part, F64(cutoff * slowing) / F64(rate))
    if has_ceiling(wave, step) or has_ceiling(wave.map(sample => -sample), step) { return true }
  }

  false
}
