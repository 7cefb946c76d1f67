fn peaks_at(frequencies: [F64]) -> List<Peak> {
  frequencies.map(hertz => Peak { hertz, level: 0.0 })
}

// The frequency that's named, or else what's wrong.
fn outcome(hertz: F64, charted: [F64], uncharted: [F64], band: Band) -> Text {
  line = Pointer { line: 7, purpose: :names(5), hertz: Hertz(hertz) }
  check(line, peaks_at(charted), peaks_at(uncharted), band) catch mistake {
    expect mistake.line == 7
    return mistake.message.trim_prefix(`"mode 5" has `)
  }

  named = charted_peak(line.hertz, peaks_at(charted), peaks_at(uncharted))
  if named is some(at) { "{charted[at]}" } else { "nothing" }
}

fn between_300_and_400(hertz: F64, frequencies: List<F64>) -> Text {
  band = Band { low: 300.0, high: 400.0 }
  charted = frequencies.filter(peak => band.has(peak))
  outcome(hertz, charted, frequencies.filter(peak => not band.has(peak)), band)
}

test between_300_and_400 {
  370.0, [364.0, 373.0, 380.0] => "373"
  360.0, [178.0, 373.0]        => "no peak within 3% of 360 Hz, and the nearest is 373.0 Hz"
  360.0, [340.0, 380.0]        => "no peak within 3% of 360 Hz, and the nearest is 340.0 Hz"
  300.0, []                    => "no peak within 3% of 300 Hz, since none was found in this session"
  350.0, [340.0, 360.0]        => "two peaks equally near, at 340.0 Hz and 360.0 Hz"

  // In cents, the upper peak would be the nearer.
  349.9, [340.0, 360.0]        => "340"

  // Peaks around the band count, but are never named.
  301.0, [299.0, 304.0]        => "nothing"
  301.0, [298.0, 304.0]        => "two peaks equally near, at 304.0 Hz and 298.0 Hz"
  400.0, [350.0, 420.0]        => "no peak within 3% of 400 Hz, and the nearest is 420.0 Hz"

  // A line outside the band may name a peak inside it, but is never refused.
  299.0, [290.0, 304.0]        => "304"
  299.0, [298.0, 304.0]        => "nothing"
  299.0, [294.0, 304.0]        => "nothing"
  401.0, [350.0]               => "nothing"
  401.0, []                    => "nothing"
}

const whole_band = Band { low: 1.0, high: 1e6 }

test "a peak that's exactly 3% away is named, and one that's any farther isn't" {
  tens = each(1..100) * each(1, 997)
  side = each(-1, 1)
  hertz = F64(10 * tens)
  peak = F64(tens * (100 + 3 * side)) / 10.0
  expect outcome(hertz, [peak], [], whole_band) == "{peak}"
  expect outcome(hertz - F64(side) * 1e-6, [peak], [], whole_band).starts_with("no peak")
}

test "a line that's halfway between two peaks is a tie, however the floats round" {
  tenths = each(3400..3500)
  apart = each(1, 2, 73, 158)
  pair = [F64(tenths) / 10.0, F64(tenths + apart) / 10.0]
  halfway = F64(2 * tenths + apart) / 20.0
  expect outcome(halfway, pair, [], whole_band).starts_with("two peaks")
  expect outcome(halfway - 1e-6, pair, [], whole_band) == "{pair[0]}"
  expect outcome(halfway + 1e-6, pair, [], whole_band) == "{pair[1]}"
}
