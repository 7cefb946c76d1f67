// Finds the peak that a line such as "mode 5: 370" points to.
import ./notebook { ModeLine }
import ./peaks { Peak }
import ./spectrum { Band }

// A line's peak is at most this many hundredths of the line's own frequency away.
const reach_percent = 3

// Frequencies are compared as whole numbers, since a float's rounding would settle a tie, or a peak
// that's exactly 3% away, by chance.
fn nanohertz(hertz: F64) -> Int {
  claim if 0.0 <= hertz <= 1e6 { (F64(result) - hertz * 1e9).abs() <= 1.0 }

  (hertz * 1e9).round().to_int() else panic("a frequency is at most a million hertz")
}

fn distance(peak: Peak, line: ModeLine) -> Int {
  (nanohertz(peak.hertz) - nanohertz(line.hertz)).abs()
}

spec fn gap(peak: Peak, line: ModeLine) -> Int {
  max(nanohertz(peak.hertz), nanohertz(line.hertz))
    - min(nanohertz(peak.hertz), nanohertz(line.hertz))
}

// That peak is within 3% of the line's frequency, and every other is farther from it.
pub spec fn is_nearest(line: ModeLine, peaks: [Peak], index: Int) -> Bool {
  0 <= index < peaks.size
    and 100 * gap(peaks[index], line) <= 3 * nanohertz(line.hertz)
    and every at, other in peaks { at == index or gap(other, line) > gap(peaks[index], line) }
}

pub spec fn is_stray(line: ModeLine, peaks: [Peak], band: Band) -> Bool {
  band.low <= line.hertz <= band.high and every index: Int { not is_nearest(line, peaks, index) }
}

// The cases hold positions among the peaks.
type Search = found(Int) | tied(Int, Int) | too_far(nearest: Int) | no_peaks

fn search(line: ModeLine, peaks: [Peak]) -> Search {
  claim every index: Int {
    (result is :found(at) and at == index) == is_nearest(line, peaks, index)
  }

  nearest = peaks.find_min_by(peak => distance(peak, line)) else return :no_peaks
  least = distance(peaks[nearest], line)
  if 100 * least > reach_percent * nanohertz(line.hertz) { return :too_far(nearest) }

  for at, peak in peaks {
    if at != nearest and distance(peak, line) == least { return :tied(nearest, at) }
  }

  :found(nearest)
}

// Returns the position of the charted peak that the line names, or none if it names nothing. A line
// in the band that finds no single peak is a mistake.
pub fn named_peak(line: ModeLine, charted: [Peak], uncharted: [Peak], band: Band) -> Int? {
  claim if succeeds {
    every index: Int {
      (result == some(index))
        == (index < charted.size and is_nearest(line, charted + uncharted, index))
    }
  }

  claim fails == is_stray(line, charted + uncharted, band)

  peaks = charted + uncharted
  problem = match search(line, peaks) {
    :found(at) => return if at < charted.size { at } else { none }
    :tied(a, b) =>
      "has two peaks equally near, at {peaks[a].hertz_text()} and {peaks[b].hertz_text()}"
    :too_far(at) =>
      "has no peak within 3% of {line.hertz} Hz, and the nearest is {peaks[at].hertz_text()}"
    :no_peaks => "has no peak within 3% of {line.hertz} Hz, since none was found in this session"
  }

  if band.has(line.hertz) { fail line.mistake(problem) }
  none
}
