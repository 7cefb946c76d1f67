// Finds the peak that a line such as "mode 5: 370" or "break: 349" points to.
import ./bands { Band }
import ./notebook { Pointer }
import ./notes { Hertz }
import ./peaks { Peak }

// A line's peak is at most this many hundredths of the line's own frequency away.
const reach_percent = 3

// Frequencies are compared as whole numbers, since a float's rounding would settle a tie, or a peak
// that's exactly 3% away, by chance.
fn nanohertz(hertz: F64) -> Int {
  claim if 0.0 <= hertz <= 1e6 { (F64(result) - hertz * 1e9).abs() <= 1.0 }

  (hertz * 1e9).round().to_int() else panic("a frequency is at most a million hertz")
}

fn distance(peak: Peak, hertz: Hertz) -> Int { (nanohertz(peak.hertz) - nanohertz(hertz)).abs() }

spec fn gap(peak: Peak, hertz: Hertz) -> Int {
  max(nanohertz(peak.hertz), nanohertz(hertz)) - min(nanohertz(peak.hertz), nanohertz(hertz))
}

// That peak is within 3% of the frequency, and every other is farther from it.
pub spec fn is_nearest(hertz: Hertz, peaks: [Peak], index: Int) -> Bool {
  0 <= index < peaks.size
    and 100 * gap(peaks[index], hertz) <= 3 * nanohertz(hertz)
    and every at, other in peaks { at == index or gap(other, hertz) > gap(peaks[index], hertz) }
}

pub spec fn is_stray(hertz: Hertz, peaks: [Peak], band: Band) -> Bool {
  band.low <= hertz <= band.high and every index: Int { not is_nearest(hertz, peaks, index) }
}

// The cases hold positions among the peaks.
type Search = found(Int) | tied(Int, Int) | too_far(nearest: Int) | no_peaks

fn search(hertz: Hertz, peaks: [Peak]) -> Search {
  claim every index: Int {
    (result is :found(at) and at == index) == is_nearest(hertz, peaks, index)
  }

  nearest = peaks.find_min_by(peak => distance(peak, hertz)) else return :no_peaks
  least = distance(peaks[nearest], hertz)
  if 100 * least > reach_percent * nanohertz(hertz) { return :too_far(nearest) }

  for at, peak in peaks {
    if at != nearest and distance(peak, hertz) == least { return :tied(nearest, at) }
  }

  :found(nearest)
}

// Returns the position of the charted peak that a line with this frequency points to, if any.
pub fn charted_peak(hertz: Hertz, charted: [Peak], uncharted: [Peak]) -> Int? {
  claim every index: Int {
    (result == some(index))
      == (index < charted.size and is_nearest(hertz, charted + uncharted, index))
  }

  if search(hertz, charted + uncharted) is :found(at) and at < charted.size { at } else { none }
}

// A line in the band that finds no single peak is a mistake.
pub fn check(line: Pointer, charted: [Peak], uncharted: [Peak], band: Band) {
  claim fails == is_stray(line.hertz, charted + uncharted, band)

  peaks = charted + uncharted
  problem = match search(line.hertz, peaks) {
    :found(_) => return
    :tied(a, b) =>
      "has two peaks equally near, at {peaks[a].hertz_text()} and {peaks[b].hertz_text()}"
    :too_far(at) =>
      "has no peak within 3% of {line.hertz} Hz, and the nearest is {peaks[at].hertz_text()}"
    :no_peaks => "has no peak within 3% of {line.hertz} Hz, since none was found in this session"
  }

  if band.has(line.hertz) { fail line.mistake(problem) }
}
