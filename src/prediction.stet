// Linear prediction, which foretells each sample as a weighted sum of those just before it. That's
// exact for a few tones that fade or hold steady.
import math
import ./fft

// The oldest sample's weight comes first.
pub type Predictor { weights: List<F64> }

// Solves equations whose matrix is positive definite. Each row ends with its right-hand side.
fn solve(take rows: List<List<F64>>) -> List<F64> {
  for at in 0..rows.size {
    pivot = rows[at].map(value => value / rows[at][at])
    for edit row in rows {
      factor = row[at]
      for column, value in pivot { row[column] -= factor * value }
    }

    rows[at] = pivot
  }

  rows.map(row => row[rows.size])
}

// Fits the weights by least squares, in which each sample counts as much as its `trust`.
fn fitted(sound: [F64], memory: Size, trust: [F64]) -> Predictor {
  count = sound.size - memory
  rows = List.filled_by(memory, at => {
    trusted = List.filled_by(count, start => trust[start + memory] * sound[start + at])
    var row = List.filled_by(memory + 1, column => math.dot(trusted, sound[column..][..count]))

    // A pure tone or silence can be foretold in many ways, and this picks the smallest weights.
    row[at] += 1e-8 * (row[at] + 1e-6)
    row
  })

  Predictor { weights: solve(rows) }
}

// Learns how a sound goes on when it's left alone, starting with the part from `ringing` on. A
// strike there would spoil the fit, so it's made twice more, with less trust in whatever was
// missed.
pub fn Predictor.new(sound: [F64], memory: Size, ringing: Size) -> Predictor {
  require 4 <= memory < sound.size

  first_trust = List.filled_by(sound.size, at => if at < ringing { 0.0 } else { 1.0 })
  var predictor = fitted(sound, memory, first_trust)
  for _ in 0..2 {
    misses = predictor.misses(sound)
    least_doubt = 0.2 * root_mean_square(misses) + 1e-12
    trust = List.filled_by(sound.size, at => {
      around = misses[max(at - memory / 4, 0)..].first_items(memory / 2)
      1.0 / (root_mean_square(around) + least_doubt).powi(2)
    })

    predictor = fitted(sound, memory, trust)
  }

  predictor
}

fn root_mean_square(values: [F64]) -> F64 { (math.dot(values, values) / F64(values.size)).sqrt() }

// The sample that should follow `past`, which had silence before it.
fn Predictor.next(self, past: [F64]) -> F64 {
  math.dot(@weights.last_items(past.size), past.last_items(@weights.size))
}

fn Predictor.misses(self, sound: [F64]) -> List<F64> {
  List.filled_by(sound.size, at => sound[at] - @next(sound[..at]))
}

// For each moment, how far the next `span` samples are from what was foretold for each.
pub fn Predictor.surprises(self, sound: [F64], span: Size) -> List<F64> {
  misses = @misses(sound)
  List.filled_by(sound.size, at => root_mean_square(misses[at..].first_items(span)))
}

// How strong a new sound begins at `start`, over what would have rung on without it.
pub fn Predictor.added_sound(self, sound: [F64], start: Size) -> F64 {
  // Its very first samples may have been too small to be a surprise.
  from = max(start - @weights.size / 8, 0)
  var foretold = copy sound[..from], energy = 0.0
  for sample in sound[from..].first_items(5 * @weights.size / 4) {
    expected = @next(foretold)
    foretold.push(expected)
    energy += (sample - expected).powi(2)
  }

  energy.sqrt()
}

// What's left of a sound once it's been foretold as well as it can be. `filter` takes the rest out.
pub type Unforetold { filter: List<F64>, power: F64 }

pub fn Unforetold.new(sound: [F64], memory: Size) -> Unforetold {
  require 2 * memory < sound.size

  predictor = fitted(sound, memory, List.filled(sound.size, 1.0))
  misses = predictor.misses(sound)[memory..]

  // Each weight was free to fit one miss away.
  power = math.dot(misses, misses) / F64(misses.size - memory)
  Unforetold { filter: predictor.weights + [-1.0], power }
}

// The power that it had in the sound, at a frequency in cycles per sample. That follows the noise,
// except right beside a tone.
pub fn Unforetold.power_at(self, frequency: F64) -> F64 {
  @power / fft.power_at(@filter, frequency)
}
