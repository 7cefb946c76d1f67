// Decides which peaks of two neighboring sessions are the same resonance.
//
// Thinning a plate evenly lowers its frequencies in proportion to its weight, while thinning it
// where a resonance doesn't bend leaves that one alone. So a resonance is expected to move by
// anything between those two. A pair's `miss` is how many cents it falls outside that span.

// A pair that misses by more than this is never joined.
const widest_miss = 100

// Every rival has to miss by twice as much as the pair that's joined, and by this much more.
const rival_margin = 25

// A peak that isn't joined is called doubtful, and not lost, if some peak misses by no more.
const widest_doubt = 200

// A session's weight and its peaks' frequencies, all in cents, so that a ratio is a difference.
pub data Snapshot { weight: Int, pitches: List<Int> }

// The miss of peak `from` in one session and peak `to` in the next.
pub fn miss(before: Snapshot, from: Int, after: Snapshot, to: Int) -> Int {
  moved = after.pitches[to] - before.pitches[from]
  thinned = after.weight - before.weight
  max(max(min(thinned, 0) - moved, moved - max(thinned, 0)), 0)
}

// Whether the two peaks are close enough, and neither has a rival for the other.
pub fn is_sure(before: Snapshot, from: Int, after: Snapshot, to: Int) -> Bool {
  own = miss(before, from, after, to)
  if own > widest_miss { return false }

  clear = 2 * own + rival_margin
  for rival in 0..before.pitches.size {
    if rival != from and miss(before, rival, after, to) < clear { return false }
  }

  for rival in 0..after.pitches.size {
    if rival != to and miss(before, from, after, rival) < clear { return false }
  }

  true
}

// The peak in `before` that peak `to` surely continues.
pub fn predecessor(before: Snapshot, after: Snapshot, to: Int) -> Int? {
  for from in 0..before.pitches.size {
    if is_sure(before, from, after, to) { return from }
  }

  none
}

// Whether any peak in `after` might be peak `from`.
pub fn has_candidate(before: Snapshot, from: Int, after: Snapshot) -> Bool {
  for to in 0..after.pitches.size {
    if miss(before, from, after, to) <= widest_doubt { return true }
  }

  false
}
