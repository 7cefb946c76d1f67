// Decides which peaks of two neighboring sessions are the same resonance.
//
// Thinning a plate evenly lowers its frequencies in proportion to its weight, while thinning it
// where a resonance doesn't bend leaves that one alone. So a resonance is expected to move by
// anything between those two. A pair's `miss` is how many cents it falls outside that span.

// A pair that misses by more than this is never joined.
const widest_miss = 100

// Every rival has to miss by twice as much as the pair that's joined, and by this much more.
const rival_margin = 25

// A peak that isn't joined is called doubtful, and not lost, if some peak misses by no more.
const widest_doubt = 200

// A session's weight and its peaks' frequencies, all in cents, so that a ratio is a difference.
// The `uncharted` ones lie outside the band. They're never joined, but they're still rivals.
// `broken` has the positions of the peaks that the maker won't have joined to the session before.
pub data Snapshot {
  weight: Int,
  pitches: List<Int>,
  uncharted: List<Int> = [],
  broken: List<Int> = [],
}

// Two peaks are joined if they match, unless the maker has broken the later one off.
pub spec fn is_join(before: Snapshot, from: Int, after: Snapshot, to: Int) -> Bool {
  is_match(before, from, after, to) and not after.broken.has(to)
}

// The rule for matching peak `from` of one session to peak `to` of the next.
pub spec fn is_match(before: Snapshot, from: Int, after: Snapshot, to: Int) -> Bool {
  if not (0 <= from < before.pitches.size and 0 <= to < after.pitches.size) { return false }
  thinned = after.weight - before.weight
  own = outside(after.pitches[to] - before.pitches[from], thinned)
  own <= 100
    and every at, rival in before.pitches {
      at == from or outside(after.pitches[to] - rival, thinned) >= 2 * own + 25
    }
    and every at, rival in after.pitches {
      at == to or outside(rival - before.pitches[from], thinned) >= 2 * own + 25
    }
    and every rival in before.uncharted {
      outside(after.pitches[to] - rival, thinned) >= 2 * own + 25
    }
    and every rival in after.uncharted {
      outside(rival - before.pitches[from], thinned) >= 2 * own + 25
    }
}

// How far `moved` is from the span between 0 and `thinned`.
pub spec fn outside(moved: Int, thinned: Int) -> Int {
  if 0 <= moved <= thinned or thinned <= moved <= 0 { return 0 }
  min(moved.abs(), (moved - thinned).abs())
}

// Some peak of the next session might be peak `from`.
pub spec fn may_continue(before: Snapshot, from: Int, after: Snapshot) -> Bool {
  any pitch in after.pitches {
    outside(pitch - before.pitches[from], after.weight - before.weight) <= 200
  }
}

// The miss of the pitch `start` in one session and the pitch `end` in the next.
fn miss(before: Snapshot, start: Int, after: Snapshot, end: Int) -> Int {
  claim result == outside(end - start, after.weight - before.weight)

  moved = end - start
  thinned = after.weight - before.weight
  max(max(min(thinned, 0) - moved, moved - max(thinned, 0)), 0)
}

// Whether the two peaks are close enough, and neither has a rival for the other.
pub fn is_sure(before: Snapshot, from: Int, after: Snapshot, to: Int) -> Bool {
  claim result == is_match(before, from, after, to)

  start = before.pitches[from]
  end = after.pitches[to]
  own = miss(before, start, after, end)
  if own > widest_miss { return false }

  clear = 2 * own + rival_margin
  for at, rival in before.pitches {
    if at != from and miss(before, rival, after, end) < clear { return false }
  }

  for at, rival in after.pitches {
    if at != to and miss(before, start, after, rival) < clear { return false }
  }

  before.uncharted.all(rival => miss(before, rival, after, end) >= clear)
    and after.uncharted.all(rival => miss(before, start, after, rival) >= clear)
}

// The peak in `before` that peak `to` surely continues.
pub fn predecessor(before: Snapshot, after: Snapshot, to: Int) -> Int? {
  claim every from in 0..before.pitches.size {
    (result == some(from)) == is_join(before, from, after, to)
  }

  claim if result is some(from) { 0 <= from < before.pitches.size }

  if after.broken.has(to) { return none }
  for from in 0..before.pitches.size {
    if is_sure(before, from, after, to) { return from }
  }

  none
}

// Whether any peak in `after` might be peak `from`.
pub fn has_candidate(before: Snapshot, from: Int, after: Snapshot) -> Bool {
  claim result == may_continue(before, from, after)

  for end in after.pitches {
    if miss(before, before.pitches[from], after, end) <= widest_doubt { return true }
  }

  false
}

// If a resonance was heard in both sessions and moved as thinning can move it, then neither of its
// peaks is ever joined to some other peak.
pub proof fn never_strays(before: Snapshot, from: Int, after: Snapshot, to: Int) {
  require 0 <= from < before.pitches.size, 0 <= to < after.pitches.size
  require after.weight - before.weight <= after.pitches[to] - before.pitches[from] <= 0

  claim every other: Int { other == to or not is_match(before, from, after, other) }
  claim every other: Int { other == from or not is_match(before, other, after, to) }
}

// Nor is a resonance that fell out of the band, or into it, joined to another in its place.
pub proof fn never_strays_at_an_edge(before: Snapshot, from: Int, after: Snapshot, to: Int) {
  require is_match(before, from, after, to)

  claim every end in after.uncharted {
    not (after.weight - before.weight <= end - before.pitches[from] <= 0)
  }

  claim every start in before.uncharted {
    not (after.weight - before.weight <= after.pitches[to] - start <= 0)
  }
}

// Lines never cross, since nobody could tell that two resonances had changed places.
pub proof fn never_cross(before: Snapshot, a: Int, b: Int, after: Snapshot, x: Int, y: Int) {
  require is_match(before, a, after, x), is_match(before, b, after, y)
  require before.pitches[a] < before.pitches[b]

  claim after.pitches[x] < after.pitches[y]
}
