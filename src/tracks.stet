// Strings sure matches together into tracks, which are numbered from 0 as they begin.
import ./matching { Snapshot, is_join, is_match, may_continue }

// What becomes of a peak after its session.
pub type Fate = continues(to: Int) | doubtful | lost | latest

// For each session, the track of each of its peaks.
pub type Tracks { pub readonly numbers: List<List<Int>>, pub readonly snapshots: List<Snapshot> }
  claim @numbers.size == @snapshots.size
  claim every at in 0..@numbers.size { is_numbered(@snapshots[at], @numbers[at]) }
  claim every at in 1..@numbers.size {
    is_joined(@snapshots[at - 1], @numbers[at - 1], @snapshots[at], @numbers[at])
  }

  claim never_resumes(@numbers)

// Each peak has one track, and no two of them have the same one.
spec fn is_numbered(snapshot: Snapshot, numbers: [Int]) -> Bool {
  numbers.size == snapshot.pitches.size and every a in 0..numbers.size {
    every b in 0..a { numbers[a] != numbers[b] }
  }
}

// Peaks of neighboring sessions share a track if they match and aren't broken apart, and only then.
spec fn is_joined(before: Snapshot, earlier: [Int], after: Snapshot, later: [Int]) -> Bool {
  every from in 0..earlier.size {
    every to in 0..later.size {
      (earlier[from] == later[to]) == is_join(before, from, after, to)
    }
  }
}

// A track that isn't in the session before has never been in any earlier one.
spec fn never_resumes(numbers: [List<Int>]) -> Bool {
  every at in 1..numbers.size {
    every number in numbers[at] {
      numbers[at - 1].has(number) or every earlier in 0..at { not numbers[earlier].has(number) }
    }
  }
}

// Gives each peak of `after` its predecessor's track, or else a new one.
fn continue_tracks(
  before: Snapshot,
  numbers: [Int],
  after: Snapshot,
  edit count: Int,
) -> List<Int> {
  proved require is_numbered(before, numbers), every number in numbers { number < count }

  claim is_numbered(after, result) and is_joined(before, numbers, after, result)
  claim every number in result { number < count }
  claim count >= old count and every number in result { numbers.has(number) or number >= old count }

  var next = List<Int>()
  for to in 0..after.pitches.size {
    invariant next.size == to and count >= old count
    invariant every number in next { number < count }
    invariant is_joined(before, numbers, after, next)

    if matching.predecessor(before, after, to) is some(from) {
      next.push(numbers[from])
    } else {
      next.push(count)
      count += 1
    }
  }

  next
}

fn number_peaks(snapshots: [Snapshot]) -> List<List<Int>> {
  claim result.size == snapshots.size
  claim every at in 0..result.size { is_numbered(snapshots[at], result[at]) }
  claim every at in 1..result.size {
    is_joined(snapshots[at - 1], result[at - 1], snapshots[at], result[at])
  }

  claim never_resumes(result)

  first = snapshots.first() else return []
  var count = first.pitches.size
  var numbers: List<List<Int>> = [List.filled_by(count, peak => peak)]
  for at in 1..snapshots.size {
    invariant every row in numbers {
      every number in row { number < count }
    }

    next = continue_tracks(snapshots[at - 1], numbers[at - 1], snapshots[at], edit count)
    numbers.push(next)
  }

  numbers
}

pub fn follow(take snapshots: List<Snapshot>) -> Tracks {
  claim result.snapshots == old snapshots

  Tracks { numbers: number_peaks(snapshots), snapshots }
}

pub fn Tracks.fate(self, session: Size, peak: Size) -> Fate {
  // A line is drawn on to a peak's match, and to nothing else.
  claim (result is :latest) == (session + 1 == @snapshots.size)
  claim if result is not :latest {
    every to in 0..@snapshots[session + 1].pitches.size {
      (result is :continues(next) and next == to)
        == is_join(@snapshots[session], peak, @snapshots[session + 1], to)
    }
  }

  claim if result is :continues(next) { 0 <= next < @snapshots[session + 1].pitches.size }

  // A break is doubtful if any peak of the next session might be this one, and only then.
  claim if result is :doubtful | :lost {
    (result is :doubtful) == may_continue(@snapshots[session], peak, @snapshots[session + 1])
  }

  // A match that the maker has broken is never passed off as a resonance that went unheard.
  claim if result is not :latest {
    every to in @snapshots[session + 1].broken {
      if is_match(@snapshots[session], peak, @snapshots[session + 1], to) { result is :doubtful }
    }
  }

  if session + 1 == @numbers.size { return :latest }
  if @numbers[session + 1].find(@numbers[session][peak]) is some(to) { return :continues(to) }
  is_doubtful = matching.has_candidate(@snapshots[session], peak, @snapshots[session + 1])
  if is_doubtful { :doubtful } else { :lost }
}

// The same track's peak in the session before, or none if the track begins here.
pub fn Tracks.previous(self, session: Size, peak: Size) -> Int? {
  claim every from: Int {
    (result == some(from))
      == (session > 0 and is_join(@snapshots[session - 1], from, @snapshots[session], peak))
  }

  if session == 0 { none } else { @numbers[session - 1].find(@numbers[session][peak]) }
}

// Tracks are called a, b, … z, aa, ab and so on, since makers already number a plate's modes in
// their own way.
pub fn name(number: Int) -> Text {
  letter = "abcdefghijklmnopqrstuvwxyz"[number % 26..number % 26 + 1]
  if number < 26 { letter } else { name(number / 26 - 1) + letter }
}
