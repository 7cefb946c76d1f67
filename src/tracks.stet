// Strings sure matches together into tracks, which are numbered from 0 as they begin.
import ./matching { Snapshot }

// What becomes of a peak after its session.
pub type Fate = continues(to: Int) | doubtful | lost | latest

// For each session, the track of each of its peaks.
pub type Tracks { pub readonly numbers: List<List<Int>>, snapshots: List<Snapshot> }

// Gives each peak of `after` its predecessor's track, or else a new one.
fn continue_tracks(
  before: Snapshot,
  numbers: [Int],
  after: Snapshot,
  edit count: Int,
) -> List<Int> {
  var next = List<Int>()
  for to in 0..after.pitches.size {
    if matching.predecessor(before, after, to) is some(from) {
      next.push(numbers[from])
    } else {
      next.push(count)
      count += 1
    }
  }

  next
}

fn number_peaks(snapshots: [Snapshot]) -> List<List<Int>> {
  first = snapshots.first() else return []
  var count = first.pitches.size
  var numbers: List<List<Int>> = [List.filled_by(count, peak => peak)]
  for at in 1..snapshots.size {
    next = continue_tracks(snapshots[at - 1], numbers[at - 1], snapshots[at], edit count)
    numbers.push(next)
  }

  numbers
}

pub fn follow(take snapshots: List<Snapshot>) -> Tracks {
  Tracks { numbers: number_peaks(snapshots), snapshots }
}

pub fn Tracks.fate(self, session: Size, peak: Size) -> Fate {
  if session + 1 == @numbers.size { return :latest }
  if @numbers[session + 1].find(@numbers[session][peak]) is some(to) { return :continues(to) }
  is_doubtful = matching.has_candidate(@snapshots[session], peak, @snapshots[session + 1])
  if is_doubtful { :doubtful } else { :lost }
}

// The same track's peak in the session before, or none if the track begins here.
pub fn Tracks.previous(self, session: Size, peak: Size) -> Int? {
  if session == 0 { none } else { @numbers[session - 1].find(@numbers[session][peak]) }
}

// Tracks are called a, b, … z, aa, ab and so on, since makers already number a plate's modes in
// their own way.
pub fn name(number: Int) -> Text {
  letter = "abcdefghijklmnopqrstuvwxyz"[number % 26..number % 26 + 1]
  if number < 26 { letter } else { name(number / 26 - 1) + letter }
}
