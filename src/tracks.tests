import random

fn tracks_of(sessions: [List<Int>]) -> Tracks {
  follow(List.filled_by(sessions.size, at => Snapshot { weight: -100 * at, pitches: sessions[at] }))
}

test "a doubtful match ends a track and begins others" {
  found = tracks_of([[0, 1000, 2000], [-50, 920, 980], [-100, 830, 970]])
  expect found.numbers == [[0, 1, 2], [0, 3, 4], [0, 3, 4]]
  expect found.fate(0, 0) == :continues(0)
  expect found.fate(0, 1) == :doubtful
  expect found.fate(0, 2) == :lost
  expect found.fate(2, 0) == :latest
  expect found.previous(0, 0) is none and found.previous(1, 1) is none and found.previous(2, 1) == 1
}

test "a peak that's broken off begins a track, and the one that it matched ends as doubtful" {
  var snapshots = tracks_of([[0, 1000], [-50, 950], [-100, 900]]).snapshots
  snapshots[0].broken = [0]
  snapshots[1].broken = [1, 1]
  found = follow(snapshots)
  expect found.numbers == [[0, 1], [0, 2], [0, 2]]
  expect found.fate(0, 1) == :doubtful and found.previous(1, 1) is none
}

test "a peak that's broken off is still a rival" {
  before = Snapshot { weight: 0, pitches: [0] }
  after = Snapshot { weight: 0, pitches: [-10, 10], broken: [0] }
  expect follow([before, after]).numbers == [[0], [1, 2]]
}

test "no track crosses a session without peaks" {
  expect tracks_of([[0], [], [0]]).numbers == [[0], [], [1]]
  expect tracks_of([]).numbers.is_empty()
}

test "a track never strays from one resonance to another" (seed: u16) {
  var rng = random.new(seed), snapshots = List<Snapshot>(), weight = 0
  var pitches = List.filled_by(8, _ => rng.below(2000))
  for _ in 0..6 {
    snapshots.push(Snapshot { weight, pitches })
    thinned = rng.below(200)
    weight -= thinned
    for edit pitch in pitches { pitch -= rng.between(0, thinned) }
  }

  // A resonance has the same position in every snapshot.
  var resonance_of = Map<Int, Int>()
  for numbers in follow(snapshots).numbers {
    for resonance, number in numbers {
      expect resonance_of.get_or_insert(number, resonance) == resonance
    }
  }
}

test name {
  0   => "a"
  25  => "z"
  26  => "aa"
  701 => "zz"
  702 => "aaa"
}

test "no two tracks have the same name" {
  expect Set.of(List.filled_by(20_000, number => name(number))).size == 20_000
}
