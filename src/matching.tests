// For each later peak, the earlier one that it continues, or -1.
fn joins(earlier: [Int], weight_change: Int, later: [Int]) -> List<Int> {
  before = Snapshot { weight: 7000, pitches: copy earlier }
  after = Snapshot { weight: 7000 + weight_change, pitches: copy later }
  List.filled_by(later.size, to => predecessor(before, after, to) else -1)
}

test "resonances are followed as the plate gets lighter" {
  expect joins([0, 1100, 2400], -300, [-290, 950, 2400]) == [0, 1, 2]
}

test "a peak may stray a semitone from where its weight would take it, and no further" {
  for moved in [100, -400] { expect joins([0], -300, [moved]) == [0] }
  for moved in [101, -401] { expect joins([0], -300, [moved]) == [-1] }
}

test "a plate that gains weight may rise" { expect joins([0], 120, [200]) == [0] }

test "a tie is never joined" {
  expect joins([0], 0, [-30, 30]) == [-1, -1]
  expect joins([-30, 30], 0, [0]) == [-1]
  expect joins([0, 0], 0, [0, 0]) == [-1, -1]
}

test "the nearest peak isn't joined if a neighbor could have fallen there" {
  expect joins([0, 100], -150, [-100, 0]) == [-1, -1]
}

test "a rival has to be clearly worse" {
  expect joins([0], 0, [-20, 64]) == [-1, -1]
  expect joins([0], 0, [-20, 65]) == [0, -1]
}

test "doubt about two peaks leaves the others joined, in any order" {
  expect joins([2400, 1100, 0, 1150], -100, [-50, 1070, 2350]) == [2, -1, 0]
}

test "a session with no peaks joins nothing" {
  expect joins([], -50, [0]) == [-1]
  expect joins([0], -50, []) == []
}

test "a peak has a candidate within two semitones" {
  before = Snapshot { weight: 0, pitches: [0] }
  expect has_candidate(before, 0, Snapshot { weight: 0, pitches: [200] })
  expect not has_candidate(before, 0, Snapshot { weight: 0, pitches: [201] })
}
