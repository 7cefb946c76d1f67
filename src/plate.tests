import random
import ./notebook { Positive, Recorder }
import ./notes { Hertz }

const band = Band { low: 300.0, high: 420.0 }

// An entry for a session that's made up whole, and so has no recordings.
pub fn entry_of(label: Str, grams: F64, pointers: [Pointer] = []) -> Entry {
  recorder = Recorder { rate: 8000, full_scale: 1.0 }
  Entry { label, grams: Positive(grams), recorder, sources: [], pointers: copy pointers }
}

// A mode line for each mode and frequency.
pub fn mode_lines(written: [(ModeNumber, Hertz)]) -> List<Pointer> {
  written.map(((mode, hertz)) => Pointer { line: 1, purpose: :names(mode), hertz })
}

// Resonances drift, crowd each other, cross the band's edges and go unheard. All are whole hertz,
// so that the plain reading below is exact.
fn drawn_sessions(edit rng: random.Rng) -> List<Session> {
  var sessions = List<Session>(), line = 0
  var resonances = List.filled_by(5, at => 295 + 30 * at + rng.below(28))
  for at in 0..=rng.below(6) {
    for edit hertz in resonances { hertz -= rng.below(7) }
    heard = Set.of(resonances.filter(_ => rng.below(5) > 0)).keys().sorted()
    peaks = heard.map(hertz => Peak { hertz: F64(hertz), level: 0.0 })
    var pointers = List<Pointer>()
    for mode in 1..=3 {
      if rng.below(3) > 0 { continue }
      line += 1
      hertz = (rng.choice(heard) else 350) + rng.between(-10, 10)
      pointers.push(Pointer { line, purpose: :names(mode), hertz: Hertz(F64(hertz)) })
    }

    sessions.push(Session {
      entry: entry_of("{at}", F64(80 - at), pointers),
      sound: Spectrum { band, tap_count: 1, levels: [] },
      peaks: peaks.filter(peak => band.has(peak.hertz)),
      uncharted: peaks.filter(peak => not band.has(peak.hertz)),
      rejected: [],
    })
  }

  sessions
}

// A number that a line puts on a peak.
data Mark { session: Int, peak: Int, mode: Int, line: Int }

// Walks along the joins, back to the start of a peak's track and on to its end.
fn plain_marks(followed: Tracks, named: Mark) -> List<Mark> {
  var mark = named
  while followed.previous(mark.session, mark.peak) is some(peak) {
    mark = Mark { ..mark, session: mark.session - 1, peak }
  }

  var marks: List<Mark> = [mark]
  while followed.fate(mark.session, mark.peak) is :continues(peak) {
    mark = Mark { ..mark, session: mark.session + 1, peak }
    marks.push(mark)
  }

  marks
}

// Returns every mark, and every slip with its line, straight from the maker's words.
fn plain_naming(sessions: [Session], followed: Tracks) -> (List<Mark>, List<(Int, Text)>) {
  var marks = List<Mark>(), slips = List<(Int, Text)>()
  for at, session in sessions {
    for written in session.entry.pointers {
      Pointer { line, purpose: :names(mode), hertz } = written else continue
      gaps = (session.peaks + session.uncharted).map(peak => (peak.hertz - hertz).abs())
      best = gaps.filter(gap => 100.0 * gap <= 3.0 * hertz and gaps.all(other => gap <= other))
      if best.size != 1 {
        if band.has(hertz) {
          slips.push((line, if best.is_empty() { "no peak" } else { "two peaks" }))
        }
      } else if gaps[..session.peaks.size].find(best[0]) is some(peak) {
        marks.append(plain_marks(followed, Mark { session: at, peak, mode, line }))
      }
    }
  }

  for a in marks {
    for b in marks.filter(mark => mark.session == a.session) {
      if a.peak != b.peak and a.mode == b.mode { slips.push((a.line, "two peaks")) }
      if a.peak == b.peak and a.mode != b.mode { slips.push((a.line, "two modes")) }
    }
  }

  (marks, slips)
}

test "peaks are named, and slips refused, as a plain reading of the rules has it" {
  var rng = random.new(1), named_count = 0, messages = List<Text>()
  for _ in 0..3000 {
    sessions = drawn_sessions(edit rng)
    unnamed = tracks_of(sessions)
    (marks, slips) = plain_naming(sessions, unnamed)
    made = Plate("Tavola", Tuning { pitch: 440.0, naming: :italian }, band, sessions) catch slip {
      expect slips.any(((line, words)) => slip.line == line and slip.message.contains(words))
      messages.push(slip.message)
      continue
    }

    expect slips.is_empty() and made.tracks.numbers == unnamed.numbers
    named_count += marks.size
    for at, session in sessions {
      for peak in 0..session.peaks.size {
        expected = marks.first_where(mark => mark.session == at and mark.peak == peak)?.mode
        expect made.mode_of(at, peak) == expected
      }
    }
  }

  // The drawing reaches every outcome.
  expect named_count > 1000
  for words in ["the nearest is", "equally near", "two peaks in one session", "two modes"] {
    expect messages.count(message => message.contains(words)) > 20
  }
}

// The peak in the session before that each peak is joined to.
fn joins_of(followed: Tracks) -> List<List<Int?>> {
  List.filled_by(followed.numbers.size, at => {
    List.filled_by(followed.numbers[at].size, peak => followed.previous(at, peak))
  })
}

test "a break line finds its peak as a mode line would, and removes just that peak's join" {
  var rng = random.new(1), removed_count = 0, refused_count = 0
  tuning = Tuning { pitch: 440.0, naming: :italian }
  for _ in 0..2000 {
    drawn = drawn_sessions(edit rng)
    whole = tracks_of(drawn)
    (_, slips) = plain_naming(drawn, whole)

    // Each mode line becomes a break line.
    var sessions = drawn
    for edit session in sessions {
      for edit written in session.entry.pointers { written.purpose = :breaks }
    }

    made = Plate("Tavola", tuning, band, sessions) catch slip {
      expect slips.first() is some((line, words))
        and slip.line == line
        and slip.message.contains(words)
      refused_count += 1
      continue
    }

    var expected = joins_of(whole)
    for at, session in sessions {
      for written in session.entry.pointers {
        gaps = (session.peaks + session.uncharted).map(peak => (peak.hertz - written.hertz).abs())
        peak = gaps.find_min_by(gap => gap) else continue
        is_single = gaps.count(gap => gap == gaps[peak]) == 1
        if not (is_single and 100.0 * gaps[peak] <= 3.0 * written.hertz) {
          expect not band.has(written.hertz)
        } else if peak < session.peaks.size and expected[at][peak].take() is some(from) {
          expect made.tracks.fate(at - 1, from) == :doubtful
          removed_count += 1
        }
      }
    }

    expect joins_of(made.tracks) == expected
  }

  expect removed_count > 300 and refused_count > 100
}
