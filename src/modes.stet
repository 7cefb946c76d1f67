// Gives the maker's mode numbers to whole tracks, unless they contradict each other.
import ./notebook { Mistake, ModeNumber, Pointer }
import ./tracks { Tracks }

// A mode line, its mode, and the track of the peak that it points to.
pub data Name { written: Pointer, mode: ModeNumber, track: Int }

// The two would give one track two modes, or one mode two peaks in some session.
pub spec fn clash(a: Name, b: Name, tracks: Tracks) -> Bool {
  if a.track == b.track { return a.mode != b.mode }
  a.mode == b.mode and any row in tracks.numbers { row.has(a.track) and row.has(b.track) }
}

// No session has two tracks of one mode.
pub spec fn keeps_apart(modes: Map<Int, ModeNumber>, tracks: Tracks) -> Bool {
  every row in tracks.numbers {
    every a in row {
      every b in row {
        a == b or modes.get(a) is none or modes.get(a) != modes.get(b)
      }
    }
  }
}

// Either kind of clash may come from a wrong join, and not from the line itself.
fn Name.clashes(self, problem: Str) -> Mistake {
  @written.mistake("{problem}; if a join is wrong, undo it with a \"break\" line")
}

fn check_against(earlier: [Name], name: Name, tracks: Tracks) {
  claim fails == any other in earlier { clash(other, name, tracks) }

  // These are the tracks that share a session with this one.
  beside = Set.of(tracks.numbers.filter(row => row.has(name.track)).flat_map(row => row))
  for other in earlier {
    if other.mode == name.mode and other.track != name.track and beside.has(other.track) {
      fail name.clashes(
        "would have two peaks in one session, since line {other.written.line} names another track"
      )
    }
  }

  for other in earlier {
    if other.track == name.track and other.mode != name.mode {
      fail name.clashes(
        "would give one track two modes, since line {other.written.line} names it mode {other.mode}"
      )
    }
  }
}

// Returns the mode of each named track.
pub fn assign(names: [Name], tracks: Tracks) -> Map<Int, ModeNumber> {
  claim if succeeds {
    every track: Int {
      every mode: ModeNumber {
        (result.get(track) == some(mode))
          == any name in names { name.track == track and name.mode == mode }
      }
    }
  }

  claim if succeeds { keeps_apart(result, tracks) }
  claim fails == any a in names {
    any b in names { clash(a, b, tracks) }
  }

  var modes = Map<Int, ModeNumber>()
  for at, name in names {
    if modes.get(name.track) == name.mode { continue }
    check_against(names[..at], name, tracks)
    modes[name.track] = name.mode
  }

  modes
}
