// Gives the maker's mode numbers to whole tracks, unless they contradict each other.
import ./notebook { ModeLine, ModeNumber }
import ./tracks { Tracks }

// A mode line, and the track of the peak that it points to.
pub data Name { written: ModeLine, track: Int }

fn check_against(earlier: [Name], name: Name, tracks: Tracks) {
  // These are the tracks that share a session with this one.
  beside = Set.of(tracks.numbers.filter(row => row.has(name.track)).flat_map(row => row))
  for other in earlier {
    if other.written.mode == name.written.mode
        and other.track != name.track
        and beside.has(other.track) {
      fail name.written.mistake(
        "would have two peaks in one session, since line {other.written.line} names another track"
      )
    }
  }

  for other in earlier {
    if other.track == name.track and other.written.mode != name.written.mode {
      fail name.written.mistake(
        "would give one track two modes, since line {other.written.line} names it mode {other.written.mode}"
      )
    }
  }
}

// Returns the mode of each named track.
pub fn assign(names: [Name], tracks: Tracks) -> Map<Int, ModeNumber> {
  var modes = Map<Int, ModeNumber>()
  for at, name in names {
    if modes.get(name.track) == name.written.mode { continue }
    check_against(names[..at], name, tracks)
    modes[name.track] = name.written.mode
  }

  modes
}
