// All that's known about a plate once its recordings have been heard.
import ./bands { Band }
import ./matching { Snapshot }
import ./modes { Name }
import ./notebook { Entry, ModeNumber, Pointer, Target }
import ./notes { Tuning }
import ./peaks { Peak }
import ./pointing
import ./screening { Rejection }
import ./spectrum { Spectrum }
import ./tracks { Tracks }

pub data RejectedTap { file: Text, rejection: Rejection }

// What the notebook says of a session, and what was heard in its recordings.
pub data Session {
  entry: Entry,
  sound: Spectrum,
  peaks: List<Peak>,
  uncharted: List<Peak>,  // the peaks around the band
  rejected: List<RejectedTap>,
}

pub type Plate {
  pub readonly title: Text,
  pub readonly tuning: Tuning,
  pub readonly band: Band,
  pub readonly sessions: List<Session>,
  pub readonly tracks: Tracks,
  pub readonly targets: List<Target>,
  track_modes: Map<Int, ModeNumber>,
}
  // The tracks were made from these sessions' own weights, peaks and break lines.
  claim @tracks.snapshots.size == @sessions.size
  claim every at, session in @sessions { is_snapshot_of(@tracks.snapshots[at], session) }

  // A track has a mode exactly when a line with that number points to one of its peaks.
  claim every track: Int {
    every mode: ModeNumber {
      (@track_modes.get(track) == some(mode)) == is_named(@sessions, @tracks, track, mode)
    }
  }

  claim modes.keeps_apart(@track_modes, @tracks)

// A line is compared with all of these, though it can only name or break a charted one.
spec fn all_peaks(session: Session) -> [Peak] { session.peaks + session.uncharted }

// `numbers` has the track of each of the session's peaks.
spec fn points_to(written: Pointer, session: Session, numbers: [Int], track: Int) -> Bool {
  any peak in 0..session.peaks.size {
    numbers.get(peak) == some(track)
      and pointing.is_nearest(written.hertz, all_peaks(session), peak)
  }
}

pub spec fn is_named(sessions: [Session], followed: Tracks, track: Int, mode: Int) -> Bool {
  any at, session in sessions {
    any written in session.entry.pointers {
      written.purpose is :names(given)
        and given == mode
        and points_to(written, session, followed.numbers[at], track)
    }
  }
}

spec fn is_broken(session: Session, peak: Int) -> Bool {
  any written in session.entry.pointers {
    written.purpose is :breaks and pointing.is_nearest(written.hertz, all_peaks(session), peak)
  }
}

spec fn is_snapshot_of(snapshot: Snapshot, session: Session) -> Bool {
  snapshot.weight == notes.cents_between(1.0, session.entry.grams)
    and snapshot.pitches.size == session.peaks.size
    and every at, peak in session.peaks {
      snapshot.pitches[at] == notes.cents_between(1.0, peak.hertz)
    }
    and snapshot.uncharted.size == session.uncharted.size
    and every at, peak in session.uncharted {
      snapshot.uncharted[at] == notes.cents_between(1.0, peak.hertz)
    }
    and every at in 0..session.peaks.size { snapshot.broken.has(at) == is_broken(session, at) }
}

fn Session.broken_peaks(self) -> List<Int> {
  claim every at in 0..@peaks.size { result.has(at) == is_broken(self, at) }

  breaks = @entry.pointers.filter(written => written.purpose is :breaks)
  breaks.filter_map(written => pointing.charted_peak(written.hertz, @peaks, @uncharted))
}

fn Session.snapshot(self) -> Snapshot {
  Snapshot {
    weight: notes.cents_between(1.0, @entry.grams),
    pitches: @peaks.map(peak => notes.cents_between(1.0, peak.hertz)),
    uncharted: @uncharted.map(peak => notes.cents_between(1.0, peak.hertz)),
    broken: @broken_peaks(),
  }
}

// Some line in the band has no single nearest peak within 3%.
spec fn has_stray_line(sessions: [Session], band: Band) -> Bool {
  any session in sessions {
    any written in session.entry.pointers {
      pointing.is_stray(written.hertz, all_peaks(session), band)
    }
  }
}

// A track has two modes, or a mode has two tracks in one session.
spec fn has_clash(sessions: [Session], followed: Tracks) -> Bool {
  any a: Name {
    any b: Name {
      is_named(sessions, followed, a.track, a.mode)
        and is_named(sessions, followed, b.track, b.mode)
        and modes.clash(a, b, followed)
    }
  }
}

fn tracks_of(sessions: [Session]) -> Tracks {
  tracks.follow(sessions.map(session => session.snapshot()))
}

fn check_lines(sessions: [Session], band: Band) {
  claim fails == has_stray_line(sessions, band)

  for session in sessions {
    for written in session.entry.pointers {
      pointing.check(written, session.peaks, session.uncharted, band)
    }
  }
}

fn names_in(sessions: [Session], followed: Tracks) -> List<Name> {
  proved require followed.numbers.size == sessions.size

  claim every name in result { is_named(sessions, followed, name.track, name.mode) }
  claim every at, session in sessions {
    every written in session.entry.pointers {
      every track: Int {
        if written.purpose is :names(mode)
            and points_to(written, session, followed.numbers[at], track) {
          any name in result { name.track == track and name.mode == mode }
        }
      }
    }
  }

  var names = List<Name>()
  for at, session in sessions {
    for written in session.entry.pointers {
      :names(mode) = written.purpose else continue
      peak = pointing.charted_peak(written.hertz, session.peaks, session.uncharted) else continue
      names.push(Name { written, mode, track: followed.numbers[at][peak] })
    }
  }

  names
}

pub fn Plate.new(
  title: Str,
  tuning: Tuning,
  band: Band,
  take sessions: List<Session>,
  targets: [Target] = [],
) -> Plate {
  claim if succeeds { identical(result.sessions, old sessions) }
  claim if succeeds {
    result.title == title and identical(result.tuning, tuning) and identical(result.band, band)
  }

  claim fails
    == (has_stray_line(old sessions, band) or has_clash(old sessions, tracks_of(old sessions)))

  check_lines(sessions, band)
  followed = tracks_of(sessions)
  track_modes = modes.assign(names_in(sessions, followed), followed)
  Plate { title, tuning, band, sessions, tracks: followed, targets, track_modes }
}

pub fn Plate.mode_of(self, session: Size, peak: Size) -> ModeNumber? {
  claim every mode: ModeNumber {
    (result == some(mode)) == is_named(@sessions, @tracks, @tracks.numbers[session][peak], mode)
  }

  @track_modes.get(@tracks.numbers[session][peak])
}

pub proof fn never_two_peaks(plate: Plate, session: Size, a: Size, b: Size) {
  require session < plate.sessions.size, a < b < plate.sessions[session].peaks.size

  claim plate.mode_of(session, a) is none or plate.mode_of(session, a) != plate.mode_of(session, b)
}

pub fn Plate.peak_of(self, mode: ModeNumber, session: Size) -> Peak? {
  spec peaks = @sessions[session].peaks
  claim (result is none) == every at in 0..peaks.size { @mode_of(session, at) != some(mode) }
  claim every at, peak in peaks {
    if @mode_of(session, at) == some(mode) { identical(result, some(peak)) }
  }

  for at, peak in @sessions[session].peaks {
    if @mode_of(session, at) == mode { return peak }
  }

  none
}

// The modes that the notebook has a line for, in order, even if it names nothing.
pub fn Plate.written_modes(self) -> List<ModeNumber> {
  named =
    @sessions.flat_map(session => session.entry.pointers.filter_map(written => written.mode()))
  Set.of(@targets.map(target => target.mode) + named).keys().sorted()
}

// What a peak's track is called, such as "M5" or "d".
pub fn Plate.track_name(self, session: Size, peak: Size) -> Text {
  mode = @mode_of(session, peak) else return tracks.name(@tracks.numbers[session][peak])
  "M{mode}"
}

// Such as "03/a.txt, tap 2 at 1.5 s: clipped at full scale".
pub fn RejectedTap.describe(self) -> Text {
  Rejection { number, seconds, reason } = @rejection
  "{@file}, tap {number} at {seconds.to_fixed(1)} s: {reason.text}"
}

// Such as "4 of 5 taps".
pub fn Session.tap_summary(self) -> Text {
  total = (@sound.tap_count + @rejected.size).with_noun("tap", "taps")
  if @rejected.is_empty() { total } else { "{@sound.tap_count} of {total}" }
}

pub fn Session.describe(self, tap: RejectedTap) -> Text { "{@entry.label}: {tap.describe()}" }

// One line for each rejected tap, in the order of the sessions.
pub fn rejections_in(sessions: [Session]) -> List<Text> {
  claim every session in sessions {
    every tap in session.rejected { result.has(session.describe(tap)) }
  }

  sessions.flat_map(session => session.rejected.map(tap => session.describe(tap)))
}
