// Reads a plate's folder. Recordings are heard one at a time, and only a session's spectrum and
// peaks outlast it.
import io
import ./averaging { Average }
import ./bands { Band }
import ./clipping
import ./notebook { Entry, Notebook, Rate, Recorder }
import ./peaks
import ./plate { Plate, RejectedTap, Session, rejections_in }
import ./recording
import ./screening { Screened }

pub const notebook_name = "notebook.txt"

// If the recordings had been heard, `rejections` has the taps that were rejected.
pub data BadInput { message: Text, rejections: List<Text> = [] }

fn path_of(folder: Path, name: Str) -> Path {
  folder.inside(name)
    else fail BadInput { message: "{name}: has to be a plain path inside the plate's folder" }
}

fn in_notebook(mistake: notebook.Mistake) -> BadInput {
  BadInput { message: "{notebook_name}, line {mistake.line}: {mistake.message}" }
}

fn read_notebook(folder: Path) -> Notebook {
  claim if succeeds {
    any io.read_text(_, _) returned text { result.is_as_written(text) }
  }

  notebook.parse(io.read_text("{folder}/{notebook_name}")) catch notebook.Mistake(mistake) {
    fail in_notebook(mistake)
  }
}

// A Mac leaves hidden files such as "._a.txt" beside the real ones.
fn is_recording_name(name: Str) -> Bool {
  name.lower_ascii().ends_with(".txt") and not name.starts_with(".")
}

// Returns the recordings that a "taps" line names.
fn recordings_in(folder: Path, source: Str) -> List<Text> {
  name = source.trim_prefix("./").trim_suffix("/")
  path = path_of(folder, name)
  if io.stat(path)?.kind is not some(:folder) { return [name] }

  files = io.list_names(path).filter(file => is_recording_name(file))
  if files.is_empty() {
    fail BadInput { message: "{name}: this folder has no .txt files" }
  }

  files.map(file => "{name}/{file}")
}

// Returns the recordings that a session names. They're told apart as files and not by their names,
// since a link, or a disk that ignores case, gives one file several.
fn recordings_of(folder: Path, entry: Entry) -> List<Text> {
  claim if succeeds {
    every source in entry.sources {
      any recordings_in(_, asked) returned found {
        asked == source and every file in found { result.has(file) }
      }
    }
  }

  var files = List<Text>()
  for source in entry.sources { files.append(recordings_in(folder, source)) }

  var first_names = Map<(Int, Int), Text>()
  for file in files {
    // One that's missing is reported when it's read.
    stat = io.stat(path_of(folder, file)) else continue
    identity = (stat.device, stat.inode)
    if first_names.get(identity) is some(first) {
      alias = if first == file { "" } else { ", first as {first}" }
      fail BadInput { message: "{entry.label}: {file} is named twice{alias}" }
    }

    first_names[identity] = file
  }

  files
}

fn read_samples(folder: Path, file: Str, recorder: Recorder) -> List<F64> {
  claim if succeeds {
    any io.read_text(path, _) returned text {
      folder.inside(file) == path and identical(result, recording.parse_samples(text, recorder))
    }
  }

  text = io.read_text(path_of(folder, file))
  recording.parse_samples(text, recorder) catch bad {
    fail BadInput { message: "{file}, line {bad.line}: expected one number" }
  }
}

fn screen_samples(samples: [F64], rate: Rate) -> Screened {
  claim identical(result, screening.screen(recording.split_taps(samples, rate)))

  // No recording reaches full scale without the maker being told.
  claim every sample in samples {
    clipping.is_inside_scale(sample)
      or any listed in result.rejected { listed.reason is :full_scale }
  }

  screening.screen(recording.split_taps(samples, rate))
}

fn screen_recording(folder: Path, file: Str, recorder: Recorder) -> Screened {
  claim if succeeds {
    any read_samples(_, name, used) returned samples {
      name == file
        and identical(used, recorder)
        and identical(result, screen_samples(samples, recorder.rate))
    }
  }

  screen_samples(read_samples(folder, file, recorder), recorder.rate)
}

spec fn lists_all(rejected: [RejectedTap], file: Str, screened: Screened) -> Bool {
  every rejection in screened.rejected {
    any tap in rejected { tap.file == file and identical(tap.rejection, rejection) }
  }
}

// Each tap that has been rejected so far is listed, under its file's name.
spec fn lists_every_rejection(rejected: [RejectedTap]) -> Bool {
  every screen_recording(_, file, _) returned screened { lists_all(rejected, file, screened) }
}

spec fn clean_count() -> Int {
  screen_recording.calls.sum(call => call.result?.clean.size else 0)
}

// A session's taps so far.
data Heard { average: Average, rejected: List<RejectedTap> }

fn Heard.add(edit self, file: Str, screened: Screened) {
  claim identical(@average.band, old @average.band)
  claim @average.tap_count() == (old @average).tap_count() + screened.clean.size
  claim identical(
    @rejected,
    old @rejected + screened.rejected.map(rejection => RejectedTap { file, rejection }),
  )

  for tap in screened.clean { @average.add(tap) }
  @rejected.append(screened.rejected.map(rejection => RejectedTap { file, rejection }))
}

fn Heard.read(edit self, folder: Path, files: [Text], recorder: Recorder) {
  claim if succeeds {
    screen_recording.calls.size == files.size and every file in files {
      any screen_recording(_, name, _) returned _ { name == file }
    }
  }

  // As many taps are averaged as were clean, and the rest are added to the list.
  claim if succeeds {
    @average.tap_count() == (old @average).tap_count() + clean_count()
  }

  claim identical(@average.band, old @average.band)
  claim if succeeds { lists_every_rejection(@rejected) }
  claim @rejected.size >= old @rejected.size
    and identical(@rejected[..old @rejected.size], old @rejected)

  for file in files { @add(file, screen_recording(folder, file, recorder)) }
}

fn read_session(folder: Path, entry: Entry, band: Band) -> Session {
  claim if succeeds { identical(result.entry, entry) }

  // Each of the session's recordings is screened, with the session's own rate and full scale.
  claim if succeeds {
    any recordings_of(_, asked) returned _ { identical(asked, entry) }
  }

  claim after recordings_of(_, _) returned found { Heard.read(files: found) called }
  claim before screen_recording(_, _, recorder) { identical(recorder, entry.recorder) }

  claim if succeeds { lists_every_rejection(result.rejected) }
  claim if succeeds { result.sound.tap_count == clean_count() }

  // Its peaks are those of its own spectrum.
  claim if succeeds {
    any peaks.find(average) returned found {
      identical(result.peaks, found.charted)
        and identical(result.uncharted, found.uncharted)
        and identical(result.sound, average.spectrum())
    }
  }

  claim if succeeds {
    every peak in result.peaks { band.low <= peak.hertz <= band.high }
  }

  rate = entry.recorder.rate
  if not band.fits(rate) {
    fail BadInput {
      message: "{entry.label}: at a rate of {rate}, --high has to be below {F64(rate) / 2.0}",
    }
  }

  var heard = Heard { average: Average(band, rate), rejected: [] }
  heard.read(folder, recordings_of(folder, entry), entry.recorder)

  Heard { average, rejected } = take heard
  sound = average.spectrum()
  peaks.Found { charted, uncharted } = peaks.find(average)
  Session { entry, sound, peaks: charted, uncharted, rejected }
}

spec fn follows(sessions: [Session], entries: [Entry]) -> Bool {
  sessions.size == entries.size
    and every at, entry in entries { identical(sessions[at].entry, entry) }
}

spec fn hold_every_rejection(sessions: [Session]) -> Bool {
  every screen_recording(_, file, _) returned screened {
    any session in sessions { lists_all(session.rejected, file, screened) }
  }
}

fn read_sessions(folder: Path, entries: [Entry], band: Band) -> List<Session> {
  // Every session is kept, in the notebook's order.
  claim if succeeds { follows(result, entries) }
  claim if succeeds {
    every at, entry in entries {
      any read_session(_, given, _) returned session {
        identical(given, entry) and identical(result[at], session)
      }
    }
  }

  claim if succeeds { hold_every_rejection(result) }

  var sessions = List<Session>()
  for entry in entries { sessions.push(read_session(folder, entry, band)) }

  sessions
}

pub fn read_plate(folder: Path, band: Band) -> Plate {
  claim if succeeds {
    any read_notebook(_) returned found {
      follows(result.sessions, found.entries) and identical(result.tuning, found.tuning)
    }
  }

  claim before read_sessions(_, entries, _) {
    last read_notebook returned found and identical(entries, found.entries)
  }

  claim if succeeds {
    last read_sessions returned found and identical(result.sessions, found)
  }

  claim if succeeds { hold_every_rejection(result.sessions) }

  book = read_notebook(folder)
  sessions = read_sessions(folder, book.entries, band)
  rejections = rejections_in(sessions)
  Plate(book.title, book.tuning, band, sessions, book.targets) catch mistake {
    fail BadInput { ..in_notebook(mistake), rejections }
  }
}

// Whether `path` leads to a recording with a rejected tap. That includes each empty recording,
// which is rejected as silent.
pub fn is_rejected_recording(folder: Path, plate: Plate, path: Path) -> Bool {
  plate.sessions.any(session => {
    session.rejected.any(
      tap => folder.inside(tap.file) is some(file) and io.is_same_file(file, path)
    )
  })
}
