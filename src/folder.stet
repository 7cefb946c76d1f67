// Reads a plate's folder. Recordings are heard one at a time, and only a session's spectrum and
// peaks outlast it.
import io
import ./notebook { Entry, Notebook, Recorder }
import ./peaks
import ./plate { Plate, RejectedTap, Session }
import ./recording
import ./screening { Screened }
import ./spectrum { Band }

pub const notebook_name = "notebook.txt"

pub data BadInput { message: Text }

fn path_of(folder: Path, name: Str) -> Path {
  folder.inside(name)
    else fail BadInput { message: "{name}: has to be a plain path inside the plate's folder" }
}

fn read_notebook(folder: Path) -> Notebook {
  notebook.parse(io.read_text("{folder}/{notebook_name}")) catch notebook.Mistake(mistake) {
    fail BadInput { message: "{notebook_name}, line {mistake.line}: {mistake.message}" }
  }
}

// A Mac leaves hidden files such as "._a.txt" beside the real ones.
fn is_recording_name(name: Str) -> Bool {
  name.lower_ascii().ends_with(".txt") and not name.starts_with(".")
}

// Returns the recordings that a "taps" line names.
fn recordings_in(folder: Path, source: Str) -> List<Text> {
  name = source.trim_prefix("./").trim_suffix("/")
  path = path_of(folder, name)
  if io.stat(path)?.kind is not some(:folder) { return [name] }

  files = io.list_names(path).filter(file => is_recording_name(file))
  if files.is_empty() {
    fail BadInput { message: "{name}: this folder has no .txt files" }
  }

  files.map(file => "{name}/{file}")
}

fn screen_recording(folder: Path, file: Str, recorder: Recorder) -> Screened {
  text = io.read_text(path_of(folder, file))
  samples = recording.parse_samples(text, recorder) catch bad {
    fail BadInput { message: "{file}, line {bad.line}: expected one number" }
  }

  screening.screen(recording.split_taps(samples, recorder.rate))
}

fn read_session(folder: Path, entry: Entry, band: Band) -> Session {
  rate = entry.recorder.rate
  if not band.fits(rate) {
    fail BadInput {
      message: "{entry.label}: at a rate of {rate}, --high has to be below {F64(rate) / 2.0}",
    }
  }

  var average = spectrum.Average(band), rejected = List<RejectedTap>()
  for source in entry.sources {
    for file in recordings_in(folder, source) {
      screened = screen_recording(folder, file, entry.recorder)
      for tap in screened.clean { average.add(tap) }
      for rejection in screened.rejected { rejected.push(RejectedTap { file, rejection }) }
    }
  }

  sound = average.spectrum()
  Session { label: entry.label, grams: entry.grams, sound, peaks: peaks.find(average), rejected }
}

fn read_sessions(folder: Path, entries: [Entry], band: Band) -> List<Session> {
  // Every session is kept, in the notebook's order.
  claim if succeeds {
    result.size == entries.size and every at, entry in entries {
      result[at].label == entry.label and identical(result[at].grams, entry.grams)
    }
  }

  var sessions = List<Session>()
  for entry in entries { sessions.push(read_session(folder, entry, band)) }
  sessions
}

pub fn read_plate(folder: Path, band: Band) -> Plate {
  book = read_notebook(folder)
  sessions = read_sessions(folder, book.entries, band)
  Plate(book.title, book.tuning, band, sessions)
}

// Whether `path` leads to a recording with a rejected tap. That includes each empty recording,
// which is rejected as silent.
pub fn is_rejected_recording(folder: Path, plate: Plate, path: Path) -> Bool {
  plate.sessions.any(session => {
    session.rejected.any(
      tap => folder.inside(tap.file) is some(file) and io.is_same_file(file, path)
    )
  })
}
