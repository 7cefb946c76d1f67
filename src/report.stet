// A plate's peaks, tracks and rejected taps, as plain text.
import printf
import unicode
import ./plate { Plate, RejectedTap, Session }

// Names come from files, so they mustn't be able to control the terminal.
fn line(text: Str) -> Text { "{printf.replace_control_chars(text)}\n" }

fn peak_row(plate: Plate, session: Size, index: Size) -> List<Text> {
  // The note is the peak's own, at the maker's pitch, and a track's end is given with its reason.
  spec fate = plate.tracks.fate(session, index)
  claim result[3] == plate.tuning.describe(plate.sessions[session].peaks[index].hertz)
  claim (result.get(5) == "ends: doubtful match") == (fate is :doubtful)
  claim (result.get(5) == "ends: not found again") == (fate is :lost)

  peak = plate.sessions[session].peaks[index]
  var row: List<Text> = [
    "",
    plate.track_name(session, index),
    peak.hertz_text(),
    plate.tuning.describe(peak.hertz),
    peak.level_text(),
  ]

  match plate.tracks.fate(session, index) {
    :doubtful => row.push("ends: doubtful match")
    :lost => row.push("ends: not found again")
    :continues(_) | :latest => {}
  }

  row
}

fn peak_table(plate: Plate, at: Size) -> Text {
  session = plate.sessions[at]
  if session.sound.tap_count == 0 { return line("  no clean taps") }
  if session.peaks.is_empty() { return line("  no prominent peaks") }

  rows = List.filled_by(session.peaks.size, peak => peak_row(plate, at, peak))
  unicode.format_table(rows, [:left, :left, :right, :left, :right])
}

fn heading(session: Session) -> Text {
  "\n" + line("{session.entry.label}: {session.entry.grams} g, {session.tap_summary()}")
}

fn rejection_line(tap: RejectedTap) -> Text { line("  rejected {tap.describe()}") }

fn rejection_lines(session: Session) -> Text {
  claim result == session.rejected.flat_map(tap => rejection_line(tap).bytes)

  var text = ""
  for tap in session.rejected { text += rejection_line(tap) }
  text
}

fn section(plate: Plate, at: Size) -> Text {
  claim result.starts_with(heading(plate.sessions[at]))
  claim result.ends_with(rejection_lines(plate.sessions[at]))

  heading(plate.sessions[at]) + peak_table(plate, at) + rejection_lines(plate.sessions[at])
}

pub fn title(plate: Plate) -> Text { line("{plate.title} ({plate.tuning.caption()})") }

pub fn write(plate: Plate, first: Size) -> Text {
  // Each session from `first` on has a section, in order, which doesn't depend on what's left out.
  claim result
    == title(plate)
      + range_list(first, plate.sessions.size).flat_map(at => section(plate, at).bytes)

  var text = title(plate)
  for at in first..plate.sessions.size {
    invariant text
      == title(plate) + range_list(first, at).flat_map(done => section(plate, done).bytes)

    text += section(plate, at)
  }

  text
}
