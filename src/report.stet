// A plate's peaks, tracks and rejected taps, as plain text.
import printf
import unicode
import ./plate { Plate }
import ./tracks

// Names come from files, so they mustn't be able to control the terminal.
fn line(text: Str) -> Text { "{printf.replace_control_chars(text)}\n" }

fn peak_row(plate: Plate, session: Size, index: Size) -> List<Text> {
  peak = plate.sessions[session].peaks[index]
  var row: List<Text> = [
    "",
    tracks.name(plate.tracks.numbers[session][index]),
    "{peak.hertz.to_fixed(1)} Hz",
    plate.tuning.describe(peak.hertz),
    peak.level_text(),
  ]

  match plate.tracks.fate(session, index) {
    :doubtful => row.push("ends: doubtful match")
    :lost => row.push("ends: not found again")
    :continues(_) | :latest => {}
  }

  row
}

fn peak_table(plate: Plate, at: Size) -> Text {
  session = plate.sessions[at]
  if session.sound.tap_count == 0 { return line("  no clean taps") }
  if session.peaks.is_empty() { return line("  no prominent peaks") }

  rows = List.filled_by(session.peaks.size, peak => peak_row(plate, at, peak))
  unicode.format_table(rows, [:left, :left, :right, :left, :right])
}

pub fn write(plate: Plate) -> Text {
  var text = line("{plate.title} ({plate.tuning.caption()})")
  for at, session in plate.sessions {
    text += "\n" + line("{session.label}: {session.grams} g, {session.tap_summary()}")
    text += peak_table(plate, at)
    for tap in session.rejected { text += line("  rejected {tap.describe()}") }
  }

  text
}
