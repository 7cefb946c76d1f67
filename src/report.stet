// A plate's peaks and rejected taps, as plain text.
import printf
import unicode
import ./plate { Plate }

// Names come from files, so they mustn't be able to control the terminal.
fn line(text: Str) -> Text { "{printf.replace_control_chars(text)}\n" }

fn peak_table(plate: Plate, at: Size) -> Text {
  session = plate.sessions[at]
  if session.sound.tap_count == 0 { return line("  no clean taps") }
  if session.peaks.is_empty() { return line("  no prominent peaks") }

  rows: List<List<Text>> = session.peaks.map(peak => [
    "",
    "{peak.hertz.to_fixed(1)} Hz",
    plate.tuning.describe(peak.hertz),
    peak.level_text(),
  ])

  unicode.format_table(rows, [:left, :right, :left, :right])
}

pub fn write(plate: Plate) -> Text {
  var text = line("{plate.title} ({plate.tuning.caption()})")
  for at, session in plate.sessions {
    text += "\n" + line("{session.label}: {session.grams} g, {session.tap_summary()}")
    text += peak_table(plate, at)
    for tap in session.rejected { text += line("  rejected {tap.describe()}") }
  }

  text
}
