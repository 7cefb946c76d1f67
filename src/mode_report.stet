// Each numbered mode's way toward its target, as plain text.
import unicode
import ./notebook { ModeNumber, Target }
import ./plate { Plate }
import ./progress
import ./report

fn rate_text(rate: F64) -> Text {
  digits = rate.abs().to_fixed(2)
  if rate < 0.0 and digits != "0.00" { "−{digits} Hz/g" } else { "{digits} Hz/g" }
}

fn session_row(plate: Plate, mode: ModeNumber, at: Size) -> List<Text> {
  // The reading and its note are those of the mode's own peak, and a missing one isn't filled in.
  claim if plate.peak_of(mode, at) is some(own) {
    result[3] == own.hertz_text() and result[4] == plate.tuning.describe(own.hertz)
  } else {
    result[3] == "unknown" and result.size == 4
  }

  session = plate.sessions[at]
  var row: List<Text> = ["", session.entry.label, "{session.entry.grams} g"]
  if plate.peak_of(mode, at) is some(peak) {
    row.push(peak.hertz_text())
    row.push(plate.tuning.describe(peak.hertz))
  } else {
    row.push("unknown")
  }

  if progress.hertz_per_gram(plate, mode, at) is some(rate) { row.push(rate_text(rate)) }
  row
}

fn target_line(plate: Plate, target: Target) -> Text {
  words = match progress.standing(plate, target) {
    :unknown => "unknown"
    :reached => "reached"
    :below(gap) => "{gap.to_fixed(1)} Hz below"
    :above(gap, none) => "{gap.to_fixed(1)} Hz above"
    :above(gap, some(grams)) => "{gap.to_fixed(1)} Hz above, about {grams.to_fixed(1)} g to go"
  }

  "  target {target.hertz.to_fixed(1)} Hz: {words}\n"
}

fn mode_section(plate: Plate, mode: ModeNumber, first: Size) -> Text {
  rows = List.filled_by(plate.sessions.size - first, row => session_row(plate, mode, first + row))
  var text = "\nmode {mode}\n"
  text += unicode.format_table(rows, [:left, :left, :right, :right, :left, :right])
  for target in plate.targets {
    if target.mode == mode { text += target_line(plate, target) }
  }

  text
}

fn balance_section(plate: Plate, first: Size) -> Text {
  var rows = List<List<Text>>()
  for at in first..plate.sessions.size {
    session = plate.sessions[at]
    balance = progress.balance(plate, at) else continue
    ratio = balance.ratio.to_fixed(2)
    rows.push(["", session.entry.label, "ratio", ratio, "stiffness", balance.stiffness.to_fixed(2)])
  }

  if rows.is_empty() { return "" }
  "\nmodes 2 and 5\n" + unicode.format_table(rows, [:left, :left, :left, :right, :left, :right])
}

// Has rows for the sessions from `first` on.
pub fn write(plate: Plate, first: Size) -> Text {
  modes = plate.written_modes()
  if modes.is_empty() { return report.title(plate) + "\nno modes named\n" }
  sections = modes.map(mode => mode_section(plate, mode, first))
  report.title(plate) + sections.join("") + balance_section(plate, first)
}
