fn in_italian(pitch: Hertz, hertz: Hertz) -> Text {
  Tuning { pitch, naming: :italian }.describe(hertz)
}

test in_italian {
  440.0, 440.0  => "La3"
  440.0, 196.0  => "Sol2"
  440.0, 246.94 => "Si2"
  440.0, 261.63 => "Do3"
  440.0, 352.0  => "Fa3 +14"
  442.0, 440.0  => "La3 −8"
  415.0, 415.0  => "La3"
  415.0, 440.0  => "La♯3 +1"
  440.0, 452.6  => "La3 +49"
  440.0, 452.9  => "La♯3 −50"
}

test "an octave is named in both languages" {
  octave = List.filled_by(13, step => Note { semitones: step - 9 })
  expect octave.map(note => note.name(:italian)).join(" ")
    == "Do3 Do♯3 Re3 Re♯3 Mi3 Fa3 Fa♯3 Sol3 Sol♯3 La3 La♯3 Si3 Do4"
  expect octave.map(note => note.name(:english)).join(" ")
    == "C4 C♯4 D4 D♯4 E4 F4 F♯4 G4 G♯4 A4 A♯4 B4 C5"
  expect octave.all(note => note.is_sharp() == note.name(:english).contains("♯"))
}

test "a note's own frequency is named as that note, at any pitch" (pitch: Hertz, semitones: i8) {
  tuning = Tuning { pitch, naming: :italian }
  note = Note { semitones }
  expect tuning.nearest(tuning.hertz(note)) == (note, 0)
}

// The ratios of a semitone and a cent, so that this shares no logarithm with the code.
const semitone = 1.0594630943592953
const cent = 1.0005777895065548

fn expect_in_tune(pitch: Hertz, hertz: Hertz) {
  tuning = Tuning { pitch, naming: :italian }
  (note, cents) = tuning.nearest(hertz)
  exact = pitch * semitone.powi(note.semitones)
  expect (tuning.hertz(note) / exact - 1.0).abs() < 1e-9
  expect (exact * cent.powi(cents) / hertz - 1.0).abs() <= (cent - 1.0) / 2.0
}

test "a note and its cents give back the frequency, within half a cent" (
  pitch: Hertz,
  hertz: Hertz,
) {
  expect_in_tune(pitch, hertz)
}

test "every reading in the usual band is in tune, at the usual pitches" {
  pitch = each(392.0, 415.0, 415.3, 430.0, 432.0, 435.0, 440.0, 442.0, 443.0, 466.0)
  for tenths in 600..=10_000 { expect_in_tune(pitch, F64(tenths) / 10.0) }
}

test "the caption names the tuning note" {
  expect Tuning { pitch: 442.0, naming: :italian }.caption() == "La3 = 442 Hz"
  expect Tuning { pitch: 415.3, naming: :english }.caption() == "A4 = 415.3 Hz"
}
