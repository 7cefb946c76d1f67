// Names frequencies as equal-tempered notes, counting from the maker's tuning pitch.

// Any frequency that a recording could hold, with a wide margin.
pub type Hertz = F64 where 1.0 <= it <= 1_000_000.0

// The Italian names count octaves from one lower, so the tuning note is La3 or A4.
pub table Naming | tuning_octave: Int {
  italian        | 3
  english        | 4
}

const italian_names: List<Text> = [
  "Do", "Do♯", "Re", "Re♯", "Mi", "Fa", "Fa♯", "Sol", "Sol♯", "La", "La♯", "Si",
]

const english_names: List<Text> = ["C", "C♯", "D", "D♯", "E", "F", "F♯", "G", "G♯", "A", "A♯", "B"]

// A note, as the number of semitones that it lies above the tuning note.
pub data Note { semitones: Int }

// The note's place in its octave, from 0 for Do to 11 for Si.
pub fn Note.degree(self) -> Int { (@semitones + 9).floor_mod(12) }

pub fn Note.is_sharp(self) -> Bool { @degree() is 1 | 3 | 6 | 8 | 10 }

pub fn Note.name(self, naming: Naming) -> Text {
  octave = naming.tuning_octave + (@semitones + 9).floor_div(12)
  match naming {
    :italian => "{italian_names[@degree()]}{octave}"
    :english => "{english_names[@degree()]}{octave}"
  }
}

// The interval from one frequency up to another, to the nearest hundredth of a semitone.
pub fn cents_between(from: F64, to: F64) -> Int {
  (1200.0 * (to.log2() - from.log2())).round().to_int() else panic("both are finite and positive")
}

pub data Tuning { pitch: Hertz, naming: Naming }

pub fn Tuning.hertz(self, note: Note) -> F64 { @pitch * (F64(note.semitones) / 12.0).exp2() }

// Returns the nearest note, and how many cents sharp of it the frequency is.
pub fn Tuning.nearest(self, hertz: F64) -> (Note, Int) {
  claim result.0.semitones * 100 + result.1 == cents_between(@pitch, hertz)
  claim -50 <= result.1 < 50

  cents = cents_between(@pitch, hertz)
  semitones = (cents + 50).floor_div(100)
  (Note { semitones }, cents - semitones * 100)
}

// Names a frequency as a tuner would, such as "Fa3 +12".
pub fn Tuning.describe(self, hertz: F64) -> Text {
  (note, cents) = @nearest(hertz)
  name = note.name(@naming)
  if cents == 0 { name } else if cents > 0 { "{name} +{cents}" } else { "{name} −{-cents}" }
}

// Such as "La3 = 442 Hz".
pub fn Tuning.caption(self) -> Text { "{Note { semitones: 0 }.name(@naming)} = {@pitch} Hz" }
