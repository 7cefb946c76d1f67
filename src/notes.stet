// Names frequencies as equal-tempered notes, counting from the maker's tuning pitch.

// Any frequency that a recording could hold, with a wide margin.
pub type Hertz = F64 where 1.0 <= it <= 1_000_000.0

// The Italian names count octaves from one lower, so the tuning note is La3 or A4.
pub table Naming | tuning_octave: Int {
  italian        | 3
  english        | 4
}

const italian_names: List<Text> = [
  "Do", "Do♯", "Re", "Re♯", "Mi", "Fa", "Fa♯", "Sol", "Sol♯", "La", "La♯", "Si",
]

const english_names: List<Text> = ["C", "C♯", "D", "D♯", "E", "F", "F♯", "G", "G♯", "A", "A♯", "B"]

// A note, as the number of semitones that it lies above the tuning note.
pub data Note { semitones: Int }

// The note's place in its octave, from 0 for Do to 11 for Si.
pub fn Note.degree(self) -> Int { (@semitones + 9).floor_mod(12) }

pub fn Note.is_sharp(self) -> Bool { @degree() is 1 | 3 | 6 | 8 | 10 }

// The scale as a musician spells it, in semitones up from La.
spec fn spelling(above_la: Int, naming: Naming) -> Str {
  (italian, english) = match above_la {
    0 => ("La", "A")
    1 => ("La♯", "A♯")
    2 => ("Si", "B")
    3 => ("Do", "C")
    4 => ("Do♯", "C♯")
    5 => ("Re", "D")
    6 => ("Re♯", "D♯")
    7 => ("Mi", "E")
    8 => ("Fa", "F")
    9 => ("Fa♯", "F♯")
    10 => ("Sol", "G")
    else => ("Sol♯", "G♯")
  }

  if naming is :italian { italian } else { english }
}

pub fn Note.name(self, naming: Naming) -> Text {
  // The tuning note is La3 or A4, and the next octave starts three semitones above it.
  spec number = (if naming is :italian { 4 } else { 5 }) + (@semitones - 3).floor_div(12)
  claim result == spelling(@semitones.floor_mod(12), naming) + signed_decimal(number)

  octave = naming.tuning_octave + (@semitones + 9).floor_div(12)
  match naming {
    :italian => "{italian_names[@degree()]}{octave}"
    :english => "{english_names[@degree()]}{octave}"
  }
}

fn whole_cents(octaves: F64) -> Int {
  claim if octaves.abs() <= 100.0 { (F64(result) - 1200.0 * octaves).abs() <= 0.501 }

  (1200.0 * octaves).round().to_int() else panic("frequencies and weights are finite and positive")
}

fn octaves_between(from: F64, to: F64) -> F64 { to.log2() - from.log2() }

// The interval from one frequency up to another, to the nearest hundredth of a semitone.
pub fn cents_between(from: F64, to: F64) -> Int { whole_cents(octaves_between(from, to)) }

pub data Tuning { pitch: Hertz, naming: Naming }

pub fn Tuning.hertz(self, note: Note) -> F64 { @pitch * (F64(note.semitones) / 12.0).exp2() }

// Returns the nearest note, and how many cents sharp of it the frequency is.
pub fn Tuning.nearest(self, hertz: F64) -> (Note, Int) {
  claim result.0.semitones * 100 + result.1 == cents_between(@pitch, hertz)
  claim -50 <= result.1 < 50

  // The note and its cents are within half a cent of the frequency, given its logarithm, which is
  // only tested.
  spec octaves = octaves_between(@pitch, hertz)
  claim if octaves.abs() <= 100.0 {
    (F64(result.0.semitones * 100 + result.1) - 1200.0 * octaves).abs() <= 0.501
  }

  cents = cents_between(@pitch, hertz)
  semitones = (cents + 50).floor_div(100)
  (Note { semitones }, cents - semitones * 100)
}

// Names a frequency as a tuner would, such as "Fa3 +12".
pub fn Tuning.describe(self, hertz: F64) -> Text {
  spec nearest = @nearest(hertz)
  spec sign = if nearest.1 > 0 { " +" } else { " −" }
  claim result
    == nearest.0.name(@naming)
      + if nearest.1 == 0 { "" } else { sign + signed_decimal(nearest.1.abs()) }

  (note, cents) = @nearest(hertz)
  name = note.name(@naming)
  if cents == 0 { name } else if cents > 0 { "{name} +{cents}" } else { "{name} −{-cents}" }
}

// Such as "La3 = 442 Hz".
pub fn Tuning.caption(self) -> Text { "{Note { semitones: 0 }.name(@naming)} = {@pitch} Hz" }
