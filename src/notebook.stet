// Reads the maker's notebook: lines of "key: value", first about the plate and then about each
// session. README.md has the format.
part written

import ./notes { Hertz, Naming, Tuning }

pub type Rate = Int where 100 <= it <= 1_000_000  // samples per second
pub type Positive = F64 where it > 0.0
pub type ModeNumber = Int where 1 <= it <= 99

// How to read the numbers in a recording. It can't hold a sample beyond `full_scale`.
pub data Recorder { rate: Rate, full_scale: Positive }

// A line such as "target 5: 350".
pub data Target { mode: ModeNumber, hertz: Hertz }

// A line that points to the peak nearest to `hertz`. "mode 5: 370" names that peak's track, and
// "break: 349" breaks the peak off from the session before.
pub data Pointer { line: Int, purpose: Purpose, hertz: Hertz }

pub type Purpose = names(ModeNumber) | breaks

// One session. Each of `sources` is a recording, or a folder of them, inside the plate's folder.
// `pointers` are in the order written.
pub data Entry {
  label: Text,
  grams: Positive,
  recorder: Recorder,
  sources: List<Text>,
  pointers: List<Pointer> = [],
}

pub data Notebook { title: Text, tuning: Tuning, entries: List<Entry>, targets: List<Target> = [] }

pub data Mistake { line: Int, message: Text }

fn mistake_in(line: Int, key: Str, problem: Str) -> Mistake {
  Mistake { line, message: "\"{key}\" {problem}" }
}

pub fn Pointer.mode(self) -> ModeNumber? {
  if @purpose is :names(mode) { mode } else { none }
}

pub fn Pointer.mistake(self, problem: Str) -> Mistake {
  match @purpose {
    :names(mode) => mistake_in(@line, "mode {mode}", problem)
    :breaks => mistake_in(@line, "break", problem)
  }
}

const plate_keys: List<Text> = ["plate", "pitch", "notes", "rate", "full scale", "target N"]

const session_keys: List<Text> = [
  "session", "weight", "taps", "rate", "full scale", "mode N", "break",
]

data Field { line: Int, key: Text, value: Text }

// The lines about the plate, or those about one session.
data Section { line: Int, subject: Text, fields: List<Field> = [] }

// Reads a number that has a decimal point or, as in Italy, a decimal comma.
pub fn parse_number(text: Str) -> F64? {
  if text.has(',') { text.replace(",", ".").to_float() } else { text.to_float() }
}

fn Field.mistake(self, problem: Str) -> Mistake { mistake_in(@line, @key, problem) }

fn Field.positive(self) -> Positive {
  claim if succeeds { parse_number(@value) == F64(result) }

  number = parse_number(@value) else fail @mistake("has to be a number, with no unit")
  Positive.of(number) else fail @mistake("has to be above 0")
}

fn Field.hertz(self) -> Hertz {
  Hertz.of(@positive()) else fail @mistake("has to be from 1 to 1000000")
}

fn Field.rate(self) -> Rate {
  number = @value.to_int() else fail @mistake("has to be a whole number, with no unit")
  Rate.of(number) else fail @mistake("has to be from 100 to 1000000")
}

fn Field.naming(self) -> Naming {
  Naming.from_name(@value.lower_ascii()) else fail @mistake("has to be italian or english")
}

// The key as it's listed above, with N in place of a mode's number.
fn Field.kind(self) -> Str {
  match @key.words().first() {
    some("mode") => "mode N"
    some("target") => "target N"
    else => @key
  }
}

// The number in a key such as "mode 5".
fn number_in(key: Str) -> ModeNumber? {
  [_, digits] = key.words().list() else return none
  ModeNumber.of(try digits.parse_digits(10))
}

fn Section.find(self, key: Str) -> Field? {
  claim if result is some(found) {
    @values(key).first() == found.value.bytes
  } else {
    @values(key).is_empty()
  }

  @fields.first_where(field => field.key == key)
}

fn Section.lacks(self, key: Str) -> Mistake {
  Mistake { line: @line, message: "{@subject} needs a \"{key}\" line" }
}

fn Section.need(self, key: Str) -> Field { @find(key) else fail @lacks(key) }

fn Section.add(edit self, field: Field, keys: [Text]) {
  claim if succeeds {
    every key: Text {
      @values(key)
        == if key == field.key {
          (old self).values(key) + [field.value.bytes]
        } else {
          (old self).values(key)
        }
    }
  }

  if not keys.has(field.kind()) {
    fail field.mistake("isn't a key of {@subject}, which has: {keys.join(", ")}")
  }

  if field.value.is_empty() { fail field.mistake("needs a value") }
  may_repeat = field.key == "taps" or field.key == "break"
  if not may_repeat and @find(field.key) is not none { fail field.mistake("is given twice") }
  @fields.push(field)
}

// Returns the line, the mode and the frequency of each "mode N" or "target N" line.
fn Section.numbered_lines(self, kind: Str) -> List<(Int, ModeNumber, Hertz)> {
  var found = List<(Int, ModeNumber, Hertz)>()
  for field in @fields {
    if field.kind() != kind { continue }
    mode = number_in(field.key) else fail field.mistake("needs a whole number from 1 to 99")

    // Keys that are spelled differently, as "mode 5" and "mode 05" are, may still repeat a mode.
    if found.any(((_, earlier, _)) => earlier == mode) { fail field.mistake("is given twice") }
    found.push((field.line, mode, field.hertz()))
  }

  found
}

fn Section.targets(self) -> List<Target> {
  @numbered_lines("target N").map(((_, mode, hertz)) => Target { mode, hertz })
}

// The mode lines are read first, so a mistake in one is told before any in a break line.
fn Section.pointers(self) -> List<Pointer> {
  var found = @numbered_lines("mode N")
    .map(((line, mode, hertz)) => { Pointer { line, purpose: :names(mode), hertz } })

  for field in @fields {
    if field.key != "break" { continue }
    found.push(Pointer { line: field.line, purpose: :breaks, hertz: field.hertz() })
  }

  found.sorted_by(pointer => pointer.line)
}

// Returns the plate's section, and then the sessions'.
fn split_sections(text: Str) -> (Section, List<Section>) {
  spec lines = lines_of(text)
  claim if succeeds {
    result.0.is_copy_of(lines, 0) and result.1.size == session_count(lines)
  }

  claim if succeeds {
    every at, session in result.1 { session.is_copy_of(lines, at + 1) }
  }

  var plate = Section { line: 1, subject: "the plate" }, sessions = List<Section>()
  for index, raw_line in text.trim_prefix("\u{feff}").lines() {
    invariant sessions.size == session_count(lines[..index])
    invariant plate.is_copy_of(lines[..index], 0)
    invariant every at, session in sessions { session.is_copy_of(lines[..index], at + 1) }

    line = index + 1
    if raw_line.is_blank() or raw_line.trim().starts_with("#") { continue }
    (key, some(value)) = raw_line.cut(':')
      else fail Mistake { line, message: "expected a line such as \"weight: 72,5\"" }

    field = Field { line, key: key.trim().lower_ascii(), value: value.trim() }
    prove every other: Text {
      value_on(raw_line, other) == if other == field.key { some(field.value.bytes) } else { none }
    }

    prove session_count(lines[..index + 1])
      == sessions.size + if field.key == "session" { 1 } else { 0 }
    prove every at in 0..sessions.size + 2 {
      every other: Text {
        written(lines[..index + 1], at, other)
          == if at == session_count(lines[..index + 1]) and other == field.key {
            written(lines[..index], at, other) + [field.value.bytes]
          } else {
            written(lines[..index], at, other)
          }
      }
    }

    if field.key == "session" { sessions.push(Section { line, subject: "this session" }) }
    if sessions.is_empty() {
      plate.add(field, plate_keys)
    } else {
      sessions[sessions.size - 1].add(field, session_keys)
    }
  }

  (plate, sessions)
}

fn read_entry(session: Section, usual: Recorder) -> Entry {
  spec rates = session.values("rate")
  spec scales = session.values("full scale")
  claim if succeeds {
    session.values("session").first() == result.label.bytes
      and gives_number(session.values("weight"), result.grams)
      and session.values("taps") == result.sources.map(source => source.bytes)
  }

  claim if succeeds {
    if rates.is_empty() {
      result.recorder.rate == usual.rate
    } else {
      gives_rate(rates, result.recorder.rate)
    }
  }

  claim if succeeds {
    if scales.is_empty() {
      identical(result.recorder.full_scale, usual.full_scale)
    } else {
      gives_number(scales, result.recorder.full_scale)
    }
  }

  var recorder = usual
  if session.find("rate") is some(field) { recorder.rate = field.rate() }
  if session.find("full scale") is some(field) { recorder.full_scale = field.positive() }

  grams = session.need("weight").positive()
  sources = session.fields.filter(field => field.key == "taps").map(field => field.value)
  if sources.is_empty() { fail session.lacks("taps") }
  pointers = session.pointers()
  Entry { label: session.need("session").value, grams, recorder, sources, pointers }
}

pub fn parse(text: Str) -> Notebook {
  claim if succeeds { result.is_as_written(text) }

  (plate, sessions) = split_sections(text)
  title = plate.need("plate").value
  pitch = plate.need("pitch").hertz()
  naming = if plate.find("notes") is some(field) { field.naming() } else { Naming.italian }
  rate = plate.need("rate").rate()
  recorder = Recorder { rate, full_scale: plate.need("full scale").positive() }
  targets = plate.targets()
  if sessions.is_empty() { fail plate.lacks("session") }

  var entries = List<Entry>()
  prove gives_rate(written(lines_of(text), 0, "rate"), recorder.rate)
  prove gives_number(written(lines_of(text), 0, "full scale"), recorder.full_scale)
  prove gives_number(written(lines_of(text), 0, "pitch"), pitch)
  for done, session in sessions {
    invariant entries.size == done
    invariant every at, entry in entries { entry.is_as_written(lines_of(text), at + 1) }

    entries.push(read_entry(session, recorder))
  }

  Notebook { title, tuning: Tuning { pitch, naming }, entries, targets }
}
