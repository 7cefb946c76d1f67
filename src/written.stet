// What a notebook's lines say, for the claims that the parser reads just that.
part of notebook

spec fn lines_of(text: Str) -> [Str] { text.trim_prefix("\u{feff}").lines() }

// The value on a line, if the line has that key.
spec fn value_on(line: Str, key: Str) -> [u8]? {
  opaque
  if line.is_blank() or line.trim().starts_with("#") { return none }
  (name, rest) = line.cut(':')
  value = try rest
  if name.trim().lower_ascii() == key { value.trim() } else { none }
}

spec fn session_count(lines: [Str]) -> Int {
  lines.count(line => value_on(line, "session") is not none)
}

// What the maker wrote for `key` in a session, counting from 1, or for the plate if that's 0.
spec fn written(lines: [Str], session: Int, key: Str) -> [[u8]] {
  claim if session > session_count(lines) { result.is_empty() }

  last = lines.last() else return []
  earlier = written(lines[..lines.size - 1], session, key)
  if session_count(lines) == session and value_on(last, key) is some(value) {
    earlier + [value]
  } else {
    earlier
  }
}

spec fn Section.values(self, key: Str) -> [[u8]] {
  @fields.filter(field => field.key == key).map(field => field.value.bytes)
}

spec fn Section.is_copy_of(self, lines: [Str], session: Int) -> Bool {
  every key: Text { @values(key) == written(lines, session, key) }
}

spec fn gives_number(values: [[u8]], number: F64) -> Bool {
  any value: Text {
    values.first() == value.bytes and parse_number(value) == number
  }
}

spec fn gives_rate(values: [[u8]], rate: Int) -> Bool {
  values.first() is some(value) and parsed_int(value) == rate
}

// A session's own setting, or else the plate's.
spec fn setting(lines: [Str], session: Int, key: Str) -> [[u8]] {
  own = written(lines, session, key)
  if own.is_empty() { written(lines, 0, key) } else { own }
}

spec fn Entry.is_as_written(self, lines: [Str], session: Int) -> Bool {
  written(lines, session, "session").first() == @label.bytes
    and gives_number(written(lines, session, "weight"), @grams)
    and written(lines, session, "taps") == @sources.map(source => source.bytes)
    and gives_rate(setting(lines, session, "rate"), @recorder.rate)
    and gives_number(setting(lines, session, "full scale"), @recorder.full_scale)
}

// It has the maker's pitch, and an entry for each "session" line, in order, made of the lines under
// it.
pub spec fn Notebook.is_as_written(self, text: Str) -> Bool {
  opaque
  lines = lines_of(text)
  gives_number(written(lines, 0, "pitch"), @tuning.pitch)
    and @entries.size == session_count(lines)
    and every at, entry in @entries { entry.is_as_written(lines, at + 1) }
}
