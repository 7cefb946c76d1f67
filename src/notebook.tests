const heading = "plate: Tavola\npitch: 442\nrate: 8000\nfull scale: 32768\n"

test "a notebook is read as the maker writes it" {
  text = """
    \u{feff}# Abete della Val di Fiemme
    Plate: Tavola n. 12
    pitch: 415,3\r
    notes: English
    rate: 44100
    full scale: 32768

    session: 9 gennaio, ore 10:30
      weight: 92,5
      taps: 01
      taps: extra/bordo.txt
    session: 4 gennaio
      weight: 88.25
      rate: 48000
      full scale: 1
      taps: 02
    session: 4 gennaio
      weight: 80
      taps: 03
    """

  usual = Recorder { rate: 44100, full_scale: 32768.0 }
  borrowed = Recorder { rate: 48000, full_scale: 1.0 }
  expect parse(text) == Notebook {
    title: "Tavola n. 12",
    tuning: Tuning { pitch: 415.3, naming: :english },
    entries: [
      Entry {
        label: "9 gennaio, ore 10:30",
        grams: 92.5,
        recorder: usual,
        sources: ["01", "extra/bordo.txt"],
      },
      Entry { label: "4 gennaio", grams: 88.25, recorder: borrowed, sources: ["02"] },
      Entry { label: "4 gennaio", grams: 80.0, recorder: usual, sources: ["03"] },
    ],
  }
}

test "sessions keep their order, whatever their names and weights" (first: u8, rest: List<u8>) {
  numbers = [first] + rest
  sessions = numbers.map(n => "session: {n}\nweight: {Int(n) + 1}\ntaps: {n}\n")
  entries = parse(heading + sessions.join("")).entries
  expect entries.map(entry => entry.label) == numbers.map(n => "{n}")
  for index, entry in entries { expect entry.grams == F64(numbers[index]) + 1.0 }
}

fn complaint(text: Str) -> Text {
  _ = parse(text) catch mistake { return "{mistake.line}: {mistake.message}" }
  "none"
}

test complaint {
  ""                                  => `1: the plate needs a "plate" line`
  "plate: a\nrate: 8000"              => `1: the plate needs a "pitch" line`
  "plate: a\npitch: 0,5"              => `2: "pitch" has to be from 1 to 1000000`
  "plate: a\npitch: 440\nrate: 44.1"  => `3: "rate" has to be a whole number, with no unit`
  "plate: a\npitch: 440\nrate: 44"    => `3: "rate" has to be from 100 to 1000000`
  "plate: a\npitch: 440\nrate: 8000"  => `1: the plate needs a "full scale" line`
  "plate: a\npitch: 440\nnotes: dodo" => `3: "notes" has to be italian or english`
  "plate a"                           => `1: expected a line such as "weight: 72,5"`
  "plate:"                            => `1: "plate" needs a value`
}

fn session_complaint(lines: Str) -> Text { complaint(heading + lines) }

test session_complaint {
  ""                                   => `1: the plate needs a "session" line`
  "session: a\ntaps: a"                => `5: this session needs a "weight" line`
  "session: a\nweight: 70"             => `5: this session needs a "taps" line`
  "session: a\nweight: 70 g"           => `6: "weight" has to be a number, with no unit`
  "session: a\nweight: 0"              => `6: "weight" has to be above 0`
  "session: a\nweight: 70\nweight: 69" => `7: "weight" is given twice`
}

test "the tuning pitch can't change partway through" {
  expect session_complaint("session: a\npitch: 440")
    == `6: "pitch" isn't a key of this session, which has: session, weight, taps, rate, full scale, mode N, break`
}

const one_session = "session: a\nweight: 70\ntaps: a\n"

test "targets belong to the plate, and mode lines to their own sessions" {
  targets = "target 5: 345,5\nTarget 99: 1000000\n"
  named = "{one_session}mode 5: 370\n MODE \t01 : 92.25\n"
  book = parse("{heading}{targets}{named}{one_session}{one_session}mode 5: 1")
  expect book.targets == [Target { mode: 5, hertz: 345.5 }, Target { mode: 99, hertz: 1e6 }]
  expect book.entries.map(entry => entry.pointers) == [
    [
      Pointer { line: 10, purpose: :names(5), hertz: 370.0 },
      Pointer { line: 11, purpose: :names(1), hertz: 92.25 },
    ],
    [],
    [Pointer { line: 18, purpose: :names(5), hertz: 1.0 }],
  ]
}

test "a bad or repeated mode or target is refused" {
  (word, line) = each(("mode", 9), ("target", 6))
  (number, value, problem) = each(
    (
      each("", " 0", " 100", " -1", " 2.5", " n", " 2 5"),
      "370",
      "needs a whole number from 1 to 99",
    ),
    (each(" 5", " 05", "  5"), "370", "is given twice"),
    (" 2", "", "needs a value"),
    (" 2", "370 Hz", "has to be a number, with no unit"),
    (" 2", "0", "has to be above 0"),
    (" 2", each("0,5", "1000001"), "has to be from 1 to 1000000"),
  )

  lines = "{word} 5: 370\n{word}{number}: {value}\n"
  expect session_complaint(if word == "mode" { one_session + lines } else { lines + one_session })
    == "{line}: \"{word}{number}\" {problem}"
}

test "a misplaced mode or target is refused" {
  expect session_complaint("mode 5: 370")
    == `5: "mode 5" isn't a key of the plate, which has: plate, pitch, notes, rate, full scale, target N`
  expect session_complaint("session: a\ntarget 5: 350")
    == `6: "target 5" isn't a key of this session, which has: session, weight, taps, rate, full scale, mode N, break`
}

test "a session may have any number of break lines" {
  book = parse("{heading}{one_session}break: 349\n Break : 170,5\nbreak: 349\n{one_session}")
  expect book.entries.map(entry => entry.pointers.map(found => (found.line, F64(found.hertz))))
    == [[(8, 349.0), (9, 170.5), (10, 349.0)], []]
  expect book.entries[0].pointers.all(found => found.purpose is :breaks)
}

test "a bad or misplaced break is refused" {
  (value, problem) = each(
    ("", "needs a value"),
    ("349 Hz", "has to be a number, with no unit"),
    ("0", "has to be above 0"),
    ("1000001", "has to be from 1 to 1000000"),
  )

  expect session_complaint("{one_session}break: {value}") == "8: \"break\" {problem}"
  expect session_complaint("{one_session}break 5: 349").starts_with(`8: "break 5" isn't a key`)
  expect session_complaint("break: 349").starts_with(`5: "break" isn't a key of the plate`)
}

test "a session's bad mode line is told before its bad break line, even if it comes later" {
  expect session_complaint("{one_session}break: 0\nmode 5: 0") == `9: "mode 5" has to be above 0`
}
