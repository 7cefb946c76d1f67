import ./bands { Band }
import ./notes { Hertz, Tuning }
import ./peaks { Peak }
import ./plate { Session, entry_of, mode_lines }
import ./spectrum { Spectrum }

const band = Band { low: 60.0, high: 1000.0 }

// A session whose peaks are all named, each as its mode and its frequency.
fn session(grams: F64, named: [(ModeNumber, Hertz)], label: Str = "a") -> Session {
  Session {
    entry: entry_of(label, grams, mode_lines(named)),
    sound: Spectrum { band, tap_count: 1, levels: [] },
    peaks: named.map(((_, hertz)) => Peak { hertz, level: 0.0 }),
    uncharted: [],
    rejected: [],
  }
}

fn lines_of(sessions: [Session], targets: [Target] = [], first: Size = 0) -> List<Text> {
  text = write(
    Plate("Tavola", Tuning { pitch: 440.0, naming: :english }, band, copy sessions, targets),
    first,
  )
  text.lines()[2..].map(line => "{line}")
}

test rate_text {
  1.777  => "1.78 Hz/g"
  -0.2   => "−0.20 Hz/g"
  -0.006 => "−0.01 Hz/g"
  -0.004 => "0.00 Hz/g"
  -0.0   => "0.00 Hz/g"
}

test "a rate needs a fall in weight and both readings, but no join" {
  sessions = [
    session(80.0, [(5, 440.0)]),
    session(78.0, [(5, 220.0)]),
    session(77.5, [(5, 220.0)]),
    session(77.5, [(5, 219.0)]),
    session(78.0, [(5, 220.0)]),
    session(77.0, []),
    session(76.0, [(5, 110.0)]),
  ]

  expect lines_of(sessions) == [
    "mode 5",
    "  a    80 g  440.0 Hz  A4",
    "  a    78 g  220.0 Hz  A3     110.00 Hz/g",
    "  a  77.5 g  220.0 Hz  A3       0.00 Hz/g",
    "  a  77.5 g  219.0 Hz  A3 −8",
    "  a    78 g  220.0 Hz  A3",
    "  a    77 g   unknown",
    "  a    76 g  110.0 Hz  A2",
  ]
}

test "modes are in numerical order" {
  lines = lines_of([session(80.0, [(10, 110.0), (99, 220.0)]), session(79.0, [(9, 440.0)])])
  expect lines.filter(line => line.starts_with("mode")) == ["mode 9", "mode 10", "mode 99"]
}

test "a session's name can't control the terminal" {
  lines = lines_of([session(80.0, [(2, 220.0), (5, 440.0)], "\u{1b}[2J")])
  expect not lines.join("").contains("\u{1b}")
}

// The plate weighed 80 g and rang at 360 Hz in the session before the last.
fn verdict(grams: F64, hertz: Hertz, goal: Hertz) -> Text {
  sessions = [
    session(90.0, [(5, 400.0)]),
    session(80.0, [(5, 360.0)]),
    session(grams, [(5, hertz)]),
  ]
  lines_of(sessions, [Target { mode: 5, hertz: goal }])[4].trim()
}

test verdict {
  78.0, 350.0, 350.0  => "target 350.0 Hz: reached"
  78.0, 350.0, 350.04 => "target 350.0 Hz: reached"
  78.0, 350.0, 349.96 => "target 350.0 Hz: reached"
  78.0, 350.0, 350.06 => "target 350.1 Hz: 0.1 Hz below"
  78.0, 350.0, 349.94 => "target 349.9 Hz: 0.1 Hz above, about 0.0 g to go"

  // The rate is printed as 0.03, which would give 330 g.
  77.0, 359.9, 350.0  => "target 350.0 Hz: 9.9 Hz above, about 297.0 g to go"

  // An earlier rate never stands in for one that's zero, negative or missing.
  78.0, 360.0, 350.0  => "target 350.0 Hz: 10.0 Hz above"
  78.0, 361.0, 350.0  => "target 350.0 Hz: 11.0 Hz above"
  80.0, 355.0, 350.0  => "target 350.0 Hz: 5.0 Hz above"
  82.0, 365.0, 350.0  => "target 350.0 Hz: 15.0 Hz above"
}

test "modes 2 and 5 are compared in the sessions that know both" {
  apart = [session(90.0, [(2, 200.0)]), session(80.0, [(5, 380.0)])]
  expect not lines_of(apart).has("modes 2 and 5")

  first = session(120.0, [(2, 200.0), (5, 400.0)])
  last = session(70.0, [(2, 160.0), (5, 360.0)])
  expect lines_of([first, apart[0], apart[1], last]).last_items(3)
    == ["modes 2 and 5", "  a  ratio  2.00  stiffness  10.80", "  a  ratio  2.25  stiffness   4.73"]
}

test "the last sessions' rows and the targets have the same words as in full" {
  var sessions = [
    session(120.5, [(1, 90.0), (2, 200.0), (5, 400.0)]),
    session(90.0, [(2, 180.0)]),
    session(80.0, [(2, 170.0), (5, 370.0)]),
    session(81.0, [(2, 171.0), (5, 372.0)]),
    session(75.0, [(2, 165.0), (5, 360.0)]),
  ]

  for at, edit each_session in sessions { each_session.entry.label = "{at}" }
  targets = [Target { mode: 1, hertz: 80.0 }, Target { mode: 5, hertz: 350.0 }]
  first = each(0..5)
  in_full = lines_of(sessions, targets).map(line => line.words().list().join(" "))
  expect lines_of(sessions, targets, first).map(line => line.words().list().join(" "))
    == in_full.filter(line => not (line.cut(' ').0.to_int() is some(at) and at < first))
}
