// Joins between sessions, and the break lines that undo them.
import random
import server/scenarios { CommandResult, run_command }
import /src/main { expect_report, expect_slip, with_plate }
import /src/plates {
  Day, PlateFolder, heading, maple_monday, maple_tap, maple_tuesday, plate_of, spring_heading,
  spring_tap, tones,
}
import /src/sounds { struck }

test "a resonance that may have become either of two is reported as doubtful" with scenarios {
  // The two overlap, which moves each summit 0.4 Hz away from the other.
  expected = """
    lunedì: 80 g, 1 tap
      a  350.0 Hz  Fa3 −4  0 dB  ends: doubtful match

    martedì: 70 g, 1 tap
      b  314.6 Hz  Re♯3 +11   0 dB
      c  345.4 Hz  Fa3 −27   −1 dB

    """

  after = struck(tones([315.0, 345.0], [1, 1]))
  expect_report(
    plate_of([Day("lunedì", "80", struck(tones([350.0], [1]))), Day("martedì", "70", after)]),
    expected,
  )
}

test "a rival just outside the band still makes a match doubtful" with scenarios {
  expected = """
    lunedì: 75 g, 1 tap
      a  477.3 Hz  La♯3 +33  0 dB  ends: doubtful match

    martedì: 70 g, 1 tap
      b  480.7 Hz  La♯3 +45  0 dB

    """

  before = struck(tones([478.0, 511.0], [1, 1]))
  after = struck(tones([449.0, 480.0], [1, 1]))
  expect_report(
    plate_of([Day("lunedì", "75", before), Day("martedì", "70", after)]),
    expected,
    "--low 460 --high 500",
  )
}

// The frequencies at the two ends of each line, in the report of a plate with two sessions.
fn joins_in(options: Str) -> List<(F64, F64)> {
  var starts = Map<Text, F64>(), joins = List<(F64, F64)>()
  for line in run_command("report p {options}").stdout.lines() {
    [track, reading, "Hz", ..] = line.words().list() else continue
    hertz = reading.to_float() else panic("a reading is a number")
    if starts.get(track) is some(start) {
      joins.push((start, hertz))
    } else {
      starts[track] = hertz
    }
  }

  joins
}

test "a narrower band has just those joins of the wider one that lie in it" with scenarios {
  var rng = random.new(each(0..60)), before = List<F64>(), hertz = 250.0
  for _ in 0..7 {
    hertz *= 1.06 + 0.12 * rng.float()
    before.push(hertz)
  }

  grams = 88 + rng.below(12)
  after = before.map(start => start * (F64(grams) / 100.0).pow(rng.float()))

  // It starts at one of the usual band's points, so that the two are read alike.
  low = 60.0 * (F64(500 + rng.below(200)) / 240.0).exp2()
  high = low * (1.05 + 0.3 * rng.float())
  sessions = "session: a\nweight: 100\ntaps: a.txt\nsession: b\nweight: {grams}\ntaps: b.txt"
  plate = PlateFolder {
    notebook: spring_heading + sessions,
    files: [("a.txt", spring_tap(before, 0.1)), ("b.txt", spring_tap(after, 0.1))],
  }

  with_plate(plate, () => {
    expect joins_in("--low {low} --high {high}")
      == joins_in("").filter(((from, to)) => low <= from <= high and low <= to <= high)
  })
}

// Mode 5 falls much further than the weight does, and its neighbor falls into its place.
fn wrong_join(first_lines: Str, second_lines: Str) -> List<Day> {
  days = [
    ("lunedì", "70", [170.0, 350.0, 380.0], first_lines),
    ("martedì", "68", [166.0, 322.0, 348.0], second_lines),
    ("giovedì", "66.5", [163.0, 317.0, 343.0], ""),
  ]

  days.map(((label, grams, frequencies, lines)) => {
    sound = struck(tones(frequencies, [2, 3, 2]), 1920, loudest: none, wait: 480)
    Day(label, grams, sound.map(x => x / 10.0), lines)
  })
}

const toward_340 = heading() + "target 5: 340\n"

test "without a break line, the right peak is refused, and one is suggested" with scenarios {
  expect_slip(
    wrong_join("mode 5: 350\n", "mode 5: 322\n")[..2],
    `line 14: "mode 5" would have two peaks in one session, since line 9 names another track; if a join is wrong, undo it with a "break" line`,
  )
}

test "a break line undoes a wrong join, so that the right peak can be named" with scenarios {
  expected = """
    Tavola (La3 = 442 Hz)

    mode 5
      lunedì   70 g  349.7 Hz  Fa3 −6
      martedì  68 g  321.7 Hz  Mi3 −50  14.00 Hz/g
      target 340.0 Hz: 18.3 Hz below

    """

  with_plate(
    plate_of(wrong_join("mode 5: 350\n", "break: 349\nmode 5: 322\n")[..2], toward_340),
    () => {
      expect run_command("modes p") == CommandResult { stdout: expected }
    },
  )
}

test "a break is marked and begins a track, and one that has no join to remove does nothing"
    with scenarios {
  title = "Tavola (La3 = 442 Hz)\n\n"
  first = """
    lunedì: 70 g, 1 tap
      a   169.9 Hz  Mi2 +45    0 dB
      M5  349.7 Hz  Fa3 −6    −2 dB  ends: doubtful match
      c   380.8 Hz  Fa♯3 +42  −6 dB  ends: doubtful match


    """

  rest = """
    martedì: 68 g, 1 tap
      a  165.9 Hz  Mi2 +4    0 dB
      d  321.7 Hz  Mi3 −50  −2 dB
      e  348.7 Hz  Fa3 −10  −6 dB

    giovedì: 66.5 g, 1 tap
      a  162.9 Hz  Mi2 −28    0 dB
      d  316.7 Hz  Re♯3 +23  −2 dB
      e  343.7 Hz  Fa3 −35   −6 dB

    """

  with_plate(
    plate_of(wrong_join("mode 5: 350\nbreak: 170\n", "break: 349\nbreak: 322\n"), toward_340),
    () => {
      expect run_command("report p") == CommandResult { stdout: title + first + rest }
      expect run_command("report p --last 2") == CommandResult { stdout: title + rest }

      // The legend has one of each too.
      svg = run_command("chart p").stdout
      expect svg.count(`class="doubt"`) == 2 + 1 and svg.count(`class="track"`) == 4 + 1
      expect run_command("chart p --last 2").stdout.count(`class="peak first"`) == 2 + 1
    },
  )
}

test "a break line that's far from every peak is refused" with scenarios {
  days = wrong_join("mode 5: 350\n", "break: 300\n")[..2]
  expect_slip(days, `line 14: "break" has no peak within 3% of 300 Hz, and the nearest is 321.7 Hz`)
}

test "a break line that's halfway between two peaks is refused" with scenarios {
  sound = struck(tones([350.0, 368.0], [1, 1], 150.0), 1920, wait: 240)
  expect_slip(
    [Day("lunedì", "82", sound, "break: 359,0\n")],
    `line 9: "break" has two peaks equally near, at 349.8 Hz and 368.2 Hz`,
  )
}

test "a close-up skips a break line below it, and keeps a session that has no peak in it"
    with scenarios {
  expected = """
    lunedì: 82 g, 1 tap
      a  384.1 Hz  Sol3 −43  0 dB

    martedì: 77.5 g, 1 tap
      a  373.1 Hz  Fa♯3 +7  0 dB  ends: not found again

    giovedì: 74 g, 1 tap
      no prominent peaks

    """

  days = [
    maple_monday(),
    maple_tuesday("break: 250\n"),
    Day("giovedì", "74", maple_tap([90.0, 171.0])),
  ]

  expect_report(plate_of(days), expected, "--low 300 --high 560")
}

test "a break line outside the band is skipped" with scenarios {
  with_plate(plate_of(wrong_join("", "break: 300\n")), () => {
    printed = run_command("report p --low 310")
    expect printed.exit_code == 0 and printed.stdout.count("  a  ") == 3
  })
}

test "of a mode line and a break line that find no peak, the first is refused" with scenarios {
  (lines, key) =
    each(("break: 300\nmode 5: 300\n", "break"), ("mode 5: 300\nbreak: 300\n", "mode 5"))
  expect_slip(
    wrong_join(lines, "break: 200\n"),
    "line 9: \"{key}\" has no peak within 3% of 300 Hz, and the nearest is 349.7 Hz",
  )
}
