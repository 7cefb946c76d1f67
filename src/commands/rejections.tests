// Which taps are rejected, and where they're listed.
import random
import server/scenarios { CommandResult, read_file, run_command }
import /src/main { expect_report, with_plate }
import /src/plates {
  Day, PlateFolder, heading, in_a_quiet_room, maple_monday, maple_tap, monday, plate_of,
  spoiled_tuesday, spring_heading, thursday, tones,
}
import /src/sounds { bounced, mixed, silence, struck, waning_hum }
import /src/synth { Mode, as_16_bit }

test "a clipped tap is listed even if a hum hides its strike" with scenarios {
  expected = """
    lunedì: 72 g, 1 of 2 taps
      a  350.0 Hz  Fa3 −4  0 dB
      rejected 1.txt, tap 1 at 0.0 s: clipped at full scale

    """

  modes = tones([350.0], [1])
  humming = synth.ring([waning_hum(100.0, 0.4)], 2400, 9600)
  sound = mixed(humming, struck(modes, 1800, 3.0), 2400)
  expect_report(
    plate_of([Day("lunedì", "72", sound + silence(480) + struck(modes, 600))]),
    expected,
  )
}

test "gentle taps beside a loud one are counted and listed" with scenarios {
  expected = """
    lunedì: 72 g, 0 of 3 taps
      no clean taps
      rejected 1.txt, tap 1 at 0.3 s: too faint
      rejected 1.txt, tap 2 at 2.7 s: clipped at full scale
      rejected 1.txt, tap 3 at 3.9 s: too faint

    """

  modes = tones([90.0, 170.0, 350.0], [1, 2, 3])
  taps = [0.03, 0.0035, 1.8, 0.03].map(loudest => struck(modes, 2880, loudest))
  expect_report(plate_of([Day("lunedì", "72", in_a_quiet_room(taps))]), expected)
}

// The second session has a silent recording, and one that's too short.
fn muffled_plate() -> PlateFolder {
  sessions = """

    session: lunedì
    weight: 82
    taps: 1.txt

    session: martedì
    weight: 78
    taps: muto.txt
    taps: breve.txt

    session: giovedì
    weight: 74
    taps: 3.txt

    """

  PlateFolder {
    notebook: heading() + sessions,
    files: [
      ("1.txt", as_16_bit(maple_monday().sound)),
      ("muto.txt", as_16_bit(silence(480))),
      ("breve.txt", as_16_bit(maple_tap([93.0, 178.0, 373.0], 144))),
      ("3.txt", as_16_bit(maple_tap([90.0, 171.0, 364.0]))),
    ],
  }
}

test "silent and short taps are listed, even with --last, and every track breaks at them"
    with scenarios {
  earlier = """
    lunedì: 82 g, 1 tap
      a   96.9 Hz  Sol1 −27   0 dB  ends: not found again
      b  186.0 Hz  Fa♯2 +2   −1 dB  ends: not found again
      c  384.1 Hz  Sol3 −43  −9 dB  ends: not found again

    martedì: 78 g, 0 of 2 taps
      no clean taps
      rejected muto.txt, tap 1 at 0.0 s: silent
      rejected breve.txt, tap 1 at 0.1 s: shorter than 0.1 s

    """

  last = """
    giovedì: 74 g, 1 tap
      d   89.9 Hz  Fa1 +43    0 dB
      e  171.0 Hz  Fa2 −44   −1 dB
      f  364.0 Hz  Fa♯3 −36  −9 dB

    """

  stderr = """
    tapchart: rejected martedì: muto.txt, tap 1 at 0.0 s: silent
    tapchart: rejected martedì: breve.txt, tap 1 at 0.1 s: shorter than 0.1 s

    """

  title = "Tavola (La3 = 442 Hz)"
  with_plate(muffled_plate(), () => {
    expect run_command("report p") == CommandResult { stdout: "{title}\n\n{earlier}\n{last}" }
    expect run_command("report p --last 1") == CommandResult { stdout: "{title}\n\n{last}", stderr }
  })
}

// One session, which has its own rate and these recordings.
fn borrowed_recorder(grams: Int, rate: Int, recordings: [(Text, List<F64>)]) -> PlateFolder {
  lines = recordings.map(((name, _)) => "taps: {name}\n").join("")
  PlateFolder {
    notebook: "{spring_heading}session: lunedì\nweight: {grams}\nrate: {rate}\n{lines}",
    files: recordings.map(((name, sound)) => (name, as_16_bit(sound))),
  }
}

// A fifth of a second of silence, and then 0.7 s of a tap at 8000 samples a second.
fn three_tones(amplitudes: [F64], gain: F64 = 1.0) -> List<F64> {
  frequencies = [90.0, 170.0, 350.0]
  modes = List.filled_by(3, at => Mode { hertz: frequencies[at], amplitude: gain * amplitudes[at] })
  struck(modes, 5600, loudest: none, rate: 8000, wait: 1600)
}

test "a clipped tap is rejected though the sound input has tilted its tops" with scenarios {
  expected = """
    lunedì: 82 g, 1 of 2 taps
      a   89.9 Hz  Fa1 +43    0 dB
      b  170.0 Hz  Mi2 +46   −8 dB
      c  350.1 Hz  Fa3 −4   −14 dB
      rejected forte.txt, tap 1 at 0.2 s: clipped, with a flat top

    """

  loud = three_tones([0.3, 0.2, 0.2], 3.0).map(x => x.clamp(-0.5, 0.5))
  soft = three_tones([0.3, 0.2, 0.2], 0.6)
  plate = borrowed_recorder(82, 8000, [
    ("forte.txt", synth.high_passed(loud, 5.0, 8000)),
    ("piano.txt", synth.high_passed(soft, 5.0, 8000)),
  ])

  expect_report(plate, expected)
}

test "a tap that's clipped on one side or both is rejected under mild hiss" with scenarios {
  expected = """
    lunedì: 82 g, 1 of 3 taps
      a   89.9 Hz  Fa1 +43   0 dB
      b  170.0 Hz  Mi2 +46  −2 dB
      c  350.0 Hz  Fa3 −4   −7 dB
      rejected forte.txt, tap 1 at 0.2 s: clipped, with a flat top
      rejected storto.txt, tap 1 at 0.2 s: clipped, with a flat top

    """

  var rng = random.new(4)
  amplitudes = [0.0703, 0.0877, 0.1054]
  both = three_tones(amplitudes, 4.4).map(x => x.clamp(-0.25, 0.25))
  upper = three_tones(amplitudes, 3.75).map(x => min(x, 0.25))
  plate = borrowed_recorder(82, 8000, [
    ("forte.txt", synth.with_noise(both, 0.001, edit rng)),
    ("storto.txt", synth.with_noise(upper, 0.001, edit rng)),
    ("piano.txt", synth.with_noise(three_tones(amplitudes), 0.001, edit rng)),
  ])

  expect_report(plate, expected)
}

test "a tap that bounces is rejected, in the report, on the chart and beside it" with scenarios {
  sound = in_a_quiet_room([bounced(struck(tones([90.0, 170.0, 350.0], [1, 2, 3]), 2640), 192, 0.8)])
  listed = "1.txt, tap 1 at 0.3 s: struck twice"
  with_plate(borrowed_recorder(72, 2400, [("1.txt", sound)]), () => {
    expect run_command("report p").stdout
      .ends_with("0 of 1 tap\n  no clean taps\n  rejected {listed}\n")
    charted = run_command("chart p")
    expect charted.stdout.contains(">lunedì: {listed}<")
    expect charted.stderr == "tapchart: rejected lunedì: {listed}\n"
  })
}

test "a single strike whose tones beat is clean, beside one that bounces" with scenarios {
  expected = """
    lunedì: 72 g, 2 of 4 taps
      a  169.8 Hz  Mi2 +44   −6 dB
      b  339.5 Hz  Mi3 +43    0 dB
      c  365.6 Hz  Fa♯3 −29  −2 dB
      rejected 1.txt, tap 2 at 1.5 s: struck twice
      rejected 1.txt, tap 4 at 3.9 s: clipped at full scale

    """

  modes = tones([170.0, 340.0, 365.0], [26, 100, 88])
  taps = [
    struck(modes, 2880),
    bounced(struck(modes, 2880), 216, 0.8),
    struck(modes, 2880, 0.6),
    bounced(struck(modes, 2640, 2.0), 216, 0.5),
  ]

  expect_report(plate_of([Day("lunedì", "72", in_a_quiet_room(taps))]), expected)
}

test "a mode line that's refused for want of a clean tap comes after the clipped one"
    with scenarios {
  stderr = """
    tapchart: rejected lunedì: 1.txt, tap 1 at 0.2 s: clipped at full scale
    tapchart: notebook.txt, line 9: "mode 5" has no peak within 3% of 350 Hz, since none was found in this session

    """

  clipped = struck(tones([90.0, 170.0, 350.0], [3, 2, 2]), 1440, 2.0, wait: 480)
  with_plate(plate_of([Day("lunedì", "82", clipped, "mode 5: 350\n")]), () => {
    expect run_command(each("report p", "modes p", "chart p", "chart p -o p.svg"))
      == CommandResult { exit_code: 1, stderr }
    expect read_file("p.svg") is none
  })
}

test "any slip over the peaks comes after the rejected taps of every session" with scenarios {
  lines = each("mode 5: 340\n", "break: 340\n", "mode 2: 186\nmode 3: 186\n")
  command = "{each("report", "modes", "chart")} p {each("", "--last 1")}"
  days = [spoiled_tuesday(), monday(lines), Day { ..thursday(), sound: [] }]
  with_plate(plate_of(days), () => {
    printed = run_command(command)
    expect printed.exit_code == 1 and printed.stdout == ""
    expect printed.stderr.lines().size == 3 and printed.stderr.starts_with("""
      tapchart: rejected martedì: 1.txt, tap 1 at 0.0 s: clipped at full scale
      tapchart: rejected giovedì: 3.txt, tap 1 at 0.0 s: silent
      tapchart: notebook.txt, line 1
      """)
  })
}
