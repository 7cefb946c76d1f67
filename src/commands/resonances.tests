// Which summits are reported as peaks.
import random
import server/scenarios { run_command }
import /src/main { expect_report, refusal, with_plate }
import /src/plates { Day, in_a_quiet_room, plate_of, spring_plate, tones }
import /src/sounds { hum, silence, struck, with_hum }
import /src/synth { Mode }

test "faint resonances are peaks" with scenarios {
  expected = """
    lunedì: 72 g, 1 tap
      a   90.0 Hz  Fa1 +45     0 dB
      b  170.3 Hz  Mi2 +49   −24 dB
      c  350.4 Hz  Fa3 −2    −33 dB
      d  800.4 Hz  Sol4 +28  −37 dB

    """

  modes = tones([90.0, 170.0, 350.0], [100, 10, 7]) + tones([800.0], [9], 60.0)
  expect_report(plate_of([Day("lunedì", "72", struck(modes))]), expected)
}

test "resonances that are heavily damped or cut short are peaks" with scenarios {
  expected = """
    smorzata: 72 g, 1 tap
      a   89.7 Hz  Fa1 +39  −1 dB
      b  169.9 Hz  Mi2 +45   0 dB
      c  350.3 Hz  Fa3 −3   −6 dB

    breve: 72 g, 1 tap
      a   89.4 Hz  Fa1 +33  −4 dB
      b  169.9 Hz  Mi2 +45   0 dB
      c  350.1 Hz  Fa3 −4   −4 dB

    """

  damped = struck(tones([90.0, 170.0, 350.0], [1, 2, 2], 20.0))
  short = struck(tones([90.0, 170.0, 350.0], [1, 2, 2]), 480)
  expect_report(plate_of([Day("smorzata", "72", damped), Day("breve", "72", short)]), expected)
}

test "a hard tap that's cut short takes away no resonance that a whole one gives" with scenarios {
  expected = """
    lunedì: 82 g, 2 taps
      a   70.0 Hz  Do♯1 +10    0 dB
      b  170.0 Hz  Mi2 +46    −8 dB
      c  350.1 Hz  Fa3 −4    −13 dB

    """

  tap = struck(tones([70.0, 170.0, 350.0], [3, 2, 2]), 2400, loudest: none)
  sound = silence(480) + tap.map(x => x / 20.0) + tap[..288].map(x => x / 10.0)
  expect_report(plate_of([Day("lunedì", "82", sound)]), expected)
}

test "only the chosen band is searched" with scenarios {
  with_plate(spring_plate(), () => {
    upper = run_command("report p --low 300").stdout
    expect upper.contains("Fa3") and not upper.contains("La2")
    expect run_command("report p --high 100").stdout.contains("no prominent peaks")
    expect run_command("report p --low 1000").exit_code == 2
    expect run_command("report p --high 1024")
      == refusal(1, "marzo: at a rate of 2048, --high has to be below 1024")
  })
}

test "a resonance is still found in a narrow band around it" with scenarios {
  sound = struck(tones([90.0, 170.0, 350.0], [1, 2, 2]), 480)
  expected = "breve: 72 g, 1 tap\n  a  89.4 Hz  Fa1 +33  0 dB\n"
  expect_report(plate_of([Day("breve", "72", sound)]), expected, "--low 80 --high 100")
}

fn six_tones(amplitudes: [Int]) -> List<Mode> {
  tones([90.0, 170.0, 260.0, 350.0, 470.0, 610.0], amplitudes)
}

test "a hump between two resonances isn't a peak" with scenarios {
  expected = """
    lunedì: 72 g, 1 tap
      a   89.7 Hz  Fa1 +39   −10 dB
      b  170.8 Hz  Fa2 −46   −13 dB
      c  259.8 Hz  Do3 −20     0 dB
      d  349.9 Hz  Fa3 −5     −1 dB
      e  470.1 Hz  La♯3 +7    −5 dB
      f  610.6 Hz  Re♯4 −41   −7 dB

    """

  expect_report(plate_of([Day("lunedì", "72", struck(six_tones([1, -1, 8, 10, 8, 8])))]), expected)
}

test "a hump isn't a peak in a band that holds nothing else" with scenarios {
  sound = struck(six_tones([1, -1, 8, 10, 8, 8]))
  expected = "lunedì: 72 g, 1 tap\n  no prominent peaks\n"
  expect_report(plate_of([Day("lunedì", "72", sound)]), expected, "--low 100 --high 165")
}

test "a hump above the last resonance isn't a peak" with scenarios {
  expected = """
    lunedì: 72 g, 1 tap
      a   90.2 Hz  Fa1 +49    −7 dB
      b  170.0 Hz  Mi2 +46     0 dB
      c  260.2 Hz  Do3 −17    −6 dB
      d  349.7 Hz  Fa3 −6     −6 dB
      e  470.1 Hz  La♯3 +7    −2 dB
      f  607.3 Hz  Re♯4 −50  −21 dB

    """

  expect_report(plate_of([Day("lunedì", "72", struck(six_tones([1, -4, 3, -4, -8, 1])))]), expected)
}

test "a hump isn't a peak in a noisy recording of several taps" with scenarios {
  expected = """
    lunedì: 72 g, 2 of 3 taps
      a   89.9 Hz  Fa1 +43    −5 dB
      b  169.8 Hz  Mi2 +44    −9 dB
      c  260.9 Hz  Do3 −13   −12 dB
      d  349.8 Hz  Fa3 −5      0 dB
      e  469.9 Hz  La♯3 +6    −8 dB
      f  610.2 Hz  Re♯4 −42   −2 dB
      rejected 1.txt, tap 2 at 1.1 s: clipped at full scale

    """

  var rng = random.new(1), sound = silence(480)
  for loudest in [0.5, 1.5, 0.4] {
    sound.append(struck(six_tones([1, 1, -1, 6, 3, 8]), 2160, loudest))
  }

  expect_report(
    plate_of([Day("lunedì", "72", synth.with_noise(sound, 0.0002, edit rng))]),
    expected,
  )
}

test "a hump is no rival in a match" with scenarios {
  expected = """
    lunedì: 90 g, 1 tap
      a   96.9 Hz  Sol1 −27    0 dB
      b  182.9 Hz  Fa♯2 −28    0 dB
      c  265.8 Hz  Do3 +20    −5 dB
      d  380.0 Hz  Fa♯3 +38    0 dB
      e  515.3 Hz  Do4 −34    −7 dB
      f  670.9 Hz  Mi4 +22   −11 dB

    martedì: 79 g, 1 tap
      a   90.3 Hz  Fa♯1 −49   −9 dB
      b  169.8 Hz  Mi2 +44    −2 dB
      c  261.3 Hz  Do3 −10   −16 dB
      d  349.8 Hz  Fa3 −5      0 dB
      e  470.1 Hz  La♯3 +7    −4 dB
      f  610.5 Hz  Re♯4 −41   −7 dB

    """

  before = struck(tones([97.0, 183.0, 266.0, 380.0, 515.0, 670.0], [3, 5, 4, 10, 6, 5]))
  after = struck(six_tones([-1, 4, -1, 10, 8, 8]))
  expect_report(plate_of([Day("lunedì", "90", before), Day("martedì", "79", after)]), expected)
}

test "a resonance that isn't heard again isn't joined to a hump" with scenarios {
  expected = """
    lunedì: 75 g, 1 tap
      a   92.8 Hz  Fa♯1 −2     0 dB
      b  174.8 Hz  Fa2 −6      0 dB
      c  230.7 Hz  La♯2 −26   −4 dB  ends: not found again
      d  268.0 Hz  Do3 +34    −5 dB
      e  361.0 Hz  Fa♯3 −50    0 dB
      f  484.4 Hz  Si3 −41    −7 dB
      g  628.9 Hz  Re♯4 +11  −11 dB

    martedì: 72 g, 1 tap
      a   89.8 Hz  Fa1 +41    −5 dB
      b  169.7 Hz  Mi2 +43   −10 dB
      d  260.9 Hz  Do3 −13   −12 dB
      e  349.8 Hz  Fa3 −5      0 dB
      f  469.9 Hz  La♯3 +6    −8 dB
      g  610.2 Hz  Re♯4 −42   −2 dB

    """

  before = struck(tones([93.0, 175.0, 231.0, 268.0, 361.0, 484.0, 628.0], [3, 5, 4, 4, 10, 6, 5]))
  after = struck(six_tones([1, 1, -1, 6, 3, 8]))
  expect_report(plate_of([Day("lunedì", "75", before), Day("martedì", "72", after)]), expected)
}

fn over_mains(sound: [F64], frequencies: [F64], amplitude: F64) -> List<F64> {
  with_hum(sound, frequencies.map(hertz => hum(hertz, amplitude, start: hertz)), 2400)
}

test "a mains hum isn't a peak, and no resonance is joined to it" with scenarios {
  expected = """
    lunedì: 78 g, 1 tap
      a  103.9 Hz  Sol♯1 −7   0 dB  ends: not found again
      b  182.0 Hz  Fa♯2 −36   0 dB
      c  372.0 Hz  Fa♯3 +2   −4 dB

    martedì: 74 g, 1 tap
      b  176.0 Hz  Fa2 +6     0 dB
      c  362.0 Hz  Fa♯3 −46  −3 dB

    """

  before = in_a_quiet_room([struck(tones([104.0, 182.0, 372.0], [30, 50, 66]), 2640)])
  after = in_a_quiet_room([struck(tones([176.0, 362.0], [5, 7]), 2640)])
  humming = over_mains(after, [50.0, 100.0, 150.0, 250.0], 0.004)
  expect_report(plate_of([Day("lunedì", "78", before), Day("martedì", "74", humming)]), expected)
}

test "a resonance is a peak though it rings for long, or lies over a weak hum" with scenarios {
  expected = """
    lunedì: 72 g, 2 taps
      a   87.9 Hz  Fa1 +4   −1 dB
      b  171.0 Hz  Fa2 −44   0 dB
      c  349.6 Hz  Fa3 −6   −4 dB

    """

  modes = tones([88.0], [27], 150.0) + tones([171.0, 350.0], [100, 132])
  sound = in_a_quiet_room([struck(modes, 2880), struck(modes, 2880, 0.4)])
  expect_report(plate_of([Day("lunedì", "72", over_mains(sound, [250.0, 350.0], 0.003))]), expected)
}
