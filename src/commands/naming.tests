// Mode lines, their slips, and the modes command.
import server/scenarios { CommandResult, run_command }
import /src/main { expect_slip, with_plate }
import /src/plates {
  heading, maple_monday, maple_tuesday, monday, plate_of, spoiled_tuesday, spoiled_week,
  spring_plate, thursday, tuesday, weekday,
}

test "the report calls named tracks by their modes, and the others by their usual letters"
    with scenarios {
  expected = """
    Tavola (La3 = 442 Hz)

    lunedì: 82 g, 1 tap
      a    97.0 Hz  Sol1 −26    0 dB  ends: not found again
      M2  186.0 Hz  Fa♯2 +2    −6 dB  ends: not found again
      M5  384.0 Hz  Sol3 −44  −11 dB  ends: not found again

    martedì: 78 g, 0 of 1 tap
      no clean taps
      rejected 2.txt, tap 1 at 0.0 s: clipped at full scale

    giovedì: 74 g, 1 tap
      d    90.0 Hz  Fa1 +45     0 dB
      e   171.0 Hz  Fa2 −44    −6 dB
      M5  364.0 Hz  Fa♯3 −36  −11 dB

    venerdì: 71.3 g, 1 tap
      d    88.0 Hz  Fa1 +6     0 dB
      e   166.0 Hz  Mi2 +5    −6 dB
      M5  357.0 Hz  Fa3 +30  −11 dB

    """

  with_plate(plate_of(spoiled_week()), () => {
    expect run_command("report p") == CommandResult { stdout: expected }
  })
}

test "a mode that's named once is followed through earlier and later sessions" with scenarios {
  expected = """
    Tavola (La3 = 442 Hz)

    mode 2
      lunedì     82 g  186.0 Hz  Fa♯2 +2
      martedì  77.5 g  178.0 Hz  Fa2 +25  1.78 Hz/g
      giovedì    74 g  171.0 Hz  Fa2 −44  2.00 Hz/g
      target 175.0 Hz: 4.0 Hz below

    mode 5
      lunedì     82 g  384.0 Hz  Sol3 −44
      martedì  77.5 g  373.0 Hz  Fa♯3 +6   2.44 Hz/g
      giovedì    74 g  364.0 Hz  Fa♯3 −36  2.57 Hz/g
      target 350.0 Hz: 14.0 Hz above, about 5.4 g to go

    modes 2 and 5
      lunedì   ratio  2.06  stiffness  6.66
      martedì  ratio  2.10  stiffness  5.88
      giovedì  ratio  2.13  stiffness  5.30

    """

  days = [monday(), tuesday("mode 5: 370\nmode 2: 178,5\n"), thursday("mode 5: 364\n")]
  with_plate(plate_of(days, "{heading()}target 5: 350\ntarget 2: 175\n"), () => {
    expect run_command("modes p") == CommandResult { stdout: expected }
  })
}

test "after a spoiled session, a mode is unknown until its new track is named" with scenarios {
  expected = """
    Tavola (La3 = 442 Hz)

    mode 2
      lunedì     82 g  186.0 Hz  Fa♯2 +2
      martedì    78 g   unknown
      giovedì    74 g   unknown
      venerdì  71.3 g   unknown
      target 170.0 Hz: unknown

    mode 5
      lunedì     82 g  384.0 Hz  Sol3 −44
      martedì    78 g   unknown
      giovedì    74 g  364.0 Hz  Fa♯3 −36
      venerdì  71.3 g  357.0 Hz  Fa3 +30   2.59 Hz/g
      target 345.5 Hz: 11.5 Hz above, about 4.4 g to go

    modes 2 and 5
      lunedì  ratio  2.06  stiffness  6.66

    """

  stderr = "tapchart: rejected martedì: 2.txt, tap 1 at 0.0 s: clipped at full scale\n"
  with_plate(plate_of(spoiled_week(), "{heading()}target 2: 170\ntarget 5: 345,5\n"), () => {
    expect run_command("modes p") == CommandResult { stdout: expected, stderr }
  })
}

test "a mode is followed across a doubtful match, and a target needs no mode line" with scenarios {
  expected = """
    Tavola (A4 = 440 Hz)

    mode 1
      scraped     75 g  91.0 Hz  F♯2 −28
      thinned     70 g  92.0 Hz  F♯2 −9   −0.20 Hz/g
      bass bar  74.4 g  95.0 Hz  F♯2 +46
      target 95.0 Hz: reached

    mode 5
      scraped     75 g  368.3 Hz  F♯4 −8
      thinned     70 g  345.3 Hz  F4 −20   4.60 Hz/g
      bass bar  74.4 g  364.5 Hz  F♯4 −26
      target 350.0 Hz: 14.5 Hz above

    mode 7
      scraped     75 g  unknown
      thinned     70 g  unknown
      bass bar  74.4 g  unknown
      target 520.0 Hz: unknown

    """

  days = [
    weekday("scraped", "75", [91.0, 175.0, 345.0, 369.0], "mode 1: 91\nmode 5: 369\n"),
    weekday("thinned", "70", [92.0, 166.0, 325.0, 346.0], "mode 5: 346\n"),
    weekday("bass bar", "74,4", [95.0, 174.0, 332.0, 365.0]),
  ]

  targets = "target 1: 95\ntarget 5: 350\ntarget 7: 520\n"
  with_plate(plate_of(days, heading().replace("442", "440\nnotes: english") + targets), () => {
    expect run_command("modes p") == CommandResult { stdout: expected }
  })
}

test "a mode whose peak is outside the band is unknown" with scenarios {
  expected = """
    Tavola (La3 = 442 Hz)

    mode 2
      lunedì     82 g  unknown
      martedì  77.5 g  unknown
      giovedì    74 g  unknown

    mode 5
      lunedì     82 g  384.0 Hz  Sol3 −44
      martedì  77.5 g  373.0 Hz  Fa♯3 +6   2.44 Hz/g
      giovedì    74 g   unknown
      target 350.0 Hz: unknown

    mode 9
      lunedì     82 g  unknown
      martedì  77.5 g  unknown
      giovedì    74 g  unknown

    """

  days = [monday("mode 2: 186\nmode 5: 384\nmode 9: 900\n"), tuesday(), thursday("mode 5: 370\n")]
  with_plate(plate_of(days, "{heading()}target 5: 350\n"), () => {
    expect run_command("modes p --low 368 --high 560") == CommandResult { stdout: expected }
  })
}

test "a notebook may name no modes, and its rejected taps are still listed" with scenarios {
  with_plate(spring_plate(), () => {
    expect run_command("modes p") == CommandResult {
      stdout: "Tavola (La3 = 442 Hz)\n\nno modes named\n",
      stderr: run_command("chart p").stderr,
    }
  })
}

test "a break line names no mode" with scenarios {
  with_plate(plate_of([maple_monday(), maple_tuesday("break: 373\n")]), () => {
    expect run_command("modes p")
      == CommandResult { stdout: "Tavola (La3 = 442 Hz)\n\nno modes named\n" }
  })
}

test "a mode line that's far from every peak is refused" with scenarios {
  expect_slip(
    [monday(), tuesday(each("mode 5: 360\n", "Mode 05: 360\n"))],
    `line 13: "mode 5" has no peak within 3% of 360 Hz, and the nearest is 373.0 Hz`,
  )
}

test "a mode line in a session with no clean taps is refused" with scenarios {
  expect_slip(
    [monday(), spoiled_tuesday("mode 5: 373\n")],
    `line 13: "mode 5" has no peak within 3% of 373 Hz, since none was found in this session`,
    "tapchart: rejected martedì: 2.txt, tap 1 at 0.0 s: clipped at full scale\n",
  )
}

test "a track that's given two numbers is refused" with scenarios {
  expect_slip(
    [monday("mode 2: 186\n"), tuesday(), thursday("mode 3: 171\n")],
    `line 18: "mode 3" would give one track two modes, since line 9 names it mode 2; if a join is wrong, undo it with a "break" line`,
  )
}

test "a mode whose tracks meet in a session that names neither is refused" with scenarios {
  days = [
    monday("mode 5: 384\n"),
    weekday("martedì", "77,5", [93.0, 178.0, 290.0, 373.0]),
    weekday("giovedì", "74", [90.0, 171.0, 281.0], "mode 5: 281\n"),
  ]

  expect_slip(
    days,
    `line 18: "mode 5" would have two peaks in one session, since line 9 names another track; if a join is wrong, undo it with a "break" line`,
  )
}
