// The --last option.
import server/scenarios { CommandResult, read_file, run_command, write_file }
import /src/main { with_plate }
import /src/plates { Day, even_day, heading, plate_of, spoiled_week, spring_plate }

fn two_days(first_lines: Str = "") -> List<Day> {
  [even_day("lunedì", "82", [186.0, 384.0], first_lines), even_day("martedì", "78", [180.0, 375.0])]
}

test "--last takes only a whole number from 1" with scenarios {
  count = each("0", "00", "-1", "1.5", "1,5", "1e1", "due", "")
  with_plate(plate_of(two_days()), () => {
    printed = run_command("{each("report", "modes", "chart")} p --last {count}")
    expect printed.exit_code == 2 and printed.stdout == "" and printed.stderr.contains("--last")
  })
}

test "a report of N sessions or fewer is whole, however large N is" with scenarios {
  expected = """
    Tavola (La3 = 442 Hz)

    lunedì: 82 g, 1 tap
      a  186.0 Hz  Fa♯2 +2   0 dB
      b  384.0 Hz  Sol3 −44  0 dB

    martedì: 78 g, 1 tap
      a  180.0 Hz  Fa2 +45    0 dB
      b  375.0 Hz  Fa♯3 +15  −1 dB

    """

  count = each("2", "02", "9", "99999999999999999999")
  with_plate(plate_of(two_days()), () => {
    expect run_command("report p --last {count}") == CommandResult { stdout: expected }
  })
}

test "nothing changes if the plate has N sessions or fewer" with scenarios {
  command = each("report p", "modes p", "chart p")
  count = each(4, 5)
  with_plate(plate_of(spoiled_week()), () => {
    expect run_command("{command} --last {count}") == run_command(command)
  })
}

test "the report of the last sessions keeps their tracks' letters" with scenarios {
  expected = """
    Tavola (La3 = 442 Hz)

    giovedì: 74 g, 1 tap
      b  172.9 Hz  Fa2 −25    0 dB
      c  363.9 Hz  Fa♯3 −37   0 dB
      e  500.0 Hz  Si3 +13   −1 dB
      d  604.1 Hz  Re4 +41   −1 dB  ends: not found again

    venerdì: 71.3 g, 1 tap
      b  168.9 Hz  Mi2 +35   0 dB
      c  357.0 Hz  Fa3 +30   0 dB
      e  490.1 Hz  Si3 −21  −1 dB

    """

  days = [
    even_day("lunedì", "82", [120.0, 186.0, 384.0]),
    even_day("martedì", "78", [180.0, 375.0, 620.0]),
    even_day("giovedì", "74", [173.0, 364.0, 500.0, 604.0]),
    even_day("venerdì", "71.3", [169.0, 357.0, 490.0]),
  ]

  with_plate(plate_of(days), () => {
    expect run_command("report p --last 2") == CommandResult { stdout: expected }
  })
}

test "the first session shown keeps its rate, in columns that fit the rows shown" with scenarios {
  expected = """
    Tavola (La3 = 442 Hz)

    mode 2
      venerdì  71.3 g  169.0 Hz  Mi2 +36  1.44 Hz/g

    mode 5
      venerdì  71.3 g  357.0 Hz  Fa3 +30  2.59 Hz/g
      target 345.5 Hz: 11.5 Hz above, about 4.4 g to go

    modes 2 and 5
      venerdì  ratio  2.11  stiffness  4.93

    """

  days = [
    even_day("lunedì, sgrossatura", "102.5", [210.0, 420.0]),
    even_day("giovedì", "74", [173.0, 364.0]),
    even_day("venerdì", "71.3", [169.0, 357.0], "mode 2: 170\nmode 5: 357\n"),
  ]

  with_plate(plate_of(days, "{heading()}target 5: 345,5\n"), () => {
    expect run_command("modes p --last 1") == CommandResult { stdout: expected }
  })
}

test "a mode that only an earlier session knows keeps its section, but isn't compared"
    with scenarios {
  expected = """
    Tavola (La3 = 442 Hz)

    mode 2
      giovedì  76 g  unknown
      venerdì  71 g  unknown
      target 170.0 Hz: unknown

    mode 5
      giovedì  76 g  364.0 Hz  Fa♯3 −36  3.33 Hz/g
      venerdì  71 g  363.0 Hz  Fa♯3 −41  0.20 Hz/g
      target 360.0 Hz: 3.0 Hz above, about 14.8 g to go

    """

  days = [
    even_day("lunedì, sgrossatura", "82", [186.0, 384.0], "mode 2: 186\n"),
    even_day("giovedì", "76", [364.0], "mode 5: 364\n"),
    even_day("venerdì", "71", [363.0]),
  ]

  with_plate(plate_of(days, "{heading()}target 2: 170\ntarget 5: 360,04\n"), () => {
    expect run_command("modes p --last 2") == CommandResult { stdout: expected }
  })
}

test "a chart of the last sessions replaces a whole one, and is replaced by one" with scenarios {
  with_plate(plate_of(two_days()), () => {
    whole = run_command("chart p").stdout
    write_file("c.svg", whole)
    expect run_command("chart p --last 1 -o c.svg") == CommandResult {}
    svg = read_file("c.svg") else panic("the chart was saved")
    expect svg.contains("last 1 of 2 sessions") and svg.contains(">78 g (−4)<")
    expect not svg.contains("lunedì")

    expect run_command("chart p -o c.svg") == CommandResult {}
    expect read_file("c.svg") == whole
  })
}

test "a mistake in a session that's left out is still refused" with scenarios {
  (line, words) = each(("mode 5: 340\n", "no peak"), ("taps: none.txt\n", "no such file"))
  with_plate(plate_of(two_days(line)), () => {
    printed = run_command("{each("report", "modes", "chart")} p --last 1")
    expect printed.exit_code == 1 and printed.stdout == "" and printed.stderr.contains(words)
    expect printed == run_command("report p")
  })
}

test "the rejected taps that a report leaves out are listed beside it" with scenarios {
  with_plate(spring_plate(), () => {
    sections = run_command("report p").stdout.split_text("\n\n").map(section => "{section}")
    expect run_command("report p --last 1") == CommandResult {
      stdout: "{sections[0]}\n\n{sections[3]}",
      stderr: "tapchart: rejected marzo: uno/a.txt, tap 2 at 0.5 s: clipped at full scale\n",
    }
  })
}

test "--last takes no rejected tap off standard error" with scenarios {
  command = each("modes p", "chart p")
  with_plate(spring_plate(), () => {
    printed = run_command("{command} --last 1")
    expect printed.stderr == run_command(command).stderr and printed.stderr.contains("marzo")
    expect printed.exit_code == 0 and not printed.stdout.contains("marzo")
  })
}
