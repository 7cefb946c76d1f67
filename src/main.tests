// These tests run the real main on a simulated machine.
import server/scenarios { CommandResult, read_file, run_command, start_command, write_file }
import ./synth { Mode }

const heading = "plate: Tavola\npitch: 442\nrate: 2048\nfull scale: 32768\n"

// Half a second of a 16-bit recording, which clips if the modes are loud enough.
fn tap_of(frequencies: [F64], amplitude: F64 = 0.2) -> Text {
  samples = synth.ring(frequencies.map(hertz => Mode { hertz, amplitude }), 2048, 1024)
  samples.map(sample => "{(sample * 32768.0).round().to_int_clamped(-32768, 32767)}\n").join("")
}

// The second session's name sorts before the first's, and the third has no clean tap.
fn with_plate(scene: fn()) {
  sessions = """
    session: marzo
    weight: 80
    taps: uno/
    session: aprile
    weight: 76,5
    taps: due.txt
    session: maggio
    weight: 75
    taps: tre.txt
    """

  files: List<(Text, Text)> = [
    ("p/notebook.txt", heading + sessions),
    ("p/uno/a.txt", tap_of([221.0, 371.7]) + tap_of([600.0], 1.5)),
    ("p/uno/b.TXT", tap_of([221.0, 371.7])),
    ("p/uno/._a.txt", "not samples"),
    ("p/uno/a.wav", "not samples"),
    ("p/due.txt", tap_of([215.0, 360.0])),
    ("p/tre.txt", ""),
  ]

  scenarios.run(main, autostart: false, files: files.map(file => (file.0[..], file.1.bytes)), scene)
}

fn refusal(exit_code: Int, message: Str) -> CommandResult {
  CommandResult { exit_code, stderr: "tapchart: {message}\n" }
}

test "the report lists the peaks and the rejected taps, in the notebook's order" with scenarios {
  // Two resonances overlap a little, which moves their summits up to 0.1 Hz apart.
  expected = """
    Tavola (La3 = 442 Hz)

    marzo: 80 g, 2 of 3 taps
      a  220.9 Hz  La2 −1    0 dB
      b  371.8 Hz  Fa♯3 +1  −4 dB
      rejected uno/a.txt, tap 2 at 0.5 s: clipped at full scale

    aprile: 76.5 g, 1 tap
      a  214.9 Hz  La2 −48   0 dB  ends: not found again
      b  360.1 Hz  Fa3 +45  −4 dB  ends: not found again

    maggio: 75 g, 0 of 1 tap
      no clean taps
      rejected tre.txt, tap 1 at 0.0 s: silent

    """

  with_plate(() => {
    expect run_command("report p") == CommandResult { stdout: expected }
  })
}

test "only the chosen band is searched" with scenarios {
  with_plate(() => {
    upper = run_command("report p --low 300").stdout
    expect upper.contains("Fa3") and not upper.contains("La2")
    expect run_command("report p --high 100").stdout.contains("no prominent peaks")
    expect run_command("report p --low 1000").exit_code == 2
    expect run_command("report p --high 1024")
      == refusal(1, "marzo: at a rate of 2048, --high has to be below 1024")
  })
}

test "input that can't be read is named" with scenarios {
  (session, message) = each(
    ("weight: heavy", `notebook.txt, line 6: "weight" has to be a number, with no unit`),
    ("weight: 1\ntaps: none.txt", "p/none.txt: no such file or folder"),
    ("weight: 1\ntaps: ../x.txt", "../x.txt: has to be a plain path inside the plate's folder"),
    ("weight: 1\ntaps: uno/a.wav", "uno/a.wav, line 1: expected one number"),
    ("weight: 1\ntaps: foto", "foto: this folder has no .txt files"),
  )

  with_plate(() => {
    write_file("p/foto/a.jpg", "")
    write_file("p/notebook.txt", "{heading}session: a\n{session}")
    expect run_command("report p") == refusal(1, message)
    expect run_command("report q") == refusal(1, "q/notebook.txt: no such file or folder")
  })
}

test "the chart is printed or saved, and rejected taps are listed beside it" with scenarios {
  stderr = """
    tapchart: rejected marzo: uno/a.txt, tap 2 at 0.5 s: clipped at full scale
    tapchart: rejected maggio: tre.txt, tap 1 at 0.0 s: silent

    """

  with_plate(() => {
    printed = run_command("chart p")
    expect printed.stdout.starts_with("<svg") and printed.stderr == stderr
    write_file("p.svg", "<svg>an earlier chart</svg>")
    expect run_command("chart p -o p.svg") == CommandResult { stderr }
    expect read_file("p.svg") == printed.stdout
    expect run_command("chart p -o missing/p.svg").exit_code == 3
  })
}

test "a chart is never saved over the notebook or a recording" with scenarios {
  path = each("p/notebook.txt", "p/due.txt", "p/uno/a.wav")
  with_plate(() => {
    before = read_file("./{path}")
    expect run_command("chart p -o {path}")
      == refusal(3, "{path}: not replaced, since it isn't a chart")
    expect read_file("./{path}") == before
  })
}

test "the demo isn't written over a real plate" with scenarios {
  with_plate(() => {
    before = read_file("p/notebook.txt")
    expect run_command("demo -o p") == refusal(3, "p: the folder isn't empty")
    expect read_file("p/notebook.txt") == before
  })
}

test "a reader that goes away ends the tool with 141" with scenarios {
  with_plate(() => {
    process = start_command("report p")
    process.close_output()
    expect process.wait_for_exit(1m) == 141
  })
}
