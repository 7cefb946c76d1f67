// Runs the real main on a simulated machine. The tests that do so are in commands/, by subject.
import server/scenarios { CommandResult, read_file, run_command, start_command, write_file }
import ./plates { Day, PlateFolder, plate_of, spring_plate }

// Runs `scene` on a machine whose folder p holds the plate.
pub fn with_plate(plate: PlateFolder, scene: fn()) {
  scenarios.run(main, autostart: false, () => {
    write_file("p/notebook.txt", plate.notebook)
    for (name, text) in plate.files { write_file("p/{name}", text) }
    scene()
  })
}

// `expected` is what follows the report's title.
pub fn expect_report(plate: PlateFolder, expected: Str, options: Str = "") {
  with_plate(plate, () => {
    expect run_command("report p {options}")
      == CommandResult { stdout: "Tavola (La3 = 442 Hz)\n\n{expected}" }

    // Each peak's dot has a tooltip that ends with its level.
    expect run_command("chart p {options}").stdout.count(" dB</title>") == expected.count(" dB")
  })
}

// `listed` is what comes before the refusal.
pub fn expect_slip(days: [Day], message: Str, listed: Str = "") {
  with_plate(plate_of(days), () => {
    for command in ["report p", "modes p", "chart p", "chart p -o p.svg"] {
      expect run_command(command)
        == CommandResult { exit_code: 1, stderr: "{listed}tapchart: notebook.txt, {message}\n" }
    }

    expect read_file("p.svg") is none
  })
}

pub fn refusal(exit_code: Int, message: Str) -> CommandResult {
  CommandResult { exit_code, stderr: "tapchart: {message}\n" }
}

test "the report lists the peaks and the rejected taps, in the notebook's order" with scenarios {
  // Two resonances overlap a little, which moves their summits up to 0.1 Hz apart.
  expected = """
    Tavola (La3 = 442 Hz)

    marzo: 80 g, 2 of 3 taps
      a  220.9 Hz  La2 −1    0 dB
      b  371.8 Hz  Fa♯3 +1  −4 dB
      rejected uno/a.txt, tap 2 at 0.5 s: clipped at full scale

    aprile: 76.5 g, 1 tap
      a  214.9 Hz  La2 −48   0 dB  ends: not found again
      b  360.1 Hz  Fa3 +45  −4 dB  ends: not found again

    maggio: 75 g, 0 of 1 tap
      no clean taps
      rejected tre.txt, tap 1 at 0.0 s: silent

    """

  with_plate(spring_plate(), () => {
    expect run_command("report p") == CommandResult { stdout: expected }
  })
}

test "a reader that goes away ends the tool with 141" with scenarios {
  with_plate(spring_plate(), () => {
    process = start_command("report p")
    process.close_output()
    expect process.wait_for_exit(1m) == 141
  })
}

test "the demo doesn't take --last" with scenarios {
  scenarios.run(main, autostart: false, () => {
    expect run_command("demo -o p --last 1")
      == refusal(2, "--last is only for chart, report and modes (see --help)")
    expect read_file("p/notebook.txt") is none
  })
}
