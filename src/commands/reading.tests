// Reading a plate's folder.
import server/scenarios { CommandResult, read_file, run_command, write_file }
import /src/main { refusal, with_plate }
import /src/plates {
  PlateFolder, maple_monday, maple_tap, plate_of, spring_heading, spring_plate, spring_tap,
}
import /src/synth { as_16_bit }

test "every recording in a folder is heard, at its session's own rate and full scale"
    with scenarios {
  with_plate(spring_plate(), () => {
    for number in 1..=5 {
      write_file("p/tutti/{number}.txt", spring_tap([221.0]) + spring_tap([221.0], 0.6))
    }

    settings = "weight: 1\nrate: 4096\nfull scale: 16384\n"
    write_file("p/notebook.txt", "{spring_heading}session: a\n{settings}taps: tutti\ntaps: tre.txt")

    printed = run_command("report p").stdout
    expect printed.contains("5 of 11 taps") and printed.contains("442.0 Hz  La3 ")
    for number in 1..=5 {
      expect printed.contains("rejected tutti/{number}.txt, tap 2 at 0.2 s: clipped at full scale")
    }
  })
}

test "a folder of recordings is compared with one from another recorder" with scenarios {
  expected = """
    Fondo (A4 = 415 Hz)

    lunedì: 82 g, 2 taps
      a   96.9 Hz  G♯2 −18   0 dB
      b  186.0 Hz  G3 +11   −1 dB
      c  384.1 Hz  G♯4 −34  −9 dB

    martedì: 77.5 g, 1 tap
      a   93.0 Hz  G2 +11    0 dB
      b  178.0 Hz  F♯3 +35  −1 dB
      c  373.1 Hz  G4 +16   −9 dB

    """

  notebook = """
    # Fondo in acero
    plate: Fondo
    pitch: 415
    notes: english
    rate: 2400
    full scale: 32768

    session: lunedì
    weight: 82
    taps: colpi/

    session: martedì
    weight: 77,5
    taps: 2.txt
    rate: 3000
    full scale: 1

    """

  first = as_16_bit(maple_monday().sound)
  second = maple_tap([93.0, 178.0, 373.0], 2400, 3000).map(sample => "{sample.to_fixed(6)}\n")
  files: List<(Text, Text)> = [
    ("colpi/1.txt", first),
    ("colpi/2.TXT", first),
    ("colpi/._1.txt", "not samples\n"),
    ("colpi/1.wav", "not samples\n"),
    ("2.txt", "# secondo registratore\n" + second.join("").replace(".", ",")),
  ]

  with_plate(PlateFolder { notebook, files }, () => {
    expect run_command("report p") == CommandResult { stdout: expected }
  })
}

test "a band that the recordings can't hold isn't charted" with scenarios {
  with_plate(plate_of([maple_monday()]), () => {
    expect run_command("chart p --high 1200")
      == refusal(1, "lunedì: at a rate of 2400, --high has to be below 1200")
  })
}

test "input that can't be read is named" with scenarios {
  (session, message) = each(
    ("weight: heavy", `notebook.txt, line 6: "weight" has to be a number, with no unit`),
    ("weight: 1\ntaps: none.txt", "p/none.txt: no such file or folder"),
    ("weight: 1\ntaps: ../x.txt", "../x.txt: has to be a plain path inside the plate's folder"),
    ("weight: 1\ntaps: uno/a.wav", "uno/a.wav, line 1: expected one number"),
    ("weight: 1\ntaps: foto", "foto: this folder has no .txt files"),
  )

  with_plate(spring_plate(), () => {
    write_file("p/foto/a.jpg", "")
    write_file("p/notebook.txt", "{spring_heading}session: a\n{session}")
    expect run_command("report p") == refusal(1, message)
    expect run_command("report q") == refusal(1, "q/notebook.txt: no such file or folder")
  })
}

test "a recording that's named again beside its folder is refused" with scenarios {
  with_plate(spring_plate(), () => {
    write_file("p/colpi/1.txt", spring_tap([90.0, 170.0, 350.0]))
    session = "session: lunedì\nweight: 72\ntaps: colpi\ntaps: ./colpi/1.txt"
    write_file("p/notebook.txt", spring_heading + session)
    expect run_command(each("report p", "chart p", "chart p -o p.svg"))
      == refusal(1, "lunedì: colpi/1.txt is named twice")
    expect read_file("p.svg") is none
  })
}

// What a "taps" line may say, and the recordings that it names.
const namings: List<(Text, List<Text>)> = [
  ("colpi", ["colpi/1.txt", "colpi/2.txt"]),
  ("./colpi/", ["colpi/1.txt", "colpi/2.txt"]),
  ("colpi/1.txt", ["colpi/1.txt"]),
  ("./colpi/2.txt", ["colpi/2.txt"]),
  ("colpi/altri", ["colpi/altri/1.txt"]),
  ("1.txt", ["1.txt"]),
]

test "each session counts each of its recordings once, or else is refused" with scenarios {
  chosen = List.filled_by(each(2, 3), _ => namings[each(0..6)])
  lines = chosen.map(naming => "taps: {naming.0}\n").join("")
  files = chosen.flat_map(naming => naming.1)
  repeats = List.filled_by(files.size, at => files[..at].has(files[at]))

  // All hold the same samples, and the sessions share one.
  sessions = "session: a\nweight: 2\ntaps: {files[0]}\nsession: b\nweight: 1\n{lines}"
  plate = PlateFolder {
    notebook: spring_heading + sessions,
    files: Set.of(files).keys().map(file => (file, spring_tap([221.0]))),
  }

  with_plate(plate, () => {
    printed = run_command("report p")
    if repeats.find(true) is some(at) {
      expect printed == refusal(1, "b: {files[at]} is named twice")
    } else {
      expect printed.stdout.contains("b: 1 g, {files.size} taps\n")
    }
  })
}
