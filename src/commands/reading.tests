// Reading a plate's folder.
import server/scenarios { read_file, run_command, write_file }
import /src/main { refusal, with_plate }
import /src/plates { PlateFolder, spring_heading, spring_plate, spring_tap }

test "every recording in a folder is heard, at its session's own rate and full scale"
    with scenarios {
  with_plate(spring_plate(), () => {
    for number in 1..=5 {
      write_file("p/tutti/{number}.txt", spring_tap([221.0]) + spring_tap([221.0], 0.6))
    }

    settings = "weight: 1\nrate: 4096\nfull scale: 16384\n"
    write_file("p/notebook.txt", "{spring_heading}session: a\n{settings}taps: tutti\ntaps: tre.txt")

    printed = run_command("report p").stdout
    expect printed.contains("5 of 11 taps") and printed.contains("442.0 Hz  La3 ")
    for number in 1..=5 {
      expect printed.contains("rejected tutti/{number}.txt, tap 2 at 0.2 s: clipped at full scale")
    }
  })
}

test "input that can't be read is named" with scenarios {
  (session, message) = each(
    ("weight: heavy", `notebook.txt, line 6: "weight" has to be a number, with no unit`),
    ("weight: 1\ntaps: none.txt", "p/none.txt: no such file or folder"),
    ("weight: 1\ntaps: ../x.txt", "../x.txt: has to be a plain path inside the plate's folder"),
    ("weight: 1\ntaps: uno/a.wav", "uno/a.wav, line 1: expected one number"),
    ("weight: 1\ntaps: foto", "foto: this folder has no .txt files"),
  )

  with_plate(spring_plate(), () => {
    write_file("p/foto/a.jpg", "")
    write_file("p/notebook.txt", "{spring_heading}session: a\n{session}")
    expect run_command("report p") == refusal(1, message)
    expect run_command("report q") == refusal(1, "q/notebook.txt: no such file or folder")
  })
}

test "a recording that's named again beside its folder is refused" with scenarios {
  with_plate(spring_plate(), () => {
    write_file("p/colpi/1.txt", spring_tap([90.0, 170.0, 350.0]))
    session = "session: lunedì\nweight: 72\ntaps: colpi\ntaps: ./colpi/1.txt"
    write_file("p/notebook.txt", spring_heading + session)
    expect run_command(each("report p", "chart p", "chart p -o p.svg"))
      == refusal(1, "lunedì: colpi/1.txt is named twice")
    expect read_file("p.svg") is none
  })
}

// What a "taps" line may say, and the recordings that it names.
const namings: List<(Text, List<Text>)> = [
  ("colpi", ["colpi/1.txt", "colpi/2.txt"]),
  ("./colpi/", ["colpi/1.txt", "colpi/2.txt"]),
  ("colpi/1.txt", ["colpi/1.txt"]),
  ("./colpi/2.txt", ["colpi/2.txt"]),
  ("colpi/altri", ["colpi/altri/1.txt"]),
  ("1.txt", ["1.txt"]),
]

test "each session counts each of its recordings once, or else is refused" with scenarios {
  chosen = List.filled_by(each(2, 3), _ => namings[each(0..6)])
  lines = chosen.map(naming => "taps: {naming.0}\n").join("")
  files = chosen.flat_map(naming => naming.1)
  repeats = List.filled_by(files.size, at => files[..at].has(files[at]))

  // All hold the same samples, and the sessions share one.
  sessions = "session: a\nweight: 2\ntaps: {files[0]}\nsession: b\nweight: 1\n{lines}"
  plate = PlateFolder {
    notebook: spring_heading + sessions,
    files: Set.of(files).keys().map(file => (file, spring_tap([221.0]))),
  }

  with_plate(plate, () => {
    printed = run_command("report p")
    if repeats.find(true) is some(at) {
      expect printed == refusal(1, "b: {files[at]} is named twice")
    } else {
      expect printed.stdout.contains("b: 1 g, {files.size} taps\n")
    }
  })
}
