// Saving a chart or the demo, and the files that are spared.
import server/scenarios { CommandResult, read_file, run_command, write_file }
import /src/main { refusal, with_plate }
import /src/plates { Day, maple_monday, monday, plate_of, spring_heading, spring_plate, tuesday }

test "the chart is printed or saved, and rejected taps are listed beside it" with scenarios {
  stderr = """
    tapchart: rejected marzo: uno/a.txt, tap 2 at 0.5 s: clipped at full scale
    tapchart: rejected maggio: tre.txt, tap 1 at 0.0 s: silent

    """

  with_plate(spring_plate(), () => {
    printed = run_command("chart p")
    expect printed.stdout.starts_with("<svg") and printed.stderr == stderr
    write_file("p.svg", run_command("chart p --low 300").stdout)
    expect run_command("chart p -o p.svg") == CommandResult { stderr }
    expect read_file("p.svg") == printed.stdout
    expect run_command("chart p -o missing/p.svg").exit_code == 3
  })
}

test "a chart is never saved over the notebook or a recording" with scenarios {
  path = each("p/notebook.txt", "p/due.txt", "p/tre.txt", "p/uno/a.wav", "p/short.txt", "p/a.html")
  with_plate(spring_plate(), () => {
    write_file("p/a.html", "<span>")
    write_file("p/short.txt", "1\n")
    before = read_file("./{path}")
    expect before is not none
    expect run_command("chart p -o {path}")
      == refusal(3, "{path}: not replaced, since it isn't a chart")
    expect read_file("./{path}") == before
  })
}

test "a chart is never saved over the empty recording of a session that's left out" with scenarios {
  with_plate(plate_of([Day { ..monday(), sound: [] }, tuesday()]), () => {
    expect run_command("chart p --last 1 -o p/1.txt")
      == refusal(3, "p/1.txt: not replaced, since it isn't a chart")
    expect read_file("p/1.txt") == ""
  })
}

fn expect_not_replaced(drawing: Str) {
  write_file("forma.svg", drawing)
  expect run_command("chart p -o forma.svg")
    == refusal(3, "forma.svg: not replaced, since it isn't a chart")
  expect read_file("forma.svg") == drawing
}

const outline = `<path d="M105 0C10 0 0 356 105 356" fill="none" stroke="black"/>`

test "a chart is never saved over a drawing of the plate's outline" with scenarios {
  drawing = """
    <svg xmlns="http://www.w3.org/2000/svg" width="210" height="356" viewBox="0 0 210 356">
    <title>Tavola</title>
    {outline}
    </svg>

    """

  with_plate(spring_plate(), () => expect_not_replaced(drawing))
}

test "a drawing is spared, even if it starts as a chart does or holds a whole one" with scenarios {
  with_plate(spring_plate(), () => {
    svg = run_command("chart p").stdout
    lines = svg.lines()
    paper = lines.find_where(line => line.starts_with("<rect")) else panic("a chart has paper")
    for count in 0..=paper + 2 {
      expect_not_replaced("{lines[..count].join("\n")}\n{outline}\n<text>Tavola</text>\n</svg>\n")
    }

    expect_not_replaced("<svg>\n{outline}\n{svg}<text>Tavola</text>\n</svg>\n")
    expect_not_replaced("{lines[0]}\n{outline}\n{svg}<text>Tavola</text>\n</svg>\n")
    expect_not_replaced(svg.replace("</svg>", "{outline}\n</svg>"))
    expect_not_replaced("{svg}Da assottigliare ancora.\n")
  })
}

test "the chart of any plate, in any band, is replaced" with scenarios {
  title = each("Fondo", `<svg> & "è" </title>`).repeat(each(1, 2000))
  session = "session: <svg>\nweight: 70\ntaps: {each("due.txt", "tre.txt")}"
  band = each("", "--low 300 --high 400")
  with_plate(spring_plate(), () => {
    notebook = read_file("p/notebook.txt") else panic("the plate has a notebook")
    write_file("p/notebook.txt", spring_heading.replace("Tavola", title) + session)
    expect run_command("chart p -o vecchia.svg {band}").exit_code == 0

    write_file("p/notebook.txt", notebook)
    expect run_command("chart p -o vecchia.svg").exit_code == 0
    expect read_file("vecchia.svg") == run_command("chart p").stdout
  })
}

test "a chart is saved over an empty file that isn't a recording" with scenarios {
  with_plate(spring_plate(), () => {
    write_file("p/new.svg", "")
    expect run_command("chart p -o p/new.svg").exit_code == 0
    expect read_file("p/new.svg") == run_command("chart p").stdout
  })
}

test "the demo isn't written over a real plate" with scenarios {
  with_plate(each(spring_plate(), plate_of([maple_monday()])), () => {
    before = read_file("p/notebook.txt")
    expect run_command("demo -o p") == refusal(3, "p: the folder isn't empty")
    expect read_file("p/notebook.txt") == before
  })
}
