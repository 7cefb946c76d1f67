// The tapchart command. README.md says how it's used.
import cli
import io
import system
import ./bands { Band }
import ./chart
import ./demo
import ./folder { BadInput }
import ./latest
import ./mode_report
import ./notes { Hertz }
import ./plate { Plate, rejections_in }
import ./report

// Files are written in just two ways: the demo's new ones, and a chart whose place was checked.
claim never uses files except [files.read, io.make_folders, io.save_new, save_chart]

claim before save_chart(out, _) {
  if out is some(path) {
    last holds_other_data(path) returned false
      and last folder.is_rejected_recording(_, _, path) returned false
  }
}

// Follows a violin plate's resonances from one carving session to the next.
data Options {
  low: Hertz = 60.0,     // the lowest frequency
  high: Hertz = 1000.0,  // the highest frequency
  last: latest.Count?,   // show only the last N sessions
  command: Command,
}
  where low < high, "--low has to be below --high",
    last is none or command is not :demo(_), "--last is only for chart, report and modes"

type Command =
  | chart(plate: cli.File, ChartOptions)  // draw the spectra and their tracks as SVG
  | report(plate: cli.File)               // list each session's peaks and rejected taps
  | modes(plate: cli.File)                // follow each numbered mode toward its target
  | demo(DemoOptions)                     // make an invented plate to try

data ChartOptions {
  out: cli.File?,  // save it here, and don't print it
}

data DemoOptions {
  out: cli.File,  // a new folder for it
}

Options is cli.Cli {
  low as "--low HZ", high as "--high HZ", last as "--last N", command as "COMMAND"
}

ChartOptions is cli.Cli { out as "-o --out FILE" }
DemoOptions is cli.Cli { out as "-o --out FOLDER" }

fn Options.first_shown(self, plate: Plate) -> Size {
  latest.first_shown(plate.sessions.size, @last)
}

data Failure { exit_code: u8, message: Text }

fn read_plate(path: Path, band: Band) -> Plate {
  claim if succeeds {
    last folder.read_plate returned plate and identical(result, plate)
  }

  // Once the recordings have been heard, no refusal keeps a rejected tap from the maker.
  claim after folder.read_sessions(_, _, _) returned sessions {
    succeeds or log_rejections(rejections: rejections_in(sessions)) called
  }

  folder.read_plate(path, band) catch e {
    message = match e {
      BadInput(bad) => {
        log_rejections(bad.rejections)
        bad.message
      }
      io.Error(problem) => "{problem.unquoted()}"
    }

    fail Failure { exit_code: 1, message }
  }
}

fn not_written(problem: io.Error) -> Failure {
  Failure { exit_code: 3, message: "{problem.unquoted()}" }
}

// Whether saving a chart there would destroy anything but an earlier chart.
fn holds_other_data(path: Path) -> Bool {
  stat = io.stat(path) else return false
  if stat.kind != :file or stat.size == 0 { return false }

  // A file of another kind may be too large to read whole.
  start = io.open(path).read_exact(0, chart.opening.size) else return true
  start != chart.opening.bytes or not chart.is_chart(io.read(path))
}

fn save_chart(out: Path?, svg: Str) {
  claim never uses files except [io.save_or_print]
  claim before io.save_or_print(target, _) { target == out }

  io.save_or_print(out, add => add(svg))
}

fn write_chart(place: Path, plate: Plate, first: Size, out: Path?) {
  claim if succeeds {
    any save_chart(target, svg) returned _ { target == out and svg == chart.draw(plate, first) }
  }

  // An empty recording can't be told by what it holds.
  if out is some(path)
      and (holds_other_data(path) or folder.is_rejected_recording(place, plate, path)) {
    fail Failure { exit_code: 3, message: "{path.display()}: not replaced, since it isn't a chart" }
  }

  save_chart(out, chart.draw(plate, first))
}

fn save_demo(place: Path) {
  io.make_folders(place)
  if not io.list_names(place).is_empty() { fail io.error(place, :not_empty) }
  for (name, text) in demo.files() { io.save_new("{place}/{name}", text) }
}

fn log_rejections(rejections: [Text]) {
  for rejection in rejections {
    Log.line("tapchart: rejected {system.unquoted_line(rejection)}")
  }
}

// What a command makes of a plate.
type View = chart(out: Path?) | report | modes

fn print_text(text: Str) { io.with_stdout(add => add(text)) }

fn show(options: Options, place: Path, view: View) {
  plate = read_plate(place, Band { low: options.low, high: options.high })
  first = options.first_shown(plate)
  {
    match view {
      :chart(out) => write_chart(place, plate, first, out)
      :report => print_text(report.write(plate, first))
      :modes => print_text(mode_report.write(plate, first))
    }
  } catch io.Error(e) {
    fail not_written(e)
  }

  // The report has already listed the rejected taps of the sessions that it shows.
  end = if view is :report { first } else { plate.sessions.size }
  log_rejections(rejections_in(plate.sessions[..end]))
}

fn run(options: Options) {
  // What's printed or saved is made from the plate that was read.
  claim if succeeds and options.command is :report(_) {
    last read_plate returned plate
      and io.printed() == report.write(plate, options.first_shown(plate)).bytes
  }

  claim if succeeds and options.command is :modes(_) {
    last read_plate returned plate
      and io.printed() == mode_report.write(plate, options.first_shown(plate)).bytes
  }

  claim if succeeds and options.command is :chart(_, _) { write_chart returned _ }
  claim before write_chart(_, drawn, first, _) {
    last read_plate returned plate
      and identical(drawn, plate)
      and first == options.first_shown(plate)
  }

  // The maker is told of every rejected tap, even in a session that the report leaves out.
  claim if succeeds and options.command is :report(_) {
    last read_plate returned plate and any log_rejections(left_out) returned _ {
      left_out == rejections_in(plate.sessions[..options.first_shown(plate)])
    }
  }

  match options.command {
    :chart(place, wanted) => show(options, place.path(), :chart(wanted.out?.path()))
    :report(place) => show(options, place.path(), :report)
    :modes(place) => show(options, place.path(), :modes)
    :demo(wanted) => save_demo(wanted.out.path()) catch e { fail not_written(e) }
  }
}

fn main() -> u8 {
  options = cli.read<Options>("tapchart") catch e { return cli.report(e) }
  run(options) catch failure {
    return io.report(failure.exit_code, "tapchart: {system.unquoted_line(failure.message)}")
  }

  0
}
