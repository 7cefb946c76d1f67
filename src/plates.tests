// The made-up plates that the commands are tried on. with_plate, in main.tests, writes one to disk.
import math { pi }
import random
import ./sounds { silence, struck }
import ./synth { Mode, as_16_bit }

// A plate's notebook, and the name and text of each other file in its folder.
pub data PlateFolder { notebook: Text, files: List<(Text, Text)> = [] }

pub fn heading(rate: Int = 2400) -> Text {
  "plate: Tavola\npitch: 442\nrate: {rate}\nfull scale: 32768\n"
}

// A session with one recording, and any further lines that the notebook has for it.
pub data Day { label: Text, grams: Text, sound: List<F64>, lines: Text }

pub fn Day.new(label: Str, grams: Str, sound: [F64], lines: Str = "") -> Day {
  Day { label, grams, sound: copy sound, lines }
}

// The recordings are called 1.txt, 2.txt and so on.
pub fn plate_of(days: [Day], plate_lines: Str = heading()) -> PlateFolder {
  var plate = PlateFolder { notebook: plate_lines }
  for at, day in days {
    plate.notebook += "\nsession: {day.label}\nweight: {day.grams}\ntaps: {at + 1}.txt\n{day.lines}"
    plate.files.push(("{at + 1}.txt", as_16_bit(day.sound)))
  }

  plate
}

// A tone whose amplitude is negative starts in the opposite direction.
pub fn tones(frequencies: [F64], amplitudes: [Int], quality: F64 = 50.0) -> List<Mode> {
  List.filled_by(frequencies.size, at => Mode {
    hertz: frequencies[at],
    amplitude: F64(amplitudes[at]),
    quality,
  })
}

// Tones that are equally strong, and fade together.
pub fn even_tones(frequencies: [F64]) -> List<Mode> {
  frequencies.map(hertz => Mode { hertz, quality: 0.08 * pi * hertz })
}

// The taps one after another, with 0.3 s of waiting before them and a faint hiss.
pub fn in_a_quiet_room(taps: [List<F64>]) -> List<F64> {
  var rng = random.new(1)
  synth.with_noise(silence(720) + taps.flat_map(tap => tap), 0.0001, edit rng)
}

// Half a second of a recording for the spring plate, which clips if the tones are loud enough.
pub fn spring_tap(frequencies: [F64], amplitude: F64 = 0.2) -> Text {
  modes = frequencies.map(hertz => Mode { hertz, amplitude })
  as_16_bit(struck(modes, 1024, loudest: none, rate: 2048))
}

pub const spring_heading = heading(2048)

// The second session's name sorts before the first's, and the third has no clean tap.
pub fn spring_plate() -> PlateFolder {
  sessions = """
    session: marzo
    weight: 80
    taps: uno/
    session: aprile
    weight: 76,5
    taps: due.txt
    session: maggio
    weight: 75
    taps: tre.txt
    """

  PlateFolder {
    notebook: spring_heading + sessions,
    files: [
      ("uno/a.txt", spring_tap([221.0, 371.7]) + spring_tap([600.0], 1.5)),
      ("uno/b.TXT", spring_tap([221.0, 371.7])),
      ("uno/._a.txt", "not samples"),
      ("uno/a.wav", "not samples"),
      ("due.txt", spring_tap([215.0, 360.0])),
      ("tre.txt", ""),
    ],
  }
}

// A day of the week below, whose tap has up to four resonances of uneven strength.
pub fn weekday(
  label: Str,
  grams: Str,
  frequencies: [F64],
  lines: Str = "",
  loudest: F64 = 0.5,
) -> Day {
  Day(
    label,
    grams,
    struck(tones(frequencies, [10, -8, 9, -7], 60.0), 1680, loudest, wait: 120),
    lines,
  )
}

pub fn monday(lines: Str = "") -> Day { weekday("lunedì", "82", [97.0, 186.0, 384.0], lines) }

pub fn tuesday(lines: Str = "") -> Day { weekday("martedì", "77,5", [93.0, 178.0, 373.0], lines) }

pub fn spoiled_tuesday(lines: Str = "") -> Day {
  weekday("martedì", "78", [93.0, 178.0, 373.0], lines, loudest: 2.5)
}

pub fn thursday(lines: Str = "") -> Day { weekday("giovedì", "74", [90.0, 171.0, 364.0], lines) }

pub fn friday(lines: Str = "") -> Day { weekday("venerdì", "71,3", [88.0, 166.0, 357.0], lines) }

pub fn spoiled_week() -> List<Day> {
  [monday("mode 2: 186\nmode 5: 384\n"), spoiled_tuesday(), thursday(), friday("mode 5: 357\n")]
}

pub fn even_day(label: Str, grams: Str, frequencies: [F64], lines: Str = "") -> Day {
  Day(label, grams, struck(even_tones(frequencies), 1920, wait: 240), lines)
}

// A tenth of a second of silence, and then `count` samples of up to three resonances.
pub fn maple_tap(frequencies: [F64], count: Size = 1920, rate: Int = 2400) -> List<F64> {
  struck(tones(frequencies, [10, 15, 12], 60.0), count, rate: rate, wait: rate / 10)
}

pub fn maple_monday() -> Day { Day("lunedì", "82", maple_tap([97.0, 186.0, 384.0])) }

pub fn maple_tuesday(lines: Str) -> Day {
  Day("martedì", "77,5", maple_tap([93.0, 178.0, 373.0]), lines)
}
