// Draws each resonance's history through the stacked spectra, and the legend that explains it.
import markup
import ./axis { Axis }
import ./layout { level_y, px }
import ./peaks { Peak }
import ./plate { Plate }
import ./shapes { line, text_at }
import ./tracks

// style.html has this many colors for tracks, which take them in turn.
const hue_count = 9

// A broken track trails off for this many pixels, which never reaches the next row.
const stub_length = 20.0

data Point { x: F64, y: F64 }

fn point_of(peak: Peak, row: Int, axis: Axis) -> Point {
  Point { x: axis.x(peak.hertz), y: level_y(row, peak.level) }
}

fn join(from: Point, to: Point) -> Html { line("track", from.x, from.y, to.x, to.y) }

fn doubt_mark(at: Point) -> Html {
  end = at.y + stub_length
  """
    {line("stub", at.x, at.y, at.x, end)}<circle class="badge" cx="{px(at.x)}" cy="{px(end)}" r="7"/>
    {text_at(at.x, end + 4.0, "doubt", "?")}
    """
}

fn loss_mark(at: Point) -> Html {
  end = at.y + stub_length
  "{line("stub", at.x, at.y, at.x, end)}{line("lost", at.x - 5.0, end, at.x + 5.0, end)}"
}

fn dot(at: Point, begins_track: Bool, tooltip: Str) -> Html {
  class = if begins_track { "peak first" } else { "peak" }
  """
    <circle class="{class}" cx="{px(at.x)}" cy="{px(at.y)}" r="4"><title>{tooltip}</title></circle>

    """
}

// Draws a peak, over whatever leads on from it.
fn draw_peak(plate: Plate, row: Size, index: Size, axis: Axis) -> Html {
  peak = plate.sessions[row].peaks[index]
  at = point_of(peak, row, axis)
  onward: Html = match plate.tracks.fate(row, index) {
    :continues(next) => join(at, point_of(plate.sessions[row + 1].peaks[next], row + 1, axis))
    :doubtful => doubt_mark(at)
    :lost => loss_mark(at)
    :latest => ""
  }

  number = plate.tracks.numbers[row][index]
  tooltip = "{tracks.name(number)}: {peak.hertz.to_fixed(1)} Hz, {plate.tuning.describe(peak.hertz)}, {peak.level_text()}"
  marker = dot(at, plate.tracks.begins(row, index), tooltip)
  "<g class=\"hue{number % hue_count}\">{onward}{marker}</g>\n"
}

pub fn draw_tracks(plate: Plate, axis: Axis) -> Html {
  var svg: Html = ""
  for row, session in plate.sessions {
    for index in 0..session.peaks.size { svg.add(draw_peak(plate, row, index, axis)) }
  }

  svg
}

pub fn draw_legend(y: F64) -> Html {
  columns =
    List.filled_by(4, column => Point { x: layout.plot_left + 8.0 + 300.0 * F64(column), y })
  above = columns.map(column => Point { ..column, y: y - 14.0 })
  symbols: List<Html> = [
    dot(columns[0], true, "first peak"),
    join(above[1], Point { x: columns[1].x - 6.0, y: y + 12.0 }),
    doubt_mark(above[2]),
    loss_mark(above[3]),
  ]

  meanings = [
    "a track begins",
    "the same resonance, a session later",
    "doubtful match, left unjoined",
    "not found in the next session",
  ]

  words = List.filled_by(4, at => text_at(columns[at].x + 16.0, y + 4.0, "quiet", meanings[at]))
  "<g id=\"legend\" color=\"#75665a\">{symbols}{words}</g>\n"
}
