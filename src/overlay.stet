// Draws each resonance's history through the stacked spectra, and the legend that explains it.
import markup
import ./layout { Plot, letter_width, px }
import ./palette { Palette }
import ./peaks { Peak }
import ./placing { Area, Space }
import ./plate { Plate }
import ./shapes { label, line, text_at }

// A broken track trails off for this many pixels, which never reaches the next row's peaks.
const stub_length = 20.0
const badge_radius = 7.0

// A label has two lines.
const label_height = 24.0

data Point { x: F64, y: F64 }

fn point_of(peak: Peak, row: Int, plot: Plot) -> Point {
  Point { x: plot.axis.x(peak.hertz), y: plot.level_y(row, peak.level) }
}

fn join(from: Point, to: Point) -> Html { line("track", from.x, from.y, to.x, to.y) }

fn doubt_mark(at: Point) -> Html {
  end = at.y + stub_length
  """
    {line("stub", at.x, at.y, at.x, end)}<circle class="badge" cx="{px(at.x)}" cy="{px(end)}" r="{badge_radius}"/>
    {text_at(at.x, end + 4.0, "doubt", "?")}
    """
}

fn loss_mark(at: Point) -> Html {
  end = at.y + stub_length
  "{line("stub", at.x, at.y, at.x, end)}{line("lost", at.x - 5.0, end, at.x + 5.0, end)}"
}

fn dot(at: Point, begins_track: Bool, tooltip: Str) -> Html {
  class = if begins_track { "peak first" } else { "peak" }
  """
    <circle class="{class}" cx="{px(at.x)}" cy="{px(at.y)}" r="4"><title>{tooltip}</title></circle>

    """
}

fn place_of(plate: Plate, row: Size, index: Size, plot: Plot) -> Point {
  point_of(plate.sessions[row].peaks[index], row, plot)
}

// Draws whatever leads on from a peak.
fn draw_onward(plate: Plate, row: Size, index: Size, plot: Plot) -> Html {
  spec fate = plate.tracks.fate(row, index)
  spec from = place_of(plate, row, index, plot)
  claim if fate is :continues(to) {
    identical(result, join(from, place_of(plate, row + 1, to, plot)))
  }

  claim if fate is :doubtful { identical(result, doubt_mark(from)) }
  claim if fate is :lost { identical(result, loss_mark(from)) }

  at = place_of(plate, row, index, plot)
  match plate.tracks.fate(row, index) {
    :continues(next) => join(at, place_of(plate, row + 1, next, plot))
    :doubtful => doubt_mark(at)
    :lost => loss_mark(at)
    :latest => ""
  }
}

// Draws a peak, over whatever leads on from it.
fn draw_peak(plate: Plate, row: Size, index: Size, plot: Plot, colors: Palette) -> Html {
  claim result.text().contains(draw_onward(plate, row, index, plot).text())

  peak = plate.sessions[row].peaks[index]
  at = point_of(peak, row, plot)
  onward = draw_onward(plate, row, index, plot)
  tooltip = "{plate.track_name(row, index)}: {peak.hertz_text()}, {plate.tuning.describe(peak.hertz)}, {peak.level_text()}"
  marker = dot(at, plate.tracks.previous(row, index) is none, tooltip)
  "<g class=\"hue{colors.peak_hue(plate, row, index)}\">{onward}{marker}</g>\n"
}

pub fn draw_tracks(plate: Plate, plot: Plot, colors: Palette) -> Html {
  claim every row in plot.first..plate.sessions.size {
    every index in 0..plate.sessions[row].peaks.size {
      result.text().contains(draw_peak(plate, row, index, plot, colors).text())
    }
  }

  var svg: Html = ""
  for row in plot.first..plate.sessions.size {
    for index in 0..plate.sessions[row].peaks.size {
      svg.add(draw_peak(plate, row, index, plot, colors))
    }
  }

  svg
}

// A label is kept clear of the line that arrives at its peak, which mostly comes from the right.
fn places_beside(at: Point, width: F64, has_risen: Bool) -> List<Area> {
  upper_left = (at.x - 8.0 - width, at.y - 26.0)
  upper_right = (at.x + 11.0, at.y - 26.0)
  right = (at.x + 11.0, at.y - 14.0)
  corners = if has_risen {
    [upper_right, right, upper_left]
  } else {
    [upper_left, right, upper_right]
  }

  corners.map(((x, y)) => Area { left: x, top: y, right: x + width, bottom: y + label_height })
}

fn places_above(at: Point, width: F64) -> List<Area> {
  [at.y - 19.0, at.y - 32.0].map(top => Area {
    left: at.x - width / 2.0,
    top,
    right: at.x + width / 2.0,
    bottom: top + label_height / 2.0,
  })
}

// A peak keeps the whole height of its row clear of the others' labels, which would seem to be its
// own.
fn columns_of_others(peaks: [Peak], own: Size, row: Size, plot: Plot) -> List<Area> {
  (peaks[..own] + peaks[own + 1..]).map(peak => {
    x = plot.axis.x(peak.hertz)
    Area { left: x - 5.0, top: plot.floor_y(row - 1), right: x + 5.0, bottom: plot.floor_y(row) }
  })
}

// In a crowd, a peak gets its frequency alone, or else just its tooltip.
fn draw_label(
  plate: Plate,
  row: Size,
  index: Size,
  plot: Plot,
  hue: Int,
  edit space: Space,
) -> Html {
  peaks = plate.sessions[row].peaks
  at = point_of(peaks[index], row, plot)
  others = columns_of_others(peaks, index, row, plot)
  hertz = peaks[index].hertz.to_fixed(1)
  reading = "{plate.track_name(row, index)} {hertz}"
  note = plate.tuning.describe(peaks[index].hertz)
  width = letter_width * F64(max(reading.size + 1, note.char_count()))
  has_risen = plate.tracks.previous(row, index) is some(from)
    and plate.sessions[row - 1].peaks[from].hertz < peaks[index].hertz
  if space.take_first(places_beside(at, width, has_risen), others) is some(area) {
    (x, side) = if area.left < at.x { (area.right, "end") } else { (area.left, "start") }
    first = text_at(x, area.top + 10.0, "reading", reading)
    return label(side, hue, [first, text_at(x, area.top + 22.0, "pitch", note)])
  }

  area =
    space.take_first(places_above(at, letter_width * F64(hertz.size) + 4.0), others) else return ""
  label("middle", hue, [text_at(at.x, area.top + 10.0, "reading", hertz)])
}

// The break of a faint peak hangs down into the next row, where a label would hide it. Its room is
// kept even if its row is left out, so that the labels below it are the same as in full.
fn breaks_above(plate: Plate, row: Size, plot: Plot) -> List<Area> {
  var areas = List<Area>()
  if row == 0 { return areas }
  for index in 0..plate.sessions[row - 1].peaks.size {
    if plate.tracks.fate(row - 1, index) is :continues(_) { continue }
    at = place_of(plate, row - 1, index, plot)
    bottom = at.y + stub_length + badge_radius
    areas.push(Area { left: at.x - badge_radius, top: at.y, right: at.x + badge_radius, bottom })
  }

  areas
}

// The strongest peaks get the first choice of places.
fn draw_row_labels(plate: Plate, row: Size, plot: Plot, colors: Palette) -> Html {
  peaks = plate.sessions[row].peaks
  bounds = Area {
    left: plot.axis.left,
    top: plot.floor_y(row - 1),
    right: plot.axis.right,
    bottom: plot.floor_y(row),
  }

  var svg: Html = "", space = Space { bounds, taken: breaks_above(plate, row, plot) }
  for index in List.filled_by(peaks.size, at => at).sorted_by(at => -peaks[at].level) {
    svg.add(draw_label(plate, row, index, plot, colors.peak_hue(plate, row, index), edit space))
  }

  svg
}

pub fn draw_labels(plate: Plate, plot: Plot, colors: Palette) -> Html {
  count = plate.sessions.size - plot.first
  Html.join(List.filled_by(count, at => draw_row_labels(plate, plot.first + at, plot, colors)))
}

pub fn draw_legend(y: F64) -> Html {
  columns =
    List.filled_by(4, column => Point { x: layout.plot_left + 8.0 + 300.0 * F64(column), y })
  above = columns.map(column => Point { ..column, y: y - 14.0 })
  symbols: List<Html> = [
    dot(columns[0], true, "first peak"),
    join(above[1], Point { x: columns[1].x - 6.0, y: y + 12.0 }),
    doubt_mark(above[2]),
    loss_mark(above[3]),
  ]

  meanings = [
    "a track begins",
    "the same resonance, a session later",
    "doubtful match, left unjoined",
    "not found in the next session",
  ]

  words = List.filled_by(4, at => text_at(columns[at].x + 16.0, y + 4.0, "quiet", meanings[at]))
  "<g id=\"legend\" color=\"#75665a\">{symbols}{words}</g>\n"
}
