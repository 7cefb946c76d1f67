// Draws a plate as an SVG picture.
import markup
import unicode
import unicode/wrapping
import ./axis { Axis, Key }
import ./layout { Plot, margin, plot_left, plot_right, plot_top, px, width }
import ./notes { Tuning }
import ./overlay
import ./palette { Palette }
import ./peaks { faintest_level }
import ./plate { Plate, rejections_in }
import ./shapes { line, text_at }
import ./spectrum { Spectrum }
import ./targets

const style: Html = embed "style.html"

const line_height = 17.0
const key_height = 20.0

// How many letters fit in the title, beside a row, and across the page.
const title_columns = 80
const label_columns = 24
const page_columns = 170

fn wrapped(words: Str, columns: Int) -> List<Text> {
  wrapping.at_spaces(words, F64(columns), word => F64(unicode.display_width(word)))
}

fn draw_key(key: Key, top: F64) -> Html {
  is_black = key.note.is_sharp()
  class = if key.note.semitones == 0 {
    "tuning-key"
  } else if is_black {
    "black-key"
  } else {
    "white-key"
  }

  """
    <rect class="{class}" x="{px(key.left)}" y="{top}" width="{px(key.right - key.left)}" height="{key_height}"/>
    """
}

fn draw_keyboard(axis: Axis, tuning: Tuning, top: F64) -> Html {
  keys = axis.keys(tuning)
  outlines = keys.map(key => draw_key(key, top))
  names = keys.filter(key => key.is_labeled).map(key => {
    class = if key.note.is_sharp() { "note on-black" } else { "note" }
    text_at(key.center, top + 13.5, class, key.note.name(tuning.naming))
  })

  "{outlines}{names}"
}

fn draw_hertz_labels(axis: Axis, y: F64) -> Html {
  labels = axis.ticks().map(hertz => text_at(axis.x(hertz), y, "hertz", "{hertz}"))
  "{text_at(plot_left - 24.0, y, "unit", "Hz")}{labels}"
}

// The labels are above the rows and below them, with the grid between.
fn draw_axis(axis: Axis, tuning: Tuning, bottom: F64) -> Html {
  var svg = draw_hertz_labels(axis, plot_top - key_height - 7.0)
  for hertz in axis.ticks() {
    svg.add(line("grid", axis.x(hertz), plot_top, axis.x(hertz), bottom))
  }

  if axis.band.low <= tuning.pitch <= axis.band.high {
    svg.add(line("tuning", axis.x(tuning.pitch), plot_top, axis.x(tuning.pitch), bottom))
  }

  svg.add(draw_keyboard(axis, tuning, plot_top - key_height))
  svg.add(draw_keyboard(axis, tuning, bottom))
  svg.add(draw_hertz_labels(axis, bottom + key_height + 15.0))
  svg
}

fn draw_spectrum(sound: Spectrum, plot: Plot, row: Int) -> Html {
  floor = plot.floor_y(row)
  base = line("floor", plot_left, floor, plot_right, floor)
  if sound.levels.is_empty() {
    return "{base}{text_at(plot_left + 10.0, floor - 12.0, "rejected", "No clean taps")}"
  }

  xs = List.filled_by(sound.levels.size, point => px(plot.axis.x(sound.band.hertz_at(F64(point)))))
  points =
    List.filled_by(xs.size, at => "{xs[at]},{px(plot.level_y(row, sound.levels[at]))}").join(" ")
  """
    <polygon class="wood" points="{xs[0]},{floor} {points} {xs[xs.size - 1]},{floor}"/>
    <polyline class="spectrum" points="{points}"/>
    {base}
    """
}

// Such as "89.2 g (−8.8)".
fn weight_text(plate: Plate, row: Size) -> Text {
  grams = plate.sessions[row].entry.grams
  if row == 0 { return "{grams} g" }
  change = (grams - plate.sessions[row - 1].entry.grams).round_to(3)
  "{grams} g ({if change < 0.0 { "−" } else { "+" }}{change.abs()})"
}

fn draw_session_label(plate: Plate, plot: Plot, row: Size) -> Html {
  session = plate.sessions[row]
  var names = wrapped(session.entry.label, label_columns)
  if names.size > 3 { names = names[..2] + [names[2..].join(" ")] }

  var svg: Html = "", y = plot.floor_y(row) - 12.0 - line_height * F64(names.size + 1)
  for name in names {
    svg.add(text_at(margin, y, "session", unicode.truncate(name, label_columns)))
    y += line_height
  }

  svg.add(text_at(margin, y, "weight", weight_text(plate, row)))
  class = if session.rejected.is_empty() { "quiet" } else { "rejected" }
  svg.add(text_at(margin, y + line_height, class, session.tap_summary()))
  svg
}

fn draw_heading(plate: Plate, first: Size) -> Html {
  total = plate.sessions.size.with_noun("session", "sessions")
  facts = [
    plate.tuning.caption(),
    if first == 0 { total } else { "last {plate.sessions.size - first} of {total}" },
    "each spectrum shows the {-faintest_level} dB below its own strongest point",
  ]

  title = text_at(margin, 46.0, "title", unicode.truncate(plate.title, title_columns))
  "{title}{text_at(margin, 68.0, "quiet", facts.join("  ·  "))}"
}

fn rejection_rows(plate: Plate, first: Size) -> List<Text> {
  claim every rejection in rejections_in(plate.sessions[first..]) {
    every words in wrapped(rejection, page_columns) { result.has(words) }
  }

  rejections_in(plate.sessions[first..]).flat_map(rejection => wrapped(rejection, page_columns))
}

spec fn shows_in_red(svg: Html, words: Str) -> Bool {
  any y: F64 {
    svg.text().contains(text_at(margin, y, "rejected", words).text())
  }
}

// Returns the list of rejected taps, and the height at which it ends.
fn draw_rejections(plate: Plate, first: Size, top: F64) -> (Html, F64) {
  claim every words in rejection_rows(plate, first) { shows_in_red(result.0, words) }

  rows = rejection_rows(plate, first)
  if rows.is_empty() {
    scope = if rejections_in(plate.sessions).is_empty() { "" } else { " in the sessions shown" }
    return (text_at(margin, top, "quiet", "No taps were rejected{scope}."), top)
  }

  var svg = text_at(margin, top, "session", "Rejected taps"), y = top
  for done, words in rows {
    invariant every earlier in rows[..done] { shows_in_red(svg, earlier) }

    y += line_height
    svg.add(text_at(margin, y, "rejected", words))
  }

  (svg, y)
}

// Draws all that lies under the targets and the tracks.
fn draw_ground(plate: Plate, plot: Plot, bottom: F64) -> Html {
  var svg = draw_heading(plate, plot.first)
  svg.add(draw_axis(plot.axis, plate.tuning, bottom))
  for row in plot.first..plate.sessions.size {
    svg.add(draw_session_label(plate, plot, row))
    svg.add(draw_spectrum(plate.sessions[row].sound, plot, row))
  }

  svg
}

fn framed(title: Str, height: F64, body: Html) -> Html {
  claim every shown: List<u8> {
    if body.text().bytes.contains(shown) { result.text().bytes.contains(shown) }
  }

  """
    <svg xmlns="http://www.w3.org/2000/svg" width="{width}" height="{height}" viewBox="0 0 {width} {height}">
    <title>{title}</title>
    {style}<rect class="paper" width="{width}" height="{height}"/>
    {body}</svg>

    """
}

fn picture(plate: Plate, first: Size) -> Html {
  // It holds the whole list of rejected taps, and the tracks with their breaks.
  claim every words in rejection_rows(plate, first) { shows_in_red(result, words) }
  claim result.text()
    .contains(overlay.draw_tracks(plate, Plot(plate.band, first), Palette(plate)).text())

  plot = Plot(plate.band, first)
  colors = Palette(plate)
  (goals, bottom) =
    targets.place(plate.targets, plot.axis, plot.floor_y(plate.sessions.size - 1) + 14.0)
  ground: Html = "{draw_ground(plate, plot, bottom)}{targets.draw(goals, colors)}"
  tracks = overlay.draw_tracks(plate, plot, colors)
  labels = overlay.draw_labels(plate, plot, colors)
  legend = overlay.draw_legend(bottom + 70.0)
  (rejections, end) = draw_rejections(plate, first, bottom + 112.0)
  body: Html = "{ground}{tracks}{labels}{legend}{rejections}"
  prove appears_at(body.text(), tracks.text(), ground.text().size)
  framed(plate.title, end + margin, body)
}

// Has rows for the sessions from `first` on.
pub fn draw(plate: Plate, first: Size) -> Text { picture(plate, first).xml() }

pub const opening = `<svg xmlns="http://www.w3.org/2000/svg" width="1480" height="`

// Whether a file is one picture, with the opening, the caption and the ending that every chart has.
// They're spelled out here, since charts that are already saved keep them if the drawing changes.
pub fn is_chart(file: [u8]) -> Bool {
  rest = file.strip_prefix(opening) else return false
  not rest.contains("<svg")
    and rest.contains(" dB below its own strongest point</text>")
    and rest.trim_end().ends_with("</text>\n</svg>")
}
