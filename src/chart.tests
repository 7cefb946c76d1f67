import html
import random
import ./averaging { Average }
import ./bands { Band }
import ./notebook { ModeNumber, Target }
import ./peaks { Peak }
import ./plate { RejectedTap, Session, entry_of, mode_lines }
import ./screening { Rejection }

const band = Band { low: 100.0, high: 800.0 }

// A session with a flat spectrum, and these peaks.
fn session(label: Str, grams: F64, frequencies: [F64]) -> Session {
  levels = List.filled(band.point_count(), -20.0)
  Session {
    entry: entry_of(label, grams),
    sound: Spectrum { band, tap_count: 2, levels },
    peaks: frequencies.map(hertz => Peak { hertz, level: 0.0 }),
    uncharted: [],
    rejected: [],
  }
}

fn chart_of(sessions: [Session], pitch: notes.Hertz = 440.0) -> Text {
  draw(Plate("Tavola", Tuning { pitch, naming: :italian }, band, copy sessions), 0)
}

// An element of the picture, with the text that follows its opening tag.
data Element { tag: html.Tag, words: Text = "" }

fn Element.number(self, name: Str) -> F64 {
  @tag.get(name)?.to_float() else panic("the element has that number")
}

fn elements(svg: Str, class: Str) -> List<Element> {
  var found = List<Element>()
  for token in html.tokens(svg) {
    if token is :start(tag) { found.push(Element { tag }) }
    if token is :text(words) and found.size > 0 {
      found[found.size - 1].words += words.trim_chars("\n")
    }
  }

  found.filter(element => element.tag.get("class") == class)
}

fn words_of(svg: Str, class: Str) -> List<Text> { elements(svg, class).map(each => each.words) }

test "sessions are stacked in their recorded order" {
  svg = chart_of([session("marzo", 70.0, []), session("aprile", 74.5, []), session("a", 68.2, [])])
  expect words_of(svg, "session") == ["marzo", "aprile", "a"]
  expect words_of(svg, "weight") == ["70 g", "74.5 g (+4.5)", "68.2 g (−6.3)"]
  floors = elements(svg, "floor").map(floor => floor.number("y1"))
  for row, label in elements(svg, "session") {
    expect floors[row] - 120.0 < label.number("y") < floors[row]
  }

  expect floors[0] < floors[1] < floors[2]
  expect elements(svg, "spectrum").size == 3
}

test "the tuning note is named at the tuning pitch" {
  pitch = each(415.0, 432.0, 440.0, 466.0)
  svg = chart_of([session("a", 70.0, [])], pitch)
  names = elements(svg, "note").filter(name => name.words == "La3")
  expect names.size == 2
  for name in names {
    expect (name.number("x") - 250.0 - 400.0 * (pitch / 100.0).log2()).abs() < 0.1
  }

  expect svg.contains("La3 = {pitch} Hz")
}

test "a session of clipped taps keeps its row, and they're listed" {
  rejection = Rejection { number: 2, seconds: 1.5, reason: :flat_top }
  svg = chart_of([
    Session {
      ..session("marzo", 70.0, []),
      sound: Average(band, 8000).spectrum(),
      rejected: [RejectedTap { file: "a.txt", rejection }],
    },
  ])

  expect elements(svg, "spectrum").is_empty()
  expect words_of(svg, "rejected")
    == ["0 of 1 tap", "No clean taps", "marzo: a.txt, tap 2 at 1.5 s: clipped, with a flat top"]
}

test "a name can't break the picture" {
  svg = chart_of([session("<b>più</b> & \u{1}", 70.0, [])])
  expect words_of(svg, "session") == ["<b>più</b> & \u{fffd}"]
}

test "a long name stays beside its row" {
  names = words_of(chart_of([session("rasiera ".repeat(40), 70.0, [])]), "session")
  expect names.size == 3 and names[2].ends_with("…")
}

// The elements of a class, outside the legend.
fn marks(svg: Str, class: Str) -> List<Element> {
  elements(svg.cut_text("<g id=\"legend\"").0, class)
}

fn hertz_at(x: F64) -> F64 { (100.0 * ((x - 250.0) / 400.0).exp2()).round() }

// The lines of a class, outside the legend, as the frequencies and the rows at their two ends.
fn lines_of(svg: Str, class: Str) -> List<Text> {
  marks(svg, class).map(drawn => {
    ends = ["1", "2"].map(end => {
      hertz = hertz_at(drawn.number("x{end}"))
      "{hertz} in {((drawn.number("y{end}") - 130.0) / 120.0).floor()}"
    })

    ends.join(" to ")
  })
}

test "only sure matches are joined, and each break is marked" {
  svg = chart_of([
    session("a", 80.0, [170.0, 350.0, 600.0]),
    session("b", 76.0, [164.0, 336.0, 346.0]),
    session("c", 76.0, [164.0, 336.0, 346.0]),
  ])

  expect lines_of(svg, "track") == [
    "170 in 0 to 164 in 1",
    "164 in 1 to 164 in 2",
    "336 in 1 to 336 in 2",
    "346 in 1 to 346 in 2",
  ]

  expect lines_of(svg, "stub") == ["350 in 0 to 350 in 0", "600 in 0 to 600 in 0"]
  expect lines_of(svg, "lost") == ["595 in 0 to 605 in 0"]

  // The legend has one of each too.
  expect elements(svg, "doubt").size == 1 + 1
  expect elements(svg, "peak first").size == 5 + 1
  expect elements(svg, "peak").size == 4
}

test "peaks are labeled with their track, frequency and note" {
  svg = chart_of([session("a", 80.0, [103.8, 415.0]), session("b", 78.0, [411.0])], 415.0)
  expect words_of(svg, "reading") == ["a 103.8", "b 415.0", "b 411.0"]
  expect words_of(svg, "pitch") == ["La1 +1", "La3", "La3 −17"]
}

test "a label never stands over another peak, and a hemmed-in peak keeps its tooltip" {
  svg = chart_of([session("a", 80.0, [300.0, 310.0, 320.0])])
  expect words_of(svg, "reading") == ["a 300.0", "c 320.0"]
  expect svg.contains("<title>b: 310.0 Hz, Re♯3 −6, 0 dB</title>")
}

test "a peak with no room beside it has its frequency above it" {
  svg = chart_of([session("a", 80.0, [300.0, 325.0, 350.0])])
  expect words_of(svg, "reading") == ["a 300.0", "325.0", "c 350.0"]
}

test "a peak that has risen is labeled on its right, away from its track" {
  labels = elements(chart_of([session("a", 70.0, [190.0]), session("b", 74.0, [200.0])]), "reading")
  expect labels[0].number("x") < 620.0 and labels[1].number("x") > 650.0
}

// Up to five sessions, with peaks of any level that are close enough to be rivals.
fn drawn_sessions(seed: Int) -> List<Session> {
  var rng = random.new(seed), sessions = List<Session>()
  for _ in 0..=rng.below(5) {
    var drawn = session("giorno {rng.below(4)}", F64(70 + rng.below(8)), [])
    var hertz = 200
    for _ in 0..rng.below(6) {
      hertz += 1 + rng.below(90)
      drawn.peaks.push(Peak { hertz: F64(hertz), level: -F64(rng.below(45)) })
    }

    for number in 1..=rng.below(3) {
      rejection = Rejection { number, seconds: F64(number), reason: :full_scale }
      drawn.rejected.push(RejectedTap { file: "{"colpi ".repeat(rng.below(40))}a.txt", rejection })
    }

    sessions.push(drawn)
  }

  sessions
}

fn plain_cents(value: F64) -> F64 { (1200.0 * value.ln() / 2.0.ln()).round() }

// How far a pair is from the move that the weights allow, straight from NOTES.md.
fn plain_miss(before: Session, from: Peak, after: Session, to: Peak) -> F64 {
  moved = plain_cents(to.hertz) - plain_cents(from.hertz)
  thinned = plain_cents(after.entry.grams) - plain_cents(before.entry.grams)
  (moved - moved.clamp(min(thinned, 0.0), max(thinned, 0.0))).abs()
}

fn plain_match(before: Session, from: Peak, after: Session) -> Peak? {
  after.peaks.first_where(to => {
    own = plain_miss(before, from, after, to)
    own <= 100.0
      and before.peaks.count(rival => plain_miss(before, rival, after, to) < 2.0 * own + 25.0) == 1
      and after.peaks.count(rival => plain_miss(before, from, after, rival) < 2.0 * own + 25.0) == 1
  })
}

test "a chart's lines and breaks are those of a plain reading of the rule" {
  sessions = drawn_sessions(each(0..100))
  var joins = List<Text>(), doubtful = List<F64>(), lost = List<F64>()
  for row in 1..sessions.size {
    before = sessions[row - 1]
    after = sessions[row]
    for from in before.peaks {
      if plain_match(before, from, after) is some(to) {
        joins.push("{from.hertz} in {row - 1} to {to.hertz} in {row}")
      } else if after.peaks.any(to => plain_miss(before, from, after, to) <= 200.0) {
        doubtful.push(from.hertz)
      } else {
        lost.push(from.hertz)
      }
    }
  }

  svg = chart_of(sessions)
  expect lines_of(svg, "track") == joins
  expect marks(svg, "doubt").map(mark => hertz_at(mark.number("x"))) == doubtful
  expect marks(svg, "doubt").all(mark => mark.words == "?")
  expect marks(svg, "lost").map(mark => hertz_at(mark.number("x1") + 5.0)) == lost
}

test "a chart has its rows in order, and every rejected tap on the page, however long its name" {
  sessions = drawn_sessions(each(0..100))
  svg = chart_of(sessions)
  rows = marks(svg, "session").sorted_by(name => name.number("y"))
  expect rows.map(name => name.words) == sessions.map(drawn => drawn.entry.label)

  var expected = List<Text>()
  for drawn in sessions {
    for at, tap in drawn.rejected {
      expected.push(
        "{drawn.entry.label}: {tap.file}, tap {at + 1} at {at + 1}.0 s: clipped at full scale"
      )
    }
  }

  listed = elements(svg.cut_text("<g id=\"legend\"").1 else "", "rejected")
  expect listed.map(row => row.words).join(" ") == expected.join(" ")
  heights = listed.map(row => row.number("y")) + [elements(svg, "paper")[0].number("height")]
  for at in 1..heights.size { expect heights[at] - heights[at - 1] >= 12.0 }
}

test "the break of a faint peak isn't covered by a label in the row below" {
  faint = Session { ..session("a", 70.0, []), peaks: [Peak { hertz: 375.0, level: -44.0 }] }
  svg = chart_of([faint, session("b", 70.0, [400.0])])

  // The mark hangs where the label would be, to the left of the peak at 1050.
  mark = marks(svg, "doubt")[0]
  expect 1000.0 < mark.number("x") < 1042.0 and mark.number("y") > 260.0
  label = marks(svg, "reading")[1]
  expect label.words == "b 400.0" and label.number("x") > 1050.0
}

test "the keys, the label and the tooltip all name a peak by the maker's tuning" {
  (naming, name) = each((notes.Naming.italian, "La3"), (notes.Naming.english, "A4"))
  svg = draw(
    Plate("Tavola", Tuning { pitch: 415.0, naming }, band, [session("a", 70.0, [415.0])]),
    0,
  )
  x = marks(svg, "peak first")[0].number("cx")
  expect marks(svg, "note").filter(key => key.number("x") == x).map(key => key.words)
    == [name, name]
  expect words_of(svg, "pitch") == [name]
  expect svg.contains("<title>a: 415.0 Hz, {name}, 0 dB</title>")
}

test "a peak's dot stands on its summit in the drawn spectrum" {
  var drawn = session("b", 70.0, [400.0])
  drawn.sound.levels[480] = 0.0
  svg = chart_of([session("a", 70.0, []), drawn])
  dot = marks(svg, "peak first")[0]
  points = marks(svg, "spectrum")[1].tag.get("points") else ""
  expect points.contains(" {dot.number("cx")},{dot.number("cy")} ")
}

fn Session.naming(self, written: [(ModeNumber, notes.Hertz)]) -> Session {
  Session { ..self, entry: entry_of(@entry.label, @entry.grams, mode_lines(written)) }
}

// The color of each group that has a label or a tooltip which starts with these words.
fn hues_of(svg: Str, words: Str) -> List<Text> {
  groups = svg.split_text("<g class=").filter(group => group.contains(">{words}"))
  groups.map(group => "{group.cut_text("\">").0.last_bytes(4)}")
}

test "a mode's tracks share its name and its color, and other tracks keep theirs" {
  svg = chart_of([
    session("a", 80.0, [120.0, 180.0, 380.0]).naming([(2, 180.0), (5, 380.0)]),
    session("b", 78.0, []),
    session("c", 76.0, [174.0, 370.0]),
    session("d", 75.0, [366.0]).naming([(5, 366.0)]),
  ])

  expect words_of(svg, "reading")
    == ["a 120.0", "M2 180.0", "M5 380.0", "d 174.0", "M5 370.0", "M5 366.0"]
  after = each(" ", ": ")
  expect hues_of(svg, "M5{after}3") == ["hue2", "hue2", "hue2"]
  expect hues_of(svg, "M2{after}180.0") == ["hue1"]
  expect hues_of(svg, "a{after}120.0") == ["hue0"] and hues_of(svg, "d{after}174.0") == ["hue3"]
}

test "two modes differ in color, even if their numbers and their tracks are nine apart" {
  peaks = List.filled_by(10, at => 200.0 + 50.0 * F64(at))
  svg = chart_of([session("a", 80.0, peaks).naming([(1, 200.0), (10, 650.0)])])
  expect hues_of(svg, "M1:") == ["hue0"] and hues_of(svg, "M10:") == ["hue1"]
}

fn chart_toward(goals: [(ModeNumber, notes.Hertz)], sessions: [Session]) -> Text {
  tuning = Tuning { pitch: 440.0, naming: :italian }
  wanted = goals.map(((mode, hertz)) => Target { mode, hertz })
  draw(Plate("Tavola", tuning, band, copy sessions, wanted), 0)
}

test "each target in the band is a dashed line through every row, in its mode's color" {
  sessions = [session("a", 80.0, [180.0, 380.0]).naming([(5, 380.0)]), session("b", 78.0, [])]
  svg = chart_toward([(5, 350.0), (1, 99.9), (2, 100.0), (8, 800.0), (9, 800.1)], sessions)
  expect lines_of(svg, "target")
    == ["100 in 0 to 100 in 2", "350 in 0 to 350 in 2", "800 in 0 to 800 in 2"]
  for drawn in marks(svg, "target") {
    expect drawn.tag.get("stroke") == "currentColor" and drawn.tag.get("stroke-dasharray") == "7 4"
  }

  expect words_of(svg, "reading").filter(words => words.contains("target"))
    == ["M2 target 100.0", "M5 target 350.0", "M8 target 800.0"]
  expect hues_of(svg, `<line class="target"`)
    == hues_of(svg, "M2 target") + hues_of(svg, "M5 target") + hues_of(svg, "M8 target")
  expect hues_of(svg, "M5 target") == hues_of(svg, "M5: 380.0")
  expect is_chart(svg)
}

test "a target outside the band isn't drawn" {
  sessions = [session("a", 80.0, [180.0])]
  expect chart_toward([(1, 90.0)], sessions) == chart_of(sessions)
}

test "targets' labels keep apart, between the last row and the keys, however crowded they are" {
  (lowest, spread) = each((100.0, 0.0), (800.0, 0.0), (340.0, 20.0), (100.0, 700.0))
  count = each(3, 99)
  var rng = random.new(count)
  goals =
    List.filled_by(count, at => (ModeNumber(at + 1), notes.Hertz(lowest + spread * rng.float())))
  svg = chart_toward(goals, [session("a", 80.0, [])])
  labels = marks(svg, "reading")
  sides = svg.split_text(`<g class="label `).list()[1..]
  floor = marks(svg, "floor")[0].number("y1")
  keys_top = marks(svg, "tuning-key")[1].number("y")
  expect labels.size == count

  // The longest of these labels is 108 pixels wide.
  var corners = List<(F64, F64)>()
  for at, label in labels {
    left = label.number("x") - if sides[at].starts_with("end") { 108.0 } else { 0.0 }
    y = label.number("y")
    expect 250.0 <= left <= 1450.0 - 108.0 and floor + 12.0 < y < keys_top - 3.0
    expect corners.all(other => (other.0 - left).abs() > 108.0 or (other.1 - y).abs() > 12.0)
    corners.push((left, y))
  }
}

fn chart_from(first: Size, sessions: [Session]) -> Text {
  tuning = Tuning { pitch: 440.0, naming: :italian }
  draw(Plate("Tavola", tuning, band, copy sessions, [Target { mode: 5, hertz: 350.0 }]), first)
}

test "nothing enters the top row from above, and only a new track begins there" {
  sessions = [
    session("marzo", 80.0, [170.0, 350.0, 600.0]),
    session("aprile", 76.0, [164.0, 336.0, 346.0]),
    session("maggio", 76.0, [164.0, 336.0, 346.0]),
  ]

  svg = chart_from(1, sessions)
  expect lines_of(svg, "track")
    == ["164 in 0 to 164 in 1", "336 in 0 to 336 in 1", "346 in 0 to 346 in 1"]
  expect ["stub", "badge", "doubt", "lost"].all(class => marks(svg, class).is_empty())
  expect marks(svg, "peak first").map(dot => hertz_at(dot.number("cx"))) == [336.0, 346.0]
  expect words_of(svg, "weight") == ["76 g (−4)", "76 g (+0)"]
  expect svg.contains("  ·  last 2 of 3 sessions  ·  ") and not svg.contains("marzo")
}

test "a chart lists the rejected taps of its own rows, and doesn't deny the others" {
  rejection = Rejection { number: 1, seconds: 0.0, reason: :silent }
  clean = session("aprile", 70.0, [])
  spoiled = Session { ..clean, rejected: [RejectedTap { file: "a.txt", rejection }] }
  expect words_of(
    chart_from(1, [Session { ..spoiled, entry: entry_of("marzo", 70.0) }, spoiled]),
    "rejected",
  ) == ["2 of 3 taps", "aprile: a.txt, tap 1 at 0.0 s: silent"]
  expect words_of(chart_from(1, [spoiled, clean]), "quiet").last()
    == "No taps were rejected in the sessions shown."
  expect words_of(chart_from(1, [clean, clean]), "quiet").last() == "No taps were rejected."
}

test "a chart is shorter by the rows that are left out, and so is a target's line" {
  sessions = List.filled(20, session("a", 70.0, []))
  short = chart_from(17, sessions)
  heights = [chart_from(0, sessions), short].map(svg => elements(svg, "paper")[0].number("height"))
  expect heights[0] - heights[1] == 17.0 * 120.0
  expect lines_of(short, "target") == ["350 in 0 to 350 in 3"]
}

// What's drawn from a row down to the legend: each mark's kind, color, place and words, as if the
// rows above had been cut off with scissors.
fn cut_from(row: Int, svg: Str) -> List<Text> {
  top = 130.0 + 120.0 * F64(row)
  var found = List<Text>(), group = "", is_kept = false
  for token in html.tokens(svg.cut_text("<g id=\"legend\"").0) {
    if token is :text(words) and is_kept and not words.is_blank() { found.push(words) }
    :start(tag) = token else continue
    class = tag.get("class") else continue
    if tag.name == "g" { group = class }

    // The grid and the targets run through every row.
    places = if class is "grid" | "tuning" | "target" { [] } else { places_of(tag) }

    // A break belongs to the row that its stub starts in, though it may hang into the next.
    if class is not "badge" | "doubt" | "lost" { is_kept = places.size > 0 and places[0].1 > top }
    if is_kept {
      found.push("{class} in {group} at {places.map(((x, y)) => (x, px(y - top)))}")
    }
  }

  found
}

fn places_of(tag: html.Tag) -> List<(F64, F64)> {
  var places = List<(F64, F64)>()
  for (x, y) in [("x", "y"), ("cx", "cy"), ("x1", "y1"), ("x2", "y2")] {
    if tag.get(x) is not none {
      places.push((Element { tag }.number(x), Element { tag }.number(y)))
    }
  }

  for point in (tag.get("points") else "").words() {
    [x, y] = point.split(',').filter_map(part => part.to_float()) else panic("a point is x,y")
    places.push((x, y))
  }

  places
}

test "the rows shown are the whole chart's, with the same words, colors and places" {
  var sessions = drawn_sessions(each(0..100))
  if sessions[0].peaks.first() is some(peak) {
    sessions[0] = sessions[0].naming([(5, notes.Hertz(peak.hertz))])
  }

  whole = chart_from(0, sessions)
  for first in 1..sessions.size {
    shown = cut_from(0, chart_from(first, sessions))
    expect shown == cut_from(first, whole)
    expect shown.count(mark => mark.starts_with("peak"))
      == sessions[first..].sum(drawn => drawn.peaks.size)
  }
}

test "a label in the top row stays where a break from above had pushed it" {
  faint = Session { ..session("a", 70.0, []), peaks: [Peak { hertz: 375.0, level: -44.0 }] }
  svg = chart_from(1, [faint, session("b", 70.0, [400.0])])
  expect marks(svg, "doubt").is_empty()
  expect marks(svg, "reading").any(label => label.words == "b 400.0" and label.number("x") > 1050.0)
}
