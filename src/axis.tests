import ./notes { Hertz }

fn axis_of(band: Band) -> Axis { Axis { band, left: 100.0, right: 1300.0 } }

fn labels(low: Hertz, high: Hertz) -> Text {
  keys = axis_of(Band { low, high }).keys(Tuning { pitch: 440.0, naming: :italian })
  keys.filter(key => key.is_labeled).map(key => key.note.name(:italian)).first_items(5).join(" ")
}

test "every octave is as wide as the next" {
  axis = axis_of(Band { low: 100.0, high: 800.0 })
  for octave, hertz in [100.0, 200.0, 400.0, 800.0] {
    expect (axis.x(hertz) - 100.0 - 400.0 * F64(octave)).abs() < 1e-9
  }
}

test "the usual band has round labels" {
  expect "{axis_of(Band { low: 60.0, high: 1000.0 }).ticks()}"
    == "[60, 70, 80, 90, 100, 120, 140, 160, 180, 200, 220, 250, 300, 350, 400, 450, 500, 600, 700, 800, 900, 1000]"
}

test "hertz labels stay on the axis and apart" (band: Band) {
  axis = axis_of(band)
  ticks = axis.ticks()
  expect ticks.all(hertz => band.low <= hertz <= band.high)
  for at in 1..ticks.size { expect axis.x(ticks[at]) - axis.x(ticks[at - 1]) >= 40.0 }
}

test labels {
  300.0, 400.0   => "Re♯3 Mi3 Fa3 Fa♯3 Sol3"
  60.0, 1000.0   => "Si0 Do1 Re1 Mi1 Fa1"
  60.0, 20_000.0 => "Re1 La1 Re2 La2 Re3"
}

test "a frequency lies on the key that it's named after" (pitch: Hertz, step: u8) {
  tuning = Tuning { pitch, naming: :italian }
  axis = axis_of(Band { low: 60.0, high: 1000.0 })
  hertz = 60.0 + 3.6 * F64(step)
  (note, _) = tuning.nearest(hertz)
  key = axis.keys(tuning).first_where(key => key.note == note) else panic("it's in the band")

  // A name is rounded to the cent, and half a cent is an eighth of a pixel.
  expect key.left - 0.13 <= axis.x(hertz) <= key.right + 0.13
}
