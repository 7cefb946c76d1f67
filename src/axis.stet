// The chart's logarithmic frequency axis, and where its hertz and note labels go.
import ./bands { Band }
import ./notes { Note, Tuning }

// Hertz labels are at least this many pixels apart.
const tick_spacing = 40.0

// The pixels that a note's name needs, such as Sol3 or Sol♯3.
const natural_width = 23.0
const sharp_width = 34.0

pub data Axis { band: Band, left: F64, right: F64 }

// The stretch of the axis that's nearer to `note` than to any other.
pub data Key { note: Note, left: F64, center: F64, right: F64, is_labeled: Bool }

pub fn Axis.x(self, hertz: F64) -> F64 {
  @left + (@right - @left) * (hertz / @band.low).log2() / (@band.high / @band.low).log2()
}

// The smallest step of 1, 2, 5, 10, 20 and so on that leaves room for a label after `tenths`.
fn Axis.step_after(self, tenths: Int) -> Int {
  var power = 1
  loop {
    for step in [power, 2 * power, 5 * power] {
      if @x(F64(tenths + step)) - @x(F64(tenths)) >= tick_spacing { return step }
    }

    power *= 10
  }
}

// Returns round frequencies to label, from the lowest up. They're counted in tenths of a hertz.
pub fn Axis.ticks(self) -> List<F64> {
  var ticks = List<F64>(), tenths = (@band.low * 10.0).ceil().to_int_clamped() - 1
  loop {
    step = @step_after(tenths)
    tenths = (tenths + 1).round_up(step)
    hertz = F64(tenths) / 10.0
    if hertz > @band.high { return ticks }

    // Where the step grows, the rounder number takes the place of the one before it.
    if ticks.last() is some(last) and @x(hertz) - @x(last) < tick_spacing { _ = ticks.pop() }
    ticks.push(hertz)
  }
}

// On a crowded axis, only Re and La are named, which are the violin's middle strings.
fn has_room(note: Note, semitone_width: F64) -> Bool {
  if semitone_width >= sharp_width { return true }
  if semitone_width >= natural_width { not note.is_sharp() } else { note.degree() is 2 | 9 }
}

// Returns a key for each note in the band, from the lowest up. The two at the ends are cut short.
pub fn Axis.keys(self, tuning: Tuning) -> List<Key> {
  lowest = tuning.nearest(@band.low).0.semitones
  highest = tuning.nearest(@band.high).0.semitones
  width = (@x(2.0 * @band.low) - @left) / 12.0
  List.filled_by(highest - lowest + 1, step => {
    note = Note { semitones: lowest + step }
    center = @x(tuning.hertz(note))
    margin = min(center - @left, @right - center)
    Key {
      note,
      left: (center - width / 2.0).clamp(@left, @right),
      center,
      right: (center + width / 2.0).clamp(@left, @right),
      is_labeled: has_room(note, width) and margin >= natural_width / 2.0,
    }
  })
}
