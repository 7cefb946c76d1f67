// Chooses the colors of a plate's tracks and targets.
import ./notebook { ModeNumber }
import ./plate { Plate }

// style.html has this many colors.
const hue_count = 9

pub type Palette { mode_hues: Map<ModeNumber, Int> }

// Lettered tracks take the colors in turn.
fn letter_hue(plate: Plate, row: Size, index: Size) -> Int {
  plate.tracks.numbers[row][index] % hue_count
}

// Modes take them in turn too, starting with those that the lettered peaks use least.
pub fn Palette.new(plate: Plate) -> Palette {
  var counts = List.filled(hue_count, 0)
  for row, session in plate.sessions {
    for index in 0..session.peaks.size {
      if plate.mode_of(row, index) is none { counts[letter_hue(plate, row, index)] += 1 }
    }
  }

  hues = List.filled_by(hue_count, hue => hue).sorted_by(hue => counts[hue])
  var mode_hues = Map<ModeNumber, Int>()
  for at, mode in plate.written_modes() { mode_hues[mode] = hues[at % hue_count] }
  Palette { mode_hues }
}

pub fn Palette.mode_hue(self, mode: ModeNumber) -> Int {
  @mode_hues.get(mode) else panic("each of the plate's modes has a line in the notebook")
}

pub fn Palette.peak_hue(self, plate: Plate, row: Size, index: Size) -> Int {
  mode = plate.mode_of(row, index) else return letter_hue(plate, row, index)
  @mode_hue(mode)
}
