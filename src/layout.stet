// Where things go on the chart, in pixels. Each session that's shown has a row.
import ./axis { Axis }
import ./bands { Band }
import ./peaks { faintest_level }

pub const width = 1480
pub const margin = 28.0
pub const plot_left = 250.0
pub const plot_right = 1450.0
pub const plot_top = 130.0

// A label's letters are about this wide.
pub const letter_width = 6.6

const row_height = 120.0
const spectrum_height = 84.0

// `first` is the session in the top row.
pub data Plot { axis: Axis, first: Size }

pub fn Plot.new(band: Band, first: Size) -> Plot {
  Plot { axis: Axis { band, left: plot_left, right: plot_right }, first }
}

// The line that a session's spectrum stands on.
pub fn Plot.floor_y(self, session: Int) -> F64 { plot_top + row_height * F64(session - @first + 1) }

pub fn Plot.level_y(self, session: Int, level: F64) -> F64 {
  @floor_y(session) - spectrum_height * max(1.0 - level / faintest_level, 0.0)
}

// A tenth of a pixel is as fine as anyone can see.
pub fn px(position: F64) -> F64 { position.round_to(1) }
