// Where things go on the chart, in pixels. Each session has a row, with the first at the top.
import ./axis { Axis }
import ./peaks { faintest_level }
import ./spectrum { Band }

pub const width = 1480
pub const margin = 28.0
pub const plot_left = 250.0
pub const plot_right = 1450.0
pub const plot_top = 130.0

// A label's letters are about this wide.
pub const letter_width = 6.6

const row_height = 120.0
const spectrum_height = 84.0

pub fn axis_for(band: Band) -> Axis { Axis { band, left: plot_left, right: plot_right } }

// The line that a session's spectrum stands on.
pub fn floor_y(session: Int) -> F64 { plot_top + row_height * F64(session + 1) }

pub fn level_y(session: Int, level: F64) -> F64 {
  floor_y(session) - spectrum_height * max(1.0 - level / faintest_level, 0.0)
}

// A tenth of a pixel is as fine as anyone can see.
pub fn px(position: F64) -> F64 { position.round_to(1) }
