// A range of frequencies, and the points in it at which a spectrum is measured.
import ./notebook { Rate }
import ./notes { Hertz }

pub const cents_per_point = 5
pub const points_per_octave = 1200 / cents_per_point

pub data Band { low: Hertz, high: Hertz } where low < high

// Points run from `low` up to the last one that isn't above `high`.
pub fn Band.point_count(self) -> Size {
  ((@high / @low).log2() * F64(points_per_octave)).to_int_clamped(0, 1 << 20) + 1
}

pub fn Band.hertz_at(self, point: F64) -> F64 { @low * (point / F64(points_per_octave)).exp2() }

pub fn Band.has(self, hertz: F64) -> Bool { @low <= hertz <= @high }

// A recording only holds frequencies below half of its sample rate.
pub fn Band.fits(self, rate: Rate) -> Bool { 2.0 * @high < F64(rate) }

// The band with an octave more on each side, as far as the recording has them, and the number of
// points that this adds below it.
pub fn Band.widened(self, rate: Rate) -> (Band, Size) {
  added = (@low.log2() * F64(points_per_octave)).to_int_clamped(0, points_per_octave)
  low = max(@hertz_at(-F64(added)), 1.0)
  (Band { low, high: (0.49 * F64(rate)).clamp(@high, 2.0 * @high) }, added)
}
