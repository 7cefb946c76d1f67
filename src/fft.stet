// The fast Fourier transform.
import math { tau }

data Complex { re: F64, im: F64 }

fn Complex.times(self, other: Complex) -> Complex {
  Complex { re: @re * other.re - @im * other.im, im: @re * other.im + @im * other.re }
}

pub fn power_of_two_from(least: Size) -> Size {
  var size = 1
  while size < least { size *= 2 }
  size
}

// Places each sample at its index with the bits reversed, and zeros elsewhere.
fn in_bit_reversed_order(samples: [F64], size: Size) -> List<Complex> {
  var values = List.filled(size, Complex { re: 0.0, im: 0.0 }), reversed = 0
  for sample in samples {
    values[reversed].re = sample

    // This adds one to `reversed`, carrying from its top bit downward.
    var bit = size / 2
    while (reversed & bit) != 0 {
      reversed -= bit
      bit /= 2
    }

    reversed += bit
  }

  values
}

// Pads the samples with zeros to `size`, and returns the power in each bin from 0 to size / 2.
pub fn powers(samples: [F64], size: Size) -> List<F64> {
  require samples.size <= size, size == power_of_two_from(size)

  turns = List.filled_by(size / 2, step => {
    angle = -tau * F64(step) / F64(size)
    Complex { re: angle.cos(), im: angle.sin() }
  })

  var values = in_bit_reversed_order(samples, size), half = 1
  while half < size {
    stride = size / (2 * half)
    for group in 0..stride {
      for step in 0..half {
        at = 2 * half * group + step
        even = values[at]
        odd = values[at + half].times(turns[step * stride])
        values[at] = Complex { re: even.re + odd.re, im: even.im + odd.im }
        values[at + half] = Complex { re: even.re - odd.re, im: even.im - odd.im }
      }
    }

    half *= 2
  }

  values[..size / 2 + 1].map(value => value.re * value.re + value.im * value.im)
}

// Returns the power at a single frequency, in cycles per sample, by Horner's rule.
pub fn power_at(samples: [F64], frequency: F64) -> F64 {
  turn = Complex { re: (tau * frequency).cos(), im: (tau * frequency).sin() }
  var total = Complex { re: 0.0, im: 0.0 }
  for sample in samples {
    total = total.times(turn)
    total.re += sample
  }

  total.re * total.re + total.im * total.im
}
