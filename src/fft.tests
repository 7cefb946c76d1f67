// One bin of the Fourier transform, straight from its definition.
fn plain_power(samples: [F64], size: Size, bin: Int) -> F64 {
  var re = 0.0, im = 0.0
  for index, sample in samples {
    angle = tau * F64(bin * index) / F64(size)
    re += sample * angle.cos()
    im -= sample * angle.sin()
  }

  re * re + im * im
}

type Padding = Int where 0 <= it <= 200

test "both transforms agree with the definition" (numbers: List<i8>, padding: Padding) {
  samples = numbers.map(number => F64(number) / 128.0)
  size = power_of_two_from(samples.size + padding)
  found = powers(samples, size)
  expect found.size == size / 2 + 1
  for bin, power in found {
    expect (power - plain_power(samples, size, bin)).abs() < 1e-8
    expect (power_at(samples, F64(bin) / F64(size)) - plain_power(samples, size, bin)).abs() < 1e-8
  }
}

test power_of_two_from {
  0    => 1
  1    => 1
  3    => 4
  1024 => 1024
  1025 => 2048
}

test "a long, level sound keeps its precision at a low frequency" {
  samples = List.filled(400, 87.0 / 128.0)
  expect (power_at(samples, 1.0 / 1024.0) - plain_power(samples, 1024, 1)).abs() < 1e-8
}
