test "a band has to lie below half of the sample rate" {
  band = Band { low: 50.0, high: 800.0 }
  expect band.fits(1601)
  expect not band.fits(1600)
}
