import ./sounds { bounced, silence }
import ./synth { Mode }

expect solve([[2.0, 1.0, 4.0], [1.0, 2.5, 6.0]]) == [1.0, 2.0]

test "a ring is foretold through its beats, and a second strike is measured by itself" {
  ring = synth.ring([Mode { hertz: 340.0 }, Mode { hertz: 365.0 }], 2400, 600)
  sound = silence(60) + bounced(ring, 200, 0.5)

  predictor = Predictor(sound, 30, 100)
  first = predictor.added_sound(sound, 60)
  expect (predictor.added_sound(sound, 260) / first - 0.5).abs() < 0.02
  expect predictor.added_sound(sound, each(130, 180, 330)) < 0.02 * first
}

test "silence holds no surprise" {
  quiet = silence(100)
  expect Predictor(quiet, 16, 0).surprises(quiet, 10) == quiet
}
