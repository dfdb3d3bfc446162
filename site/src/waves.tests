import ./pan { Dials, Pan }

// A survey of water that's 40% warm, plus some waves on ring 36. Each has its number and amplitude.
// The other rings have a far stronger wave, and the depth has one too.
fn survey_with(waves: [(Int, F64)], phase: F64 = 0) -> Survey {
  var survey = Pan(Dials {}).survey()
  for cell in 0..cell_count {
    place = grid.place_of(cell)
    angle = F64(place.y.atan2(place.x))
    here: List<(Int, F64)> = if 36 <= place.length() < 37 { waves } else { [(7, 30.0)] }
    warmth =
      (40 + here.sum(((number, height)) => height * (F64(number) * angle + phase).sin())) / 100
    depth = 1 + 0.5 * (2 * angle).cos()
    (survey.warm[cell], survey.cold[cell]) = (F32(depth * warmth), F32(depth * (1 - warmth)))
  }

  survey
}

test "a wave is counted if it's just over 2 points from its middle to its crest, and not if under" {
  (number, phase) = (each(1..13), each(0.0, 0.8, 1.6))
  expect strongest(amplitudes(survey_with([(number, 2.02)], phase))) == number
  expect strongest(amplitudes(survey_with([(number, 1.98)], phase))) is none
}

test "the tallest of several waves is counted, and ripples finer than 12 aren't" {
  expect strongest(amplitudes(survey_with([(2, 9.8), (10, 10), (6, 9.8)]))) == 10
  expect strongest(amplitudes(survey_with([(13, 20), (4, 3)]))) == 4
  expect strongest(amplitudes(survey_with([]))) is none
}

test "a tie goes to the lower number, and an amplitude of just 2 counts" {
  expect strongest([1, 0, 2, 0, 2, 0, 0, 0, 0, 0, 0, 2]) == 3
}
