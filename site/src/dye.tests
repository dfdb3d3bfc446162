test "a touch drips into its own bottle's grains, all around the pointer" {
  dye = each(Dye.all)
  (first, second) = (vec2(30, -10), vec2(-5, 44))
  var dyes = Dyes()
  for place in [first, second] {
    dyes.pour(dye, Stroke { from: place, to: place, is_first: true })
  }

  expect dyes.in_bottles() == Dye.all.map(other => if other == dye { 138_000 } else { 150_000 })
  expect dyes.in_water() == 12_000

  places = dyes.bottles[Int(dye)].all.items()[..12_000].map(grain => grain.place())
  expect places[..6000].all(place => (place - first).length() < 3.41)
  expect places[6000..].all(place => (place - second).length() < 3.41)
}

test "each grain is drawn at its own place, and shows even on the bottom" {
  grains = [(vec2(30, -15), 0.5), (vec2(-45, 6), 1.95), (vec2(0, 59), 1.0)].map(
    ((place, depth)) => Grain(place, F32(depth))
  )
  var bottle = Grains()
  bottle.drip(3, k => grains[k])

  // The picture runs from -1 to 1, and its y is upward.
  for k, (at, weight) in [
    (vec2(0.5, 0.25), 1.0), (vec2(-0.75, -0.1), 0.3), (vec2(0, -0.983), 0.65),
  ] {
    (clip, drawn_weight) = point_of(bottle, k) else panic("it isn't drawn")
    expect (vec2(clip.x, clip.y) - at).length() < 0.001
      and (drawn_weight - F32(weight)).abs() < 0.001
  }
}
