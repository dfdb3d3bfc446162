import shading { vec2 }

fn count_near(grains: Grains, place: Vec2) -> Int {
  grains.all.items()[..grains.in_water].count(grain => (grain.place() - place).length() < 0.01)
}

test "a drip leaves the earlier grains where they were, and a drift moves them all" {
  var grains = Grains()
  grains.drip(30, _ => Grain(vec2(20, -5), 0.5))
  grains.drip(12, _ => Grain(vec2(-40, 9), 0.5))
  expect (count_near(grains, vec2(20, -5)), count_near(grains, vec2(-40, 9))) == (30, 12)

  grains.drift(grain => Grain(grain.place() + vec2(1, 0), grain.depth))
  expect (count_near(grains, vec2(21, -5)), count_near(grains, vec2(-39, 9))) == (30, 12)
}

test "a bottle runs dry, and rinsing fills it again" {
  var grains = Grains()
  grains.drip(bottleful - 5, _ => Grain(vec2(1, 1), 0.5))
  grains.drip(100, _ => Grain(vec2(9, 9), 0.5))
  expect (count_near(grains, vec2(9, 9)), grains.in_bottle) == (5, 0)

  grains.rinse()
  expect grains.in_bottle == bottleful
}

test "a grain that's sent anywhere at all is in the pan" (x: F32, y: F32) {
  expect Grain(vec2(x, y), 0.5).place().length() < water_radius + 0.001
}

test "a grain that's pushed through the wall stays against it" {
  expect (Grain(vec2(0, -500), 0.5).place() - vec2(0, -water_radius)).length() < 0.01
}
