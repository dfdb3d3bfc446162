import shading { vec2 }

fn count_near(grains: Grains, place: Vec2) -> Int {
  grains.all.items()[..grains.in_water].count(grain => (grain.place() - place).length() < 0.01)
}

test "a drip leaves the earlier grains where they were, and a drift moves them all" {
  var grains = Grains()
  grains.drip(30, _ => Grain(vec2(20, -5), 0.5))
  grains.drip(12, _ => Grain(vec2(-40, 9), 0.5))
  expect (count_near(grains, vec2(20, -5)), count_near(grains, vec2(-40, 9))) == (30, 12)

  grains.drift(grain => Grain(grain.place() + vec2(1, 0), grain.depth))
  expect (count_near(grains, vec2(21, -5)), count_near(grains, vec2(-39, 9))) == (30, 12)
}

test "a bottle runs dry, and rinsing fills it again" {
  var grains = Grains()
  grains.drip(bottleful - 5, _ => Grain(vec2(1, 1), 0.5))
  grains.drip(100, _ => Grain(vec2(9, 9), 0.5))
  expect (count_near(grains, vec2(9, 9)), grains.in_bottle) == (5, 0)

  grains.rinse()
  expect grains.in_bottle == bottleful
}

test "a grain that's sent anywhere at all is in the pan" (x: F32, y: F32) {
  expect Grain(vec2(x, y), 0.5).place().length() < water_radius + 0.001
}

test "a grain that's pushed through the wall stays against it" {
  expect (Grain(vec2(0, -500), 0.5).place() - vec2(0, -water_radius)).length() < 0.01
}

type Step = drip(u8) | pour_most | drift | rinse
type Steps = List<Step> where it.size <= 8

// Each grain is given its own number, and a drift adds one to its depth, so a grain that's lost,
// repeated, skipped or moved twice shows.
fn numbered(k: Size) -> Grain {
  Grain { outward: u16.wrap(k), around: u16.wrap(k >> 16), depth: 0 }
}

fn deeper(grain: Grain) -> Grain { Grain { ..grain, depth: grain.depth + 1 } }

fn agrees_with_a_list(steps: [Step]) {
  var grains = Grains(), model = List<Grain>()
  for step in steps {
    match step {
      :drip(count) => drip_both(edit grains, edit model, count)
      :pour_most => drip_both(edit grains, edit model, 149_900)
      :drift => {
        grains.drift(deeper)
        model = model.map(deeper)
      }
      :rinse => {
        grains.rinse()
        model.clear()
      }
    }

    expect grains.all.items()[..grains.in_water] == model
      and grains.in_bottle == 150_000 - model.size
  }
}

fn drip_both(edit grains: Grains, edit model: List<Grain>, count: Size) {
  grains.drip(count, numbered)
  for _ in 0..count {
    if model.size < 150_000 { model.push(numbered(model.size)) }
  }
}

test "the grains in the water agree with a plain list, one for one" (steps: Steps) {
  agrees_with_a_list(steps)
}

test "they agree up to the last grain of a bottle, and after it has been filled again" {
  agrees_with_a_list([
    :drip(1), :drift, :pour_most, :drift, :drip(255), :drift, :drip(1), :rinse, :drip(7), :drift,
  ])
}
