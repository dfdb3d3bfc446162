import shading { exp }
import ./pan { Dials, Pan }

// Level water with a whirl in it, which is clockwise if `strength` is positive.
fn whirl(center: Vec2, strength: F32) -> Survey {
  var upper = Current.still()
  for cell in 0..cell_count {
    offset = grid.place_of(cell) - center
    upper.across[cell] = whirl_velocity(offset + vec2(0.5, 0), strength).x
    upper.down[cell] = whirl_velocity(offset + vec2(0, 0.5), strength).y
  }

  zeros = current.zeros()
  Survey { upper, lower: Current.still(), warm: zeros, cold: zeros, chilled: zeros, ridges: zeros }
}

fn whirl_velocity(offset: Vec2, strength: F32) -> Vec2 {
  vec2(-offset.y, offset.x) * (strength * exp(-offset.length_squared() / 80))
}

test "an eddy is found between cells, with its direction" {
  var eddies = Eddies()
  eddies.look(whirl(vec2(20.2, -31.7), -0.02))
  [eddy] = eddies.all() else panic("there should be one eddy")
  expect eddy.turning == :counterclockwise and (eddy.life.place - vec2(20.2, -31.7)).length() < 0.05
}

test "an eddy keeps its id as it moves, and is dropped as soon as the water stops" {
  var eddies = Eddies()
  for k in 0..25 { eddies.look(whirl(vec2(F32(k) * 0.5, 30), 0.02)) }
  expect eddies.all().map(eddy => (eddy.id, eddy.life.age)) == [(0, 25)]

  eddies.look(whirl(vec2(12, 30), 0))
  expect eddies.all().is_empty()
}

test "a whirl that reverses is another eddy" {
  var eddies = Eddies()
  eddies.look(whirl(vec2(0, 30), 0.02))
  for _ in 0..looks_per_search { eddies.look(whirl(vec2(0, 30), -0.02)) }
  expect eddies.all().map(eddy => (eddy.id, eddy.turning)) == [(1, :counterclockwise)]
}

test "the pan makes storms by itself, and they turn the way that it does" {
  set_time_limit(3m)
  (spin, with_spin) = each((6, Turning.counterclockwise), (-6, Turning.clockwise))
  dials = Dials { spin: F32(spin) }
  var pan = Pan.new(dials), eddies = Eddies()
  for _ in 0..1200 { pan.step(dials) }
  eddies.look(pan.survey())
  expect eddies.all().count(eddy => eddy.life.is_low) >= 2
  expect eddies.all().all(eddy => eddy.life.is_low == (eddy.turning == with_spin))
}
