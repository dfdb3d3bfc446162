import math { tau }
import shading { Vec2, direction, vec2 }
import ./bare_pan { around, waviness }
import ./circling { Flow }

fn after(steps: Int, dials: Dials) -> Pan {
  var pan = Pan.new(dials)
  for _ in 0..steps { pan.step(dials) }
  pan
}

// A current's mean speed outward and clockwise, around a circle.
fn mean_flow(layer: Current, radius: F32) -> (F32, F32) {
  places = around(radius)
  outward = places.sum(place => place.dot(layer.at(grid.cell_at(place))))
  clockwise = places.sum(place => place.cross(layer.at(grid.cell_at(place))))
  (outward / radius / 90, clockwise / radius / 90)
}

test "with no spin, warm water flows straight in on top, and cold flows out below" {
  set_time_limit(3m)
  pan = after(1500, Dials { spin: 0 })
  (upper, lower) = (mean_flow(pan.upper, 36), mean_flow(pan.lower, 36))
  expect upper.0 < -0.02 and lower.0 > 0.02
  expect upper.1.abs() < 0.005
}

test "the spin bends that flow into a jet that runs the way the pan turns" {
  spin = each(-6, 6)
  pan = after(600, Dials { spin: F32(spin) })

  // The jet meanders, so it's measured over the whole pan and not on one circle.
  flows = [18, 24, 30, 36, 44, 52].map(radius => mean_flow(pan.upper, F32(radius)))
  expect flows.sum(flow => flow.1) / 6 * F32(-spin / 6) > 0.025
  expect flows.all(flow => flow.0.abs() < 0.01)
}

test "a slow spin smooths the ring out" {
  set_time_limit(3m)
  expect waviness(after(2500, Dials { spin: 1 }).survey()) < 0.05
}

test "a fast spin keeps the ring wavy" {
  set_time_limit(3m)
  expect waviness(after(2500, Dials { spin: 6 }).survey()) > 0.5
}

test "heat comes in at the rim and leaves at the ice" {
  ledger = after(300, Dials {}).water.ledger
  expect ledger.rim > 0 and ledger.ice < 0 and ledger.pointer == 0
}

// Noise from cell to cell is how the sums would show that they've become unstable.
fn roughness(pan: Pan) -> F32 {
  depth = pan.depth()
  bumps = (around(10) + around(36) + around(56)).map(place => {
    cell = grid.cell_at(place)
    (depth[cell - 1] - 2 * depth[cell] + depth[cell + 1]).abs()
  })

  bumps.max() else 0
}

test "even a pan that's filled twice as deep stays smooth" {
  var pan = Pan.new(Dials {})
  pan.water = Water.new(cell => units_of(starting_warmth(cell)), _ => units_of(1.6))
  for _ in 0..400 { pan.step(Dials { spin: top_spin, heater: 1 }) }
  expect roughness(pan) < 0.05
}

fn speed_along(pan: Pan, stroke: Stroke) -> F32 {
  places = List.filled_by(20, k => stroke.from.mix(stroke.to, F32(k) / 19))
  places.sum(place => pan.upper.at(grid.cell_at(place)).length()) / 20
}

test "a ridge pushes the water aside, and slows the jet that crosses it" {
  stroke = Stroke { from: vec2(22, 0), to: vec2(58, 0) }
  var ridged = Pan.new(Dials {})
  ridged.raise_ridge(stroke)
  for _ in 0..500 { ridged.step(Dials {}) }

  (flat, crest) = (after(500, Dials {}), grid.cell_at(vec2(40, 0)))
  expect ridged.depth()[crest] < flat.depth()[crest] - 0.1
  expect speed_along(ridged, stroke) < speed_along(flat, stroke) * 0.8
  expect water.total(ridged.water.warm) + water.total(ridged.water.cold) == flat.water.poured
}

// The surface's mean speed clockwise around a place.
fn circling(pan: Pan, center: Vec2) -> F32 {
  around(5).sum(offset => offset.cross(pan.upper.at(grid.cell_at(center + offset)))) / 5 / 90
}

// A pan whose water is level and at rest, and half of it warm.
fn calm_pan() -> Pan {
  water = Water.new(_ => units_of(0.5), _ => units_of(0.5))
  Pan { water, upper: Current.still(), lower: Current.still() }
}

test "a chilled pool comes to turn with the spin, and a warmed one against it" {
  (touch, clockwise) = each((Touch.chill, -1), (Touch.warm, 1))
  var pan = calm_pan()
  for _ in 0..100 {
    pan.touch(vec2(0, 37), touch)
    run_for_a_tick(edit pan, Dials {})
  }

  expect circling(pan, vec2(0, 37)) * F32(clockwise) > 0.02
  expect pan.water.ledger.pointer * clockwise > 0
}

test "a touch warms all the water that's under the pointer, and none that's far from it" {
  place = each(vec2(0, 0), vec2(30.9, -12.1), vec2(-41.5, 43.2), vec2(0.2, -60))
  calm = calm_pan()
  var pan = calm_pan()
  pan.touch(place, :warm)
  for cell, warm in pan.water.warm {
    (distance, was) = ((grid.place_of(cell) - place).length(), calm.water.warm[cell])
    if distance < 6 and grid.is_wet(cell) { expect warm > was }
    if distance > 7 { expect warm == was }
  }
}

test "stirring pushes the water the way that the pointer goes, and adds no heat" {
  var pan = calm_pan()
  pan.stir(Stroke { from: vec2(30, 0), to: vec2(30, -2) })
  velocity = pan.upper.at(grid.cell_at(vec2(30, -1)))
  expect velocity.y < -0.05 and velocity.x == 0
  expect pan.upper.at(grid.cell_at(vec2(-30, 0))) == Vec2.zero()
  expect pan.water == calm_pan().water
}

// How far the warm water's middle is from the pan's, times the amount of it.
fn warm_moment(pan: Pan) -> (Int, Int) {
  var right = 0, down = 0
  for cell, units in pan.water.warm {
    right += (2 * (cell % grid.side) - 127) * units
    down += (2 * (cell / grid.side) - 127) * units
  }

  (right, down)
}

test "the flow that eddies are checked against goes the way that the warm water really moves" {
  (right, down) = each((1, 0), (-1, 0), (0, 1), (0, -1))
  (place, toward) = (vec2(25, -25), vec2(F32(right), F32(down)))
  var pan = calm_pan()
  pan.upper.stir(Stroke { from: place, to: place + toward })
  pan.lower.stir(Stroke { from: place, to: place - toward })
  (flow, cell) = (Flow(pan.survey().upper), grid.cell_at(place))
  expect (Int(flow.right[cell]).clamp(-1, 1), Int(flow.down[cell]).clamp(-1, 1)) == (right, down)

  // The rim and the ice shift the warm water a little too, as they do in a pan that's left alone.
  var unstirred = calm_pan()
  unstirred.step(Dials {})
  pan.step(Dials {})
  (moved, still) = (warm_moment(pan), warm_moment(unstirred))
  expect ((moved.0 - still.0).clamp(-1, 1), (moved.1 - still.1).clamp(-1, 1)) == (right, down)
}

test "the water settles down again after rough handling" {
  set_time_limit(3m)
  var pan = Pan.new(Dials {}), last = Vec2.zero()
  for k in 0..300 {
    place = direction(shading.random(k) * tau) * 60 * shading.random(-k)
    stroke = Stroke { from: replace(edit last, place), to: place }
    pan.stir(stroke)
    pan.touch(place, if k % 2 == 0 { :chill } else { :warm })
    if k % 20 == 0 { pan.raise_ridge(stroke) }
    pan.step(Dials { spin: if k % 100 < 50 { top_spin } else { -top_spin }, heater: 1 })
  }

  for _ in 0..700 { pan.step(Dials { spin: top_spin, heater: 1 }) }
  expect roughness(pan) < 0.1
  expect pan.upper.across.all(speed => speed.abs() < current.top_speed)
}

type Handling = raise | flatten | stir | chill | wait
type Handlings = List<(Handling, i8, i8)> where it.size <= 6

// An eddy's L or H is read from this level.
test "the level that's surveyed is the one that pushes the water" (handlings: Handlings) {
  var pan = calm_pan()
  for (handling, x, y) in handlings {
    stroke = Stroke { from: vec2(F32(x), F32(y)) / 2, to: vec2(30, 0) }
    match handling {
      :raise => pan.raise_ridge(stroke)
      :flatten => pan.flatten_ridge(stroke)
      :stir => pan.stir(stroke)
      :chill => pan.touch(stroke.from, :chill)
      :wait => pan.step(Dials {})
    }
  }

  survey = pan.survey()
  for cell, pressure in pan.pressure(:warm) {
    expect (survey.level(cell) - pressure / gravity).abs() < 0.0001
  }
}

test "in a running pan, Warm never chills a cell, and Chill never warms one" {
  set_time_limit(6m)
  (touch, sign) = each((Touch.warm, 1), (Touch.chill, -1))
  var pan = Pan.under_way(Dials {})
  for _ in 0..600 {
    before = pan.water
    pan.touch(vec2(46, 0), touch)
    for cell, warm in pan.water.warm { expect (Int(warm) - before.warm[cell]) * sign >= 0 }
    expect (pan.water.ledger.pointer - before.ledger.pointer) * sign >= 0
    run_for_a_tick(edit pan, Dials {})
  }

  expect pan.water.ledger.pointer * sign > 0
}

test "a ridge counts as drawn at once, and until all of it that's in the pan is flattened" {
  place = each(vec2(30, 0), vec2(60, 0))
  var pan = calm_pan()
  expect not pan.has_ridge()
  pan.raise_ridge(Stroke { from: place, to: place })
  expect pan.has_ridge()

  // A touch that's well to one side leaves the far shoulder.
  aside = place + vec2(0, 9)
  pan.flatten_ridge(Stroke { from: aside, to: aside })
  expect pan.has_ridge()
  pan.flatten_ridge(Stroke { from: place, to: place })
  expect not pan.has_ridge()
}
