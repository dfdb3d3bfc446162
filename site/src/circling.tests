import math
import shading { Vec2, direction, vec2 }

const center = Spot(vec2(20.3, -10.9))

// A flow whose velocity is a function of the offset from `center`.
fn flow_of(velocity: fn(Vec2) -> Vec2) -> Flow {
  velocities = List.filled_by(cell_count, cell => velocity(grid.place_of(cell) - center.place()))
  Flow {
    right: velocities.map(v => i16(v.x.to_int_clamped(-4000, 4000))),
    down: velocities.map(v => i16(v.y.to_int_clamped(-4000, 4000))),
  }
}

fn to_the_right(cells: F32) -> Spot { Spot(center.place() + vec2(cells, 0)) }

fn turnings(flow: Flow, spot: Spot) -> List<Turning> {
  Turning.all.filter(turning => flow.circles(spot, turning))
}

test "a whirl is an eddy at its center, and not off to the side" {
  flow = flow_of(at => vec2(-at.y, at.x) * 50)
  expect turnings(flow, center) == [:clockwise]
  expect turnings(flow, to_the_right(5)).is_empty()
}

test "the ring is a true circle, with its points spread evenly all the way around" {
  for k, (x, y) in ring {
    exact = direction(F32(k) / F32(ring.size) * math.tau) * 4
    expect (vec2(F32(x), F32(y)) / parts - exact).length() < 0.005
  }
}

test "one stretch of the ring where water goes the wrong way rules an eddy out" {
  gap = direction(F32(each(0..36)) * math.tau / 36) * 4
  flow = flow_of(at => vec2(-at.y, at.x) * if (at - gap).length() < 1.6 { -50 } else { 50 })
  expect turnings(flow, center).is_empty()
}

test "a whirl whose ring would cross the wall isn't an eddy" {
  (y, count) = each((56, 1), (58, 0))
  spot = Spot(vec2(0, F32(y)))
  flow = flow_of(at => (at + center.place() - spot.place()).perpendicular() * 50)
  expect turnings(flow, spot).size == count
}

test "an oval whirl that's draining is an eddy too" {
  expect turnings(flow_of(at => vec2(at.y * 90, at.x * -40) - at * 10), center)
    == [:counterclockwise]
}

test "a whirl that has all but stopped isn't" {
  expect turnings(flow_of(at => vec2(-at.y, at.x) * 5), center).is_empty()
}

test "two streams that slide past each other aren't an eddy, at any angle" {
  along = direction(F32(each(0..36)) * math.pi / 36)
  expect turnings(flow_of(at => along * along.cross(at) * 500), center).is_empty()
}

test "a watch drops an eddy that's misplaced or has the wrong direction" {
  right = Sighting { id: 1, center, turning: :clockwise }
  wrong = [
    Sighting { ..right, center: to_the_right(9) },
    Sighting { ..right, turning: :counterclockwise },
  ]
  expect Watch(flow_of(at => vec2(-at.y, at.x) * 50), [wrong[0], right, wrong[1]]).tracked
    == [right]
}
