import math
import shading { Vec2, direction, vec2 }

const center = grid.cell_at(vec2(20.5, -10.5))

// A flow whose velocity is a function of the offset from `center`.
fn flow_of(velocity: fn(Vec2) -> Vec2) -> Flow {
  velocities =
    List.filled_by(cell_count, cell => velocity(grid.place_of(cell) - grid.place_of(center)))
  Flow {
    right: velocities.map(v => i16(v.x.to_int_clamped(-4000, 4000))),
    down: velocities.map(v => i16(v.y.to_int_clamped(-4000, 4000))),
  }
}

fn turnings(flow: Flow, cell: Cell) -> List<Turning> {
  Turning.all.filter(turning => flow.circles(cell, turning))
}

test "a whirl is an eddy at its center, and not off to the side" {
  flow = flow_of(at => vec2(-at.y, at.x) * 50)
  expect turnings(flow, center) == [:clockwise]
  expect turnings(flow, center + 5).is_empty()
}

test "an oval whirl that's draining is an eddy too" {
  expect turnings(flow_of(at => vec2(at.y * 90, at.x * -40) - at * 10), center)
    == [:counterclockwise]
}

test "a whirl that has all but stopped isn't" {
  expect turnings(flow_of(at => vec2(-at.y, at.x) * 5), center).is_empty()
}

test "two streams that slide past each other aren't an eddy, at any angle" {
  along = direction(F32(each(0..36)) * math.pi / 36)
  expect turnings(flow_of(at => along * along.cross(at) * 500), center).is_empty()
}

test "a watch drops an eddy that's misplaced or has the wrong direction" {
  right = Sighting { id: 1, center, turning: :clockwise }
  wrong = [
    Sighting { ..right, center: center + 9 },
    Sighting { ..right, turning: :counterclockwise },
  ]
  expect Watch(flow_of(at => vec2(-at.y, at.x) * 50), [wrong[0], right, wrong[1]]).tracked
    == [right]
}
