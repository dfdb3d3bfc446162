import shading { vec2 }

const still_table = Turntable(0)

test "a drag is cut into strokes that join up" {
  var pointer = Pointer()
  pointer.move(1, :in_cells(vec2(1, 1)))
  expect pointer.take_strokes(still_table).is_empty()

  pointer.press(1, :in_cells(vec2(5, 0)))
  expect pointer.take_strokes(still_table)
    == [Stroke { from: vec2(5, 0), to: vec2(5, 0), is_first: true }]
  pointer.move(1, :in_cells(vec2(9, 3)))
  expect pointer.take_strokes(still_table) == [Stroke { from: vec2(5, 0), to: vec2(9, 3) }]
  pointer.release(1)
  expect pointer.take_strokes(still_table).is_empty()
}

test "a tap between two ticks counts once, even though the finger has gone" {
  var pointer = Pointer()
  pointer.press(1, :in_cells(vec2(5, 0)))
  pointer.release(1)
  expect pointer.take_strokes(still_table).size == 1
  expect pointer.take_strokes(still_table).is_empty()
}

test "a drag that goes around the outside of the pan makes no stroke across it" {
  var pointer = Pointer()
  pointer.press(1, :in_cells(vec2(50, 0)))
  _ = pointer.take_strokes(still_table)
  pointer.move(1, :in_cells(vec2(70, 0)))
  expect pointer.take_strokes(still_table) == [Stroke { from: vec2(50, 0), to: vec2(60, 0) }]
  for point in [vec2(70, 70), vec2(-70, 70), vec2(-70, 0), vec2(-70, 0)] {
    pointer.move(1, :in_cells(point))
    expect pointer.take_strokes(still_table).is_empty()
  }

  pointer.move(1, :in_cells(vec2(-50, 0)))
  expect pointer.take_strokes(still_table) == [Stroke { from: vec2(-60, 0), to: vec2(-50, 0) }]
}

test "the moves between two ticks make one stroke" {
  var pointer = Pointer()
  pointer.press(1, :in_cells(vec2(5, 0)))
  _ = pointer.take_strokes(still_table)
  for x in [6, 7, 8] { pointer.move(1, :in_cells(vec2(F32(x), 0))) }
  expect pointer.take_strokes(still_table) == [Stroke { from: vec2(5, 0), to: vec2(8, 0) }]
}

test "a drag keeps its last stretch, though it's let go before the next tick" {
  var pointer = Pointer()
  pointer.press(1, :in_cells(vec2(5, 0)))
  _ = pointer.take_strokes(still_table)
  pointer.move(1, :in_cells(vec2(40, 0)))
  pointer.release(1)
  expect pointer.take_strokes(still_table) == [Stroke { from: vec2(5, 0), to: vec2(40, 0) }]
}

test "a second finger is ignored" {
  var pointer = Pointer()
  pointer.press(1, :in_cells(vec2(5, 0)))
  pointer.press(2, :in_cells(vec2(-30, 0)))
  pointer.move(2, :in_cells(vec2(-31, 0)))
  pointer.release(2)
  for _ in 0..2 {
    expect pointer.take_strokes(still_table).map(stroke => stroke.to) == [vec2(5, 0)]
  }
}

test "a pointer that's held through New pan goes on from where it is, with no second drop" {
  var pointer = Pointer(), turned = Turntable(6)
  turned.turn(5, 6, :standing)
  pointer.press(1, :in_cells(vec2(5, 0)))
  _ = pointer.take_strokes(turned)
  pointer.move(1, :in_cells(vec2(45, 0)))
  pointer.enter_new_pan()
  pointer.move(1, :in_cells(vec2(45, 9)))
  expect pointer.take_strokes(still_table) == [
    Stroke { from: vec2(45, 0), to: vec2(45, 0) },
    Stroke { from: vec2(45, 0), to: vec2(45, 9) },
  ]
}

test "a pointer in pixels slides within one picture, and jumps when that's resized" {
  var pointer = Pointer()
  pointer.press(1, :in_pixels(vec2(81, 71), vec2(142, 142)))
  _ = pointer.take_strokes(still_table)
  pointer.move(1, :in_pixels(vec2(91, 71), vec2(142, 142)))
  pointer.move(1, :in_pixels(vec2(92, 72), vec2(284, 284)))
  expect pointer.take_strokes(still_table) == [
    Stroke { from: vec2(10, 0), to: vec2(20, 0) },
    Stroke { from: vec2(-25, -35), to: vec2(-25, -35) },
  ]
}

test "a tap just before New pan isn't in the new pan, and one just after it is" {
  var pointer = Pointer()
  for x in [5, 30] {
    pointer.enter_new_pan()
    pointer.press(1, :in_cells(vec2(F32(x), 0)))
    pointer.release(1)
  }

  expect pointer.take_strokes(still_table).map(stroke => stroke.to) == [vec2(30, 0)]
}

// A drag goes through its points with a tick after each move, but it may begin and end between
// ticks. The points reach well beyond the wall.
type Points = List<(i8, i8)> where 1 <= it.size <= 4
data Drag { points: Points, is_slow_to_start: Bool, is_slow_to_end: Bool, is_slow_to_return: Bool }
type Drags = List<Drag> where it.size <= 3

fn path_of(drag: Drag) -> List<Vec2> { drag.points.map(((x, y)) => vec2(F32(x), F32(y)) * 0.6) }

fn strokes_from(drags: [Drag]) -> List<Stroke> {
  var pointer = Pointer(), strokes = List<Stroke>()
  for drag in drags {
    for k, point in path_of(drag) {
      if k == 0 { pointer.press(1, :in_cells(point)) } else { pointer.move(1, :in_cells(point)) }
      is_last = k == drag.points.size - 1
      waits = if is_last { drag.is_slow_to_end } else { k > 0 or drag.is_slow_to_start }
      if waits { strokes.append(pointer.take_strokes(still_table)) }
    }

    pointer.release(1)
    if drag.is_slow_to_return { strokes.append(pointer.take_strokes(still_table)) }
  }

  strokes.append(pointer.take_strokes(still_table))
  strokes
}

fn places_along(stroke: Stroke) -> List<Vec2> {
  List.filled_by(21, k => stroke.from.mix(stroke.to, F32(k) / 20))
}

fn is_on_any(strokes: [Stroke], place: Vec2) -> Bool {
  strokes.any(stroke => stroke.distance_to(place) < 0.01)
}

test "the strokes cover all the water that was dragged through, and nothing else" (drags: Drags) {
  dragged = drags.map(path_of).flat_map(path => List.filled_by(path.size, k => Stroke {
    from: path[max(k - 1, 0)],
    to: path[k],
  }))

  strokes = strokes_from(drags)
  for place in dragged.flat_map(places_along) {
    expect place.length() > 59.99 or is_on_any(strokes, place)
  }

  for place in strokes.flat_map(places_along) {
    expect place.length() < 60.01 and is_on_any(dragged, place)
  }

  // Each touch of the water lets one drop fall, just where it lands.
  expect strokes.filter(stroke => stroke.is_first).map(stroke => stroke.to)
    == drags.map(drag => path_of(drag)[0]).filter(place => place.length() <= 60)
}
