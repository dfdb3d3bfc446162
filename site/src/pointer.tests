import shading { vec2 }

const still_table = Turntable(0)

test "a drag is cut into strokes that join up" {
  var pointer = Pointer()
  pointer.move(1, vec2(1, 1))
  expect pointer.take_stroke(still_table) is none

  pointer.press(1, vec2(5, 0))
  expect pointer.take_stroke(still_table)
    == Stroke { from: vec2(5, 0), to: vec2(5, 0), is_first: true }
  pointer.move(1, vec2(9, 3))
  expect pointer.take_stroke(still_table) == Stroke { from: vec2(5, 0), to: vec2(9, 3) }
  pointer.release(1)
  expect pointer.take_stroke(still_table) is none
}

test "a tap between two ticks counts once, even though the finger has gone" {
  var pointer = Pointer()
  pointer.press(1, vec2(5, 0))
  pointer.release(1)
  expect pointer.take_stroke(still_table) is not none
  expect pointer.take_stroke(still_table) is none
}

test "a drag that goes around the outside of the pan makes no stroke across it" {
  var pointer = Pointer()
  pointer.press(1, vec2(50, 0))
  _ = pointer.take_stroke(still_table)
  pointer.move(1, vec2(0, 70))
  expect pointer.take_stroke(still_table) is none
  pointer.move(1, vec2(-50, 0))
  expect pointer.take_stroke(still_table)?.from == vec2(-50, 0)
}

test "a drag keeps its last stretch, though it's let go before the next tick" {
  var pointer = Pointer()
  pointer.press(1, vec2(5, 0))
  _ = pointer.take_stroke(still_table)
  pointer.move(1, vec2(40, 0))
  pointer.release(1)
  expect pointer.take_stroke(still_table) == Stroke { from: vec2(5, 0), to: vec2(40, 0) }
}

test "a second finger is ignored" {
  var pointer = Pointer()
  pointer.press(1, vec2(5, 0))
  pointer.press(2, vec2(-30, 0))
  pointer.move(2, vec2(-31, 0))
  pointer.release(2)
  for _ in 0..2 { expect pointer.take_stroke(still_table)?.to == vec2(5, 0) }
}

expect Stroke { from: vec2(0, 0), to: vec2(8, 0) }.distance_to(vec2(11, 4)) == 5
