import ./clock { tick_seconds, ticks_per_second }

fn view_after(seconds: Int, take table: Turntable, viewpoint: Viewpoint) -> View {
  for _ in 0..seconds * ticks_per_second { table.turn(tick_seconds, table.spin, viewpoint) }
  table.view(vec2(500, 500))
}

fn is_close(a: Vec2, b: Vec2) -> Bool { (a - b).length() < 0.01 }

test "at five turns a minute, someone standing sees the pan go a quarter turn in three seconds" {
  view = view_after(3, Turntable { spin: 5, riding: 0 }, :standing)
  expect is_close(view.from_pan(vec2(10, 0)), vec2(0, -10))
  expect is_close(view.to_pan(vec2(0, -10)), vec2(10, 0))
  expect is_close(view.to_room(vec2(10, 0)), vec2(10, 0))
}

test "a rider sees the pan keep still, and the room go round the other way" {
  view = view_after(3, Turntable(5), :riding)
  expect is_close(view.from_pan(vec2(10, 0)), vec2(10, 0))
  expect is_close(view.to_room(vec2(0, 10)), vec2(10, 0))
}

test "the table takes time to reverse, and then holds its new speed exactly" {
  var table = Turntable(6)
  table.turn(1, -6, :riding)
  expect table.spin == 2
  for _ in 0..3 { table.turn(1, -6, :riding) }
  expect table.spin == -6
}
