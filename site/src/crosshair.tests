import ./stroke { Stroke }
import ./turntable { Turntable }

fn strokes_after(ticks: Int, edit crosshair: Crosshair, edit hand: Pointer) -> List<Stroke> {
  var strokes = List<Stroke>()
  for _ in 0..ticks {
    crosshair.tick(edit hand)
    strokes.append(hand.take_strokes(Turntable(0)))
  }

  strokes
}

test "arrows that are held glide, and with Space they drag, however often the keys repeat" {
  var crosshair = Crosshair(), hand = Pointer()
  for key in [" ", "ArrowRight", "ArrowDown", " ", "ArrowDown"] {
    expect crosshair.key_down(key, edit hand)
  }

  expect strokes_after(2, edit crosshair, edit hand) == [
    Stroke { from: vec2(0, -40), to: vec2(0, -40), is_first: true },
    Stroke { from: vec2(0, -40), to: vec2(1.5, -38.5) },
    Stroke { from: vec2(1.5, -38.5), to: vec2(2, -38) },
  ]

  for key in [" ", "ArrowDown"] { crosshair.key_up(key, edit hand) }
  expect strokes_after(4, edit crosshair, edit hand).is_empty() and crosshair.point == vec2(4, -38)
}

test "the crosshair stops at the wall, where it still touches the water" {
  var crosshair = Crosshair(), hand = Pointer()
  for key in [each(Arrow.all).key_name, " "] { _ = crosshair.key_down(key, edit hand) }
  _ = strokes_after(300, edit crosshair, edit hand)
  expect crosshair.point.length() > 59 and strokes_after(1, edit crosshair, edit hand).size == 1
}

test "the keys don't move or lift a mouse that's down" {
  var crosshair = Crosshair(), hand = Pointer()
  hand.press(1, :in_cells(vec2(5, 0)))
  for key in [" ", "ArrowLeft"] { _ = crosshair.key_down(key, edit hand) }
  crosshair.let_go(edit hand)
  expect strokes_after(2, edit crosshair, edit hand).map(stroke => stroke.to)
    == [vec2(5, 0), vec2(5, 0)]
}

test "Tab is left to the browser" {
  var crosshair = Crosshair(), hand = Pointer()
  expect not crosshair.key_down("Tab", edit hand)
}
