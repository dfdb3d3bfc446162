import math { tau }
import shading { Vec2, direction, vec2 }
import ./handling { margin_of }
import ./pointer { Pointer }
import ./turntable { Turntable }

// A point of a line, which may be well beyond the wall, and the way that a second pass strays from
// it.
data Bend { x: i8, y: i8, straying: u8 }
type Line = List<Bend> where 1 <= it.size <= 4

fn Bend.point(self) -> Vec2 { vec2(F32(@x), F32(@y)) * 0.55 }

fn Bend.two_cells_off(self) -> Vec2 { @point() + direction(F32(@straying) / 16 * tau) * 2 }

fn strokes_through(points: [Vec2], margin: F32 = 0) -> List<Stroke> {
  var pointer = Pointer(), strokes = List<Stroke>()
  for k, point in points {
    if k == 0 { pointer.press(1, :in_cells(point)) } else { pointer.move(1, :in_cells(point)) }
    strokes.append(pointer.take_strokes(Turntable(0), margin))
  }

  strokes
}

test "one pass of Flatten levels all of any ridge, though the hand is 2 cells off" (line: Line) {
  var ridges = Ridges.flat()
  for stroke in strokes_through(line.map(bend => bend.point())) { ridges.raise(stroke) }
  for stroke in strokes_through(line.map(bend => bend.two_cells_off()), margin_of(:flatten)) {
    ridges.flatten(stroke)
  }

  expect ridges.drawn_bottom.all(drawn => drawn == 0)
}

test "Flatten raises no cell, and changes none that's over 14 from the hand" (
  from: Bend,
  to: Bend,
) {
  hand = Stroke { from: from.point(), to: to.point() }
  height = each(0, crest_height / 3, crest_height)
  var ridges = Ridges {
    drawn_bottom: List.filled(grid.cell_count, height),
    real_bottom: current.zeros(),
  }

  for stroke in strokes_through([hand.from, hand.to], margin_of(:flatten)) {
    ridges.flatten(stroke)
  }

  for cell, drawn in ridges.drawn_bottom {
    expect 0 <= drawn <= height
    expect drawn == height or hand.distance_to(grid.place_of(cell)) <= 14
  }
}
