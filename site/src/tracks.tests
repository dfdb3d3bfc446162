import shading { vec2 }
import ./eddies { Life }

fn eddy_at(id: Int, x: Int, age: Int = 100) -> Eddy {
  Eddy {
    id,
    center: Spot(vec2(F32(x), 0)),
    turning: :clockwise,
    life: Life { eye: 0, speed: 0.05, is_low: true, age },
  }
}

fn spans(tracks: Tracks) -> List<(F32, F32)> {
  expect tracks.drawn.items() == tracks.pieces
  tracks.pieces.filter(piece => piece.width > 0).map(piece => (piece.from.x, piece.to.x))
}

test "a line follows its eddy, stays when that has gone, and is never joined to another's" {
  var tracks = Tracks()
  for x in [0, 2, 2, 4] { tracks.extend([eddy_at(1, x)]) }
  tracks.extend([])
  for x in [30, 32] { tracks.extend([eddy_at(2, x)]) }
  expect spans(tracks) == [(0, 2), (2, 4), (30, 32)]
}

test "a fleeting eddy leaves no line" {
  var tracks = Tracks()
  for x in [0, 2, 4] { tracks.extend([eddy_at(1, x, age: 10)]) }
  expect spans(tracks).is_empty()
}

test "once the map is full, a new piece replaces the oldest" {
  var tracks = Tracks()
  for x in [0, 2, 4] { tracks.extend([eddy_at(1, x)]) }
  tracks.laid = most_pieces
  tracks.extend([eddy_at(1, 6)])
  expect spans(tracks) == [(4, 6), (2, 4)]
}

test "a line that's been ended starts again where its eddy then is, and the others go on" {
  var tracks = Tracks()
  tracks.extend([eddy_at(1, 0), eddy_at(2, 30)])
  tracks.end_lines_except([eddy_at(2, 30)])
  for x in [10, 12] { tracks.extend([eddy_at(1, x), eddy_at(2, 32)]) }
  expect spans(tracks) == [(30, 32), (10, 12)]
}

// An eddy goes back and forth between 40 and 42 cells to the right of the center.
fn lay_elsewhere(edit tracks: Tracks, count: Int) {
  for k in 0..=count { tracks.extend([eddy_at(-1, 40 + k % 2 * 2)]) }
}

test "a path that was crossed once is still there after 15,000 more pieces" {
  set_time_limit(3m)
  var tracks = Tracks()
  for x in [0, 2, 4] { tracks.extend([eddy_at(1, x)]) }
  lay_elsewhere(edit tracks, 15_000)
  expect spans(tracks).has((0, 2))
}
