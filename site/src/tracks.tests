import shading { Rgba, vec2 }
import ./eddies { Life }
import ./surface { Mapping }

fn eddy_at(id: Int, x: Int, age: Int = 100) -> Eddy {
  Eddy {
    id,
    center: Spot(vec2(F32(x), 0)),
    turning: :clockwise,
    life: Life { eye: 0, speed: 0.05, is_low: true, age },
  }
}

fn spans(tracks: Tracks) -> List<(F32, F32)> {
  expect tracks.drawn.items() == tracks.pieces
  tracks.pieces.filter(piece => piece.width > 0).map(piece => (piece.from.x, piece.to.x))
}

test "a line follows its eddy, stays when that has gone, and is never joined to another's" {
  var tracks = Tracks()
  for x in [0, 2, 2, 4] { tracks.extend([eddy_at(1, x)]) }
  tracks.extend([])
  for x in [30, 32] { tracks.extend([eddy_at(2, x)]) }
  expect spans(tracks) == [(0, 2), (2, 4), (30, 32)]
}

test "a fleeting eddy leaves no line" {
  var tracks = Tracks()
  for x in [0, 2, 4] { tracks.extend([eddy_at(1, x, age: 10)]) }
  expect spans(tracks).is_empty()
}

test "once there are too many lines, a new piece replaces the oldest, which goes on the map" {
  var tracks = Tracks()
  for x in [0, 2, 4] { tracks.extend([eddy_at(1, x)]) }
  tracks.laid = most_pieces
  tracks.extend([eddy_at(1, 6)])
  expect spans(tracks) == [(4, 6), (2, 4)]
  expect old_track(tracks, 1).a > 0 and old_track(tracks, 3.5).a == 0
}

test "an eddy that's moved while paused starts a new line, and the others go on" {
  var tracks = Tracks()
  tracks.extend([eddy_at(1, 0), eddy_at(2, 30)])
  tracks.end_moved_lines([eddy_at(1, 0), eddy_at(2, 30)], [eddy_at(1, 10), eddy_at(2, 30)])
  for x in [10, 12] { tracks.extend([eddy_at(1, x), eddy_at(2, 32)]) }
  expect spans(tracks) == [(30, 32), (10, 12)]
}

// An eddy goes back and forth between 40 and 42 cells to the right of the center.
fn lay_elsewhere(edit tracks: Tracks, count: Int) {
  for k in 0..=count { tracks.extend([eddy_at(-1, 40 + k % 2 * 2)]) }
}

// An eddy goes four cells to the right from `start`.
fn cross(edit tracks: Tracks, id: Int, start: Int, turning: Turning) {
  for x in 0..=4 by 2 { tracks.extend([Eddy { ..eddy_at(id, start + x), turning }]) }
}

// What's drawn over the Dark map at a place, once its lines have gone.
fn old_track(tracks: Tracks, x: F32, y: F32 = 0) -> Rgba {
  tracks.map.color_at(vec2(x, y), Mapping.dark.track_opacity)
}

fn shows_in(color: Rgba, hex: u32) -> Bool {
  wanted = shading.srgb(hex)
  color.a > 0.05
    and [color.r - wanted.r, color.g - wanted.g, color.b - wanted.b].all(gap => gap.abs() < 0.001)
}

test "a clockwise eddy's line is mint, and a counterclockwise one's is gold" {
  (turning, hex) = each((Turning.clockwise, 0x62f2dc), (Turning.counterclockwise, 0xffd24d))
  var tracks = Tracks()
  cross(edit tracks, 1, 0, turning)
  expect tracks.drawn.items()[..2].all(piece => shows_in(piece.color.opaque(), u32(hex)))
}

test "a path that was crossed once still shows after 40,000 more pieces, and fades no further" {
  set_time_limit(6m)
  var tracks = Tracks()
  cross(edit tracks, 1, 0, :clockwise)
  lay_elsewhere(edit tracks, 40_000)
  settled = old_track(tracks, 2)
  expect shows_in(settled, 0x62f2dc)

  lay_elsewhere(edit tracks, 40_000)
  expect old_track(tracks, 2) == settled
  expect old_track(tracks, 20).a == 0 and old_track(tracks, 2, y: 1.5).a == 0
  expect spans(tracks).size == 15_000

  tracks.move_to_new_gpu()
  expect old_track(tracks, 2) == settled
}

test "among old tracks, a place that was crossed ten times is stronger than one crossed once" {
  set_time_limit(6m)
  var tracks = Tracks()
  cross(edit tracks, 0, 0, :counterclockwise)
  for id in 1..=10 { cross(edit tracks, id, -30, :counterclockwise) }
  lay_elsewhere(edit tracks, 40_000)
  (once, often) = (old_track(tracks, 2), old_track(tracks, -28))
  expect shows_in(once, 0xffd24d) and shows_in(often, 0xffd24d) and often.a > once.a * 1.5
}

test "even the oldest line shows, and the newest is far brighter" {
  opacity = Mapping.dark.track_opacity
  expect line_opacity(15_000, opacity) > 0.09 and line_opacity(1, opacity) > 0.9
}
