import shading { vec2 }
import ./stroke { Stroke }

// A piece anywhere in the pan, from one to about six cells long.
data Laid { x: i16, y: i16, angle: u8, length: u8, turning: Turning }
type Lays = List<Laid> where it.size <= 6

fn Laid.stroke(self) -> Stroke {
  from = vec2(F32(@x), F32(@y)) / 600
  Stroke { from, to: from + shading.direction(F32(@angle)) * (1 + F32(@length) / 50) }
}

test "the map shows all along each piece, nowhere else, and never less than before" (lays: Lays) {
  set_time_limit(3m)
  var map = TrackMap()
  for laid in lays {
    stroke = laid.stroke()
    along = List.filled_by(9, k => stroke.from.mix(stroke.to, F32(k) / 8))
    before = along.map(place => map.color_at(place, 1).a)
    map.add(stroke.from, stroke.to, laid.turning)
    for k, place in along {
      expect map.crossings(Spot(place), laid.turning) > 0.1 and map.color_at(place, 1).a > before[k]
    }
  }

  expect map.drawn.items() == map.counts
  for slot, count in map.counts {
    if count == 0 { continue }
    place = vec2(F32(slot / 2 % 256), F32(slot / 512)) / 2 - 63.5
    expect lays.any(
      laid => laid.turning == Turning.all[slot % 2] and laid.stroke().distance_to(place) < 0.71
    )
  }
}

fn crossed(clockwise: Int, counterclockwise: Int) -> Rgba {
  var map = TrackMap()
  for _ in 0..clockwise { map.add(vec2(-1, 0), vec2(1, 0), :clockwise) }
  for _ in 0..counterclockwise { map.add(vec2(0, -1), vec2(0, 1), :counterclockwise) }
  map.color_at(vec2(0, 0), 1)
}

test "more crossings are stronger, up to a limit that leaves the water showing" {
  set_time_limit(3m)
  strengths = [0, 1, 2, 10, 100, 61_000].map(times => crossed(times, 0).a)
  for k in 1..strengths.size { expect strengths[k - 1] < strengths[k] < 0.4 }
  expect crossed(70_000, 0).a == strengths[5]
}

test "where both kinds have passed, their colors are mixed by how often each has" {
  (color, wanted) = (crossed(1, 3), srgb(0x62f2dc) * 0.25 + srgb(0xffd24d) * 0.75)
  expect (color.r - wanted.r).abs() < 0.001 and (color.b - wanted.b).abs() < 0.001
}

test "a new GPU gets the whole map" {
  var map = TrackMap()
  map.add(vec2(-1, 0), vec2(1, 0), :clockwise)
  map.drawn = TrackMap().drawn
  map.move_to_new_gpu()
  expect map.color_at(vec2(0, 0), 1) == crossed(1, 0)
}
