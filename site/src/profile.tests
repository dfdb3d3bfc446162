import shading { Vec2 }
import ./current { Current }
import ./figures { Tenths, to_tenths }
import ./pan { Dials, Pan }

fn shown(means: RingMeans) -> (Tenths, Tenths, Tenths) {
  (to_tenths(means.warmth), to_tenths(means.top_wind), to_tenths(means.bottom_wind))
}

// Water that turns as one body, counterclockwise, by so many radians a second.
fn turning_by(radians: F32) -> Current {
  angle = radians / steps_per_second
  Current {
    across: List.filled_by(cell_count, cell => grid.place_of(cell).y * angle),
    down: List.filled_by(cell_count, cell => -grid.place_of(cell).x * angle),
  }
}

test "a new pan is cold and windy at ring 20, warm at ring 58, and has its jet between" {
  profile = Profile(Pan.under_way(Dials {}).survey())
  expect shown(profile.rings[20]) == (14.9, 8.7, -1.7)
  expect shown(profile.rings[58]) == (82.9, 2.6, -2.5)
  expect profile.jet(6).map(jet => (jet.ring, to_tenths(jet.wind))) == (30, 21.2)
}

test "each ring's wind is that of its own cells, from the first ring to the last" {
  survey = Survey { ..Pan(Dials {}).survey(), upper: turning_by(1), lower: turning_by(-2) }
  for ring, means in Profile(survey).rings {
    expect F64(ring) < F64(means.top_wind) < F64(ring + 1)
    expect (means.bottom_wind + means.top_wind * 2).abs() < 0.001
  }
}

test "warmth is a share of the ring's water, so deep cells count for more, and dry ones for nothing" {
  // The left half is 3 deep and all warm, and the right is 1 deep and all cold, but ring 0 is dry.
  survey = Survey {
    ..Pan(Dials {}).survey(),
    warm: field_of(place => if place.x < 0 and place.length() > 1 { 3 } else { 0 }),
    cold: field_of(place => if place.x > 0 and place.length() > 1 { 1 } else { 0 }),
  }

  rings = Profile(survey).rings
  expect rings[0].warmth == 0 and rings[1..].all(means => means.warmth == 75)
}

fn field_of(value_at: fn(Vec2) -> F32) -> current.Field {
  List.filled_by(cell_count, cell => value_at(grid.place_of(cell)))
}

fn jet_among(winds: [(Ring, Measure)], spin: F32) -> Jet? {
  var rings = List.filled(ring_count, RingMeans { warmth: 50, top_wind: 0, bottom_wind: 9 })
  for (ring, wind) in winds { rings[ring].top_wind = wind }
  Profile { rings }.jet(spin)
}

test jet_among {
  [(10, 4), (20, -9), (60, 5)], 6 => Jet { ring: 60, wind: 5 }
  [(0, -4), (20, 9)], -0.5        => Jet { ring: 0, wind: -4 }
  [(12, 3), (11, 3), (40, 3)], 6  => Jet { ring: 11, wind: 3 }
  [(10, 1)], 6                    => Jet { ring: 10, wind: 1 }
  [(10, 0.9999), (20, -9)], 6     => none
  [(10, 9), (20, -9)], 0          => none
}
