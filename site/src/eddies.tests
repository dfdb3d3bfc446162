import math { tau }
import shading { direction, exp }
import ./pan { Dials, Pan, run_for_a_tick }
import ./stroke { Stroke }

// Level water with a whirl in it, which is clockwise if `strength` is positive.
fn whirl(center: Vec2, strength: F32) -> Survey {
  var upper = Current.still()
  for cell in 0..grid.cell_count {
    offset = grid.place_of(cell) - center
    upper.across[cell] = whirl_velocity(offset + vec2(0.5, 0), strength).x
    upper.down[cell] = whirl_velocity(offset + vec2(0, 0.5), strength).y
  }

  zeros = current.zeros()
  Survey {
    upper,
    lower: Current.still(),
    warm: zeros,
    cold: zeros,
    chilled: zeros,
    drawn_bottom: zeros,
    real_bottom: zeros,
  }
}

fn whirl_velocity(offset: Vec2, strength: F32) -> Vec2 {
  vec2(-offset.y, offset.x) * (strength * exp(-offset.length_squared() / 80))
}

test "an eddy is found between cells, with its direction" {
  var eddies = Eddies()
  eddies.tick(whirl(vec2(20.2, -31.7), -0.02))
  [eddy] = eddies.all() else panic("there should be one eddy")
  expect eddy.turning == :counterclockwise and (eddy.place() - vec2(20.2, -31.7)).length() < 0.05
}

test "an eddy keeps its id as it moves, and is dropped as soon as the water stops" {
  var eddies = Eddies()
  for k in 0..25 { eddies.tick(whirl(vec2(F32(k) * 0.5, 30), 0.02)) }
  expect eddies.all().map(eddy => (eddy.id, eddy.life.age)) == [(0, 25)]

  eddies.tick(whirl(vec2(12, 30), 0))
  expect eddies.all().is_empty()
}

test "a new pan's eddies are those that a first tick would find, but they haven't aged" {
  survey = Pan.under_way(Dials {}).survey()
  var ticked = Eddies()
  ticked.tick(survey)
  expect ticked.all().size == 8
  expect Eddies.found_in(survey).all()
    == ticked.all().map(eddy => Eddy { ..eddy, life: Life { ..eddy.life, age: 0 } })
}

test "a whirl that reverses is another eddy" {
  var eddies = Eddies()
  eddies.tick(whirl(vec2(0, 30), 0.02))
  for _ in 0..ticks_per_search { eddies.tick(whirl(vec2(0, 30), -0.02)) }
  expect eddies.all().map(eddy => (eddy.id, eddy.turning)) == [(1, :counterclockwise)]
}

test "the pan makes storms by itself, and they turn the way that it does" {
  set_time_limit(3m)
  (spin, with_spin) = each((6, Turning.counterclockwise), (-6, Turning.clockwise))
  dials = Dials { spin: F32(spin) }
  var pan = Pan.new(dials), eddies = Eddies()
  for _ in 0..1200 { pan.step(dials) }
  eddies.tick(pan.survey())
  expect eddies.all().count(eddy => eddy.life.is_low) >= 2
  expect eddies.all().all(eddy => eddy.life.is_low == (eddy.turning == with_spin))
}

// The velocity between cells, as the streaks on the page show it.
fn velocity_at(surface: Current, place: Vec2) -> Vec2 {
  corner = grid.cell_at(place - 0.5)
  share = place - grid.place_of(corner)
  top = surface.at(corner).mix(surface.at(corner + 1), share.x)
  top.mix(surface.at(corner + side).mix(surface.at(corner + side + 1), share.x), share.y)
}

// This looks at far more points than circling.stet does, and shares none of its sums.
fn goes_all_around(surface: Current, eddy: Eddy) -> Bool {
  sign: F32 = if eddy.turning == :clockwise { 1 } else { -1 }
  offsets = List.filled_by(90, k => direction(F32(k) / 90 * tau) * 4)
  offsets.all(offset => offset.cross(velocity_at(surface, eddy.place() + offset)) * sign > 0)
}

test "an eddy that moves quickly doesn't leave its badge behind" {
  var eddies = Eddies()
  for k in 0..25 {
    survey = whirl(vec2(F32(k) * 1.5 - 20, 30), 0.02)
    eddies.tick(survey)
    expect eddies.all().map(eddy => (eddy.id, goes_all_around(survey.upper, eddy))) == [(0, true)]
  }
}

test "a center that's only jostled is drawn almost still" {
  var eddies = Eddies()
  for k in 0..20 { eddies.tick(whirl(vec2(10 + F32(k % 2), 30), 0.02)) }
  expect (eddies.all()[0].place() - vec2(10.5, 30)).length() < 0.1
}

type Handling = stir | warm | chill

test "water goes all around each badge, however the pan is handled" {
  set_time_limit(3m)
  handling = each(Handling.all)
  var pan = Pan.under_way(Dials {}), eddies = Eddies(), checked = 0
  for tick in 0..150 {
    // The pointer goes round in small circles, and moves elsewhere twice a second.
    middle = direction(shading.random(tick / 30) * tau) * 38
    path = [tick, tick + 1].map(time => middle + direction(F32(time) * 0.15) * 6)
    match handling {
      :stir => pan.stir(Stroke { from: path[0], to: path[1] })
      :warm => pan.touch(path[1], :warm)
      :chill => pan.touch(path[1], :chill)
    }

    run_for_a_tick(edit pan, Dials {})
    eddies.tick(pan.survey())
    for eddy in eddies.all() { expect goes_all_around(pan.upper, eddy) }
    checked += eddies.all().size
  }

  expect checked > 400
}

test "a storm is still a low when a ridge has just been drawn under it" {
  var pan = Pan.under_way(Dials {}), eddies = Eddies()
  eddies.tick(pan.survey())
  storms = eddies.all().filter(eddy => eddy.life.is_low)
  expect storms.size >= 3

  for storm in storms {
    pan.raise_ridge(Stroke { from: storm.place(), to: storm.place() })
  }

  eddies.tick(pan.survey())
  expect eddies.all().filter(eddy => eddy.life.is_low).map(eddy => eddy.id)
    == storms.map(storm => storm.id)
}

// After 36 ticks the opening pan has an eddy that the search hasn't yet come to.
fn paused_pan() -> (Pan, Eddies) {
  var pan = Pan.under_way(Dials {}), eddies = Eddies()
  for _ in 0..36 {
    run_for_a_tick(edit pan, Dials {})
    eddies.tick(pan.survey())
  }

  (pan, eddies)
}

test "handling a paused pan ages no eddy, and changes only those that are near a stir" {
  set_time_limit(3m)
  handling = each(Handling.all)
  var (pan, eddies) = paused_pan()
  first = eddies.all()
  for k in 0..60 {
    (earlier, place) = (eddies.all(), direction(shading.random(k) * tau) * 58 * shading.random(-k))
    match handling {
      :stir => pan.stir(Stroke { from: place + direction(F32(k)), to: place })
      :warm => pan.touch(place, :warm)
      :chill => pan.touch(place, :chill)
    }

    eddies.recheck(pan.survey())
    expect eddies.all().filter(eddy => (eddy.place() - place).length() > 17)
      == earlier.filter(eddy => (eddy.place() - place).length() > 17)
    for eddy in eddies.all() {
      expect goes_all_around(pan.upper, eddy)
      expect eddy.life.age == (first.first_where(was => was.id == eddy.id)?.life.age else 0)
    }
  }

  expect (eddies.all() == first) == (handling != :stir)
}

test "while paused, an eddy is found, follows its whirl, and goes with it" {
  var eddies = Eddies()
  eddies.tick(whirl(vec2(0, 30), 0))
  eddies.recheck(whirl(vec2(0, 30), 0.02))
  expect eddies.all().map(eddy => eddy.id) == [0]

  for k in 1..=10 { eddies.recheck(whirl(vec2(F32(k), 30), 0.02)) }
  expect eddies.all().map(eddy => (eddy.id, eddy.life.age, eddy.place().x > 6)) == [(0, 0, true)]

  eddies.recheck(whirl(vec2(10, 30), 0))
  expect eddies.all().is_empty()
}
