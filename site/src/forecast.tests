// These run the pan as the page does, and see whether what the page says comes true.
import math { tau }
import shading { Vec2, direction }
import ./bare_pan { around, warm_depth_at, waviness }
import ./circling { Turning }
import ./clock { tick_seconds, ticks_per_second }
import ./current { Current }
import ./eddies { Eddies, Eddy }
import ./grid
import ./pan { Pan, run_for_a_tick, top_spin }
import ./survey { Survey }
import ./turntable { Turntable }

// `earlier` has the storms as they were two seconds before.
data Weather { survey: Survey, storms: List<Eddy>, earlier: List<Eddy> }

// Opens on the page's first pan, turns the dials, and waits for half a minute.
fn weather_for(dials: Dials) -> Weather {
  weather_after(30, dials, Pan.under_way(Dials {}), Turntable(Dials {}.spin))
}

// The same from a pan that has stood still until it's smooth. That leaves waves nothing to grow
// from, so this waits for two minutes.
fn weather_from_calm(dials: Dials) -> Weather {
  var pan = Pan.under_way(Dials { spin: 0 })
  for _ in 0..2000 { pan.step(Dials { spin: 0 }) }
  weather_after(120, dials, pan, Turntable(0))
}

fn weather_after(seconds: Int, dials: Dials, take pan: Pan, take table: Turntable) -> Weather {
  var eddies = Eddies(), earlier = List<Eddy>()
  for ticks_left in reverse 0..seconds * ticks_per_second {
    table.turn(tick_seconds, dials.spin, :riding)
    run_for_a_tick(edit pan, Dials { ..dials, spin: table.spin })
    if ticks_left < 150 { eddies.tick(pan.survey()) }
    if ticks_left == 2 * ticks_per_second {
      earlier = eddies.all().filter(eddy => eddy.life.is_low)
    }
  }

  Weather { survey: pan.survey(), storms: eddies.all().filter(eddy => eddy.life.is_low), earlier }
}

// The mean of some measure of a current over the open water. It's given the direction outward, and
// the velocity.
fn mean(layer: Current, measure: fn(Vec2, Vec2) -> F32) -> F32 {
  places = [24, 30, 36, 44, 52].flat_map(radius => around(F32(radius)))
  places.sum(place => measure(place.normalize_or_zero(), layer.at(grid.cell_at(place))))
    / F32(places.size)
}

fn speed(survey: Survey) -> F32 { mean(survey.upper, (_, velocity) => velocity.length()) }

fn outflow(layer: Current) -> F32 { mean(layer, (outward, velocity) => outward.dot(velocity)) }

// The surface's speed around the pole, in the direction of the spin.
fn jet_speed(survey: Survey, spin: F32) -> F32 {
  mean(survey.upper, (outward, velocity) => velocity.cross(outward)) * spin / spin.abs()
}

// The number of waves whose pattern best fits the warmth on the way around the pole.
fn wave_count(survey: Survey) -> Int {
  fit = List.filled_by(12, count => {
    var sum = Vec2.zero()
    for k, place in around(36) {
      sum += direction(F32(count * k) / 90 * tau) * warm_depth_at(survey, place)
    }

    (count, sum.length())
  })

  fit[1..].max_by(((_, strength)) => strength)?.0 else 0
}

// Whether a storm is a pool of cold water that has warmer water all around it.
fn has_broken_off(survey: Survey, storm: Eddy) -> Bool {
  core = warm_depth_at(survey, storm.place())
  around(6).all(offset => warm_depth_at(survey, storm.place() + offset) > core)
}

fn has_wandered(weather: Weather, storm: Eddy) -> Bool {
  weather.earlier.any(was => was.id == storm.id and (was.place() - storm.place()).length() > 1.5)
}

fn strongest(storms: [Eddy]) -> F32 { storms.map(storm => storm.life.speed).max() else 0 }

// Every setting of the dials that has this forecast, with the spin in one direction.
fn range_of(forecast: Forecast) -> List<Dials> {
  way: F32 = if forecast == :southern { -1 } else { 1 }
  List
    .filled_by(21 * 21, k => Dials {
      spin: way * top_spin * F32(k / 21) / 20,
      heater: F32(k % 21) / 20,
    })
    .filter(dials => Forecast(dials) == forecast)
}

// The settings at which neither dial can be turned down without changing this forecast.
fn gentlest_for(forecast: Forecast) -> List<Dials> {
  range = range_of(forecast)
  range.filter(dials => range.all(other => {
    other == dials or other.spin.abs() > dials.spin.abs() or other.heater > dials.heater
  }))
}

// Each experiment that has this forecast, with the heater as it opens and at a quarter, and then
// the corners of the dials' range for it. So if a limit is moved, the new limit is what's tested.
fn dials_for(forecast: Forecast) -> List<Dials> {
  experiments = Experiment.all.flat_map(experiment => [
    Dials { spin: experiment.spin },
    Dials { spin: experiment.spin, heater: 0.25 },
  ])
  range = range_of(forecast)
  corners = range.filter(dials => {
    heaters = range.filter(other => other.spin == dials.spin).map(other => other.heater)
    [range[0].spin, range[range.size - 1].spin].has(dials.spin)
      and [heaters[0], heaters[heaters.size - 1]].has(dials.heater)
  })

  experiments.filter(dials => Forecast(dials) == forecast) + corners
}

expect Experiment.all.map(experiment => Forecast(Dials { spin: experiment.spin }))
  == [:overturning, :jet, :waves, :storms, :southern]

test "with almost no heat, the weather dies down" {
  set_time_limit(10m)
  weather = weather_for(each(dials_for(:dying)))
  opening = Pan.under_way(Dials {}).survey()
  var eddies = Eddies()
  eddies.tick(opening)
  expect speed(weather.survey) < 0.6 * speed(opening)
  expect strongest(weather.storms) < 0.6 * strongest(eddies.all().filter(eddy => eddy.life.is_low))
}

test "with no spin, the water overturns, and goes nowhere sideways" {
  set_time_limit(10m)
  Weather { survey, storms, .. } = weather_for(each(dials_for(:overturning)))
  expect outflow(survey.upper) < -0.95 * speed(survey) and speed(survey) > 0.04
  expect outflow(survey.lower) > 0.005 and storms.is_empty()
}

test "with less heat, the currents are slower and storms are no stronger" {
  set_time_limit(10m)
  dials = each(dials_for(:weak))
  (weak, usual) = (weather_for(dials), weather_for(Dials { spin: dials.spin }))
  expect speed(weak.survey) < 0.95 * speed(usual.survey)
  expect weak.storms.is_empty() or strongest(weak.storms) < strongest(usual.storms)
}

test "a slow spin makes one smooth, fast jet, which runs its way" {
  set_time_limit(10m)
  dials = each(dials_for(:jet) + [Dials { spin: -1.5 }])
  Weather { survey, storms, .. } = weather_for(dials)
  expect jet_speed(survey, dials.spin) > max(0.09, 0.95 * speed(survey))
  expect waviness(survey) < 0.05 and storms.is_empty()
}

test "a little more spin makes the jet ripple, though it still holds" {
  set_time_limit(10m)
  dials = each(dials_for(:verge).filter(dials => dials.spin < 3))
  Weather { survey, storms, .. } = weather_for(dials)
  expect jet_speed(survey, dials.spin) > 0.9 * speed(survey)
  expect 0.05 < waviness(survey) < 0.3 and storms.size <= 2
}

test "at 3 rpm and 60% heat, a calm pan stays smooth, so it isn't promised waves" {
  set_time_limit(10m)
  dials = Dials { spin: 3, heater: 0.6 }
  Weather { survey, storms, .. } = weather_from_calm(dials)
  expect waviness(survey) < 0.05 and storms.is_empty()
  expect Forecast(dials) != :waves
}

fn expect_waves(weather: Weather) {
  Weather { survey, storms, .. } = weather
  expect waviness(survey) > 0.4 and 3 <= wave_count(survey) <= 5
  expect wave_count(survey) <= storms.size <= wave_count(survey) + 2
}

test "a middling spin makes a few great waves, with a storm for each" {
  set_time_limit(10m)
  expect_waves(weather_for(each(dials_for(:waves) + [Dials { spin: -3.5 }])))
}

test "on the verge, a faster spin keeps the waves that the pan already has" {
  set_time_limit(10m)
  faster = dials_for(:verge).filter(dials => dials.spin >= 3)
  expect_waves(weather_for(each(faster + [Dials { spin: 3, heater: 0.6 }])))
}

test "the waves that are promised grow from a calm pan too" {
  set_time_limit(10m)
  expect_waves(weather_from_calm(each(gentlest_for(:waves))))
}

fn expect_storms(weather: Weather, turning: Turning) {
  expect weather.storms.size >= 3 and weather.storms.all(storm => storm.turning == turning)
  expect weather.storms.any(storm => has_broken_off(weather.survey, storm))
  expect weather.storms.any(storm => has_wandered(weather, storm))
}

test "a fast spin breaks off cold pools, which wander as counterclockwise storms" {
  set_time_limit(10m)
  expect_storms(weather_for(each(dials_for(:storms))), :counterclockwise)
}

test "in the south, they turn clockwise" {
  set_time_limit(10m)
  expect_storms(weather_for(each(dials_for(:southern))), :clockwise)
}

test "the storms that are promised grow from a calm pan too" {
  set_time_limit(10m)
  dials = each(gentlest_for(:storms) + gentlest_for(:southern))
  turning = if dials.spin > 0 { Turning.counterclockwise } else { :clockwise }
  expect_storms(weather_from_calm(dials), turning)
}
