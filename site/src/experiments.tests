// These measure a new pan of each experiment, for longer than would be quick on the page.
import ./bare_pan { run_with_meter }
import ./clock { ticks_per_second }
import ./eddies { Eddies }
import ./figures { Tenths, to_tenths }
import ./forecast { Experiment }
import ./heatmeter { HeatMeter }
import ./pan { Dials, Pan, run_for_a_tick }
import ./profile { Profile }
import ./waves

data Measured { profile: Profile, waves: Int?, heat_to_pole: Tenths? }

fn after_a_minute(experiment: Experiment) -> Measured {
  dials = Dials { spin: experiment.spin }
  var pan = Pan.under_way(dials)
  meter = run_with_meter(edit pan, dials, seconds: 60)
  Measured {
    profile: Profile(pan.survey()),
    waves: waves.strongest(waves.amplitudes(pan.survey())),
    heat_to_pole: meter.millions_a_second(36),
  }
}

test "Still has no jet and no waves, and carries the most heat" {
  set_time_limit(12m)
  still = after_a_minute(:still)
  expect still.profile.jet(0) is none and still.waves is none and still.heat_to_pole == 2223.8
}

test "Jet has a fast jet near the pole and no waves, and its bottom wind blows the other way" {
  set_time_limit(12m)
  slow = after_a_minute(:jet)
  expect slow.profile.jet(1.5).map(jet => (jet.ring, to_tenths(jet.wind))) == (18, 44.5)
  expect slow.waves is none and slow.heat_to_pole == 130.3
  expect to_tenths(slow.profile.rings[36].bottom_wind) == -9.7
}

test "Waves has three waves, which carry more heat than the smooth jet" {
  set_time_limit(12m)
  wavy = after_a_minute(:waves)
  expect wavy.waves == 3 and wavy.heat_to_pole == 155.6
}

// README.md gives these figures, for a person who pauses by hand.
test "on whichever tick Still is paused from 18 to 22 seconds, its row goes by the whole seconds" {
  set_time_limit(12m)
  heat_from_18: List<Tenths> = [2201.5, 2191.4, 2184.6, 2181.6, 2182.5]
  dials = Dials { spin: 0 }
  var pan = Pan.under_way(dials)
  var meter = HeatMeter(pan.carried_into_rings()), eddies = Eddies.found_in(pan.survey())
  for ticks in 1..23 * ticks_per_second {
    run_for_a_tick(edit pan, dials)
    meter.tick(pan.carried_into_rings())
    eddies.tick(pan.survey())
    seconds = ticks / ticks_per_second
    if seconds < 18 { continue }
    expect meter.millions_a_second(36) == heat_from_18[seconds - 18]
    expect waves.strongest(waves.amplitudes(pan.survey())) is none and eddies.all().is_empty()
  }
}
