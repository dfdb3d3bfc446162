// Helpers for the tests that run and measure a pan without the page.
import math { tau }
import shading { Vec2, direction }
import ./clock { ticks_per_second }
import ./grid
import ./heatmeter { HeatMeter }
import ./pan { Dials, Pan, run_for_a_tick }
import ./survey { Survey }

// Runs a pan for so many seconds, and returns the meter that timed them.
pub fn run_with_meter(edit pan: Pan, dials: Dials, seconds: Int) -> HeatMeter {
  var meter = HeatMeter(pan.carried_into_rings())
  for _ in 0..seconds * ticks_per_second {
    run_for_a_tick(edit pan, dials)
    meter.tick(pan.carried_into_rings())
  }

  meter
}

// Ninety places, evenly spaced on a circle about the middle.
pub fn around(radius: F32) -> List<Vec2> {
  List.filled_by(90, k => direction(F32(k) / 90 * tau) * radius)
}

pub fn warm_depth_at(survey: Survey, place: Vec2) -> F32 { survey.warm[grid.cell_at(place)] }

// How much the depth of the warm water varies on the way around the pole.
pub fn waviness(survey: Survey) -> F32 {
  depths = around(36).map(place => warm_depth_at(survey, place))
  (depths.max() else 0) - (depths.min() else 0)
}
