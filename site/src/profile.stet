// The weather from pole to rim, a ring at a time, and the jet that it shows.
import ./clock { steps_per_second }
import ./figures { Measure, first_greatest, measure_of }
import ./grid { Ring, cell_count, ring_count }
import ./survey { Survey }

// `warmth` is the percent of a ring's water that's warm. The winds are those along the ring, in
// cells a second, and are positive counterclockwise.
pub data RingMeans { warmth: Measure, top_wind: Measure, bottom_wind: Measure }

pub data Profile { rings: List<RingMeans> } where rings.size == ring_count

data Sums { cells: Int = 0, warm: F64 = 0, cold: F64 = 0, top_wind: F64 = 0, bottom_wind: F64 = 0 }

pub fn Profile.new(survey: Survey) -> Profile {
  var rings = List.filled(ring_count, Sums {})
  for cell in 0..cell_count {
    ring = grid.ring_of(cell) else continue
    outward = grid.place_of(cell).normalize_or_zero()
    edit sums = rings[ring]
    sums.cells += 1
    sums.warm += F64(survey.warm[cell])
    sums.cold += F64(survey.cold[cell])
    sums.top_wind += F64(survey.upper.at(cell).cross(outward))
    sums.bottom_wind += F64(survey.lower.at(cell).cross(outward))
  }

  Profile {
    rings: rings.map(sums => RingMeans {
      warmth: measure_of(percent_warm(sums.warm, sums.cold)),
      top_wind: measure_of(sums.top_wind / F64(sums.cells) * steps_per_second),
      bottom_wind: measure_of(sums.bottom_wind / F64(sums.cells) * steps_per_second),
    }),
  }
}

// A place that has run dry has no warmth.
pub fn percent_warm(warm: F64, cold: F64) -> F64 {
  if warm == 0 { 0 } else { 100 * warm / (warm + cold) }
}

// `wind` is the ring's top wind, so it's negative if the jet is clockwise.
pub data Jet { ring: Ring, wind: Measure }

const slowest_jet: Measure = 1

// `spin` is the turntable's, and is positive counterclockwise.
pub fn Profile.jet(self, spin: F32) -> Jet? {
  claim (result is none) == every ring in @rings {
    not (spin > 0 and ring.top_wind >= 1) and not (spin < 0 and ring.top_wind <= -1)
  }

  claim if result is some(jet) {
    jet.wind == @rings[jet.ring].top_wind and every k, ring in @rings {
      lead = if spin > 0 { jet.wind - ring.top_wind } else { ring.top_wind - jet.wind }
      if k < jet.ring { lead > 0 } else { lead >= 0 }
    }
  }

  // A wind that blows against the pan is never called the jet, however fast it is.
  claim if result is some(jet) { (jet.wind > 0 and spin > 0) or (jet.wind < 0 and spin < 0) }

  way = if spin > 0 { 1 } else if spin < 0 { -1 } else { return none }
  speeds = @rings.map(ring => ring.top_wind * way)
  ring = first_greatest(speeds)
  if speeds[ring] < slowest_jet { return none }
  Jet { ring, wind: @rings[ring].top_wind }
}
