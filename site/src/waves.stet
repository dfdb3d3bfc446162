// Counts the waves in the warmth around the pole.
import math { tau }
import ./figures { Measure, first_greatest, measure_of }
import ./grid { Cell, cell_count }
import ./profile { percent_warm }
import ./survey { Survey }

const measured_ring = 36
const most_waves = 12

// This is in percentage points.
const least_amplitude: Measure = 2

// Half of the height from crest to trough, for each wave number from 1 up.
pub type Amplitudes = List<Measure> where it.size == most_waves

// A cell of the ring. Those are unevenly spaced, so each has the `share` of the circle that's
// nearest to it. Weighing them equally would misjudge some waves by a twelfth.
data Station { cell: Cell, angle: F64, share: F64 }

const stations: List<Station> = find_stations()

fn find_stations() -> List<Station> {
  all: List<Cell> = List.filled_by(cell_count, cell => cell)
  cells = all.filter(cell => grid.ring_of(cell) == measured_ring).sorted_by(angle_of)
  List.filled_by(cells.size, k => {
    (before, after) = (cells[(k - 1).floor_mod(cells.size)], cells[(k + 1) % cells.size])
    turns = (angle_of(after) - angle_of(before)) / tau
    Station { cell: cells[k], angle: angle_of(cells[k]), share: (turns - turns.floor()) / 2 }
  })
}

fn angle_of(cell: Cell) -> F64 {
  place = grid.place_of(cell)
  F64(place.y).atan2(F64(place.x))
}

pub fn amplitudes(survey: Survey) -> Amplitudes {
  mean = stations.sum(station => warmth_at(survey, station.cell) * station.share)
  List.filled_by(most_waves, k => {
    var cosine = 0.0, sine = 0.0
    for station in stations {
      excess = (warmth_at(survey, station.cell) - mean) * station.share
      cosine += excess * (F64(k + 1) * station.angle).cos()
      sine += excess * (F64(k + 1) * station.angle).sin()
    }

    measure_of(2 * cosine.hypot(sine))
  })
}

fn warmth_at(survey: Survey, cell: Cell) -> F64 {
  percent_warm(F64(survey.warm[cell]), F64(survey.cold[cell]))
}

// The wave number that has the greatest amplitude.
pub fn strongest(amplitudes: Amplitudes) -> Int? {
  claim (result is none) == every amplitude in amplitudes { amplitude < 2 }
  claim if result is some(waves) {
    1 <= waves <= 12 and every k, other in amplitudes {
      if k + 1 < waves { other < amplitudes[waves - 1] } else { other <= amplitudes[waves - 1] }
    }
  }

  best = first_greatest(amplitudes)
  if amplitudes[best] < least_amplitude { none } else { best + 1 }
}
