// What the page tells a person to look for, once the water has settled over a flat bottom.
import ./pan { Dials }

// Each of these spins gives a different kind of weather.
pub table Experiment | label: Str | spin: F32 {
  still              | "Still"    | 0
  jet                | "Jet"      | 1.5
  waves              | "Waves"    | 3.5
  storms             | "Storms"   | 6
  south              | "South"    | -6
}

pub table Forecast | words: Str {
  dying            | "With so little heat to carry to the pole, the weather dies down."
  overturning      | "Warm water runs straight to the pole, sinks, and returns along the bottom."
  weak             | "With less heat to carry, the currents are slower, and storms are weaker or don't form."
  jet              | "The spin bends the poleward flow into one smooth, fast jet."
  verge            | "The jet is on the verge of buckling. It may stay smooth, or ripple into waves."
  waves            | "The jet buckles into a few great waves, with a storm in each."
  storms           | "Tongues of cold water break off the jet, and wander away as storms."
  southern         | "As in the southern half of the globe, storms now turn clockwise."
}

// These limits were measured. If the physics changes, forecast.tests shows which have to move.
pub fn Forecast.new(dials: Dials) -> Forecast {
  speed = dials.spin.abs()
  if dials.heater < 0.1 { return :dying }
  if speed == 0 { return :overturning }
  if dials.heater < 0.6 { return :weak }
  if speed <= 2 { return :jet }

  // With less heat, it takes more spin to buckle a smooth jet, though old waves may last.
  if speed < 3 or speed * dials.heater < 2.65 { return :verge }
  if speed <= 4.5 { return :waves }
  if dials.spin < 0 { :southern } else { :storms }
}
