// The pan's physics. The rim warms water and the ice chills it, so warm water spreads inward along
// the top while cold water creeps outward along the bottom. The spin bends both flows sideways.
// Nothing here makes a jet or a storm: they follow from that.
import shading { smoothstep }
import ./current { Current, Field, Forces }
import ./grid { Axis, Cell, cell_count }
import ./water { Source, Units, Water, full_depth }

// Gravity is weak, so that waves on the surface are slow enough to follow from cell to cell.
const gravity: F32 = 0.3
const warm_buoyancy: F32 = 0.2

const surface_drag: F32 = 0.0002
const bottom_drag: F32 = 0.004

// The share of the water that's warm where the ice has had its way.
const ice_warmth: F32 = 0.08

// How much of the way to its own warmth the rim or the ice can bring a cell in a step.
const heating_rate: F32 = 0.03

pub const top_spin: F32 = 10

// `spin` is in turns a minute, and is counterclockwise if it's positive, like the Earth seen from
// above the North Pole. `heater` runs from 0, which is as cold as the ice, to 1.
pub data Dials { spin: F32 = 6, heater: F32 = 0.8 }

// A Pan is unique so that it can stay in Wasm, where its steps are quickest.
pub unique type Pan { water: Water, upper: Current, lower: Current }

// The pan begins with a wavy front between cold and warm, so that there's weather at once.
export fn Pan.new(dials: Dials) -> Pan {
  water = Water.new(
    cell => units_of(starting_depths(cell, dials).0),
    cell => units_of(starting_depths(cell, dials).1),
  )
  var pan = Pan { water, upper: Current.still(), lower: Current.still() }
  pan.upper = Current.balancing(pan.pressure(:warm), bending_at(dials.spin))
  pan
}

// The depths of warm and cold water. Warm water stands just so much higher that the pressure on the
// bottom is even, and the cold layer can begin at rest.
fn starting_depths(cell: Cell, dials: Dials) -> (F32, F32) {
  warmth = starting_warmth(cell, dials)
  depth = 0.6 / (1 - warmth * warm_buoyancy / gravity)
  (depth * warmth, depth * (1 - warmth))
}

fn starting_warmth(cell: Cell, dials: Dials) -> F32 {
  place = grid.place_of(cell)
  angle = place.y.atan2(place.x)
  front = 36 + 8 * (5 * angle).sin() + 2 * (3 * angle + 1).sin() + 1.5 * (4 * angle).cos()
  shading.mix(ice_warmth, dials.rim_warmth(), smoothstep(-15, 15, place.length() - front))
}

fn Dials.rim_warmth(self) -> F32 { shading.mix(ice_warmth, 0.92, @heater) }

fn units_of(depth: F32) -> Units {
  Units((depth * full_depth).to_int_clamped(0, 2 * full_depth))
}

pub inline fn depth_of(units: Units) -> F32 { F32(units) * (1 / F32(full_depth)) }

export fn Pan.step(edit self, dials: Dials) {
  for axis in Axis.all {
    @water.trade(:warm, axis, @upper.wishes(@water.warm, axis))
    @water.trade(:cold, axis, @lower.wishes(@water.cold, axis))
  }

  for (cell, contact) in rim_contacts { @bring_toward(:rim, cell, dials.rim_warmth(), contact) }
  for (cell, contact) in ice_contacts { @bring_toward(:ice, cell, ice_warmth, contact) }

  bending = bending_at(dials.spin)
  @upper.accelerate(Forces { pressure: @pressure(:warm), bending, drag: drag_of(surface_drag) })
  @lower.accelerate(Forces { pressure: @pressure(:cold), bending, drag: drag_of(bottom_drag) })
}

// What there is to see from above: the current at the surface, and the depth of warm water.
pub data Survey { surface: Current, warmth: Field }

export fn Pan.survey(self) -> Survey { Survey { surface: @upper, warmth: @water.warm.map(depth_of) } }

// ## Heat

// The cells that the rim and the ice touch, and how firmly. Contact fades toward the open water.
const rim_contacts: List<(Cell, F32)> = contacts(:rim, grid.rim_radius, grid.pan_radius)
const ice_contacts: List<(Cell, F32)> = contacts(:ice, grid.ice_radius + 1, grid.ice_radius - 8)

fn contacts(source: Source, faint_radius: F32, firm_radius: F32) -> List<(Cell, F32)> {
  var found = List<(Cell, F32)>()
  for cell in 0..cell_count {
    contact = smoothstep(faint_radius, firm_radius, grid.place_of(cell).length())
    if source.reaches(cell) { found.push((cell, contact)) }
  }

  found
}

// Moves the share of a cell's water that's warm toward `warmth`.
fn Pan.bring_toward(edit self, source: Source, cell: Cell, warmth: F32, contact: F32) {
  (warm, cold) = (F32(@water.warm[cell]), F32(@water.cold[cell]))
  wish = ((warm + cold) * warmth - warm) * contact * heating_rate
  @water.heat(source, cell, i32(wish.to_int_clamped(-full_depth, full_depth)))
}

// ## Forces

// Both layers feel the height of the surface, but the cold one bears less where the water above it
// is warm and light.
fn Pan.pressure(self, layer: water.Layer) -> Field {
  buoyancy: F32 = if layer == :cold { warm_buoyancy } else { 0 }
  List.filled_by(cell_count, cell => {
    (warm, cold) = (depth_of(@water.warm[cell]), depth_of(@water.cold[cell]))
    gravity * (warm + cold) - buoyancy * warm
  })
}

// As on the globe, the spin bends a flow most at the pole, and less toward the rim.
const bending_per_turn: Field = List.filled_by(cell_count, cell => {
  from_pole = grid.place_of(cell).length() / grid.pan_radius
  0.011 * (1 - 0.4 * from_pole * from_pole)
})

fn bending_at(spin: F32) -> Field { bending_per_turn.map(bending => bending * spin) }

fn drag_of(friction: F32) -> Field { List.filled(cell_count, friction) }
