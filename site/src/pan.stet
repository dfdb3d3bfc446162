// The pan's physics. The rim warms water and the ice chills it, so warm water spreads inward along
// the top while cold water creeps outward along the bottom. The spin bends both flows sideways.
// Nothing here makes a jet or a storm: they follow from that.
import shading { Vec2, smoothstep }
import ./caps { ByRing, RingLedgers }
import ./clock { steps_per_tick }
import ./current { Current, Field, Forces }
import ./grid { Axis, Cell, Edge, cell_count }
import ./heating { Touch }
import ./ridges { Ridges }
import ./stroke { Stroke }
import ./survey { Survey, Tally }
import ./water { Units, Water, full_depth }

// Gravity is weak, so that waves on the surface are slow enough to follow from cell to cell.
const gravity: F32 = 0.28
const warm_buoyancy: F32 = 0.2

// The cold layer rubs on the bottom. The warm one slides freely, except along the wall.
const bottom_drag: Field = List.filled(cell_count, 0.0025)

const surface_drag: Field = List.filled_by(cell_count, cell => {
  0.00005 + 0.003 * smoothstep(grid.rim_radius, grid.pan_radius, grid.place_of(cell).length())
})

// A ridge stands in the way of both layers. This is its drag for each unit of height.
const ridge_drag: F32 = 0.04

// The angle by which the spin bends a flow in one step, for each turn a minute.
const bending_per_turn: F32 = 0.011

pub const top_spin: F32 = 10

// `spin` is in turns a minute, and is counterclockwise if it's positive, like the Earth seen from
// above the North Pole. `heater` runs from 0, which is as cold as the ice, to 1.
pub data Dials { spin: F32 = 6, heater: F32 = 0.9 }

// A Pan is unique so that it can stay in Wasm, where its steps are quickest.
pub unique type Pan {
  pub readonly water: Water,
  pub readonly upper: Current,
  lower: Current,
  ridges: Ridges = Ridges.flat(),
  chilled: Field = current.zeros(),
}
  // Nothing that's done to a pan pours its water afresh, or restarts its accounts.
  claim every method {
    @water.poured == old @water.poured
      and @water.ledger.at_start == old @water.ledger.at_start
      and @water.rings.at_start == old @water.rings.at_start
  }
  // Only a touch is booked to the pointer, and only a step to the rim and the ice.
  claim every method except [touch] { @water.ledger.pointer == old @water.ledger.pointer }
  claim every method except [step] {
    @water.ledger.rim == old @water.ledger.rim and @water.ledger.ice == old @water.ledger.ice
  }
  // In the cap too, only a touch is booked to the pointer, and only a step to anything else.
  claim every method except [touch] { @water.rings.pointer == old @water.rings.pointer }
  claim every method except [step] {
    @water.rings == RingLedgers { ..old @water.rings, pointer: @water.rings.pointer }
  }
  // Any other tool leaves every unit of water where it is.
  claim every method except [step, touch] { @water == old @water }

// The pan begins with a wavy front between cold and warm.
pub fn Pan.new(dials: Dials) -> Pan {
  water =
    Water.new(cell => units_of(starting_depths(cell).0), cell => units_of(starting_depths(cell).1))
  var pan = Pan { water, upper: Current.still(), lower: Current.still() }
  pan.upper = Current.balancing(pan.pressure(:warm), dials.spin * bending_per_turn)
  pan
}

// A pan that has been running for long enough to have thrown off its first storms.
export fn Pan.under_way(dials: Dials) -> Pan {
  var pan = Pan.new(dials)
  for _ in 0..800 { pan.step(dials) }
  pan
}

// The depths of warm and cold water. Warm water stands just so much higher that the pressure on the
// bottom is even, and the cold layer can begin at rest.
fn starting_depths(cell: Cell) -> (F32, F32) {
  warmth = starting_warmth(cell)
  depth = 0.6 / (1 - warmth * warm_buoyancy / gravity)
  (depth * warmth, depth * (1 - warmth))
}

fn starting_warmth(cell: Cell) -> F32 {
  place = grid.place_of(cell)
  angle = place.y.atan2(place.x)
  front = 36 + 9 * (5 * angle + 1.2 * angle.sin()).sin() + 3 * (3 * angle + 1).sin()
  shading.mix(heating.ice_warmth, 0.74, smoothstep(-15, 15, place.length() - front))
}

fn units_of(depth: F32) -> Units {
  Units((depth * full_depth).to_int_clamped(0, 2 * full_depth))
}

inline fn depth_of(units: Units) -> F32 { F32(units) * (1 / F32(full_depth)) }

export fn Pan.step(edit self, dials: Dials) {
  for axis in Axis.all {
    @water.trade(:warm, axis, @upper.wishes(@water.warm, axis))
    @water.trade(:cold, axis, @lower.wishes(@water.cold, axis))
  }

  @chilled = heating.at_rim_and_ice(edit @water, dials.heater)
  @ridges.grow()
  (depth, bending) = (@depth(), dials.spin * bending_per_turn)
  (top, bottom) = (@drag(surface_drag), @drag(bottom_drag))
  @upper.accelerate(Forces { pressure: @pressure(:warm), drag: top, depth, bending })
  @lower.accelerate(Forces { pressure: @pressure(:cold), drag: bottom, depth, bending })
}

// This isn't a method, so that the claims above can name `step` as the only one that moves water.
pub fn run_for_a_tick(edit pan: Pan, dials: Dials) {
  for _ in 0..steps_per_tick { pan.step(dials) }
}

export fn Pan.survey(self) -> Survey {
  claim identical(result.upper, @upper)

  (warm, cold) = (@water.warm.map(depth_of), @water.cold.map(depth_of))
  Survey {
    upper: @upper,
    lower: @lower,
    warm,
    cold,
    chilled: @chilled,
    drawn_bottom: @ridges.drawn_bottom,
    real_bottom: @ridges.real_bottom,
  }
}

export fn Pan.tally(self) -> Tally {
  claim result.warm == @water.warm.sum() and result.ledger == @water.ledger
  claim result.warm + result.cold == @water.poured
  claim result.rings == @water.rings
  claim every edge: Edge {
    warm_in_cap = caps.sum_inside(result.warm_by_ring, edge)
    warm_in_cap == water.sum_in_cap(@water.warm, edge)
      and warm_in_cap == result.rings.balance_inside(edge)
  }

  Tally {
    warm: water.total(@water.warm),
    cold: water.total(@water.cold),
    ledger: @water.ledger,
    warm_by_ring: water.totals_by_ring(@water.warm),
    rings: @water.rings,
  }
}

// This is wanted on every tick, and is far quicker than a tally.
export fn Pan.carried_into_rings(self) -> ByRing { @water.rings.carried_in }

export fn Pan.has_ridge(self) -> Bool { @ridges.any_is_drawn() }

// ## Tools

// Warms or chills the water under the pointer.
export fn Pan.touch(edit self, place: Vec2, touch: Touch) {
  claim heating.is_touched_only_at(place, old @water, @water)
  claim heating.goes_one_way(touch, old @water, @water)

  heating.at_pointer(edit @water, place, touch)
}

export fn Pan.stir(edit self, stroke: Stroke) {
  @upper.stir(stroke)
  @lower.stir(stroke)
}

export fn Pan.raise_ridge(edit self, stroke: Stroke) { @ridges.raise(stroke) }

export fn Pan.flatten_ridge(edit self, stroke: Stroke) { @ridges.flatten(stroke) }

// ## Forces

// Both layers feel the height of the surface, but the cold one bears less where the water above it
// is warm and light.
fn Pan.pressure(self, layer: water.Layer) -> Field {
  buoyancy: F32 = if layer == :cold { warm_buoyancy } else { 0 }
  List.filled_by(cell_count, cell => {
    (warm, cold) = (depth_of(@water.warm[cell]), depth_of(@water.cold[cell]))
    gravity * (@ridges.real_bottom[cell] + cold + warm) - buoyancy * warm
  })
}

fn Pan.depth(self) -> Field {
  List.filled_by(cell_count, cell => depth_of(@water.warm[cell]) + depth_of(@water.cold[cell]))
}

fn Pan.drag(self, on_flat_bottom: Field) -> Field {
  List.filled_by(cell_count, cell => on_flat_bottom[cell] + ridge_drag * @ridges.real_bottom[cell])
}
