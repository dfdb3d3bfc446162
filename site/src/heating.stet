// How the rim, the ice and the pointer warm and chill the water. Here `warmth` is the share of a
// cell's water that's warm.
import shading { Vec2, mix, noise, smoothstep }
import ./caps { RingLedgers }
import ./current { Field }
import ./grid { Cell, cell_count }
import ./water { Ledger, Source, Water, full_depth }

pub const ice_warmth: F32 = 0.08
pub const hottest_rim_warmth: F32 = 0.92

// What the pointer does, and the warmth at which it stops.
pub table Touch | warmth: F32 {
  warm          | 0.95
  chill         | 0.02
}

// How much of the way to its own warmth a source can bring a cell in a step.
const heating_rate: F32 = 0.03

// The cells that the rim and the ice touch, and how firmly. Contact fades toward the open water.
// It's uneven too, as in a real pan, which gives waves something to grow from.
const rim_contacts: List<(Cell, F32)> = contacts(:rim, grid.rim_radius, grid.pan_radius)
const ice_contacts: List<(Cell, F32)> = contacts(:ice, grid.ice_radius + 1, grid.ice_radius - 8)

fn contacts(source: Source, faint_radius: F32, firm_radius: F32) -> List<(Cell, F32)> {
  var found = List<(Cell, F32)>()
  for cell in 0..cell_count {
    place = grid.place_of(cell)
    unevenness = 0.3 + 1.4 * noise(place * 0.11 + 7)
    contact = smoothstep(faint_radius, firm_radius, place.length()) * unevenness
    if source.reaches(cell) { found.push((cell, contact)) }
  }

  found
}

// One step of the rim's and the ice's work. Returns the depth of water that turned cold in each
// cell.
pub fn at_rim_and_ice(edit water: Water, heater: F32) -> Field {
  claim water.poured == old water.poured
  claim water.ledger == Ledger { ..old water.ledger, rim: water.ledger.rim, ice: water.ledger.ice }
  claim water.rings == RingLedgers { ..old water.rings, rim: water.rings.rim, ice: water.rings.ice }
  claim is_as_deep(old water, water)

  // The open water between the two is never warmed or chilled.
  claim every cell in 0..cell_count {
    grid.is_at_rim(cell) or grid.is_at_ice(cell) or water.warm[cell] == (old water.warm)[cell]
  }

  var chilled = current.zeros()
  rim_warmth = mix(ice_warmth, hottest_rim_warmth, heater)
  for (cell, contact) in rim_contacts {
    chilled[cell] = bring_toward(edit water, :rim, cell, rim_warmth, contact)
  }

  for (cell, contact) in ice_contacts {
    chilled[cell] = bring_toward(edit water, :ice, cell, ice_warmth, contact)
  }

  chilled
}

pub fn at_pointer(edit water: Water, place: Vec2, touch: Touch) {
  claim water.poured == old water.poured
  claim water.ledger == Ledger { ..old water.ledger, pointer: water.ledger.pointer }
  claim water.rings == RingLedgers { ..old water.rings, pointer: water.rings.pointer }
  claim is_touched_only_at(place, old water, water)
  claim goes_one_way(touch, old water, water)

  source = Source.pointer(grid.cell_at(place))
  for cell in 0..cell_count {
    if not source.reaches(cell) { continue }
    contact = smoothstep(grid.pointer_radius, 1, (grid.place_of(cell) - place).length())
    wish = wish_toward(water, cell, touch.warmth, contact * 4)

    // Water that's already past the touch's warmth is left alone.
    if (wish > 0) == (touch == :warm) { water.heat(source, cell, wish) }
  }
}

// Warming has lowered no cell's heat, nor the pointer's account, and chilling has raised none.
pub spec fn goes_one_way(touch: Touch, before: Water, after: Water) -> Bool {
  (cooler, warmer) = if touch == :warm { (before, after) } else { (after, before) }
  cooler.ledger.pointer <= warmer.ledger.pointer
    and every cell in 0..cell_count { cooler.warm[cell] <= warmer.warm[cell] }
}

// No water has moved, and only that near the place has been warmed or chilled.
pub spec fn is_touched_only_at(place: Vec2, before: Water, after: Water) -> Bool {
  is_as_deep(before, after) and every cell in 0..cell_count {
    grid.is_near(cell, grid.cell_at(place)) or after.warm[cell] == before.warm[cell]
  }
}

spec fn is_as_deep(before: Water, after: Water) -> Bool {
  every cell in 0..cell_count {
    after.warm[cell] + after.cold[cell] == before.warm[cell] + before.cold[cell]
  }
}

// Returns the depth of water that turned cold, which is negative if some turned warm.
fn bring_toward(edit water: Water, source: Source, cell: Cell, warmth: F32, contact: F32) -> F32 {
  warm = F32(water.warm[cell])
  water.heat(source, cell, wish_toward(water, cell, warmth, contact))
  (warm - F32(water.warm[cell])) / full_depth
}

// How many of a cell's units would turn warm in a step, which is negative if they'd turn cold.
fn wish_toward(water: Water, cell: Cell, warmth: F32, contact: F32) -> i32 {
  (warm, cold) = (F32(water.warm[cell]), F32(water.cold[cell]))
  wish = ((warm + cold) * warmth - warm) * contact * heating_rate
  i32(wish.to_int_clamped(-full_depth, full_depth))
}
