// The water in the pan, counted in whole units. Each cell holds a layer of warm water on top of a
// layer of cold, so the pan's heat is just the number of units that are warm.
//
// Other modules say what they wish would move or warm up, and this one grants as much as the rules
// allow. So those rules hold whatever the physics asks for.
import ./grid { Axis, Cell, cell_count, is_wet }

// How many units a cell holds when the water is level.
pub const full_depth = 1_000_000

// The wall of the pan is far higher than any wave.
const brim = 8 * full_depth

pub type Units = i32 where 0 <= it <= brim
pub type Layer = warm | cold
pub type Source = rim | ice | pointer(Cell)

pub fn Source.reaches(self, cell: Cell) -> Bool {
  match self {
    :rim => grid.is_at_rim(cell)
    :ice => grid.is_at_ice(cell)
    :pointer(at) => is_wet(cell) and grid.is_near(cell, at)
  }
}

// The heat that the pan began with, and what each source has added since, less what it took out.
pub data Ledger { at_start: Int, rim: Int = 0, ice: Int = 0, pointer: Int = 0 }

pub type Water {
  pub readonly warm: List<Units>,
  pub readonly cold: List<Units>,
  pub readonly poured: Int,
  pub readonly ledger: Ledger,
} where warm.size == cell_count and cold.size == cell_count
  // No water is ever made or lost, and none is outside the pan.
  claim @warm.sum() + @cold.sum() == @poured
  claim is_contained(@warm) and is_contained(@cold)
  // All of the heat is accounted for.
  claim @warm.sum() == @ledger.at_start + @ledger.rim + @ledger.ice + @ledger.pointer

pub fn total(layer: [Units]) -> Int {
  claim result == layer.sum()

  layer.sum(units => Int(units))
}

spec fn is_contained(layer: [Units]) -> Bool {
  layer.size == cell_count and every cell in 0..cell_count { is_wet(cell) or layer[cell] == 0 }
}

// Fills each wet cell with the amounts that the two functions give for it.
pub fn Water.new(warm_at: pure fn(Cell) -> Units, cold_at: pure fn(Cell) -> Units) -> Water {
  (warm, cold) = (pour(warm_at), pour(cold_at))
  (heat, poured) = (total(warm), total(warm) + total(cold))
  Water { warm, cold, poured, ledger: Ledger { at_start: heat } }
}

fn pour(amount_at: pure fn(Cell) -> Units) -> List<Units> {
  claim is_contained(result)

  List.filled_by(cell_count, cell => if is_wet(cell) { amount_at(cell) } else { 0 })
}

// Each cell passes `wishes[cell]` units of one layer to the next cell along the axis, or takes them
// from it if the wish is negative.
pub fn Water.trade(edit self, layer: Layer, axis: Axis, wishes: [i32]) {
  require wishes.size == cell_count
  claim @poured == old @poured and @ledger == old @ledger

  match layer {
    :warm => trade_along(edit @warm, axis, wishes)
    :cold => trade_along(edit @cold, axis, wishes)
  }
}

fn trade_along(edit layer: List<Units>, axis: Axis, wishes: [i32]) {
  require wishes.size == cell_count
  proved require is_contained(layer)
  claim is_contained(layer) and layer.sum() == (old layer).sum()

  stride = axis.stride
  for cell in 0..cell_count - stride {
    next = cell + stride
    if not (is_wet(cell) and is_wet(next)) { continue }
    moved = granted(wishes[cell], layer[cell], layer[next])
    layer[cell] -= moved
    layer[next] += moved
  }
}

// Turns `wish` units of a cell's cold water warm, or its warm water cold if the wish is negative.
// This is the only way for heat to enter or leave the pan.
pub fn Water.heat(edit self, source: Source, cell: Cell, wish: i32) {
  spec warm = old @warm
  spec cold = old @cold
  spec ledger = old @ledger
  spec gained = if source.reaches(cell) { granted(wish, cold[cell], warm[cell]) } else { 0 }

  claim @warm[cell] == warm[cell] + gained and @cold[cell] == cold[cell] - gained
  claim every other in 0..cell_count {
    other == cell or (@warm[other] == warm[other] and @cold[other] == cold[other])
  }

  claim @poured == old @poured and @ledger.at_start == ledger.at_start
  claim @ledger.rim == ledger.rim + (if source is :rim { gained } else { 0 })
  claim @ledger.ice == ledger.ice + (if source is :ice { gained } else { 0 })
  claim @ledger.pointer == ledger.pointer + (if source is :pointer(_) { gained } else { 0 })

  if not source.reaches(cell) { return }
  moved = granted(wish, @cold[cell], @warm[cell])
  @cold[cell] -= moved
  @warm[cell] += moved
  match source {
    :rim => @ledger.rim += moved
    :ice => @ledger.ice += moved
    :pointer(_) => @ledger.pointer += moved
  }
}

// As much of a wish as the giver has and the taker has room for. A negative wish goes the other
// way.
fn granted(wish: i32, giver: Units, taker: Units) -> i32 {
  claim min(wish, 0) <= result <= max(wish, 0)
  claim if 0 <= giver - wish <= brim and 0 <= taker + wish <= brim { result == wish }

  max(-min(i32(taker), brim - giver), min(wish, min(i32(giver), brim - taker)))
}
