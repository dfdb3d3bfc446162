// The water in the pan, counted in whole units. Each cell holds a layer of warm water on top of a
// layer of cold, so the pan's heat is just the number of units that are warm.
//
// Other modules say what they wish would move or warm up, and this one grants as much as the rules
// allow. So those rules hold whatever the physics asks for.
import ./caps { ByRing, RingLedgers, book, sum_inside }
import ./grid { Axis, Cell, Edge, cell_count, is_in_cap, is_wet, ring_of }

// How many units a cell holds when the water is level.
pub const full_depth = 1_000_000

// The wall of the pan is far higher than any wave.
const brim = 8 * full_depth

pub type Units = i32 where 0 <= it <= brim
pub type Layer = warm | cold
pub type Source = rim | ice | pointer(Cell)

pub fn Source.reaches(self, cell: Cell) -> Bool {
  match self {
    :rim => grid.is_at_rim(cell)
    :ice => grid.is_at_ice(cell)
    :pointer(at) => is_wet(cell) and grid.is_near(cell, at)
  }
}

// The heat that the pan began with, and what each source has added since, less what it took out.
pub data Ledger { at_start: Int, rim: Int = 0, ice: Int = 0, pointer: Int = 0 }

pub type Water {
  pub readonly warm: List<Units>,
  pub readonly cold: List<Units>,
  pub readonly poured: Int,
  pub readonly ledger: Ledger,
  pub readonly rings: RingLedgers,
} where warm.size == cell_count and cold.size == cell_count
  // No water is ever made or lost, and none is outside the pan.
  claim @warm.sum() + @cold.sum() == @poured
  claim is_contained(@warm) and is_contained(@cold)
  // All of the heat is accounted for.
  claim @warm.sum() == @ledger.at_start + @ledger.rim + @ledger.ice + @ledger.pointer
  claim every edge: Edge { sum_in_cap(@warm, edge) == @rings.balance_inside(edge) }
  // A cap that covers the ice has all of its account, and one that's short of the rim has none of
  // that.
  claim every edge: Edge { edge < 21 or sum_inside(@rings.ice, edge) == @ledger.ice }
  claim every edge: Edge { edge > 52 or sum_inside(@rings.rim, edge) == 0 }
  // The accounts are never started afresh.
  claim every method {
    @poured == old @poured
      and @ledger.at_start == old @ledger.at_start
      and @rings.at_start == old @rings.at_start
  }

pub fn total(layer: [Units]) -> Int {
  claim result == layer.sum()

  layer.sum(units => Int(units))
}

pub fn totals_by_ring(layer: [Units]) -> ByRing {
  require layer.size == cell_count
  claim every edge: Edge { sum_inside(result, edge) == sum_in_cap(layer, edge) }

  var totals: ByRing = caps.zeros()
  for cell, units in layer {
    invariant every edge: Edge {
      sum_inside(totals, edge) == range_list(0, cell).sum(other => part_in_cap(layer, edge, other))
    }

    if ring_of(cell) is some(ring) { book(edit totals, ring, units) }
  }

  totals
}

pub spec fn sum_in_cap(layer: [Units], edge: Edge) -> Int {
  opaque

  require layer.size == cell_count

  range_list(0, cell_count).sum(cell => part_in_cap(layer, edge, cell))
}

spec fn part_in_cap(layer: [Units], edge: Edge, cell: Int) -> Int {
  require layer.size == cell_count and 0 <= cell < cell_count

  if is_in_cap(cell, edge) { Int(layer[cell]) } else { 0 }
}

proof fn one_change_to_cap(layer: [Units], cell: Cell, units: Units) {
  require layer.size == cell_count

  spec changed = layer.with_item_at(cell, units)
  claim every edge: Edge {
    sum_in_cap(changed, edge)
      == sum_in_cap(layer, edge) + (if is_in_cap(cell, edge) { units - layer[cell] } else { 0 })
  }

  prove every edge: Edge {
    sum_in_cap(changed, edge)
      == sum_in_cap(layer, edge) + (if is_in_cap(cell, edge) { units - layer[cell] } else { 0 })
  } by {
    sum_differs_at(
      range_list(0, cell_count),
      cell,
      other => part_in_cap(layer, edge, other),
      other => part_in_cap(changed, edge, other),
    )
  }
}

spec fn is_contained(layer: [Units]) -> Bool {
  layer.size == cell_count and every cell in 0..cell_count { is_wet(cell) or layer[cell] == 0 }
}

// Fills each wet cell with the amounts that the two functions give for it.
pub fn Water.new(warm_at: pure fn(Cell) -> Units, cold_at: pure fn(Cell) -> Units) -> Water {
  (warm, cold) = (pour(warm_at), pour(cold_at))
  (heat, poured) = (total(warm), total(warm) + total(cold))
  rings = RingLedgers { at_start: totals_by_ring(warm) }
  Water { warm, cold, poured, ledger: Ledger { at_start: heat }, rings }
}

fn pour(amount_at: pure fn(Cell) -> Units) -> List<Units> {
  claim is_contained(result)

  List.filled_by(cell_count, cell => if is_wet(cell) { amount_at(cell) } else { 0 })
}

// Each cell passes `wishes[cell]` units of one layer to the next cell along the axis, or takes them
// from it if the wish is negative.
pub fn Water.trade(edit self, layer: Layer, axis: Axis, wishes: [i32]) {
  require wishes.size == cell_count
  claim @poured == old @poured and @ledger == old @ledger
  claim if layer == :warm {
    is_traded(old @warm, @warm, axis, wishes) and @cold == old @cold
  } else {
    is_traded(old @cold, @cold, axis, wishes) and @warm == old @warm
  }

  // Wherever the cap's edge is, it's credited with just the warm water that crosses there.
  claim @rings == RingLedgers { ..old @rings, carried_in: @rings.carried_in }
  claim every edge: Edge {
    carried = if layer == :warm { crossing_into_cap(old @warm, axis, wishes, edge) } else { 0 }
    sum_inside(@rings.carried_in, edge) == sum_inside(old @rings.carried_in, edge) + carried
  }

  match layer {
    :warm => trade_along(edit @warm, axis, wishes, edit @rings.carried_in, is_warm: true)
    :cold => trade_along(edit @cold, axis, wishes, edit @rings.carried_in, is_warm: false)
  }
}

// Each cell loses what crosses into the next one, and gains what crosses from the one before. So
// water moves only between neighbors.
spec fn is_traded(before: [Units], after: [Units], axis: Axis, wishes: [i32]) -> Bool {
  before.size == cell_count
    and after.size == cell_count
    and wishes.size == cell_count
    and every cell in 0..cell_count {
      after[cell]
        == before[cell]
          - crossing(before, axis, wishes, cell)
          + crossing(before, axis, wishes, cell - axis.stride)
    }
}

// What crosses from a cell into the next. The cells take turns, so each has what it began with and
// what has just reached it.
spec fn crossing(layer: [Units], axis: Axis, wishes: [i32], cell: Int) -> Int {
  require layer.size == cell_count and wishes.size == cell_count
  claim if is_open(cell, axis) {
    min(wishes[cell], 0) <= result <= max(wishes[cell], 0)
      and 0 <= layer[cell + axis.stride] + result <= brim
  } else {
    result == 0
  }

  if not is_open(cell, axis) { return 0 }
  next = cell + axis.stride
  held = layer[cell] + crossing(layer, axis, wishes, cell - axis.stride)
  (most_back, most_on) = (min(Int(layer[next]), brim - held), min(held, brim - layer[next]))
  max(-most_back, min(Int(wishes[cell]), most_on))
}

// What crosses from a cell outside the cap to one inside it, less what crosses the other way.
spec fn crossing_into_cap(layer: [Units], axis: Axis, wishes: [i32], edge: Edge) -> Int {
  require layer.size == cell_count and wishes.size == cell_count

  range_list(0, cell_count - axis.stride).sum(cell => inward_from(layer, axis, wishes, edge, cell))
}

spec fn inward_from(layer: [Units], axis: Axis, wishes: [i32], edge: Edge, cell: Int) -> Int {
  require layer.size == cell_count and wishes.size == cell_count
  require 0 <= cell < cell_count - axis.stride

  match (is_in_cap(cell, edge), is_in_cap(cell + axis.stride, edge)) {
    (false, true) => crossing(layer, axis, wishes, cell)
    (true, false) => -crossing(layer, axis, wishes, cell)
    else => 0
  }
}

// Whether there's water on both sides of the edge between a cell and the next.
spec fn is_open(cell: Int, axis: Axis) -> Bool {
  0 <= cell < cell_count - axis.stride and is_wet(cell) and is_wet(cell + axis.stride)
}

// Warm water that passes from one ring to another is booked to both in `carried_in`.
fn trade_along(
  edit layer: List<Units>,
  axis: Axis,
  wishes: [i32],
  edit carried_in: ByRing,
  is_warm: Bool,
) {
  require wishes.size == cell_count
  proved require is_contained(layer)
  claim is_contained(layer) and layer.sum() == (old layer).sum()
  claim is_traded(old layer, layer, axis, wishes)
  claim is_warm or carried_in == old carried_in
  claim not is_warm or every edge: Edge {
    carried = sum_inside(carried_in, edge) - sum_inside(old carried_in, edge)
    carried == crossing_into_cap(old layer, axis, wishes, edge)
      and sum_in_cap(layer, edge) == sum_in_cap(old layer, edge) + carried
  }

  stride = axis.stride
  for cell in 0..cell_count - stride {
    invariant not is_warm or every edge: Edge {
      carried = sum_inside(carried_in, edge) - sum_inside(old carried_in, edge)
      carried == range_list(0, cell).sum(other => inward_from(old layer, axis, wishes, edge, other))
        and sum_in_cap(layer, edge) == sum_in_cap(old layer, edge) + carried
    }

    invariant every other in 0..cell_count {
      layer[other]
        == (old layer)[other]
          - (if other < cell { crossing(old layer, axis, wishes, other) } else { 0 })
          + (if other - stride < cell {
            crossing(old layer, axis, wishes, other - stride)
          } else {
            0
          })
    }

    next = cell + stride
    ring = ring_of(cell) else continue
    next_ring = ring_of(next) else continue
    moved = granted(wishes[cell], layer[cell], layer[next])

    // A cap loses what leaves a cell of its own, and gains what arrives in one.
    proof one_change_to_cap(layer, cell, layer[cell] - moved)
    layer[cell] -= moved
    proof one_change_to_cap(layer, next, layer[next] + moved)
    layer[next] += moved
    if is_warm {
      book(edit carried_in, ring, -moved)
      book(edit carried_in, next_ring, moved)
    }
  }
}

// Whatever the wishes, no more crosses an edge than was wished, and none goes the other way. So a
// cell that's beside no wish is left alone.
pub proof fn a_trade_stays_within_its_wishes(
  before: [Units],
  after: [Units],
  axis: Axis,
  wishes: [i32],
  cell: Cell,
) {
  require is_traded(before, after, axis, wishes)

  spec out = Int(wishes[cell])
  spec arriving = if cell < axis.stride { 0 } else { Int(wishes[cell - axis.stride]) }

  claim min(arriving, 0) - max(out, 0)
    <= after[cell] - before[cell]
    <= max(arriving, 0) - min(out, 0)
}

// The last cell of a row is next in number to the first of the row below, but they never trade.
pub proof fn cells_that_trade_are_side_by_side(cell: Cell, axis: Axis) {
  require is_open(cell, axis)

  spec next = cell + axis.stride
  spec step = (next % grid.side - cell % grid.side, next / grid.side - cell / grid.side)

  claim step == if axis == :across { (1, 0) } else { (0, 1) }
}

// Turns `wish` units of a cell's cold water warm, or its warm water cold if the wish is negative.
// This is the only way for heat to enter or leave the pan.
pub fn Water.heat(edit self, source: Source, cell: Cell, wish: i32) {
  spec warm = old @warm
  spec cold = old @cold
  spec ledger = old @ledger
  spec gained = if source.reaches(cell) { granted(wish, cold[cell], warm[cell]) } else { 0 }

  claim @warm[cell] == warm[cell] + gained and @cold[cell] == cold[cell] - gained
  claim every other in 0..cell_count {
    other == cell or (@warm[other] == warm[other] and @cold[other] == cold[other])
  }

  claim @poured == old @poured and @ledger.at_start == ledger.at_start
  claim @ledger.rim == ledger.rim + (if source is :rim { gained } else { 0 })
  claim @ledger.ice == ledger.ice + (if source is :ice { gained } else { 0 })
  claim @ledger.pointer == ledger.pointer + (if source is :pointer(_) { gained } else { 0 })

  // The cap counts a source only on its own cells.
  claim every edge: Edge {
    counted = if is_in_cap(cell, edge) { gained } else { 0 }
    sum_inside(@rings.rim, edge)
        == sum_inside(old @rings.rim, edge) + (if source is :rim { counted } else { 0 })
      and sum_inside(@rings.ice, edge)
        == sum_inside(old @rings.ice, edge) + (if source is :ice { counted } else { 0 })
      and sum_inside(@rings.pointer, edge)
        == sum_inside(old @rings.pointer, edge) + (if source is :pointer(_) { counted } else { 0 })
  }

  claim @rings == match source {
    :rim => RingLedgers { ..old @rings, rim: @rings.rim }
    :ice => RingLedgers { ..old @rings, ice: @rings.ice }
    :pointer(_) => RingLedgers { ..old @rings, pointer: @rings.pointer }
  }

  // Heat is booked to the rim or the ice only if it's really there.
  claim @ledger.rim == ledger.rim or grid.is_at_rim(cell)
  claim @ledger.ice == ledger.ice or grid.is_at_ice(cell)

  ring = ring_of(cell) else return
  if not source.reaches(cell) { return }
  moved = granted(wish, @cold[cell], @warm[cell])
  @cold[cell] -= moved
  proof one_change_to_cap(@warm, cell, @warm[cell] + moved)
  @warm[cell] += moved
  match source {
    :rim => {
      @ledger.rim += moved
      book(edit @rings.rim, ring, moved)
    }
    :ice => {
      @ledger.ice += moved
      book(edit @rings.ice, ring, moved)
    }
    :pointer(_) => {
      @ledger.pointer += moved
      book(edit @rings.pointer, ring, moved)
    }
  }
}

// As much of a wish as the giver has and the taker has room for. A negative wish goes the other
// way.
fn granted(wish: i32, giver: Units, taker: Units) -> i32 {
  claim min(wish, 0) <= result <= max(wish, 0)
  claim if 0 <= giver - wish <= brim and 0 <= taker + wish <= brim { result == wish }

  max(-min(i32(taker), brim - giver), min(wish, min(i32(giver), brim - taker)))
}
