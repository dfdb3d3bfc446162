// The polar cap's heat accounts. They're kept a ring at a time, so that they can be read for any
// edge, as if it had been there since the pan was poured.
import ./grid { Edge, ring_count }

// An amount of heat for each ring.
pub type ByRing = List<Int> where it.size == ring_count

pub fn zeros() -> ByRing { List.filled(ring_count, 0) }

pub fn total_inside(amounts: ByRing, edge: Edge) -> Int { amounts[..edge].sum() }

// The heat that each ring began with, and what it has gained since, less what it lost. `carried_in`
// is what it has had from other rings.
pub data RingLedgers {
  at_start: ByRing,
  carried_in: ByRing = zeros(),
  rim: ByRing = zeros(),
  ice: ByRing = zeros(),
  pointer: ByRing = zeros(),
}

// The same for the cap. What its rings pass to each other cancels out, so `carried_in` is what has
// crossed its edge inward, less what has crossed it outward.
pub data CapLedger { at_start: Int, carried_in: Int, rim: Int, ice: Int, pointer: Int }

pub fn RingLedgers.cap(self, edge: Edge) -> CapLedger {
  CapLedger {
    at_start: total_inside(@at_start, edge),
    carried_in: total_inside(@carried_in, edge),
    rim: total_inside(@rim, edge),
    ice: total_inside(@ice, edge),
    pointer: total_inside(@pointer, edge),
  }
}

pub spec fn CapLedger.balance(self) -> Int { @at_start + @carried_in + @rim + @ice + @pointer }
