// The polar cap's heat accounts. They're kept a ring at a time, so that they can be read for any
// edge, as if it had been there since the pan was poured.
import ./grid { Edge, Ring, ring_count }

// An amount of heat for each ring.
pub type ByRing = List<Int> where it.size == ring_count

pub fn zeros() -> ByRing {
  claim every edge: Edge { sum_inside(result, edge) == 0 }

  List.filled(ring_count, 0)
}

pub spec fn sum_inside(amounts: [Int], edge: Edge) -> Int {
  opaque

  require amounts.size == ring_count

  amounts[..edge].sum()
}

pub fn total_inside(amounts: ByRing, edge: Edge) -> Int {
  claim result == sum_inside(amounts, edge)

  amounts[..edge].sum()
}

// What's booked to a ring counts in just the caps that have that ring.
pub fn book(edit amounts: ByRing, ring: Ring, gained: Int) {
  claim every edge: Edge {
    sum_inside(amounts, edge)
      == sum_inside(old amounts, edge) + (if ring < edge { gained } else { 0 })
  }

  amounts[ring] += gained
}

// The heat that each ring began with, and what it has gained since, less what it lost. `carried_in`
// is what it has had from other rings.
pub data RingLedgers {
  at_start: ByRing,
  carried_in: ByRing = zeros(),
  rim: ByRing = zeros(),
  ice: ByRing = zeros(),
  pointer: ByRing = zeros(),
}

// The same for the cap. What its rings pass to each other cancels out, so `carried_in` is what has
// crossed its edge inward, less what has crossed it outward.
pub data CapLedger { at_start: Int, carried_in: Int, rim: Int, ice: Int, pointer: Int }

pub fn RingLedgers.cap(self, edge: Edge) -> CapLedger {
  claim result.at_start == sum_inside(@at_start, edge)
    and result.carried_in == sum_inside(@carried_in, edge)
    and result.rim == sum_inside(@rim, edge)
    and result.ice == sum_inside(@ice, edge)
    and result.pointer == sum_inside(@pointer, edge)

  CapLedger {
    at_start: total_inside(@at_start, edge),
    carried_in: total_inside(@carried_in, edge),
    rim: total_inside(@rim, edge),
    ice: total_inside(@ice, edge),
    pointer: total_inside(@pointer, edge),
  }
}

// What the accounts say that the cap should hold.
pub spec fn RingLedgers.balance_inside(self, edge: Edge) -> Int {
  sum_inside(@at_start, edge)
    + sum_inside(@carried_in, edge)
    + sum_inside(@rim, edge)
    + sum_inside(@ice, edge)
    + sum_inside(@pointer, edge)
}
