// What the pan reports of itself.
import ./caps { ByRing, RingLedgers }
import ./current { Current, Field }
import ./grid { Cell, Edge }
import ./water { Ledger }

// A copy of the pan's state. `warm` and `cold` are the depths of the layers, and `chilled` is the
// depth of water that the rim or the ice turned cold in the last step. The two bottoms are copies
// of those in ridges.stet.
pub data Survey {
  upper: Current,
  lower: Current,
  warm: Field,
  cold: Field,
  chilled: Field,
  drawn_bottom: Field,
  real_bottom: Field,
}

// The height of the surface.
pub fn Survey.level(self, cell: Cell) -> F32 { @real_bottom[cell] + @cold[cell] + @warm[cell] }

// A fresh count of the units of water, and the heat's ledgers to compare it with.
pub data Tally { warm: Int, cold: Int, ledger: Ledger, warm_by_ring: ByRing, rings: RingLedgers }

pub fn Tally.warm_in_cap(self, edge: Edge) -> Int {
  claim result == caps.sum_inside(@warm_by_ring, edge)

  caps.total_inside(@warm_by_ring, edge)
}
