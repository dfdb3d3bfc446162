import shading { vec2 }

const middle = grid.cell_at(vec2(0, 0))
const halfway = grid.cell_at(vec2(35, 0))
const last_before_wall = grid.cell_at(vec2(60.5, 0))

fn level_water() -> Water { Water.new(_ => 300, _ => 700) }

fn one_wish(cell: Cell, wish: i32) -> List<i32> {
  List.filled_by(cell_count, other => if other == cell { wish } else { 0 })
}

test "a trade moves one layer between two neighbors" {
  var water = level_water()
  water.trade(:warm, :across, one_wish(middle, 40))
  water.trade(:cold, :down, one_wish(middle, -25))
  expect (water.warm[middle], water.warm[middle + 1]) == (260, 340)
  expect (water.cold[middle], water.cold[middle + grid.side]) == (725, 675)
  expect water.cold[middle + 1] == 700
}

test "a cell gives no more than it has" {
  var water = level_water()
  water.trade(:warm, :across, one_wish(middle, 5000))
  expect (water.warm[middle], water.warm[middle + 1]) == (0, 600)
}

test "a cell takes no more than it has room for" {
  var water = Water.new(_ => brim - 10, _ => 0)
  water.trade(:warm, :down, one_wish(middle, -5000))
  expect (water.warm[middle], water.warm[middle + grid.side]) == (brim, brim - 20)
}

test "nothing crosses the wall" {
  var water = level_water()
  water.trade(:warm, :across, one_wish(last_before_wall, 40))
  expect (water.warm[last_before_wall], water.warm[last_before_wall + 1]) == (300, 0)
}

test "each source reaches only its own cells, and is booked under its own name" {
  var water = level_water()
  for cell in [middle, halfway, last_before_wall] {
    water.heat(:rim, cell, 10)
    water.heat(:ice, cell, -20)
    water.heat(:pointer(halfway + 3), cell, 5)
  }

  expect (water.warm[middle], water.warm[halfway], water.warm[last_before_wall]) == (280, 305, 310)
  expect (water.ledger.rim, water.ledger.ice, water.ledger.pointer) == (10, -20, 5)
}

test "the cap books the warm water that crosses its edge, either way and on every side" {
  edge = Edge(each(10, 36, 60))
  (axis, inward) = (each(Axis.across, Axis.down), each(1, -1))
  along = F32(-inward * edge) - 0.5
  cell = grid.cell_at(if axis == :across { vec2(along, 0.5) } else { vec2(0.5, along) })
  wish = each(40, -25)
  var water = level_water()
  water.trade(:warm, axis, one_wish(cell, i32(wish)))
  water.trade(:cold, axis, one_wish(cell, 7))
  for beside in [cell - axis.stride, cell + axis.stride] {
    water.trade(:warm, axis, one_wish(beside, 3))
  }

  cap = water.rings.cap(edge)
  expect cap.carried_in == wish * inward
  expect caps.total_inside(totals_by_ring(water.warm), edge) == cap.at_start + wish * inward
}

// What the rim, the ice and the pointer have given the cap, once each has tried every cell of the
// row that runs right from the middle.
fn sources_in_cap(edge: Edge) -> (Int, Int, Int) {
  var water = level_water()
  for cell in middle..=last_before_wall {
    water.heat(:rim, cell, 10)
    water.heat(:ice, cell, -20)
    water.heat(:pointer(halfway), cell, 5)
  }

  cap = water.rings.cap(edge)
  (cap.rim, cap.ice, cap.pointer)
}

test sources_in_cap {
  10 => (0, -200, 0)
  20 => (0, -400, 0)
  21 => (0, -420, 0)
  36 => (0, -420, 40)
  52 => (0, -420, 75)
  53 => (10, -420, 75)
  60 => (80, -420, 75)
}
