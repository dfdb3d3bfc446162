import shading { vec2 }

const middle = grid.cell_at(vec2(0, 0))
const halfway = grid.cell_at(vec2(35, 0))
const last_before_wall = grid.cell_at(vec2(60.5, 0))

fn level_water() -> Water { Water.new(_ => 300, _ => 700) }

fn one_wish(cell: Cell, wish: i32) -> List<i32> {
  List.filled_by(cell_count, other => if other == cell { wish } else { 0 })
}

test "a trade moves one layer between two neighbors" {
  var water = level_water()
  water.trade(:warm, :across, one_wish(middle, 40))
  water.trade(:cold, :down, one_wish(middle, -25))
  expect (water.warm[middle], water.warm[middle + 1]) == (260, 340)
  expect (water.cold[middle], water.cold[middle + grid.side]) == (725, 675)
  expect water.cold[middle + 1] == 700
}

test "a cell gives no more than it has" {
  var water = level_water()
  water.trade(:warm, :across, one_wish(middle, 5000))
  expect (water.warm[middle], water.warm[middle + 1]) == (0, 600)
}

test "a cell takes no more than it has room for" {
  var water = Water.new(_ => brim - 10, _ => 0)
  water.trade(:warm, :down, one_wish(middle, -5000))
  expect (water.warm[middle], water.warm[middle + grid.side]) == (brim, brim - 20)
}

test "nothing crosses the wall" {
  var water = level_water()
  water.trade(:warm, :across, one_wish(last_before_wall, 40))
  expect (water.warm[last_before_wall], water.warm[last_before_wall + 1]) == (300, 0)
}

test "each source reaches only its own cells, and is booked under its own name" {
  var water = level_water()
  for cell in [middle, halfway, last_before_wall] {
    water.heat(:rim, cell, 10)
    water.heat(:ice, cell, -20)
    water.heat(:pointer(halfway + 3), cell, 5)
  }

  expect (water.warm[middle], water.warm[halfway], water.warm[last_before_wall]) == (280, 305, 310)
  expect (water.ledger.rim, water.ledger.ice, water.ledger.pointer) == (10, -20, 5)
}

test "the cap books the warm water that crosses its edge, either way and on every side" {
  (axis, before_edge, inward) = each(
    (Axis.across, vec2(-36.5, 0.5), 1),
    (Axis.across, vec2(35.5, 0.5), -1),
    (Axis.down, vec2(0.5, -36.5), 1),
    (Axis.down, vec2(0.5, 35.5), -1),
  )
  (cell, wish) = (grid.cell_at(before_edge), each(40, -25))
  var water = level_water()
  water.trade(:warm, axis, one_wish(cell, i32(wish)))
  water.trade(:cold, axis, one_wish(cell, 7))
  for beside in [cell - axis.stride, cell + axis.stride] {
    water.trade(:warm, axis, one_wish(beside, 3))
  }

  expect water.cap.carried_in == wish * inward
  expect total_in_cap(water.warm) == water.cap.at_start + wish * inward
}
