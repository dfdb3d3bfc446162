// The square of cells that the pan is cut from. Cells are numbered in rows from the top left, and
// the outermost rows and columns are always dry, so a wet cell has neighbors on every side.
import shading { Vec2, vec2 }

pub const side = 128
pub const cell_count = side * side

// These radii are measured in cells from the middle of the pan.
pub const pan_radius = 61
pub const rim_radius = 52
pub const ice_radius = 21

// How far from itself the pointer can warm or chill the water.
pub const pointer_radius = 7

pub type Cell = Int where 0 <= it < cell_count

// Ring n is the cells whose centers are at least n and under n + 1 cells from the middle.
pub const ring_count = pan_radius
pub type Ring = Int where 0 <= it < ring_count

// With its edge at n, the polar cap is rings 0 to n - 1.
pub const nearest_edge = 10
pub const farthest_edge = 60
pub type Edge = Int where nearest_edge <= it <= farthest_edge

// `stride` is what to add to a cell's number to get that of the next cell along the axis.
pub table Axis | stride: Int {
  across       | 1
  down         | side
}

// The square of the distance from the middle of the pan to a cell's center. The middle is a corner
// of four cells, so this counts in half cells.
fn square_from_middle(cell: Cell) -> Int {
  (x, y) = (2 * (cell % side) - (side - 1), 2 * (cell / side) - (side - 1))
  x * x + y * y
}

fn is_within(cell: Cell, radius: u8) -> Bool {
  square_from_middle(cell) < 4 * Int(radius) * Int(radius)
}

pub fn ring_of(cell: Cell) -> Ring? {
  claim (result is not none) == is_wet(cell)
  claim if result is some(ring) {
    is_within(cell, u8(ring + 1))
      and not is_within(cell, u8(ring))
      and every edge: Edge { is_in_cap(cell, edge) == (ring < edge) }
  }

  Ring.of(Int(radii.by_cell[cell]))
}

// How many whole cells each cell's center is from the middle. Every trade looks up two of these, so
// they're worked out in advance.
type Radii { by_cell: List<u8> } where by_cell.size == cell_count
  claim every cell in 0..cell_count { @by_cell[cell] == square_from_middle(cell).isqrt() / 2 }

fn Radii.new() -> Radii {
  Radii { by_cell: List.filled_by(cell_count, cell => u8(square_from_middle(cell).isqrt() / 2)) }
}

const radii = Radii()

pub fn is_wet(cell: Cell) -> Bool { is_within(cell, pan_radius) }

pub fn is_at_rim(cell: Cell) -> Bool { is_wet(cell) and not is_within(cell, rim_radius) }

pub fn is_at_ice(cell: Cell) -> Bool { is_within(cell, ice_radius) }

pub spec fn is_in_cap(cell: Cell, edge: Edge) -> Bool { is_within(cell, u8(edge)) }

pub fn is_near(cell: Cell, pointer: Cell) -> Bool {
  (x, y) = (cell % side - pointer % side, cell / side - pointer / side)
  x * x + y * y <= pointer_radius * pointer_radius
}

// The claims on heat lean on the functions above, so this says in plain figures where they reach:
// the rim from 52 to 61 cells out, the ice to 21, the polar cap to its edge, and the pointer for 7
// around itself. `x` and `y` are a cell's column and row, and the middle of the pan is at 63.5 in
// both.
pub proof fn reaches_are_where_they_belong(x: u8, y: u8, pointer_x: u8, pointer_y: u8) {
  require x < side and y < side and pointer_x < side and pointer_y < side

  spec cell = y * side + x
  spec doubled_radius_squared = (2 * x - 127) * (2 * x - 127) + (2 * y - 127) * (2 * y - 127)
  spec from_pointer_squared = (x - pointer_x) * (x - pointer_x) + (y - pointer_y) * (y - pointer_y)

  claim is_wet(cell) == (doubled_radius_squared < 122 * 122)
  claim is_at_rim(cell) == (104 * 104 <= doubled_radius_squared < 122 * 122)
  claim is_at_ice(cell) == (doubled_radius_squared < 42 * 42)
  claim every edge: Edge {
    is_in_cap(cell, edge) == (doubled_radius_squared < 4 * edge * edge)
  }

  claim is_near(cell, pointer_y * side + pointer_x) == (from_pointer_squared <= 7 * 7)
}

// For formulas, this is 1 in each wet cell and 0 in each dry one.
pub const wetness: List<F32> = List.filled_by(cell_count, cell => if is_wet(cell) { 1 } else { 0 })

// Every wet cell is in this range, and a cell that's in it can look two rows up or down.
pub const inner_start = 2 * side
pub const inner_end = cell_count - 2 * side

// A place is measured in cells from the middle of the pan, with x to the right and y down.
pub fn place_of(cell: Cell) -> Vec2 { vec2(F32(cell % side), F32(cell / side)) - F32(side - 1) / 2 }

// The cell that holds a place, or the nearest one if the place is off the grid.
pub fn cell_at(place: Vec2) -> Cell {
  from_corner = place + F32(side) / 2
  from_corner.y.to_int_clamped(0, side - 1) * side + from_corner.x.to_int_clamped(0, side - 1)
}

expect cell_at(place_of(5000)) == 5000
expect cell_at(vec2(-900, -900)) == 0 and cell_at(vec2(900, 900)) == cell_count - 1
