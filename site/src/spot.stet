// A place between cells that's counted in whole numbers, so that a rule can be exact about it.
import shading { Vec2, vec2 }
import ./grid { Cell, side }

// A cell's width is split into this many parts, each far smaller than a pixel.
pub const parts = 256

const last_part = (side - 1) * parts

// A spot has the center of a cell on every side of it.
pub type Parts = Int where 0 <= it < last_part

// `x` and `y` are measured right and down from the center of the top left cell.
pub data Spot { x: Parts, y: Parts }

// The nearest spot to a place.
pub fn Spot.new(place: Vec2) -> Spot {
  in_parts = (place + F32(side - 1) / 2) * parts + 0.5
  Spot {
    x: in_parts.x.to_int_clamped(0, last_part - 1),
    y: in_parts.y.to_int_clamped(0, last_part - 1),
  }
}

pub fn Spot.at_cell(cell: Cell) -> Spot {
  Spot { x: min(cell % side * parts, last_part - 1), y: min(cell / side * parts, last_part - 1) }
}

pub fn Spot.place(self) -> Vec2 {
  claim (F64(result.x) - (F64(@x) / 256.0 - 63.5)).abs() < 0.001
  claim (F64(result.y) - (F64(@y) / 256.0 - 63.5)).abs() < 0.001

  vec2(F32(@x) / parts - F32(side - 1) / 2, F32(@y) / parts - F32(side - 1) / 2)
}

// The cell that holds it.
pub fn Spot.cell(self) -> Cell { (@y + parts / 2) / parts * side + (@x + parts / 2) / parts }

// This is none if the step leads off the grid.
pub fn Spot.moved(self, right: i16, down: i16) -> Spot? {
  Spot { x: try Parts.of(@x + right), y: try Parts.of(@y + down) }
}

// Blends the values of the four cells around it, each by how near it is. Nothing is rounded, so the
// result is `parts * parts` times too large.
pub fn Spot.blend(self, values: [i16]) -> Int {
  require values.size == grid.cell_count

  spec first = @y / parts * side + @x / parts
  spec four = [first, first + 1, first + side, first + side + 1]

  // Blending can't make up a direction that none of the four has.
  claim if result > 0 {
    any cell in four { values[cell] > 0 }
  }

  claim if result < 0 {
    any cell in four { values[cell] < 0 }
  }

  corner = @y / parts * side + @x / parts
  (right, down) = (@x % parts, @y % parts)
  top = values[corner] * (parts - right) + values[corner + 1] * right
  bottom = values[corner + side] * (parts - right) + values[corner + side + 1] * right
  top * (parts - down) + bottom * down
}
