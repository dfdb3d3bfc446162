test "a spot is where the grid says that its cell is" {
  for cell in 0..grid.cell_count {
    if not grid.is_wet(cell) { continue }
    spot = Spot.at_cell(cell)
    expect spot.place() == grid.place_of(cell) and spot.cell() == cell
  }
}

test "a spot's place leads back to it, and is in its cell" (spot: Spot) {
  expect Spot(spot.place()) == spot and grid.cell_at(spot.place()) == spot.cell()
}

test "a blend of an even slope is exact between cells" (spot: Spot) {
  slope = List.filled_by(grid.cell_count, cell => i16(3 * (cell % side) - 7 * (cell / side)))
  expect spot.blend(slope) == (3 * spot.x - 7 * spot.y) * parts
}

test "a blend weighs each of four cells by how near it is" {
  values = List.filled_by(grid.cell_count, cell => i16(if cell == side + 1 { 1 } else { 0 }))
  expect Spot { x: 64, y: 128 }.blend(values) == parts * parts / 8
}

expect Spot { x: 5, y: 900 }.moved(-6, 0) is none
