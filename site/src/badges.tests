import ./eddies { Life }
import ./spot { Spot }

fn eddy_aged(id: Int, age: Int) -> Eddy {
  life = Life { eye: 0, speed: 0.05, is_low: true, age }
  Eddy { id, center: Spot.at_cell(0), turning: :clockwise, life }
}

test "a new badge grows from a twentieth of its size in 24 ticks, unless it skips the growing" {
  badges = Badges.full_sized_for([eddy_aged(1, 0)])
  (age, size) = each((0, 0.05), (12, 0.525), (24, 1.0), (600, 1.0))
  expect (badges.size_of(eddy_aged(2, age)) - F32(size)).abs() < 0.0001
  expect badges.size_of(eddy_aged(1, age)) == 1
}
