import ./circling { Turning }

// An eddy at the origin, with the letter and the arrows as they are after `age` seconds.
fn marker(sign: F32, age: F32) -> Marker {
  Marker { point: Vec2.zero(), color: ink, sign, age, is_low: true, size: 1 }
}

test "the arrows point the way that the eddy turns, and go around that way" {
  turning = each(Turning.clockwise, Turning.counterclockwise)
  (sign, down) = (F32(turning.sign), if turning == :clockwise { F32(0.7) } else { -0.7 })

  // At first a tip is at the right. Going clockwise from there is going down the screen.
  (ahead, behind) = (vec2(arrow_radius, down), vec2(arrow_radius, -down))
  expect marker(sign, 0).from_arrows(behind) < 0 and marker(sign, 0).from_arrows(ahead) > 0
  expect marker(sign, 0.2).from_arrows(ahead) < 0
}
