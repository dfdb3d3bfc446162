import test_tabs { wait }
import ./circling { Turning }
import ./eddies { Eddies }
import ./looking { color_at, freeze_without, looks_like, open_pan, run_for }
import ./pan { Dials, Pan }
import ./world { steps_per_tick }

// An eddy at the origin, with the letter and the arrows as they are after `age` seconds.
fn marker(sign: F32, age: F32) -> Marker {
  Marker { point: Vec2.zero(), color: ink, sign, age, is_low: true }
}

test "the arrows point the way that the eddy turns, and go around that way" {
  sign = F32(each(1, -1))

  // At first a tip is at the right. Going clockwise from there is going down the screen.
  (ahead, behind) = (vec2(arrow_radius, 0.7 * sign), vec2(arrow_radius, -0.7 * sign))
  expect marker(sign, 0).from_arrows(behind) < 0 and marker(sign, 0).from_arrows(ahead) > 0
  expect marker(sign, 0.2).from_arrows(ahead) < 0
}

// The page's pan is the same every time, so this finds the eddies that it has after some ticks.
fn eddies_after(ticks: Int) -> List<Eddy> {
  var pan = Pan.new(Dials {}), eddies = Eddies()
  for _ in 0..ticks {
    for _ in 0..steps_per_tick { pan.step(Dials {}) }
    eddies.look(pan.survey())
  }

  eddies.all().filter(eddy => eddy.life.age > 40)
}

test "each eddy has a badge in the color of its turning, with a dark letter" with test_tabs {
  set_time_limit(6m)
  tab = open_pan()
  tab.click("Rinse out dye")
  run_for(tab, 8s)
  freeze_without(tab, [])

  expected = eddies_after(8 * 60 + 4)
  expect Turning.all.all(turning => expected.any(eddy => eddy.turning == turning))
  for eddy in expected {
    gold_or_mint: u32 = if eddy.turning == :clockwise { 0x62f2dc } else { 0xffd24d }
    expect looks_like(color_at(tab, eddy.life.place + vec2(1.2, -0.2)), gold_or_mint)

    // An H has a bar across its middle, where an L has nothing.
    middle = color_at(tab, eddy.life.place + vec2(0.2, 0))
    expect looks_like(middle, gold_or_mint) == eddy.life.is_low
  }

  tab.click("Eddies")
  wait(34ms)
  expect not looks_like(
    color_at(tab, expected[0].life.place + vec2(1.2, -0.2)),
    expected[0].turning.color,
  )
}
