import shading { vec2 }
import test_tabs { css, open_tab, wait }
import ./dye { Dye }
import ./page_picture { brightness, color_at, colors_along, looks_like, place_with_most }
import ./page_steps {
  click_and_draw, drag_through, open_pan, point_at, redraw, take_gpu_away, wait_and_draw,
  wait_for_figures, wait_for_gpu,
}
import ./page_text { accounts, eddy_counts }
import ./pan { Dials, Pan }

with test_tabs

test "ice lies in the middle of blue water, and the water by the rim is warm" {
  set_time_limit(12m)
  tab = open_pan()
  redraw(tab)
  (middle, beside, edge) =
    (color_at(tab, vec2(1, 1)), color_at(tab, vec2(19, -6)), color_at(tab, vec2(0, -57)))
  expect brightness(middle) > 200
  expect beside.b > beside.r + 40 and edge.r > edge.b + 40
}

test "the heater's coil glows until it's turned down" {
  set_time_limit(12m)
  tab = open_pan()
  redraw(tab)
  coil = [-0.4, 0.0, 0.4, 0.8].map(y => vec2(63, F32(y)))
  expect coil.any(point => color_at(tab, point).r > 180)
  tab.type("Rim heater", "0")
  redraw(tab)
  expect coil.all(point => color_at(tab, point).r < 80)
}

test "the platter's white mark keeps still for a rider, and goes round for someone standing" {
  set_time_limit(12m)
  tab = open_pan()
  wait_and_draw(tab, 500ms)
  expect brightness(color_at(tab, vec2(66, 0))) > 230

  // At six turns a minute, with a third of a second lost in stepping off, this is a quarter turn.
  tab.click("Stand beside")
  wait_and_draw(tab, 2790ms)
  expect brightness(color_at(tab, vec2(66, 0))) < 200
  expect [-1, 0, 1].any(x => brightness(color_at(tab, vec2(F32(x), -66))) > 230)
}

test "streaks lighten the water here and there" {
  set_time_limit(12m)
  tab = open_pan()
  (from, to) = (vec2(25, 0), vec2(55, 0))
  click_and_draw(tab, ["Pause"])
  streaked = colors_along(tab, from, to, 30).map(brightness)
  click_and_draw(tab, ["Streaks"])
  plain = colors_along(tab, from, to, 30).map(brightness)
  lightened = List.filled_by(30, k => streaked[k] - plain[k])
  expect lightened.all(more => more >= 0) and 3 <= lightened.count(more => more > 8) < 25
}

test "the pan begins with a different dye wound into each of three storms" {
  set_time_limit(12m)
  tab = open_pan()
  click_and_draw(tab, ["Pause", "Streaks", "Eddies"])
  for (dye, storm) in [
    (Dye.lime, vec2(-41, 29)),
    (Dye.rose, vec2(50, -2)),
    (Dye.milk, vec2(-29, -41)),
  ] {
    colors = colors_along(tab, storm - vec2(4, 0), storm + vec2(4, 0), 6)
    expect colors.any(color => looks_like(color, dye.color))
  }
}

test "each map is brightest where the water has most of what it shows" {
  set_time_limit(12m)
  surface = Pan.under_way(Dials {}).survey().upper
  jet = place_with_most(cell => surface.at(cell).length())
  calm = place_with_most(cell => -surface.at(cell).length())
  counterclockwise = place_with_most(cell => -surface.swirl_at(cell))
  clockwise = place_with_most(cell => surface.swirl_at(cell))

  tab = open_pan()
  click_and_draw(tab, ["Pause", "Streaks", "Eddies", "Rinse out dye", "Speed"])
  expect brightness(color_at(tab, jet)) > 150 and brightness(color_at(tab, calm)) < 50
  expect tab.texts(css(".ends small")) == ["still", "jet"]

  click_and_draw(tab, ["Swirl"])
  (gold, mint) = (color_at(tab, counterclockwise), color_at(tab, clockwise))
  expect gold.r > gold.b + 60 and mint.g > mint.r + 60

  click_and_draw(tab, ["Dark"])
  expect [jet, calm, clockwise].all(point => brightness(color_at(tab, point)) < 55)
}

test "a new pan has none of the old one's ridges, and is filled for the spin that's chosen" {
  set_time_limit(12m)
  tab = open_pan()
  warmest: u32 = 0xb85430
  for button in ["Pause", "Streaks", "Ridge"] { tab.click(button) }
  drag_through(tab, [vec2(0, -56)])
  expect not looks_like(color_at(tab, vec2(0, -56)), warmest)

  click_and_draw(tab, ["South", "New pan"])
  expect looks_like(color_at(tab, vec2(0, -56)), warmest)

  // Storms outnumber highs, and in the south they turn clockwise.
  tab.click("Resume")
  wait_for_figures()
  expect eddy_counts(tab).clockwise > eddy_counts(tab).counterclockwise
}

test "the pan comes back after the browser has taken its GPU away" {
  set_time_limit(12m)
  tab = open_pan()
  tab.lose_gpu(1s)
  wait(2100ms)
  redraw(tab)
  expect brightness(color_at(tab, vec2(1, 1))) > 200
}

test "a ridge is still there after the browser has taken its GPU away" {
  set_time_limit(12m)
  tab = open_pan()
  for button in ["Pause", "Streaks", "Ridge"] { tab.click(button) }
  drag_through(tab, [vec2(0, -56)])
  rock = color_at(tab, vec2(0, -56))
  expect not looks_like(rock, 0xb85430)

  tab.lose_gpu(1s)
  wait_and_draw(tab, 2100ms)
  expect color_at(tab, vec2(0, -56)) == rock
}

test "dye that's lost with the GPU is back in its bottles, the page says so, and play goes on" {
  set_time_limit(12m)
  tab = open_pan()
  before = accounts(tab)
  expect tab.count(css(".toast")) == 0
  take_gpu_away(tab)

  // There's nothing to see for now, so a touch does nothing.
  point_at(tab, vec2(0, 45))
  tab.pointer_down()
  tab.pointer_up()
  wait_for_gpu()
  expect tab.has_text(css(".toast"), "the dye is back in its bottles")
  expect accounts(tab)["Grains of dye in it"] == 0 and accounts(tab)["The ice"] < before["The ice"]

  tab.click("Pause")
  drag_through(tab, [vec2(0, -50)])
  expect looks_like(color_at(tab, vec2(0, -50)), Dye.lime.color)
}

test "a browser with no GPU is told what it lacks" {
  tab = open_tab("/")
  wait(100ms)
  expect tab.is_visible("This page needs WebGPU.")
}
