import math
import shading { srgb, vec2 }
import test_tabs { TestColor, css, wait }
import ./grid
import ./page_picture { brightness, color_at, colors_along, looks_like, place_with_most }
import ./page_steps {
  click_and_draw, drag_through, open_pan, point_at, redraw, wait_and_draw, wait_for_figures,
}
import ./page_text { accounts }
import ./pan { Dials, Pan }

with test_tabs

test "dye lands under the pointer, in the chosen color, until it's rinsed out" {
  set_time_limit(12m)
  tab = open_pan()
  click_and_draw(tab, ["Pause", "Streaks", "Rinse out dye", "Rose dye"])
  drag_through(tab, [vec2(10, -50), vec2(30, -40)])
  expect looks_like(color_at(tab, vec2(20, -45)), Dye.rose.color)
  expect not looks_like(color_at(tab, vec2(20, -35)), Dye.rose.color)

  click_and_draw(tab, ["Rinse out dye"])
  expect not looks_like(color_at(tab, vec2(20, -45)), Dye.rose.color)
}

test "a flick that's over before the next frame pours its whole line, right up to the wall" {
  set_time_limit(12m)
  tab = open_pan()
  click_and_draw(tab, ["Pause", "Streaks", "Eddies", "Rinse out dye"])
  point_at(tab, vec2(0, -30))
  tab.pointer_down()
  point_at(tab, vec2(0, -68))
  tab.pointer_up()
  redraw(tab)
  line = colors_along(tab, vec2(0, -30), vec2(0, -57), 4)
  expect line.all(color => looks_like(color, Dye.lime.color))
}

// How many grains there are in each pixel of the stains, going by how far milk has whitened dark
// water. This undoes the curve in `dye.stain`.
fn grains_per_pixel(milky: TestColor) -> F32 {
  share = srgb(u32(milky.g) << 8).g / srgb(Dye.milk.color).g
  darkening = -(1 - min(share / 0.98, 0.999)).ln() / 0.8
  (darkening + (darkening * darkening + 4.8 * darkening).sqrt()) / 2
}

test "a drop shows as many grains as the accounts say, and a later drop leaves it alone" {
  set_time_limit(12m)
  tab = open_pan()
  click_and_draw(tab, ["Pause", "Streaks", "Eddies", "Rinse out dye", "Dark", "Milk dye"])
  (first, second) = (vec2(10, -50), vec2(-40, 20))
  across = vec2(2.4, 0)
  drag_through(tab, [first])
  colors = colors_along(tab, first - across, first + across, 12)

  drag_through(tab, [second])
  expect colors_along(tab, first - across, first + across, 12) == colors

  // A drop is 3.4 cells in radius, and a cell is 6.4 pixels of the stains.
  pixels = math.pi * (3.4 * 6.4) * (3.4 * 6.4)
  shown = [colors, colors_along(tab, second - across, second + across, 12)].map(
    drop => drop.sum(grains_per_pixel) / 12 * pixels
  )
  wait_for_figures()
  expect accounts(tab)["Grains of dye in it"] == 12_000
  expect shown.all(count => 5100 < count < 6900)
}

test "dye lands under the pointer after the pan has turned, too" {
  set_time_limit(12m)
  tab = open_pan()
  tab.click("Rinse out dye")
  tab.click("Stand beside")
  wait(1500ms)
  click_and_draw(tab, ["Pause", "Streaks"])
  drag_through(tab, [vec2(10, -50)])
  expect looks_like(color_at(tab, vec2(10, -50)), Dye.lime.color)
}

test "a drop that falls in the jet is carried downstream" {
  set_time_limit(12m)
  surface = Pan.under_way(Dials {}).survey().upper
  jet = place_with_most(cell => surface.at(cell).length())
  var downstream = jet
  for _ in 0..60 { downstream += surface.at(grid.cell_at(downstream)) }

  tab = open_pan()
  for button in ["Rinse out dye", "Streaks", "Eddies"] { tab.click(button) }
  drag_through(tab, [jet])
  wait_and_draw(tab, 250ms)
  expect looks_like(color_at(tab, downstream), Dye.lime.color)
  expect not looks_like(color_at(tab, jet), Dye.lime.color)
}

test "with no spin, dye runs in to the ice, sinks, and comes back out along the bottom" {
  set_time_limit(12m)
  tab = open_pan()
  for button in ["Still", "New pan", "Rinse out dye", "Streaks", "Tracks", "Dark"] {
    tab.click(button)
  }

  wait(3s)
  drag_through(tab, [vec2(30, 0)])
  (start, outside) = (vec2(30, 0), vec2(58, 0))
  wait_and_draw(tab, 700ms)
  expect colors_along(tab, start, outside, 15).all(color => color.g < 80)

  wait_and_draw(tab, 2s)
  expect colors_along(tab, start, outside, 15).any(color => color.g > 120)
}

test "a bottle shows what's left in it, and says so when it's empty" {
  set_time_limit(12m)
  tab = open_pan()
  click_and_draw(tab, ["Pause"])
  lime_bottle = css("[aria-label='Lime dye'] .bottle")
  expect tab.attribute(lime_bottle, "aria-label") == "74% full"

  drag_through(tab, List.filled_by(8, k => vec2(if k % 2 == 0 { -40 } else { 40 }, 20)))
  wait_for_figures()
  expect tab.attribute(lime_bottle, "aria-label") == "0% full"
  expect tab.has_text(css(".hint"), "This bottle is empty.")
}

test "a ridge shows as pale rock where it's drawn, until it's flattened" {
  set_time_limit(12m)
  tab = open_pan()
  click_and_draw(tab, ["Pause", "Streaks", "Eddies", "Rinse out dye"])
  path = [vec2(10, -52), vec2(34, -40)]

  // The lamp is at the top left, so this is on the ridge's sunny side.
  (slope, beside) = (vec2(22, -48), vec2(18, -32))
  (water, water_beside) = (color_at(tab, slope), color_at(tab, beside))

  tab.click("Ridge")
  drag_through(tab, path)
  expect color_at(tab, slope).b > water.b + 30 and color_at(tab, beside) == water_beside

  tab.click("Flatten")
  drag_through(tab, path)
  expect color_at(tab, slope) == water
}

test "holding the ice turns warm water blue, and the flame turns it back" {
  set_time_limit(12m)
  tab = open_pan()
  click_and_draw(tab, ["Pause", "Streaks", "Rinse out dye"])
  spot = vec2(10, -50)
  tab.click("Chill")
  drag_through(tab, List.filled(20, spot))
  expect color_at(tab, spot).b > color_at(tab, spot).r + 40

  tab.click("Warm")
  drag_through(tab, List.filled(20, spot))
  expect color_at(tab, spot).r > color_at(tab, spot).b + 40
}

test "stirring calm water lights it up on the map of speed" {
  set_time_limit(12m)
  tab = open_pan()
  click_and_draw(tab, ["Pause", "Streaks", "Rinse out dye", "Speed", "Stir"])
  calm = vec2(0, -53)
  expect brightness(color_at(tab, calm)) < 80
  drag_through(tab, [vec2(-6, -53), vec2(-2, -53), vec2(2, -53), vec2(6, -53)])
  expect brightness(color_at(tab, calm)) > 120
}
