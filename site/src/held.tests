// These hold the pointer down while the pan, or its picture, is replaced under it.
import shading { Vec2, vec2 }
import test_tabs { BrowserTab, css, wait }
import ./looking {
  click_and_read, colors_along, gauges, open_pan, open_paused_pan, point_at, press, redraw,
}

with test_tabs

const held_at = vec2(45, 0)

// By then the pan has turned about half way round, and a new one hasn't turned at all.
fn hold_through_new_pan(tool: Str) -> BrowserTab {
  tab = open_pan()
  tab.click("Stand beside")
  wait(5s)
  for button in ["Pause", tool] { tab.click(button) }
  point_at(tab, held_at)
  tab.pointer_down()
  wait(50ms)
  for key in ["shift+tab", "enter"] { tab.press(key) }
  wait(50ms)
  tab.pointer_up()
  wait(300ms)
  tab
}

test "Ridge or Lime, held through New pan, draws no line across it" {
  set_time_limit(12m)
  tab = hold_through_new_pan(each("Ridge", "Lime dye"))
  press(tab, ["Streaks"])
  lines = [(vec2(25, -12), vec2(25, 12)), (vec2(-36, -15), vec2(-36, 15))]
  held = lines.map(((from, to)) => colors_along(tab, from, to, 11))
  press(tab, ["New pan"])
  expect held == lines.map(((from, to)) => colors_along(tab, from, to, 11))
}

test "Stir, held through New pan, leaves it a new pan's jet" {
  set_time_limit(12m)
  expect gauges(hold_through_new_pan("Stir"))[0] == "21.2 counterclockwise at ring 30"
}
