// These draw ridges on the page, and flatten them.
import shading { Vec2, vec2 }
import test_tabs { BrowserTab, TestColor }
import ./page_picture { colors_along }
import ./page_steps {
  drag_through, open_paused_pan, point_at, redraw, resume_then_pause, wait_for_figures,
}
import ./page_text { accounts, gauges, record_row }

with test_tabs

fn drag(tab: BrowserTab, tool: Str, from: Vec2, to: Vec2) {
  tab.click(tool)
  drag_through(tab, [from, to])
}

// These cross an upright ridge that's `x` cells to the right of the center, from foot to foot.
fn colors_across(tab: BrowserTab, x: F32) -> List<TestColor> {
  colors_along(tab, vec2(x - 8, -40), vec2(x + 8, -40), 17)
}

test "one pass of Flatten leaves the pan as if it had never had the ridge" {
  set_time_limit(12m)
  off = F32(each(0, 2))
  tab = open_paused_pan()
  redraw(tab)
  flat = colors_across(tab, 0)
  drag(tab, "Ridge", vec2(0, -25), vec2(0, -55))
  expect record_row(tab).ridge == "yes" and colors_across(tab, 0) != flat

  drag(tab, "Flatten", vec2(off, -25), vec2(off, -55))
  expect record_row(tab).ridge == "no" and colors_across(tab, 0) == flat
  resume_then_pause(tab, 10s)
  expect gauges(tab)[2] == "88.7" and accounts(tab)["In the pan now"] == 7_358_215_733
}

test "Flatten leaves alone a second ridge that's 24 cells away" {
  set_time_limit(12m)
  tab = open_paused_pan()
  redraw(tab)
  flat = colors_across(tab, 0)
  for x in [F32(0), 24] { drag(tab, "Ridge", vec2(x, -25), vec2(x, -50)) }
  second = colors_across(tab, 24)

  drag(tab, "Flatten", vec2(0, -25), vec2(0, -50))
  expect colors_across(tab, 0) == flat and colors_across(tab, 24) == second
  expect record_row(tab).ridge == "yes"
  drag(tab, "Flatten", vec2(24, -25), vec2(24, -50))
  expect record_row(tab).ridge == "no"
}

test "a ridge beside the wall is leveled by a hand that strays onto the wall" {
  set_time_limit(12m)
  tab = open_paused_pan()
  drag(tab, "Ridge", vec2(-10, -59), vec2(10, -59))
  expect record_row(tab).ridge == "yes"
  drag(tab, "Flatten", vec2(-10, -61), vec2(10, -61))
  expect record_row(tab).ridge == "no"
}

fn click_above_center(tab: BrowserTab, tool: Str, cells: F32) {
  tab.click(tool)
  point_at(tab, vec2(0, -cells))
  tab.pointer_down()
  tab.pointer_up()
  wait_for_figures()
}

test "only Flatten works from the pan's wall, and not from beyond it" {
  set_time_limit(12m)
  tab = open_paused_pan()
  for tool in ["Lime dye", "Stir", "Warm", "Chill", "Ridge"] { click_above_center(tab, tool, 62) }
  expect accounts(tab)["Grains of dye in it"] == 120_000 and accounts(tab)["Your hand"] == 0
  expect record_row(tab).ridge == "no"

  click_above_center(tab, "Ridge", 59)
  expect record_row(tab).ridge == "yes"
  click_above_center(tab, "Flatten", 64)
  expect record_row(tab).ridge == "yes"
  click_above_center(tab, "Flatten", 62)
  expect record_row(tab).ridge == "no"
}
