// These use the page with no mouse.
import shading { vec2 }
import test_tabs { css, wait }
import ./page_picture { color_at }
import ./page_steps {
  click_and_draw, open_pan, open_paused_pan, redraw, to_pixels, wait_for_figures,
}
import ./page_text { accounts, row_count }

with test_tabs

test "Tab reaches the pan, and Space drips dye into it" {
  set_time_limit(12m)
  tab = open_pan()
  tab.press_in("Pause", "enter")
  tab.focus("New pan")
  tab.press("tab")
  tab.press("space")
  wait_for_figures()
  expect accounts(tab)["Grains of dye in it"] == 126_000
}

test "the crosshair is drawn where the keys touch, and they let go when the focus leaves" {
  set_time_limit(12m)
  tab = open_pan()
  crosshair = css(".guide path")
  expect not tab.is_visible(crosshair)
  tab.press_in(css("canvas"), "left")
  box = tab.bounding_box(crosshair)
  (x, y) = to_pixels(vec2(-1, -40))
  expect (box.x + box.width / 2 - x).abs() < 1 and (box.y + box.height / 2 - y).abs() < 1

  tab.key_down("space")
  tab.press("tab")
  wait(600ms)
  expect accounts(tab)["Grains of dye in it"] == 126_000
}

test "every tool in the tray works by the keys, at the place that the arrows lead to" {
  set_time_limit(12m)
  tab = open_pan()
  click_and_draw(tab, ["Pause", "Streaks", "Eddies"])
  (start, end) = (vec2(0, -40), vec2(12, -50))
  for key in List.filled(12, "right") + List.filled(10, "up") { tab.press_in(css("canvas"), key) }

  tools = css(".tray button")
  expect tab.count(tools) == 8
  for number in 1..=tab.count(tools) {
    tab.press_in("Rinse out dye", "enter")
    tool = css(".tray button:nth-child({number})")
    tab.press_in(tool, "enter")
    click_and_draw(tab, [if tab.has_text(tool, "Stir") { "Speed" } else { "Heat" }])
    before = [start, end].map(point => color_at(tab, point))

    tab.focus(css("canvas"))
    tab.key_down("space")
    for key in ["left", "right"] {
      tab.press(key)
      wait(50ms)
    }

    tab.key_up("space")
    redraw(tab)
    expect color_at(tab, start) == before[0] and color_at(tab, end) != before[1]
  }
}

test "Tab goes through the instruments in order, and a removed row leaves the focus in the notebook" {
  set_time_limit(12m)
  tab = open_paused_pan()
  tab.focus("Tracks")
  tab.press("tab")
  tab.press("home")
  expect tab.is_visible("Ring 0")
  for key in ["tab", "tab", "enter", "enter", "tab", "tab", "space"] { tab.press(key) }
  expect row_count(tab) == 2 and tab.is_checked("Polar cap's edge")

  tab.press_in("Remove row 1", "enter")
  expect row_count(tab) == 1 and tab.count(css("#notebook:focus-within")) == 1
}
