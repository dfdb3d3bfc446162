// These hold the pointer down while the pan, or its picture, is replaced under it.
import math { tau }
import shading { Vec2, direction, vec2 }
import test_tabs { BrowserTab, TestColor, css, wait }
import ./page_picture { color_at, colors_along }
import ./page_steps {
  click_and_draw, open_pan, open_paused_pan, point_at, redraw, to_pixels, wait_for_figures,
}
import ./page_text { gauges }

with test_tabs

const held_at = vec2(45, 0)

// By then the pan has turned about half way round, and a new one hasn't turned at all.
fn hold_through_new_pan(tool: Str) -> BrowserTab {
  tab = open_pan()
  tab.click("Stand beside")
  wait(5s)
  for button in ["Pause", tool] { tab.click(button) }
  point_at(tab, held_at)
  tab.pointer_down()
  wait(50ms)
  for key in ["shift+tab", "enter"] { tab.press(key) }
  wait(50ms)
  tab.pointer_up()
  wait_for_figures()
  tab
}

test "Ridge or Lime, held through New pan, draws no line across it" {
  set_time_limit(12m)
  tab = hold_through_new_pan(each("Ridge", "Lime dye"))
  click_and_draw(tab, ["Streaks"])
  lines = [(vec2(25, -12), vec2(25, 12)), (vec2(-36, -15), vec2(-36, 15))]
  held = lines.map(((from, to)) => colors_along(tab, from, to, 11))
  click_and_draw(tab, ["New pan"])
  expect held == lines.map(((from, to)) => colors_along(tab, from, to, 11))
}

test "Stir, held through New pan, leaves it a new pan's jet" {
  set_time_limit(12m)
  expect gauges(hold_through_new_pan("Stir"))[0] == "21.2 counterclockwise at ring 30"
}

// No tool reaches this far from the pointer, and a stroke that led away from it would cross them.
fn colors_around(tab: BrowserTab, point: Vec2) -> List<TestColor> {
  List.filled_by(24, k => color_at(tab, point + direction(F32(k) / 24 * tau) * 13))
}

type Hand = mouse | finger

fn Hand.drag(self, tab: BrowserTab, from: Vec2, to: Vec2) {
  if self == :mouse {
    point_at(tab, from)
    tab.pointer_down()
    point_at(tab, to)
  } else {
    tab.finger_down(css("canvas"), to_pixels(from).0, to_pixels(from).1)
    tab.finger_move(css("canvas"), to_pixels(to).0, to_pixels(to).1)
  }
}

fn Hand.lift(self, tab: BrowserTab) {
  if self == :mouse { tab.pointer_up() } else { tab.finger_up() }
}

// The map of speed shows a stir, and the others' work shows on any map.
test "whatever a pointer did in the old pan, it touches only what's under it in the new one" {
  set_time_limit(30m)
  (hand, is_running, drag_to_press) =
    each((Hand.mouse, true, 17ms), (Hand.finger, false, 17ms), (Hand.mouse, false, 0ms))
  tab = open_pan()
  for button in ["Stand beside", "Streaks", "Speed", "New pan"] { tab.click(button) }
  if not is_running { tab.click("Pause") }
  redraw(tab)
  untouched = colors_around(tab, held_at)
  if not is_running { tab.click("Resume") }

  for tool in ["Milk dye", "Stir", "Warm", "Chill", "Ridge", "Flatten"] {
    tab.click(tool)
    wait(1200ms)
    if not is_running { tab.click("Pause") }
    hand.drag(tab, vec2(-30, 30), held_at)
    if drag_to_press > 0ms { wait(drag_to_press) }
    tab.press_in("New pan", "enter")
    redraw(tab)
    hand.lift(tab)
    for k, color in colors_around(tab, held_at) { expect is_alike(color, untouched[k]) }
    if not is_running { tab.click("Resume") }
  }
}

// A running pan's two pictures may be a tick apart.
fn is_alike(a: TestColor, b: TestColor) -> Bool {
  [a.r - b.r, a.g - b.g, a.b - b.b].all(difference => difference.abs() <= 12)
}

test "a pointer that's held as the window changes size draws no line to its new place" {
  set_time_limit(12m)
  tab = open_paused_pan()
  click_and_draw(tab, ["Ridge"])
  (start, end) = (vec2(-45, 0), vec2(-30, 40))
  flat = [start, end].map(point => colors_around(tab, point))
  point_at(tab, start)
  tab.pointer_down()
  wait(50ms)

  // In the smaller picture, the same pixel is at `end`.
  tab.resize(320, 1400)
  point_at(tab, start + vec2(0.3, 0))
  wait(50ms)
  tab.pointer_up()
  tab.resize(500, 1400)
  redraw(tab)
  expect [start, end].map(point => colors_around(tab, point)) == flat
}
