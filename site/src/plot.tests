import shading { vec2 }
import test_tabs { BrowserTab, css }
import ./page_steps { click_and_read, hold, lose_and_regain_gpu, open_paused_pan, wait_for_figures }
import ./turntable { picture_radius }

with test_tabs

const chart = "Ring of the profile"

// The ring's name, and its three values.
fn values(tab: BrowserTab) -> List<Text> { tab.texts(css(".picked-ring strong, .ring-values dd")) }

// This goes by the label on the axis.
fn point_at_ring(tab: BrowserTab, ring: Int) {
  x = tab.attribute(css("#plot .ring", text: "{ring}"), "x")?.to_float() else panic("no label")
  tab.point_at(chart, x, 60)
}

fn press_keys(tab: BrowserTab, keys: [Str]) {
  for key in keys { tab.press_in(chart, key) }
}

test "a ring is picked by pointer or keys, and reads the same from beside and after a lost GPU" {
  set_time_limit(12m)
  tab = open_paused_pan()
  expect values(tab) == ["—", "—", "—"]
  point_at_ring(tab, 40)
  tab.pointer_down()
  expect values(tab)[0] == "Ring 40"
  point_at_ring(tab, 20)
  tab.pointer_up()
  point_at_ring(tab, 50)
  expect values(tab) == ["Ring 20", "14.9%", "+8.7", "−1.7"]

  press_keys(tab, ["end", "right", "left", "left"])
  expect values(tab) == ["Ring 58", "82.9%", "+2.6", "−2.5"]
  expect tab.attribute(chart, "aria-valuetext")
    == "Ring 58: Warmth 82.9%, Top wind +2.6, Bottom wind −2.5"

  figures = tab.texts(css(".readings dd"))
  click_and_read(tab, ["Rinse out dye", "Stand beside"])
  lose_and_regain_gpu(tab)

  // All that has changed is the count of dye.
  expect tab.texts(css(".readings dd")) == figures.map(text => text.replace("120,000", "0"))

  press_keys(tab, ["home", "left", "pageup"])
  expect values(tab)[0] == "Ring 10"
  press_keys(tab, ["escape"])
  expect values(tab) == ["—", "—", "—"]
}

test "the profile follows what tools do to a paused pan" {
  set_time_limit(12m)
  tab = open_paused_pan()
  press_keys(tab, ["right", "pagedown"] + List.filled(5, "right"))
  (before, line) = (values(tab), tab.attribute(css("#plot .series-warmth"), "points"))
  hold(tab, "Warm", vec2(25, 0), 1s)
  wait_for_figures()
  warmths = [before[1], values(tab)[1]].map(
    text => text.replace("%", "").to_float() else panic("not a number")
  )
  expect before[0] == "Ring 25" and warmths[1] > warmths[0] and values(tab)[2..] == before[2..]
  expect tab.attribute(css("#plot .series-warmth"), "points") != line

  hold(tab, "Stir", vec2(25, 0), 1s)
  wait_for_figures()
  expect values(tab)[2] != before[2]
}

// Where a line of the chart is at a ring, as a share of the way up from one height to another.
fn share_at(tab: BrowserTab, series: Str, ring: Int, scale: Scale) -> F64 {
  points = tab.attribute(css("#plot .series-{series}"), "points") else panic("no line")
  y = points.words().list()[ring].cut(',').1?.to_float() else panic("not a point")
  (scale.bottom - y) / (scale.bottom - scale.top)
}

test "the lines are drawn to the scales on the axes" {
  set_time_limit(12m)
  tab = open_paused_pan()
  expect tab.texts(css("#plot .level")) == ["0", "50", "100", "−30", "0", "30"]
  winds = Scale { ..warmth_scale, top: 110, bottom: 210 }
  expect (share_at(tab, "warmth", 58, warmth_scale) * 100 - 82.9).abs() < 0.2
  expect (share_at(tab, "top", 30, winds) * 60 - 30 - 21.2).abs() < 0.1
  expect (share_at(tab, "bottom", 58, winds) * 60 - 30 + 2.5).abs() < 0.1
}

// The radius of a circle that's drawn about the pan's middle, in cells.
fn radius_of(tab: BrowserTab, mark: Str) -> F64 {
  (circle, picture) = (tab.bounding_box(css(".ring-marks {mark}")), tab.bounding_box(css("canvas")))
  expect (circle.x + circle.width / 2 - picture.x - picture.width / 2).abs() < 0.5
  expect (circle.y + circle.height / 2 - picture.y - picture.height / 2).abs() < 0.5
  circle.width / min(picture.width, picture.height) * picture_radius
}

test "the picked ring and the cap's edge are marked on the pan, and neither is at first" {
  set_time_limit(12m)
  tab = open_paused_pan()
  marks = css(".ring-marks circle")
  expect tab.count(marks) == 0 and not tab.is_checked("Polar cap's edge")
  press_keys(tab, ["right"])
  expect tab.count(marks) == 1 and (radius_of(tab, ".picked") - 30.5).abs() < 0.1
  tab.click("Polar cap's edge")
  tab.resize(1366, 768)
  expect tab.count(marks) == 2 and (radius_of(tab, ".cap") - 36).abs() < 0.1
  tab.type("Cap's edge", "45")
  expect (radius_of(tab, ".cap") - 45).abs() < 0.1
  tab.click("Clear the ring")
  expect tab.count(marks) == 1 and tab.is_focused(chart)
}
