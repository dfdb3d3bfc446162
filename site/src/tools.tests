import shading { vec2 }
import test_tabs { css, wait }
import ./looking { color_at, drag_through, freeze_without, looks_like, open_pan, run_for }

with test_tabs

test "dye lands under the pointer, in the chosen color, until it's rinsed out" {
  set_time_limit(3m)
  tab = open_pan()
  freeze_without(tab, ["Streaks"])
  tab.click("Rose dye")
  drag_through(tab, [vec2(10, -50), vec2(30, -40)])
  expect looks_like(color_at(tab, vec2(20, -45)), Dye.rose.color)
  expect not looks_like(color_at(tab, vec2(20, -35)), Dye.rose.color)

  tab.click("Rinse out dye")
  wait(34ms)
  expect not looks_like(color_at(tab, vec2(20, -45)), Dye.rose.color)
}

test "dye lands under the pointer after the pan has turned, too" {
  set_time_limit(3m)
  tab = open_pan()
  tab.click("Rinse out dye")
  tab.click("Stand beside")
  run_for(tab, 1500ms)
  freeze_without(tab, ["Streaks"])
  drag_through(tab, [vec2(10, -50)])
  expect looks_like(color_at(tab, vec2(10, -50)), Dye.lime.color)
}

test "a bottle shows what's left in it, and says so when it's empty" {
  set_time_limit(3m)
  tab = open_pan()
  freeze_without(tab, [])
  lime_bottle = css("[aria-label='Lime dye'] .bottle")
  expect tab.attribute(lime_bottle, "aria-label") == "76% full"

  drag_through(tab, List.filled_by(8, k => vec2(if k % 2 == 0 { -40 } else { 40 }, 20)))
  expect tab.attribute(lime_bottle, "aria-label") == "0% full"
  expect tab.has_text(css(".hint"), "This bottle is empty.")
}

test "a ridge shows as pale rock where it's drawn, until it's flattened" {
  set_time_limit(3m)
  tab = open_pan()
  freeze_without(tab, ["Streaks", "Rinse out dye"])
  path = [vec2(10, -52), vec2(34, -40)]
  (crest, beside) = (vec2(22, -46), vec2(18, -32))
  (water, water_beside) = (color_at(tab, crest), color_at(tab, beside))

  tab.click("Ridge")
  drag_through(tab, path)
  expect color_at(tab, crest).b > water.b + 30 and color_at(tab, beside) == water_beside

  tab.click("Flatten")
  drag_through(tab, path)
  expect color_at(tab, crest) == water
}

test "holding the ice turns warm water blue, and the flame turns it back" {
  set_time_limit(3m)
  tab = open_pan()
  freeze_without(tab, ["Streaks", "Rinse out dye"])
  spot = vec2(10, -50)
  tab.click("Chill")
  drag_through(tab, List.filled(20, spot))
  expect color_at(tab, spot).b > color_at(tab, spot).r + 40

  tab.click("Warm")
  drag_through(tab, List.filled(20, spot))
  expect color_at(tab, spot).r > color_at(tab, spot).b + 40
}
