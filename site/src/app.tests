import shading { vec2 }
import test_tabs { css, open_tab, wait }
import ./dye { Dye }
import ./looking {
  brightness, color_at, colors_along, freeze_without, looks_like, open_pan, place_with_most,
  run_for,
}
import ./pan { Dials, Pan }

with test_tabs

test "ice lies in the middle of blue water, and the water by the rim is warm" {
  set_time_limit(3m)
  tab = open_pan()
  (middle, beside, edge) =
    (color_at(tab, vec2(1, 1)), color_at(tab, vec2(21, 0)), color_at(tab, vec2(0, -57)))
  expect brightness(middle) > 200
  expect beside.b > beside.r + 40 and edge.r > edge.b + 40
}

test "the heater's coil glows until it's turned down" {
  set_time_limit(3m)
  tab = open_pan()
  coil = [-0.4, 0.0, 0.4, 0.8].map(y => vec2(63, F32(y)))
  expect coil.any(point => color_at(tab, point).r > 180)
  tab.type("Rim heater", "0")
  wait(34ms)
  expect coil.all(point => color_at(tab, point).r < 80)
}

test "the platter's white mark keeps still for a rider, and goes round for someone standing" {
  set_time_limit(3m)
  tab = open_pan()
  run_for(tab, 500ms)
  expect brightness(color_at(tab, vec2(66, 0))) > 230

  // At six turns a minute, with a third of a second lost in stepping off, this is a quarter turn.
  tab.click("Stand beside")
  run_for(tab, 2790ms)
  expect brightness(color_at(tab, vec2(66, 0))) < 200
  expect [-1, 0, 1].any(x => brightness(color_at(tab, vec2(F32(x), -66))) > 230)
}

test "streaks lighten the water here and there" {
  set_time_limit(3m)
  tab = open_pan()
  (from, to) = (vec2(25, 0), vec2(55, 0))
  freeze_without(tab, [])
  streaked = colors_along(tab, from, to, 30).map(brightness)
  tab.click("Streaks")
  wait(34ms)
  plain = colors_along(tab, from, to, 30).map(brightness)
  lightened = List.filled_by(30, k => streaked[k] - plain[k])
  expect lightened.all(more => more >= 0) and 3 <= lightened.count(more => more > 8) < 25
}

test "the pan begins with a stroke of each dye, which the current carries off" {
  set_time_limit(3m)
  tab = open_pan()
  tab.click("Streaks")
  wait(17ms)
  (lime, rose, milk) = (vec2(-21, -33), vec2(34, 14), vec2(-22, 33))
  expect looks_like(color_at(tab, lime), Dye.lime.color)
  expect looks_like(color_at(tab, rose), Dye.rose.color)
  expect looks_like(color_at(tab, milk), Dye.milk.color)

  run_for(tab, 1s)
  expect not looks_like(color_at(tab, rose), Dye.rose.color)
}

test "each map is brightest where the water has most of what it shows" {
  set_time_limit(3m)
  surface = Pan.new(Dials {}).survey().upper
  jet = place_with_most(cell => surface.at(cell).length())
  calm = place_with_most(cell => -surface.at(cell).length())
  counterclockwise = place_with_most(cell => -surface.swirl_at(cell))
  clockwise = place_with_most(cell => surface.swirl_at(cell))

  tab = open_pan()
  freeze_without(tab, ["Streaks", "Eddies", "Rinse out dye", "Speed"])
  expect brightness(color_at(tab, jet)) > 150 and brightness(color_at(tab, calm)) < 50
  expect tab.texts(css(".ends small")) == ["still", "jet"]

  tab.click("Swirl")
  wait(34ms)
  (gold, mint) = (color_at(tab, counterclockwise), color_at(tab, clockwise))
  expect gold.r > gold.b + 60 and mint.g > mint.r + 60

  tab.click("Dark")
  wait(34ms)
  expect [jet, calm, clockwise].all(point => brightness(color_at(tab, point)) < 55)
}

test "the dials say what they're set to" {
  tab = open_tab("/")
  expect tab.texts(css("output")) == ["6.0 rpm counterclockwise", "90%"]
  tab.type("Spin", "-2.5")
  tab.type("Rim heater", "0.35")
  expect tab.texts(css("output")) == ["2.5 rpm clockwise", "35%"]
  tab.type("Spin", "0")
  expect tab.texts(css("output"))[0] == "stopped"
}

test "a browser with no GPU is told what it lacks" {
  tab = open_tab("/")
  wait(100ms)
  expect tab.is_visible("This page needs WebGPU.")
}
