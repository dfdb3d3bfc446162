// These look in the picture for the eddies, at the places where a pan without a page has them.
// The viewer stands beside the pan, so that what's drawn has to turn with it.
import shading { Vec2, direction, vec2 }
import test_tabs { BrowserTab, TestColor, wait }
import ./circling { Turning }
import ./clock { ticks_per_second }
import ./eddies { Eddy }
import ./page_picture { brightness, color_at, colors_along, eddies_until_paused, looks_like }
import ./page_steps {
  click_and_draw, drag_through, open_pan, redraw, wait_for_figures, wait_for_gpu,
}
import ./page_text { Counts, counts_of, eddy_counts }

with test_tabs

const seconds = 4

fn open_stormy_pan() -> BrowserTab {
  tab = open_pan()
  tab.click("Rinse out dye")
  tab.click("Stand beside")
  wait(1s * seconds)
  click_and_draw(tab, ["Pause", "Streaks"])
  tab
}

// How far the pan has turned, going by the white mark on its platter. It's about 2.3 radians.
fn pan_turn(tab: BrowserTab) -> Vec2 {
  directions = List.filled_by(60, k => direction(-2.15 - F32(k) * 0.005))
  marked = directions.filter(toward => brightness(color_at(tab, toward * 66)) > 230)
  (first, last) = (marked.first() else panic("no mark"), marked.last() else panic("no mark"))
  (first + last).normalize_or_zero()
}

fn history(tab: BrowserTab) -> List<List<Eddy>> {
  eddies_until_paused(tab, seconds * ticks_per_second)
}

fn mint_or_gold(turning: Turning) -> u32 {
  if turning == :clockwise { 0x62f2dc } else { 0xffd24d }
}

test "each eddy has a badge in the color of its turning, with an L or an H on it" {
  set_time_limit(12m)
  tab = open_stormy_pan()
  all = history(tab).last() else panic("no ticks")
  expected = all.filter(eddy => eddy.life.age > 50)
  expect Turning.all.all(turning => expected.any(eddy => eddy.turning == turning))
  expect eddy_counts(tab) == counts_of(all)

  turn = pan_turn(tab)
  for eddy in expected {
    point = eddy.place().rotate(turn)
    expect looks_like(color_at(tab, point + vec2(1.2, -0.2)), mint_or_gold(eddy.turning))

    // An H has a stroke at its top right, where an L has nothing. It's about a pixel wide.
    top_right = colors_along(tab, point + vec2(0.3, -0.4), point + vec2(0.8, -0.4), 3)
    expect top_right.all(color => looks_like(color, mint_or_gold(eddy.turning))) == eddy.life.is_low
  }

  click_and_draw(tab, ["Eddies", "Tracks"])
  first = expected[0]
  expect not looks_like(
    color_at(tab, first.place().rotate(turn) + vec2(1.2, -0.2)),
    mint_or_gold(first.turning),
  )
}

// A line is too thin to fill a pixel, so this gives the greenest of those around a point. Both
// colors have far more green in them than the water has.
fn greenest_near(tab: BrowserTab, point: Vec2) -> TestColor {
  offsets = [vec2(0, 0), vec2(0.28, 0), vec2(-0.28, 0), vec2(0, 0.28), vec2(0, -0.28)]
  offsets.map(offset => color_at(tab, point + offset)).max_by(color => color.g)
    else panic("no pixels")
}

// A place that an eddy of this turning passed through a second and a half ago, and has since left.
fn left_behind(ticks: [List<Eddy>], turning: Turning) -> Vec2 {
  (earlier, now) = (ticks[ticks.size - 90], ticks[ticks.size - 1])
  moved = earlier.first_where(was => {
    was.turning == turning
      and was.life.age > 90
      and now.any(eddy => eddy.id == was.id and (eddy.place() - was.place()).length() > 1.5)
  })

  moved?.place() else panic("no eddy has moved")
}

test "a line of its color lies where an eddy has been, until the tracks are wiped" {
  set_time_limit(12m)
  tab = open_stormy_pan()
  click_and_draw(tab, ["Eddies"])
  ticks = history(tab)
  turn = pan_turn(tab)
  mint_at = left_behind(ticks, :clockwise).rotate(turn)
  gold_at = left_behind(ticks, :counterclockwise).rotate(turn)
  (mint, gold) = (greenest_near(tab, mint_at), greenest_near(tab, gold_at))
  expect mint.b > 130 and mint.g > mint.r and gold.r > gold.g > gold.b + 40

  click_and_draw(tab, ["Wipe tracks"])
  expect greenest_near(tab, mint_at).g < mint.g - 50 and greenest_near(tab, gold_at).g < gold.g - 50
}

test "without its dye, the page is just the same each time that a lost GPU comes back" {
  set_time_limit(12m)
  tab = open_stormy_pan()
  (ticks, turn) = (history(tab), pan_turn(tab))
  for k, tool in ["Ridge", "Warm", "Chill", "Stir"] {
    tab.click(tool)
    drag_through(tab, [vec2(F32(k) * 15 - 30, 0), vec2(F32(k) * 15 - 25, 0)])
  }

  // These are on the tools' marks, the badges, the tracks and the platter's mark.
  points = List.filled_by(13, k => vec2(F32(k) * 5 - 30, 0))
    + ticks[ticks.size - 1].map(eddy => eddy.place().rotate(turn))
    + Turning.all.map(turning => left_behind(ticks, turning).rotate(turn))
    + [turn * 66]
  wait_for_figures()
  (words, colors) = (tab.screen(), points.map(point => greenest_near(tab, point)))
  for missing_for in [0s, 5s] {
    tab.lose_gpu(missing_for)
    wait(missing_for)
    wait_for_gpu()
    redraw(tab)
    expect tab.screen() == words
    expect points.map(point => greenest_near(tab, point)) == colors
  }
}

test "the storms die out once the turntable is stopped" {
  set_time_limit(12m)
  tab = open_pan()
  tab.click("Rinse out dye")
  wait_for_figures()
  expect eddy_counts(tab).counterclockwise > 0

  tab.click("Still")
  wait(10s)
  expect eddy_counts(tab) == Counts { counterclockwise: 0, clockwise: 0 }
}
