// These look at the eddies of a paused pan, at the places where a pan without a page has them.
import math { tau }
import shading { direction, vec2 }
import test_tabs { BrowserTab, TestColor, wait }
import ./clock { ticks_per_second }
import ./eddies { Eddies, Eddy }
import ./forecast { Experiment }
import ./page_picture { color_at, colors_along, eddies_until_paused, looks_like }
import ./page_steps {
  click_and_draw, click_and_read, drag_through, hold, lose_and_regain_gpu, open_pan,
  open_paused_pan, redraw, resume_then_pause, wait_for_figures,
}
import ./page_text { Counts, counts_of, eddy_counts, gauges }
import ./pan { Dials, Pan }

with test_tabs

fn poured_eddies(dials: Dials) -> List<Eddy> {
  var eddies = Eddies()
  eddies.tick(Pan.under_way(dials).survey())
  eddies.all()
}

// This point is beside the letter, and a badge has to be well grown to cover it.
fn has_badge(tab: BrowserTab, eddy: Eddy) -> Bool {
  looks_like(color_at(tab, eddy.place() + vec2(1.2, -0.2)), eddy.turning.color)
}

// These points are just inside the edge of a badge that has finished growing.
fn has_full_badge(tab: BrowserTab, eddy: Eddy) -> Bool {
  [vec2(-1.45, 0), vec2(1.45, 0)].all(
    offset => looks_like(color_at(tab, eddy.place() + offset), eddy.turning.color)
  )
}

// These cross each badge's letter, whose soft edges show the least move.
fn colors_across(tab: BrowserTab, eddies: [Eddy]) -> List<TestColor> {
  eddies.flat_map(eddy => colors_along(tab, eddy.place() - 0.8, eddy.place() + 0.8, 7))
}

// A piece is at least a cell long, so one that began at an eddy would cross a small ring around it.
fn expect_no_track(tab: BrowserTab, eddies: [Eddy]) {
  ring = List.filled_by(16, k => direction(F32(k) / 16 * tau) * 0.6)
  points = eddies.flat_map(eddy => ring.map(offset => eddy.place() + offset))
  click_and_draw(tab, ["Eddies"])
  with_tracks = points.map(point => color_at(tab, point))
  click_and_draw(tab, ["Tracks"])
  for k, point in points { expect color_at(tab, point) == with_tracks[k] }
}

test "a pan that's poured while paused has its eddies counted and marked, and no track" {
  set_time_limit(12m)
  tab = open_pan()
  for button in ["Pause", "New pan"] { tab.click(button) }
  wait_for_figures()
  redraw(tab)
  expect eddy_counts(tab) == Counts { counterclockwise: 5, clockwise: 3 }

  poured = poured_eddies(Dials {})
  expect counts_of(poured) == eddy_counts(tab)
  for eddy in poured { expect has_badge(tab, eddy) }
  expect_no_track(tab, poured)
}

test "each experiment that's poured while paused shows all the eddies that its water has" {
  set_time_limit(12m)
  tab = open_pan()
  for button in ["Pause", "Streaks"] { tab.click(button) }
  for experiment in Experiment.all {
    for button in [experiment.label, "New pan", "Rinse out dye"] { tab.click(button) }
    wait_for_figures()
    redraw(tab)
    poured = poured_eddies(Dials { spin: experiment.spin })
    expect eddy_counts(tab) == counts_of(poured)
    for eddy in poured { expect has_badge(tab, eddy) }
  }
}

test "eddies that were found just before a pause have full-sized badges" {
  set_time_limit(12m)
  tab = open_paused_pan()
  resume_then_pause(tab, 700ms)
  redraw(tab)
  eddies = eddies_until_paused(tab, 42).last() else panic("no ticks")
  expect eddy_counts(tab) == Counts { counterclockwise: 7, clockwise: 2 }
  expect counts_of(eddies.filter(eddy => has_full_badge(tab, eddy))) == eddy_counts(tab)

  resume_then_pause(tab, 9300ms)
  expect eddy_counts(tab) == Counts { counterclockwise: 6, clockwise: 5 }
    and gauges(tab)[2] == "88.7"
}

test "those badges are still full-sized after a lost GPU, Wipe tracks and Rinse out dye" {
  set_time_limit(12m)
  tab = open_paused_pan()
  resume_then_pause(tab, 700ms)
  lose_and_regain_gpu(tab)
  click_and_draw(tab, ["Wipe tracks", "Rinse out dye"])
  eddies = eddies_until_paused(tab, 42).last() else panic("no ticks")
  expect eddy_counts(tab) == Counts { counterclockwise: 7, clockwise: 2 }
  expect counts_of(eddies.filter(eddy => has_full_badge(tab, eddy))) == eddy_counts(tab)
}

test "a new badge grows while the pan runs, and one that a pause has shown doesn't shrink again" {
  set_time_limit(12m)
  is_paused_first = each(false, true)
  tab = open_paused_pan()
  tab.click("Resume")
  wait(700ms)
  if is_paused_first {
    click_and_read(tab, ["Pause"])
    tab.click("Resume")
  }

  // The picture is left as the running pan drew it.
  redraw(tab)
  tab.click("Pause")
  eddies = eddies_until_paused(tab, 44).last() else panic("no ticks")
  expect eddies.count(eddy => eddy.life.age < 10) == 2
  for eddy in eddies.filter(eddy => eddy.life.age < 10) {
    expect has_full_badge(tab, eddy) == is_paused_first
  }
}

// The search for new eddies comes every ten ticks, and these pauses fall all through that round.
test "whenever the pan is paused, each eddy that's counted has a full-sized badge" {
  set_time_limit(12m)
  tab = open_paused_pan()
  var ticks = 0, youngest = Int.max_value()
  for more in [21, 8, 15, 18, 15, 16, 22, 11] {
    resume_then_pause(tab, 1s * more / ticks_per_second)
    redraw(tab)
    history = eddies_until_paused(tab, ticks + more)
    eddies = history.last() else panic("no ticks")
    expect eddy_counts(tab) == counts_of(eddies)
    for eddy in eddies {
      expect has_full_badge(tab, eddy)
      youngest = min(youngest, eddy.life.age)
    }

    ticks = history.size
  }

  expect youngest <= 2
}

test "dye, Ridge and Flatten leave a paused pan's counts and badges as they were" {
  set_time_limit(12m)
  tab = open_pan()
  wait(550ms)
  click_and_draw(tab, ["Pause"])
  eddies = eddies_until_paused(tab, 36).last() else panic("no ticks")
  badges = colors_across(tab, eddies)
  expect eddy_counts(tab) == Counts { counterclockwise: 5, clockwise: 3 }
    and eddies.all(eddy => has_badge(tab, eddy))

  for tool in ["Lime dye", "Ridge", "Flatten"] {
    hold(tab, tool, vec2(0, 0), 2s)
    wait_for_figures()
    redraw(tab)
    expect eddy_counts(tab) == Counts { counterclockwise: 5, clockwise: 3 }
    expect colors_across(tab, eddies) == badges
  }
}

test "no tool lays track in a paused pan, and an eddy that's stirred away loses its badge" {
  set_time_limit(12m)
  tab = open_pan()
  wait(10s)
  for button in ["Pause", "Wipe tracks"] { tab.click(button) }
  eddies = eddies_until_paused(tab, 600).last() else panic("no ticks")
  for tool in ["Lime dye", "Rose dye", "Milk dye", "Stir", "Warm", "Chill", "Ridge", "Flatten"] {
    hold(tab, tool, vec2(0, 57), 2s)
  }

  wait_for_figures()
  redraw(tab)

  // A counterclockwise eddy's water goes left along its top.
  gold = eddies.filter(eddy => eddy.turning == :counterclockwise)
  expect has_badge(tab, gold[0]) and eddy_counts(tab).counterclockwise == gold.size
  tab.click("Stir")
  drag_through(tab, List.filled_by(11, k => gold[0].place() + vec2(F32(k - 5), -4)))
  wait_for_figures()
  redraw(tab)
  expect not has_badge(tab, gold[0]) and eddy_counts(tab).counterclockwise == gold.size - 1
  expect_no_track(tab, eddies)
}
