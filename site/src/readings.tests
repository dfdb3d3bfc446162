import shading { vec2 }
import test_tabs { css, wait }
import ./page_steps {
  click_and_read, drag_through, hold, open_pan, open_paused_pan, point_at, resume_then_pause,
  wait_for_figures,
}
import ./page_text { accounts, cap_accounts }

with test_tabs

const pan_section = css(`[aria-label="Accounts"]`)
const cap_section = css(`[aria-label="Polar cap's accounts"]`)

const ice_words = "toward 8% warm, so it adds heat to any that's colder"
const rim_words = "from 8% to 92% warm, so it takes heat from any that's warmer"

test "the accounts on the page add up, whatever is done to the water" {
  set_time_limit(12m)
  tab = open_pan()
  before = accounts(tab)
  expect before["Your hand"] == 0 and before["Grains of dye in it"] == 120_000

  drag_through(tab, [vec2(0, 45)])
  for tool in ["Chill", "Stir", "Ridge"] {
    tab.click(tool)
    drag_through(tab, [vec2(0, 50), vec2(10, 48), vec2(20, 45)])
  }

  wait_for_figures()
  now = accounts(tab)
  expect now["Water, warm and cold"] == before["Water, warm and cold"]
  expect now["Grains of dye in it"] == 126_000
  expect now["The rim"] != before["The rim"]
    and now["The ice"] < before["The ice"]
    and now["Your hand"] < 0
  expect now["In the pan now"]
    == now["At the start"] + now["The rim"] + now["The ice"] + now["Your hand"]
}

test "the counts of eddies say that turning is relative to the pan, in both views" {
  set_time_limit(12m)
  tab = open_pan()
  for viewpoint in ["Stand beside", "Ride along"] {
    tab.click(viewpoint)
    expect tab.has_text(css("[aria-label='Eddies tracked']"), "Turning is relative to the pan")
  }
}

test "the hand's account only rises while Warm is held, and only falls while Chill is" {
  set_time_limit(12m)
  (tool, sign) = each(("Warm", 1), ("Chill", -1))
  tab = open_pan()
  tab.click(tool)
  point_at(tab, vec2(46, 0))
  tab.pointer_down()
  var booked = 0
  for _ in 0..40 {
    wait(250ms)
    now = accounts(tab)["Your hand"] * sign
    expect now >= booked
    booked = now
  }

  expect booked > 0
}

test "the cap's accounts start with the pan's, and have what crosses its edge in ten seconds" {
  set_time_limit(12m)
  tab = open_paused_pan()
  amounts = css(`[aria-label="Polar cap's accounts"] dd`)
  expect tab.texts(amounts) == ["664,084,391", "+413,557,280", "−36,840,447", "0", "1,040,801,224"]
  resume_then_pause(tab, 10s)
  expect tab.texts(amounts)
    == ["664,084,391", "+1,300,788,318", "−618,482,247", "0", "1,346,390,462"]
}

test "a touch counts in the cap's accounts only for the cells inside it" {
  set_time_limit(12m)
  tab = open_paused_pan()

  // What the hand has added to the pan and to the cap, outside, inside and across the edge.
  var added = List<(Int, Int)>()
  for x in [46, 25, 36] {
    (pan_before, before) = (accounts(tab), cap_accounts(tab))
    hold(tab, "Warm", vec2(F32(x), 0), 1s)
    wait_for_figures()
    now = cap_accounts(tab)
    to_cap = now["Your hand"] - before["Your hand"]
    expect now["In the cap now"] == before["In the cap now"] + to_cap
    expect now["Carried in"] == 413_557_280
    added.push((accounts(tab)["Your hand"] - pan_before["Your hand"], to_cap))
  }

  expect added[0].0 > 0 and added[0].1 == 0
  expect added[1].0 > 0 and added[1].1 == added[1].0
  expect 0 < added[2].1 < added[2].0
}

test "where the ice adds heat, or the rim takes it, words beside the accounts say how" {
  set_time_limit(12m)
  tab = open_paused_pan()
  resume_then_pause(tab, 12s)
  tab.type("Cap's edge", "12")
  expect cap_accounts(tab)["The ice"] == 5_820_656 and tab.has_text(cap_section, ice_words)

  tab.type("Spin", "2.5")
  tab.type("Rim heater", "0.6")
  click_and_read(tab, ["New pan"])
  resume_then_pause(tab, 8s)
  expect accounts(tab)["The rim"] == -697_854_943 and tab.has_text(pan_section, rim_words)
}

test "any accounts that have a line for the ice or the rim say what it does to the water" {
  set_time_limit(12m)
  tab = open_pan()
  for edge in 10..=60 {
    tab.type("Cap's edge", "{edge}")
    for (section, lines) in [(pan_section, accounts(tab)), (cap_section, cap_accounts(tab))] {
      expect tab.has_text(section, ice_words) == lines.has("The ice")
      expect tab.has_text(section, rim_words) == lines.has("The rim")
    }
  }
}
