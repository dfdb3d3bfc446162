import shading { vec2 }
import test_tabs { css, wait }
import ./looking { accounts, drag_through, open_pan, point_at }

with test_tabs

test "the accounts on the page add up, whatever is done to the water" {
  set_time_limit(12m)
  tab = open_pan()
  before = accounts(tab)
  expect before["Your hand"] == 0 and before["Grains of dye in it"] == 120_000

  drag_through(tab, [vec2(0, 45)])
  for tool in ["Chill", "Stir", "Ridge"] {
    tab.click(tool)
    drag_through(tab, [vec2(0, 50), vec2(10, 48), vec2(20, 45)])
  }

  wait(300ms)
  now = accounts(tab)
  expect now["Water, warm and cold"] == before["Water, warm and cold"]
  expect now["Grains of dye in it"] == 126_000
  expect now["The rim"] != before["The rim"]
    and now["The ice"] < before["The ice"]
    and now["Your hand"] < 0
  expect now["In the pan now"]
    == now["At the start"] + now["The rim"] + now["The ice"] + now["Your hand"]
}

test "the counts of eddies say that turning is relative to the pan, in both views" {
  set_time_limit(12m)
  tab = open_pan()
  for viewpoint in ["Stand beside", "Ride along"] {
    tab.click(viewpoint)
    expect tab.has_text(css("[aria-label='Eddies tracked']"), "Turning is relative to the pan")
  }
}

test "the hand's account only rises while Warm is held, and only falls while Chill is" {
  set_time_limit(12m)
  (tool, sign) = each(("Warm", 1), ("Chill", -1))
  tab = open_pan()
  tab.click(tool)
  point_at(tab, vec2(46, 0))
  tab.pointer_down()
  var booked = 0
  for _ in 0..40 {
    wait(250ms)
    now = accounts(tab)["Your hand"] * sign
    expect now >= booked
    booked = now
  }

  expect booked > 0
}
