// These read the jet, the waves and the heat to the pole from the page.
import test_tabs { css, wait }
import ./page_steps {
  click_and_read, lose_and_regain_gpu, open_pan, open_paused_pan, resume_then_pause,
}
import ./page_text { gauges }

with test_tabs

test "a new pan has a jet at once, and heat to the pole once it has run for a second" {
  set_time_limit(12m)
  tab = open_pan()
  expect gauges(tab)[2] == "—"
  click_and_read(tab, ["Pause", "New pan"])
  fresh = gauges(tab)
  expect fresh == ["21.2 counterclockwise at ring 30", "4", "—"]

  // Time that's spent paused doesn't count.
  resume_then_pause(tab, 950ms)
  wait(2s)
  expect gauges(tab)[2] == "—"
  resume_then_pause(tab, 9050ms)
  later = gauges(tab)
  expect later[2] == "88.7"

  lose_and_regain_gpu(tab)
  expect gauges(tab) == later
  click_and_read(tab, ["New pan"])
  expect gauges(tab) == fresh
}

test "with the heater off, heat leaves the pole" {
  set_time_limit(12m)
  tab = open_paused_pan()
  tab.type("Rim heater", "0")
  click_and_read(tab, ["New pan"])
  resume_then_pause(tab, 10s)
  expect gauges(tab)[2] == "−22.8"
}

test "the jet goes by the way that the pan is turning, which a dial changes only once it runs" {
  set_time_limit(12m)
  tab = open_paused_pan()
  for experiment in ["Still", "South"] {
    click_and_read(tab, [experiment])
    expect gauges(tab)[0] == "21.2 counterclockwise at ring 30"
  }

  click_and_read(tab, ["New pan"])
  expect gauges(tab)[0] == "23.5 clockwise at ring 29"
  for key in ["right", "left"] { tab.press_in("Ring of the profile", key) }
  expect tab.is_visible("Ring 29") and tab.texts(css(".ring-values dd"))[1] == "−23.5"

  // By now the fastest wind of all is one that blows against the pan.
  resume_then_pause(tab, 20s)
  expect gauges(tab)[0] == "4.0 clockwise at ring 21"
  tab.press_in("Ring of the profile", "right")
  expect tab.is_visible("Ring 30") and tab.texts(css(".ring-values dd"))[1] == "+5.3"

  click_and_read(tab, ["Still", "New pan"])
  expect gauges(tab)[0] == "none"
}
