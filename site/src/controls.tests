// These turn the dials, and read what the page says of them. The cap's edge is in cap_edge.tests.
import test_tabs { css, open_tab }

with test_tabs

test "the dials say what they're set to" {
  tab = open_tab("/")
  expect tab.texts(css("output")) == ["6.0 rpm counterclockwise", "90%"]
  tab.type("Spin", "-2.5")
  tab.type("Rim heater", "0.35")
  expect tab.texts(css("output")) == ["2.5 rpm clockwise", "35%"]
  tab.type("Spin", "0")
  expect tab.texts(css("output"))[0] == "stopped"
}

test "an experiment sets the spin, and says what to look for" {
  tab = open_tab("/")
  (button, spin, words) = each(
    ("Still", "0", "straight to the pole"),
    ("Jet", "1.5", "smooth, fast jet"),
    ("Waves", "3.5", "great waves"),
    ("Storms", "6", "wander away"),
    ("South", "-6", "turn clockwise"),
  )
  tab.click(button)
  expect tab.value("Spin") == spin and tab.has_text(css(".forecast"), words)

  tab.type("Rim heater", "0")
  expect tab.has_text(css(".forecast"), "dies down")
}

test "waves aren't promised where there's too little heat for them" {
  tab = open_tab("/")
  tab.click("Waves")
  (heater, words) = each(
    ("0.8", "great waves"),
    ("0.75", "verge"),
    ("0.6", "verge"),
    ("0.55", "weaker"),
    ("0.1", "weaker"),
    ("0.05", "dies down"),
  )
  tab.type("Rim heater", heater)
  expect tab.has_text(css(".forecast"), words)
}
