// Each of these goes through a whole session on the page, and pins its exact answers. The page
// opens at spin 6, with the heater at 90% and the cap's edge at 36.
import test_tabs { BrowserTab, css, wait }
import ./page_steps {
  click_and_read, open_pan, open_paused_pan, resume_then_pause, wait_for_figures,
}
import ./page_text {
  Counts, accounts, cap_accounts, downloaded_lines, eddy_counts, gauges, record_row,
}

with test_tabs

// Uses a tool for one tick, where the crosshair begins.
fn tap_space(tab: BrowserTab, tool: Str) {
  tab.click(tool)
  tab.press_in(css("canvas"), "space")
  wait_for_figures()
}

// The lines of the CSV file, without its heading.
fn downloaded_rows(tab: BrowserTab) -> List<Text> {
  click_and_read(tab, ["Download CSV"])
  downloaded_lines(tab)[1..]
}

test "a ridge is raised by a tap of Space, and flattened by another while paused" {
  set_time_limit(12m)
  tab = open_paused_pan()
  tap_space(tab, "Ridge")
  resume_then_pause(tab, 10s)
  click_and_read(tab, ["Record"])
  expect accounts(tab)["In the pan now"] == 7_355_096_459

  tap_space(tab, "Flatten")
  click_and_read(tab, ["Record"])
  resume_then_pause(tab, 5s)
  click_and_read(tab, ["Record"])
  expect accounts(tab)["In the pan now"] == 7_222_817_233
  expect downloaded_rows(tab) == [
    "1,6,90,1,10,10.7,21,4,91.0,6,4,36",
    "2,6,90,0,10,10.7,21,4,91.0,6,4,36",
    "3,6,90,0,15,9.5,20,1,86.3,5,4,36",
  ]
}

test "taps of Warm and Chill on the cap's edge are booked to the pan, and in part to the cap" {
  set_time_limit(12m)
  tab = open_paused_pan()
  tab.type("Cap's edge", "40")
  tap_space(tab, "Warm")
  expect (accounts(tab)["Your hand"], cap_accounts(tab)["Your hand"]) == (1_992_421, 1_023_287)
  tap_space(tab, "Chill")
  expect (accounts(tab)["Your hand"], cap_accounts(tab)["Your hand"]) == (-3_473_010, -1_617_870)

  resume_then_pause(tab, 5s)
  expect accounts(tab)["In the pan now"] == 7_480_122_379
  expect cap_accounts(tab)["In the cap now"] == 1_899_488_944 and gauges(tab)[2] == "96.9"
}

fn warmth_of_ring(tab: BrowserTab, ring: Int) -> Text {
  for key in ["home"] + List.filled(ring / 10, "pageup") + List.filled(ring % 10, "right") {
    tab.press_in("Ring of the profile", key)
  }

  expect tab.is_visible("Ring {ring}")
  tab.texts(css(".series-warmth dd"))[0]
}

test "a still pan is warmest beside the ice, and its row has no jet and no waves" {
  set_time_limit(12m)
  tab = open_paused_pan()
  click_and_read(tab, ["Still", "New pan"])
  resume_then_pause(tab, 20s)
  row = record_row(tab)
  expect [21, 22, 30, 58].map(ring => warmth_of_ring(tab, ring))
    == ["67.9%", "69.1%", "56.6%", "59.3%"]
  expect [row.jet, row.jet_ring, row.waves, row.heat_to_pole] == ["none", "none", "none", "2,184.6"]
  expect downloaded_rows(tab) == ["1,0,90,0,20,,,,2184.6,0,0,36"]
}

test "rows are recorded at the ends of the dials and of the cap's edge" {
  set_time_limit(12m)
  tab = open_paused_pan()
  for (spin, heater, edge, spin_as_shown) in [
    ("10", "1", "60", "10"), ("-0.5", "0.05", "10", "−0.5"), ("-10", "0", "21", "−10"),
  ] {
    tab.type("Spin", spin)
    tab.type("Rim heater", heater)
    tab.type("Cap's edge", edge)
    click_and_read(tab, ["New pan"])
    resume_then_pause(tab, 3s)
    expect record_row(tab).spin == spin_as_shown
  }

  expect downloaded_rows(tab) == [
    "1,10,100,0,3,14.8,38,4,11.1,7,9,60",
    "2,-0.5,5,0,3,-9.9,32,,-0.9,0,0,10",
    "3,-10,0,0,3,-13.1,44,4,37.3,15,7,21",
  ]
}

test "after the spin is reversed, the jet changes its sign once the turntable has" {
  set_time_limit(12m)
  tab = open_paused_pan()
  click_and_read(tab, ["South", "Record"])
  for _ in 0..2 {
    resume_then_pause(tab, 1s)
    click_and_read(tab, ["Record"])
  }

  expect downloaded_rows(tab) == [
    "1,-6,90,0,0,21.2,30,4,,5,3,36",
    "2,-6,90,0,1,39.1,25,4,318.2,4,3,36",
    "3,-6,90,0,2,-5.9,38,3,1034.1,5,0,36",
  ]
}

test "README.md's first experiment gives the file that it shows, at a person's pace" {
  set_time_limit(12m)
  tab = open_pan()
  wait(1300ms)
  for button in ["Pause", "New pan"] { click_and_read(tab, [button]) }
  expect gauges(tab)[..2] == ["21.2 counterclockwise at ring 30", "4"]
  expect eddy_counts(tab) == Counts { counterclockwise: 5, clockwise: 3 }
  for button in ["Record", "Still", "New pan"] { click_and_read(tab, [button]) }
  resume_then_pause(tab, 20_600ms)
  for button in ["Record", "Download CSV"] { click_and_read(tab, [button]) }
  expect tab.downloads()[0].name == "weather-notebook.csv"
  expect downloaded_lines(tab) == [
    "row,spin_rpm,heater_percent,ridge,seconds,jet_cells_per_second,jet_ring,waves,"
      + "heat_to_pole_millions_per_second,counterclockwise_eddies,clockwise_eddies,cap_edge_cells",
    "1,6,90,0,0,21.2,30,4,,5,3,36",
    "2,0,90,0,20,,,,2184.6,0,0,36",
  ]
}
