// These see that the pan, the controls and the notebook fit the window, and can be reached in it.
import test_tabs { BrowserTab, css, wait }
import ./page_picture { is_in_view, picture_width }
import ./page_steps { click_and_read, open_pan, open_paused_pan, wait_for_figures }
import ./page_text { downloaded_cells, downloaded_lines, row_at, row_count }

with test_tabs

test "at 1366 by 768, the pan keeps its size, and the instruments and Record are in view" {
  set_time_limit(12m)
  tab = open_paused_pan()
  tab.resize(1366, 768)
  click_and_read(tab, ["Record"])
  pan = tab.bounding_box(css("canvas"))
  expect (pan.y, pan.width, pan.height) == (0, 758, 768)
  for target in [css("#plot"), css(".ring-values"), css(".gauges"), "Record", "Cap's edge"] {
    expect is_in_view(tab, target, 1366, 768) and not tab.bounding_box(target).overlaps(pan)
  }

  // The whole of a row fits, and the chart stays in view for choosing it.
  tab.press_in(css("#room a"), "enter")
  for target in ["Select 1", "Remove row 1", css("#plot")] {
    expect is_in_view(tab, target, 1366, 768)
  }

  expect not tab.overflows_horizontally(css(".sheet"))
    and not tab.overflows_horizontally(css("html"))
}

test "on a phone on its side, the dials are tapped with the whole pan in view" {
  set_time_limit(12m)
  (width, height) = each((844, 390), (740, 360), (667, 375))
  tab = open_pan(width, height, has_touch_screen: true)
  expect picture_width(tab) >= 300
  for target in ["Pause", "South"] { tab.tap(target) }
  expect is_in_view(tab, css("canvas"), width, height)

  for target in ["New pan", "Record"] { tab.tap(target) }
  wait_for_figures()
  row = row_at(tab, 1)
  expect row.setup() == ["1", "−6", "90", "no", "0"] and (row.jet, row.jet_ring) == ("−23.5", "29")
}

test "on a tablet or half of a screen, the pan is large, and rows are removed and downloaded" {
  set_time_limit(12m)
  (width, height, least) =
    each((768, 1024, 380), (609, 900, 304), (683, 384, 300), (992, 700, 350), (993, 700, 350))
  tab = open_pan(width, height, has_touch_screen: true)
  expect picture_width(tab) >= F64(least)
  for _ in 0..2 { tab.tap("Record") }
  wait_for_figures()
  for target in ["Remove row 1", "Download CSV"] { tab.tap(target) }
  expect downloaded_cells(tab).map(row => row.number) == ["row", "2"]
}

test "on an upright phone, the pan is as wide as the screen" {
  set_time_limit(12m)
  expect picture_width(open_pan(390, 844, has_touch_screen: true)) == 390
}

test "on a phone, a finger picks a ring, and records, sorts, chooses and removes a row" {
  set_time_limit(12m)
  tab = open_pan(360, 740, has_touch_screen: true)
  tab.finger_down(css("#plot"), 100, 60)
  tab.finger_move(css("#plot"), 256, 60)
  tab.finger_up()
  expect tab.is_visible("Ring 60")
  for target in [
    "Record", "Record", "Clockwise eddies", "Select 2", "Remove row 1", "Download CSV",
  ] {
    tab.tap(target)
  }

  expect tab.count(css("#plot .faint g")) == 1 and downloaded_lines(tab).size == 2
  expect not tab.overflows_horizontally(css("html"))
}

test "the cap's edge is moved by a mouse or a finger" {
  set_time_limit(12m)
  (tab, slider) = (open_pan(360, 740, has_touch_screen: true), "Cap's edge")
  width = tab.bounding_box(slider).width
  tab.finger_down(slider, width / 2, 8)
  tab.finger_move(slider, width - 1, 8)
  tab.finger_up()
  expect tab.value(slider) == "60" and tab.is_visible("Heat in the polar cap, rings 0 to 59")

  tab.point_at(slider, 1, 8)
  tab.pointer_down()
  tab.pointer_up()
  expect tab.value(slider) == "10" and tab.is_visible("Heat in the polar cap, rings 0 to 9")
}

test "Tab goes through the instruments in order, and a removed row leaves the focus in the notebook" {
  set_time_limit(12m)
  tab = open_paused_pan()
  tab.focus("Tracks")
  tab.press("tab")
  tab.press("home")
  expect tab.is_visible("Ring 0")
  for key in ["tab", "tab", "enter", "enter", "tab", "tab", "space"] { tab.press(key) }
  expect row_count(tab) == 2 and tab.is_checked("Polar cap's edge")

  tab.press_in("Remove row 1", "enter")
  expect row_count(tab) == 1 and tab.count(css("#notebook:focus-within")) == 1
}
