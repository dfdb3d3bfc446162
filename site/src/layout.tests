// These see that the pan, the controls and the notebook fit the window, and can be reached in it.
import random
import test_tabs { BoundingBox, BrowserTab, css }
import ./page_steps { click_and_read, open_pan, open_paused_pan, wait_for_figures }
import ./page_text { downloaded_cells, downloaded_lines, row_at }

with test_tabs

fn is_in_view(tab: BrowserTab, target: Str, width: Int, height: Int) -> Bool {
  box = tab.bounding_box(target)
  0 <= box.x
    and box.x + box.width <= F64(width)
    and 0 <= box.y
    and box.y + box.height <= F64(height)
}

fn picture_width(tab: BrowserTab) -> F64 {
  pan = tab.bounding_box(css("canvas"))
  min(pan.width, pan.height)
}

test "at 1366 by 768, the pan keeps its size, and the instruments and Record are in view" {
  set_time_limit(12m)
  tab = open_paused_pan()
  tab.resize(1366, 768)
  click_and_read(tab, ["Record"])
  pan = tab.bounding_box(css("canvas"))
  expect (pan.y, pan.width, pan.height) == (0, 758, 768)
  for target in [css("#plot"), css(".ring-values"), css(".gauges"), "Record", "Cap's edge"] {
    expect is_in_view(tab, target, 1366, 768) and not tab.bounding_box(target).overlaps(pan)
  }

  // The whole of a row fits, and the chart stays in view for choosing it.
  tab.press_in(css("#room a"), "enter")
  for target in ["Select 1", "Remove row 1", css("#plot")] {
    expect is_in_view(tab, target, 1366, 768)
  }

  expect not tab.overflows_horizontally(css(".sheet"))
    and not tab.overflows_horizontally(css("html"))
}

test "on a phone on its side, the dials are tapped with the whole pan in view" {
  set_time_limit(12m)
  (width, height) = each((844, 390), (740, 360), (667, 375))
  tab = open_pan(width, height, has_touch_screen: true)
  expect picture_width(tab) >= 300
  for target in ["Pause", "South"] { tab.tap(target) }
  expect is_in_view(tab, css("canvas"), width, height)

  for target in ["New pan", "Record"] { tab.tap(target) }
  wait_for_figures()
  row = row_at(tab, 1)
  expect row.setup() == ["1", "−6", "90", "no", "0"] and (row.jet, row.jet_ring) == ("−23.5", "29")
}

test "on a tablet or half of a screen, the pan is large, and rows are removed and downloaded" {
  set_time_limit(12m)
  (width, height, least) =
    each((768, 1024, 380), (609, 900, 304), (683, 384, 300), (992, 700, 350), (993, 700, 350))
  tab = open_pan(width, height, has_touch_screen: true)
  expect picture_width(tab) >= F64(least)
  for _ in 0..2 { tab.tap("Record") }
  wait_for_figures()
  for target in ["Remove row 1", "Download CSV"] { tab.tap(target) }
  expect downloaded_cells(tab).map(row => row.number) == ["row", "2"]
}

test "on an upright phone, the pan is as wide as the screen" {
  set_time_limit(12m)
  expect picture_width(open_pan(390, 844, has_touch_screen: true)) == 390
}

test "on a phone, a finger picks a ring, and records, sorts, chooses and removes a row" {
  set_time_limit(12m)
  tab = open_pan(360, 740, has_touch_screen: true)
  tab.finger_down(css("#plot"), 100, 60)
  tab.finger_move(css("#plot"), 256, 60)
  tab.finger_up()
  expect tab.is_visible("Ring 60")
  for target in [
    "Record", "Record", "Clockwise eddies", "Select 2", "Remove row 1", "Download CSV",
  ] {
    tab.tap(target)
  }

  expect tab.count(css("#plot .faint g")) == 1 and downloaded_lines(tab).size == 2
  expect not tab.overflows_horizontally(css("html"))
}

// ## Windows of every shape, from 320 by 320 up

// These are on both sides of each place where the layout or a promise changes.
const widths = [320, 608, 609, 666, 667, 992, 993, 1920]
const heights = [320, 359, 360, 608, 668, 1000]

fn many_windows() -> List<(Int, Int)> {
  var rng = random.new(1)
  drawn = List.filled_by(24, _ => (320 + rng.below(900), 320 + rng.below(700)))
  widths.flat_map(width => heights.map(height => (width, height))) + drawn
}

// This has every control that the page can show, and its longest figures.
fn open_busy_page() -> BrowserTab {
  tab = open_paused_pan()
  tab.type("Cap's edge", "60")
  tab.press_in("Ring of the profile", "end")
  click_and_read(tab, ["Record", "Record", "Record", "Record", "Storms"])
  tab
}

fn expect_apart(boxes: [BoundingBox]) {
  for k, box in boxes {
    for other in boxes[..k] { expect not box.overlaps(other) }
  }
}

test "in any window, the pan is large, nothing overlaps, and the page doesn't scroll sideways" {
  set_time_limit(12m)
  tab = open_busy_page()
  tab.scroll_by(css("canvas"), 0, -10_000)
  words = ":is(h1, h2, p, label, button, dt, dd, text, .sheet):not(p *, .sheet *)"
  for (width, height) in many_windows() {
    tab.resize(width, height)
    expect picture_width(tab) >= min(380, F64(min(width, height)) / 2)
    expect picture_width(tab) >= 300 or width < 667 or height < 360
    expect is_in_view(tab, css("canvas"), width, height)

    expect_apart(tab.bounding_boxes(css("canvas, .panel")))
    for panel in [".controls", ".readings", "#notebook"] {
      expect_apart(tab.bounding_boxes(css("{panel} {words}")))
    }

    expect not tab.overflows_horizontally(css("html, .panel, .panel :is(p, label, button, dt, dd)"))
  }
}

// Tab finds the controls, so a new one is tried too. `hover` fails if something lies over one.
test "in the tightest windows of each layout, a pointer reaches every control" {
  set_time_limit(12m)
  (width, height) = each((320, 320), (608, 320), (609, 320), (609, 609), (992, 992), (993, 320))
  tab = open_busy_page()
  tab.resize(width, height)
  tab.focus("Lime dye")
  var reached = 0
  loop {
    tab.hover(css(":focus"))
    reached += 1
    if tab.count(css(".controls :focus")) == 1 {
      expect is_in_view(tab, css("canvas"), width, height)
    }

    if tab.is_focused("Remove row 4") { break }
    tab.press("tab")
  }

  expect reached >= tab.count(css("button, input, a, canvas, #plot"))
}
