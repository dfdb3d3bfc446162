// These try the page in windows of every shape, from 320 by 320 up.
import random
import test_tabs { BoundingBox, BrowserTab, css, wait }
import ./page_picture { is_in_view, picture_width }
import ./page_steps { click_and_read, open_paused_pan }

with test_tabs

// These are on both sides of each place where the layout or a promise changes.
const widths = [320, 608, 609, 666, 667, 992, 993, 1920]
const heights = [320, 359, 360, 608, 668, 1000]

fn many_windows() -> List<(Int, Int)> {
  var rng = random.new(1)
  drawn = List.filled_by(24, _ => (320 + rng.below(900), 320 + rng.below(700)))
  widths.flat_map(width => heights.map(height => (width, height))) + drawn
}

// This has every control that the page can show, and its longest figures.
fn open_busy_page() -> BrowserTab {
  tab = open_paused_pan()
  tab.type("Cap's edge", "60")
  tab.press_in("Ring of the profile", "end")
  click_and_read(tab, ["Record", "Record", "Record", "Record", "Storms"])
  tab
}

fn expect_apart(boxes: [BoundingBox]) {
  for k, box in boxes {
    for other in boxes[..k] { expect not box.overlaps(other) }
  }
}

test "in any window, the pan is large, nothing overlaps, and the page doesn't scroll sideways" {
  set_time_limit(12m)
  tab = open_busy_page()
  tab.scroll_by(css("canvas"), 0, -10_000)
  words = ":is(h1, h2, p, label, button, dt, dd, text, .sheet):not(p *, .sheet *)"
  for (width, height) in many_windows() {
    tab.resize(width, height)
    expect picture_width(tab) >= min(380, F64(min(width, height)) / 2)
    expect picture_width(tab) >= 300 or width < 667 or height < 360
    expect is_in_view(tab, css("canvas"), width, height)

    expect_apart(tab.bounding_boxes(css("canvas, .panel")))
    for panel in [".controls", ".readings", "#notebook"] {
      expect_apart(tab.bounding_boxes(css("{panel} {words}")))
    }

    expect not tab.overflows_horizontally(css("html, .panel, .panel :is(p, label, button, dt, dd)"))
  }
}

// Tab finds the controls, so a new one is tried too. `hover` fails if something lies over one.
test "in the tightest windows of each layout, a pointer reaches every control" {
  set_time_limit(12m)
  (width, height) = each((320, 320), (608, 320), (609, 320), (609, 609), (992, 992), (993, 320))
  tab = open_busy_page()
  tab.resize(width, height)
  tab.focus("Lime dye")
  var reached = 0
  loop {
    tab.hover(css(":focus"))
    reached += 1
    if tab.count(css(".controls :focus")) == 1 {
      expect is_in_view(tab, css("canvas"), width, height)
    }

    if tab.is_focused("Remove row 4") { break }
    tab.press("tab")
  }

  expect reached >= tab.count(css("button, input, a, canvas, #plot"))
}
