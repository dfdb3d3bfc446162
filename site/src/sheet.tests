// These use the notebook on the page.
import shading { vec2 }
import test_tabs { BrowserTab, css, wait }
import ./page_steps {
  click_and_read, hold, lose_and_regain_gpu, open_paused_pan, resume_then_pause, take_gpu_away,
  wait_for_figures, wait_for_gpu,
}
import ./page_text {
  Cells, cap_accounts, downloaded_cells, gauges, record_row, row_at, row_count, table_rows,
}

with test_tabs

fn numbers(tab: BrowserTab) -> List<Text> { table_rows(tab).map(row => row.number) }

// Records a new pan, a southern one with a ridge, and that one after its heater is turned down.
fn open_three_rows() -> BrowserTab {
  tab = open_paused_pan()
  for button in ["Record", "South", "New pan"] { tab.click(button) }
  hold(tab, "Ridge", vec2(0, -45), 50ms)
  tab.click("Record")
  tab.click("Resume")
  wait(5s)
  tab.type("Rim heater", "0.5")
  wait(3500ms)
  click_and_read(tab, ["Record", "Pause"])
  tab
}

test "a row has the dials and the weather, lasts until a reload, and sorts last by a dash" {
  set_time_limit(12m)
  tab = open_three_rows()
  (first, second, third) = (row_at(tab, 1), row_at(tab, 2), row_at(tab, 3))
  expect first == Cells(["1", "6", "90", "no", "0", "21.2", "30", "4", "—", "5", "3", "36"])
  expect second.setup() == ["2", "−6", "90", "yes", "0"]
  expect (second.jet, second.jet_ring) == ("−23.5", "29")
  expect third.setup() == ["3", "−6", "50", "yes", "3"]
  jet = "{third.jet.replace("−", "")} clockwise at ring {third.jet_ring}"
  expect gauges(tab) == [jet, third.waves, third.heat_to_pole]

  click_and_read(tab, ["Rinse out dye", "Wipe tracks", "New pan"])
  lose_and_regain_gpu(tab)
  expect table_rows(tab) == [first, second, third]

  for _ in 0..2 {
    tab.click("Heat to the pole, millions/s")
    expect numbers(tab) == ["3", "1", "2"]
  }

  // These sort as numbers, and not as the text that's shown.
  tab.click("Jet, cells/s")
  expect numbers(tab) == ["2", "3", "1"]

  expect tab.has_text(css("#notebook"), "but not a reload")
  tab.reload()
  expect numbers(tab).is_empty() and tab.has_text(css("#notebook"), "Nothing is recorded yet.")
}

test "the download has the rows that are left, in the order of their numbers" {
  set_time_limit(12m)
  tab = open_three_rows()
  click_and_read(tab, ["Remove row 1", "Record", "Heater, %", "Download CSV"])
  expect numbers(tab) == ["3", "4", "2"]
  rows = downloaded_cells(tab)
  expect rows.map(row => row.number) == ["row", "2", "3", "4"]
  (heading, first) = (rows[0], rows[1])
  expect first.setup() == ["2", "-6", "90", "1", "0"]
  expect (first.jet, first.jet_ring) == ("-23.5", "29")
  expect heading.heat_to_pole == "heat_to_pole_millions_per_second" and first.heat_to_pole == ""
}

fn lines(tab: BrowserTab, group: Str) -> List<Text?> {
  ["warmth", "top", "bottom"].map(
    series => tab.attribute(css("#plot {group} .series-{series}"), "points")
  )
}

test "a chosen row's profile lies under the live one, until it's unchosen or removed" {
  set_time_limit(12m)
  tab = open_paused_pan()
  faint = css("#plot .faint g")
  first = lines(tab, ".live")
  click_and_read(tab, ["Record", "Still", "New pan", "Record"])
  expect tab.count(faint) == 0 and tab.texts(css("#plot .level")).last() == "10"

  // The wind's scale grows to fit it.
  tab.click("Select 1")
  expect tab.texts(css("#plot .level")).last() == "30"
  expect lines(tab, ".faint") == first and lines(tab, ".live") != first
  tab.press_in("Select 2", "space")
  expect tab.count(faint) == 2
  tab.click("Select 2")
  expect lines(tab, ".faint") == first
  tab.click("Remove row 1")
  expect tab.count(faint) == 0

  click_and_read(tab, ["Record"])
  expect numbers(tab) == ["2", "3"] and tab.count(faint) == 0
}

test "seconds count from a new pan or a change of either dial, even one that's undone while paused" {
  set_time_limit(12m)
  tab = open_paused_pan()
  resume_then_pause(tab, 1500ms)
  wait(2s)

  // Storms is the spin that's already set.
  for button in ["Storms", "Rinse out dye", "Record", "Jet", "Storms", "Record"] {
    tab.click(button)
  }

  resume_then_pause(tab, 1s)
  click_and_read(tab, ["Record", "New pan", "Record"])
  expect table_rows(tab).map(row => row.seconds) == ["1", "0", "1", "0"]
}

test "a row keeps the edge that it was recorded with, which sorts, and comes last in the download" {
  set_time_limit(12m)
  tab = open_paused_pan()
  for (edge, at_start, now) in [
    ("45", 1_968_969_023, 2_938_641_975), ("25", 141_441_438, 305_650_129),
  ] {
    tab.type("Cap's edge", edge)
    click_and_read(tab, ["New pan"])
    resume_then_pause(tab, 10s)
    expect (cap_accounts(tab)["At the start"], cap_accounts(tab)["In the cap now"])
      == (at_start, now)
    click_and_read(tab, ["Record"])
  }

  // A move doesn't restart the seconds, and one that follows a press before the next frame is no
  // part of that row.
  tab.type("Cap's edge", "36")
  tab.click("Record")
  tab.type("Cap's edge", "60")
  wait_for_figures()
  expect table_rows(tab).map(row => [row.seconds, row.heat_to_pole, row.edge])
    == [["10", "91.3", "45"], ["10", "71.2", "25"], ["10", "88.7", "36"]]

  click_and_read(tab, ["Cap's edge, cells", "Download CSV"])
  expect numbers(tab) == ["2", "3", "1"]
  expect downloaded_cells(tab).map(row => row.edge) == ["cap_edge_cells", "45", "25", "36"]
}

test "Record works while the GPU is away, and a chore still waits for it" {
  set_time_limit(12m)
  tab = open_paused_pan()
  take_gpu_away(tab)
  click_and_read(tab, ["Still", "New pan", "Record"])
  waiting = row_at(tab, 1)
  expect waiting.setup() == ["1", "0", "90", "no", "0"]
  expect (waiting.jet, waiting.jet_ring) == ("21.2", "30")

  wait_for_gpu()
  poured = record_row(tab)
  expect poured.setup() == ["2", "0", "90", "no", "0"]
  expect (poured.jet, poured.jet_ring) == ("none", "none")
}

test "recording and picking rings leave the weather just as it would have been" {
  set_time_limit(12m)
  tab = open_paused_pan()
  tab.click("Resume")
  for _ in 0..9 {
    wait(1s)
    for control in ["Record", "Polar cap's edge"] { tab.click(control) }
    tab.press_in("Ring of the profile", "right")
  }

  wait(1s)
  click_and_read(tab, ["Pause"])
  expect cap_accounts(tab).values()[1..] == [1_300_788_318, -618_482_247, 0, 1_346_390_462]
  expect gauges(tab)[2] == "88.7" and row_count(tab) == 9
}

test "Record is disabled at 100 rows, with the reason, until one is removed" {
  set_time_limit(12m)
  tab = open_paused_pan()
  click_and_read(tab, List.filled(99, "Record"))
  expect tab.is_enabled("Record") and tab.texts(css("#room")) == ["The notebook below has 99 rows."]
  click_and_read(tab, ["Record"])
  expect tab.is_disabled("Record")
    and tab.has_text(css("#room"), "is full, at 100 rows. Remove one")
  expect row_count(tab) == 100

  tab.press_in("Remove row 100", "enter")
  click_and_read(tab, ["Record"])
  expect row_at(tab, 100).number == "101" and tab.is_disabled("Record")
}
