// These move the cap's edge on the page.
import shading { vec2 }
import test_tabs { BrowserTab, css, wait }
import ./page_steps {
  click_and_read, hold, lose_and_regain_gpu, open_pan, open_paused_pan, resume_then_pause,
  take_gpu_away, wait_for_figures, wait_for_first_pan,
}
import ./page_text { accounts, cap_accounts, gauges, record_row }

with test_tabs

const slider = "Cap's edge"

// The slider's place, the value that it shows, and the rings in the heading of the cap's accounts.
fn edge_as_shown(tab: BrowserTab) -> List<Text> {
  heading = tab.texts(css(`[aria-label="Polar cap's accounts"] h2`))[0]
  [tab.value(slider), tab.texts(css(".readings output"))[0], heading.cut(',').1 else heading].map(
    text => text.trim()
  )
}

fn open_at_45() -> BrowserTab {
  tab = open_pan()
  tab.click("Pause")
  tab.type(slider, "45")
  click_and_read(tab, ["New pan"])
  tab
}

test "the edge begins at 36, and a row says so" {
  set_time_limit(12m)
  tab = open_paused_pan()
  expect edge_as_shown(tab) == ["36", "36", "rings 0 to 35"]
  expect cap_accounts(tab)["In the cap now"] == 1_040_801_224
  resume_then_pause(tab, 10s)
  row = record_row(tab)
  expect (row.heat_to_pole, row.edge) == ("88.7", "36")
}

test "the cap's figures are for the edge that's set, and the jet, the waves and the checkbox aren't touched" {
  set_time_limit(12m)
  tab = open_at_45()
  expect edge_as_shown(tab) == ["45", "45", "rings 0 to 44"]
  expect cap_accounts(tab).values() == [1_968_969_023, 675_612_895, -36_840_447, 0, 2_607_741_471]
  expect gauges(tab) == ["21.2 counterclockwise at ring 30", "4", "—"]
  expect tab.is_visible("Waves around ring 36")
  expect tab.count(css(".ring-marks .cap")) == 0 and not tab.is_checked("Polar cap's edge")
  tab.click("Polar cap's edge")
  expect tab.attribute(css(".ring-marks .cap"), "r") == "45"

  resume_then_pause(tab, 10s)
  expect cap_accounts(tab).values()[1..] == [1_588_155_199, -618_482_247, 0, 2_938_641_975]
  expect gauges(tab)[2] == "91.3"
}

test "an edge that's moved reads at once as if it had always been there, even with the GPU away" {
  set_time_limit(12m)
  tab = open_paused_pan()
  tab.click("Resume")
  for edge in ["10", "60", "25", "45"] {
    wait(2500ms)
    tab.type(slider, edge)
  }

  click_and_read(tab, ["Pause"])
  expect gauges(tab)[2] == "91.3"
  expect cap_accounts(tab).values()
    == [1_968_969_023, 1_588_155_199, -618_482_247, 0, 2_938_641_975]

  take_gpu_away(tab)
  tab.type(slider, "36")
  expect gauges(tab)[2] == "88.7"
  expect cap_accounts(tab).values() == [664_084_391, 1_300_788_318, -618_482_247, 0, 1_346_390_462]
}

test "the cap's accounts add up as shown, with a line for the rim only if they take some of it in" {
  set_time_limit(12m)
  tab = open_paused_pan()
  for edge in [10, 20, 21, 52, 53, 60] {
    tab.type(slider, "{edge}")
    (cap, pan) = (cap_accounts(tab), accounts(tab))
    expect cap.values()[..cap.size - 1].sum() == cap["In the cap now"]
    expect cap.has("The rim") == (edge > 52) and (cap["The ice"] == pan["The ice"]) == (edge >= 21)
  }
}

test "the cap's hand has a touch that's inside the edge as it's set, and not one that's outside" {
  set_time_limit(12m)
  tab = open_at_45()
  hold(tab, "Warm", vec2(36, 0), 1s)
  wait_for_figures()
  inside = accounts(tab)["Your hand"]
  expect inside > 0 and cap_accounts(tab)["Your hand"] == inside
  hold(tab, "Warm", vec2(54, 0), 1s)
  wait_for_figures()
  expect accounts(tab)["Your hand"] > inside and cap_accounts(tab)["Your hand"] == inside
}

test "the cap's edge is moved by a mouse or a finger" {
  set_time_limit(12m)
  tab = open_pan(360, 740, has_touch_screen: true)
  width = tab.bounding_box(slider).width
  tab.finger_down(slider, width / 2, 8)
  tab.finger_move(slider, width - 1, 8)
  tab.finger_up()
  expect tab.value(slider) == "60" and tab.is_visible("Heat in the polar cap, rings 0 to 59")

  tab.point_at(slider, 1, 8)
  tab.pointer_down()
  tab.pointer_up()
  expect tab.value(slider) == "10" and tab.is_visible("Heat in the polar cap, rings 0 to 9")
}

test "the edge is moved by the keys, and outlasts the chores and a lost GPU, but not a reload" {
  set_time_limit(12m)
  tab = open_pan()
  click_and_read(tab, ["Pause", "South"])
  tab.focus("Polar cap's edge")
  for key in ["tab"] + List.filled(6, "left") { tab.press(key) }
  click_and_read(tab, ["New pan"])
  expect edge_as_shown(tab) == ["30", "30", "rings 0 to 29"]
  expect cap_accounts(tab)["In the cap now"] == 412_454_147
  resume_then_pause(tab, 20s)
  expect gauges(tab)[2] == "86.2"

  click_and_read(tab, ["Rinse out dye", "Wipe tracks"])
  lose_and_regain_gpu(tab)
  expect gauges(tab)[2] == "86.2" and edge_as_shown(tab) == ["30", "30", "rings 0 to 29"]

  tab.reload()
  wait_for_first_pan(tab)
  expect edge_as_shown(tab) == ["36", "36", "rings 0 to 35"]
}
