// These use the page with no mouse.
import test_tabs { wait }
import ./looking { accounts, open_pan }

with test_tabs

test "Tab reaches the pan, and Space drips dye into it" {
  set_time_limit(12m)
  tab = open_pan()
  tab.press_in("Pause", "enter")
  tab.focus("New pan")
  tab.press("tab")
  tab.press("space")
  wait(300ms)
  expect accounts(tab)["Grains of dye in it"] == 126_000
}
