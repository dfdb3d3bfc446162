import test_tabs { BrowserTab, TestColor, css, open_blank_tab, open_tab, wait }

with test_tabs

fn open_pan() -> BrowserTab {
  tab = open_blank_tab()
  tab.add_gpu()
  tab.resize(600, 600)
  tab.visit("/")
  wait(100ms)
  tab
}

test "the middle of the pan is icy blue, and its edge is warm" {
  tab = open_pan()
  (middle, edge) =
    (tab.color_at(css("canvas"), 300.0, 300.0), tab.color_at(css("canvas"), 300.0, 55.0))
  expect middle.b > middle.r + 40 and edge.r > edge.b + 40
}

test "a browser with no GPU is told what it lacks" {
  tab = open_tab("/")
  wait(100ms)
  expect tab.is_visible("This page needs WebGPU.")
}
