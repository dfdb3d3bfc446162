// Helpers that open the page and work it. Drawing a frame takes most of a second, so it's off
// except in the helpers that say that they draw.
import shading { Vec2 }
import test_tabs { BrowserTab, css, open_blank_tab, wait }
import ./turntable { picture_radius }

// In a tall window of this width, the canvas is a square at the top of the page.
const canvas_pixels = 500

// ## Opening

pub fn open_pan(
  width: Int = canvas_pixels,
  height: Int = 1400,
  has_touch_screen: Bool = false,
) -> BrowserTab {
  tab = open_blank_tab()
  tab.add_gpu()
  if has_touch_screen { tab.add_touch_screen() }
  tab.resize(width, height)
  tab.visit("/")
  wait_for_first_pan(tab)
  tab
}

// Opens the page with a pan that's just been poured, and is paused.
pub fn open_paused_pan() -> BrowserTab {
  tab = open_pan()
  click_and_read(tab, ["Pause", "New pan"])
  tab
}

// ## Waiting

// For a page that has just been loaded.
pub fn wait_for_first_pan(tab: BrowserTab) {
  tab.set_gpu_drawing(false)
  wait(50ms)
}

// The page's figures are brought up to date four times a second.
pub fn wait_for_figures() { wait(300ms) }

// Waits for two frames, and draws them.
pub fn redraw(tab: BrowserTab) {
  tab.set_gpu_drawing(true)
  wait(34ms)
  tab.set_gpu_drawing(false)
}

// A running pan goes on running, and a paused one stays paused.
pub fn wait_and_draw(tab: BrowserTab, time: Duration) {
  wait(time)
  redraw(tab)
}

// ## Losing the GPU

// Waits just until the page has noticed. There's a GPU to be found again after a second.
pub fn take_gpu_away(tab: BrowserTab) {
  tab.lose_gpu(1s)
  wait(100ms)
}

// The page looks for a GPU every two seconds, and then brings its figures up to date.
pub fn wait_for_gpu() { wait(2400ms) }

pub fn lose_and_regain_gpu(tab: BrowserTab) {
  take_gpu_away(tab)
  wait_for_gpu()
}

// ## Pressing buttons

pub fn click_and_draw(tab: BrowserTab, buttons: [Str]) {
  for button in buttons { tab.click(button) }
  redraw(tab)
}

// Afterward the figures can be read, but nothing has been drawn.
pub fn click_and_read(tab: BrowserTab, buttons: [Str]) {
  for button in buttons { tab.click(button) }
  wait_for_figures()
}

// Gives a paused pan just so much weather. Afterward the figures can be read.
pub fn resume_then_pause(tab: BrowserTab, time: Duration) {
  tab.click("Resume")
  wait(time)
  click_and_read(tab, ["Pause"])
}

// ## Pointing

// A point of the picture, in cells from its middle, as pixels from the canvas's corner.
pub fn to_pixels(point: Vec2) -> (F64, F64) {
  pixels = (point / picture_radius + 1) * canvas_pixels / 2
  (F64(pixels.x), F64(pixels.y))
}

pub fn point_at(tab: BrowserTab, point: Vec2) {
  (x, y) = to_pixels(point)
  tab.point_at(css("canvas"), x, y)
}

// Presses at the first point, passes through the others a tick apart, and draws the result.
pub fn drag_through(tab: BrowserTab, points: [Vec2]) {
  for k, point in points {
    point_at(tab, point)
    if k == 0 { tab.pointer_down() }
    wait(17ms)
  }

  tab.pointer_up()
  redraw(tab)
}

pub fn hold(tab: BrowserTab, tool: Str, point: Vec2, time: Duration) {
  tab.click(tool)
  point_at(tab, point)
  tab.pointer_down()
  wait(time)
  tab.pointer_up()
}
