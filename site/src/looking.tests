// Helpers for the tests that open the page and look at its picture.
import shading { Vec2 }
import test_tabs { BrowserTab, TestColor, css, open_blank_tab, wait }
import ./eddies { Eddies, Eddy }
import ./grid { Cell }
import ./pan { Dials, Pan }
import ./turntable { picture_radius }
import ./world { steps_per_tick }

// In a window of this size, the canvas is a square at the top of the page.
const canvas_pixels = 500

// Opens the page with drawing off. A frame takes most of a second, so tests draw only when they
// look.
pub fn open_pan() -> BrowserTab {
  tab = open_blank_tab()
  tab.add_gpu()
  tab.resize(canvas_pixels, 1400)
  tab.visit("/")
  tab.set_gpu_drawing(false)
  wait(50ms)
  tab
}

pub fn redraw(tab: BrowserTab) {
  tab.set_gpu_drawing(true)
  wait(34ms)
  tab.set_gpu_drawing(false)
}

pub fn run_for(tab: BrowserTab, time: Duration) {
  wait(time)
  redraw(tab)
}

// A point of the picture, in cells from its middle, as pixels from the canvas's corner.
pub fn to_pixels(point: Vec2) -> (F64, F64) {
  pixels = (point / picture_radius + 1) * canvas_pixels / 2
  (F64(pixels.x), F64(pixels.y))
}

pub fn color_at(tab: BrowserTab, point: Vec2) -> TestColor {
  (x, y) = to_pixels(point)
  tab.color_at(css("canvas"), x, y)
}

pub fn brightness(color: TestColor) -> Int { (color.r + color.g + color.b) / 3 }

// The colors at evenly spaced points along a line.
pub fn colors_along(tab: BrowserTab, from: Vec2, to: Vec2, count: Int) -> List<TestColor> {
  List.filled_by(count, k => color_at(tab, from.mix(to, F32(k) / F32(count - 1))))
}

// Presses some buttons, and draws the result.
pub fn press(tab: BrowserTab, buttons: [Str]) {
  for button in buttons { tab.click(button) }
  redraw(tab)
}

// Whether a color is close to one that's written as 0xrrggbb.
pub fn looks_like(color: TestColor, hex: u32) -> Bool {
  (red, green, blue) = (Int(hex >> 16), Int((hex >> 8) & 255), Int(hex & 255))
  max((color.r - red).abs(), max((color.g - green).abs(), (color.b - blue).abs())) < 45
}

pub fn point_at(tab: BrowserTab, point: Vec2) {
  (x, y) = to_pixels(point)
  tab.point_at(css("canvas"), x, y)
}

// Presses at the first point, and passes through the others a tick apart.
pub fn drag_through(tab: BrowserTab, points: [Vec2]) {
  for k, point in points {
    point_at(tab, point)
    if k == 0 { tab.pointer_down() }
    wait(17ms)
  }

  tab.pointer_up()
  redraw(tab)
}

// The place in open water that has the highest score.
pub fn place_with_most(score: fn(Cell) -> F32) -> Vec2 {
  cells: List<Cell> = List.filled_by(grid.cell_count, cell => cell)
  in_open = cells.filter(cell => 22 < grid.place_of(cell).length() < 56)
  grid.place_of(in_open.max_by(score) else panic("no open water"))
}

// Opens the page with a pan that's just been poured, and is paused.
pub fn open_paused_pan() -> BrowserTab {
  tab = open_pan()
  click_and_read(tab, ["Pause", "New pan"])
  tab
}

// Presses some buttons, and waits for the page's next figures.
pub fn click_and_read(tab: BrowserTab, buttons: [Str]) {
  for button in buttons { tab.click(button) }
  wait(300ms)
}

// Runs a paused pan for just so long.
pub fn resume_for(tab: BrowserTab, time: Duration) {
  tab.click("Resume")
  wait(time)
  click_and_read(tab, ["Pause"])
}

pub fn hold(tab: BrowserTab, tool: Str, point: Vec2, time: Duration) {
  tab.click(tool)
  point_at(tab, point)
  tab.pointer_down()
  wait(time)
  tab.pointer_up()
}

// The pan's accounts, by their labels.
pub fn accounts(tab: BrowserTab) -> Map<Text, Int> { amounts_in(tab, "Accounts") }

pub fn cap_accounts(tab: BrowserTab) -> Map<Text, Int> { amounts_in(tab, "Polar cap's accounts") }

fn amounts_in(tab: BrowserTab, section: Str) -> Map<Text, Int> {
  var found = Map<Text, Int>()
  amounts = tab.texts(css("[aria-label=\"{section}\"] dd"))
  for k, label in tab.texts(css("[aria-label=\"{section}\"] dt")) {
    found[label] = amounts[k].replace(",", "").replace("−", "-").to_int() else panic("not a number")
  }

  found
}

// The eddies after each tick, up to the one at which the page was paused. The ice takes out more
// heat on every tick, so its account tells which that was.
pub fn eddies_until_paused(tab: BrowserTab, about_ticks: Int) -> List<List<Eddy>> {
  wait(300ms)
  taken = accounts(tab)["The ice"]
  var pan = Pan.under_way(Dials {}), eddies = Eddies.found_in(pan.survey())
  var ticks = List<List<Eddy>>()
  while pan.tally().ledger.ice > taken {
    for _ in 0..steps_per_tick { pan.step(Dials {}) }
    eddies.tick(pan.survey())
    ticks.push(eddies.all())
  }

  expect pan.tally().ledger.ice == taken and (ticks.size - about_ticks).abs() < 5
  ticks
}

// The jet, the waves and the heat to the pole.
pub fn gauges(tab: BrowserTab) -> List<Text> { tab.texts(css(".gauges dd")) }

pub fn is_in_view(tab: BrowserTab, target: Str, width: Int, height: Int) -> Bool {
  box = tab.bounding_box(target)
  0 <= box.x
    and box.x + box.width <= F64(width)
    and 0 <= box.y
    and box.y + box.height <= F64(height)
}

pub fn picture_width(tab: BrowserTab) -> F64 {
  pan = tab.bounding_box(css("canvas"))
  min(pan.width, pan.height)
}
