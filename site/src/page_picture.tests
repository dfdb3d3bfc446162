// Helpers that look at the page's picture, and work out where to look.
import shading { Vec2 }
import test_tabs { BrowserTab, TestColor, css }
import ./eddies { Eddies, Eddy }
import ./grid { Cell }
import ./page_steps { to_pixels, wait_for_figures }
import ./page_text { accounts }
import ./pan { Dials, Pan, run_for_a_tick }

pub fn color_at(tab: BrowserTab, point: Vec2) -> TestColor {
  (x, y) = to_pixels(point)
  tab.color_at(css("canvas"), x, y)
}

pub fn brightness(color: TestColor) -> Int { (color.r + color.g + color.b) / 3 }

// The colors at evenly spaced points along a line.
pub fn colors_along(tab: BrowserTab, from: Vec2, to: Vec2, count: Int) -> List<TestColor> {
  List.filled_by(count, k => color_at(tab, from.mix(to, F32(k) / F32(count - 1))))
}

// Whether a color is close to one that's written as 0xrrggbb.
pub fn looks_like(color: TestColor, hex: u32) -> Bool {
  (red, green, blue) = (Int(hex >> 16), Int((hex >> 8) & 255), Int(hex & 255))
  max((color.r - red).abs(), max((color.g - green).abs(), (color.b - blue).abs())) < 45
}

// The place in open water that has the highest score.
pub fn place_with_most(score: fn(Cell) -> F32) -> Vec2 {
  cells: List<Cell> = List.filled_by(grid.cell_count, cell => cell)
  in_open = cells.filter(cell => 22 < grid.place_of(cell).length() < 56)
  grid.place_of(in_open.max_by(score) else panic("no open water"))
}

// The eddies after each tick, up to the one at which the page was paused. This is only for the pan
// that the page opens with, at spin 6 and 90% heat, before a tool has touched its water. In that
// pan the ice takes out more heat on every tick, so its account tells which tick that was. With
// other dials, or after Chill, the ice can add heat.
pub fn eddies_until_paused(tab: BrowserTab, about_ticks: Int) -> List<List<Eddy>> {
  wait_for_figures()
  taken = accounts(tab)["The ice"]
  var pan = Pan.under_way(Dials {}), eddies = Eddies.found_in(pan.survey())
  var ticks = List<List<Eddy>>()
  while pan.tally().ledger.ice > taken {
    run_for_a_tick(edit pan, Dials {})
    eddies.tick(pan.survey())
    ticks.push(eddies.all())
  }

  expect pan.tally().ledger.ice == taken and (ticks.size - about_ticks).abs() < 5
  ticks
}
