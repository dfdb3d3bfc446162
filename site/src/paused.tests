// These look at the eddies of a paused pan, at the places where a pan without a page has them.
import shading { vec2 }
import test_tabs { BrowserTab, css, wait }
import ./eddies { Eddies, Eddy }
import ./forecast { Experiment }
import ./looking { color_at, colors_along, looks_like, open_pan, press, run_for }
import ./pan { Dials, Pan }

with test_tabs

// The counterclockwise eddies come first.
fn counts(tab: BrowserTab) -> List<Text> { tab.texts(css("[aria-label='Eddies tracked'] dd")) }

fn poured_eddies(dials: Dials) -> List<Eddy> {
  var eddies = Eddies()
  eddies.look(Pan.under_way(dials).survey())
  eddies.all()
}

// This point is beside the letter, and a badge has to be well grown to cover it.
fn has_badge(tab: BrowserTab, eddy: Eddy) -> Bool {
  looks_like(color_at(tab, eddy.place() + vec2(1.2, -0.2)), eddy.turning.color)
}

test "a pan that's poured while paused has its eddies counted and marked, and no track" {
  set_time_limit(12m)
  tab = open_pan()
  for button in ["Pause", "New pan"] { tab.click(button) }
  run_for(tab, 300ms)
  expect counts(tab) == ["5", "3"]

  poured = poured_eddies(Dials {})
  expect poured.size == 8 and poured.count(eddy => eddy.turning == :counterclockwise) == 5
  for eddy in poured { expect has_badge(tab, eddy) }

  press(tab, ["Eddies"])
  with_tracks = poured.map(eddy => color_at(tab, eddy.place()))
  press(tab, ["Tracks"])
  expect poured.map(eddy => color_at(tab, eddy.place())) == with_tracks
}

test "each experiment that's poured while paused shows all the eddies that its water has" {
  set_time_limit(12m)
  tab = open_pan()
  for button in ["Pause", "Streaks"] { tab.click(button) }
  for experiment in Experiment.all {
    for button in [experiment.label, "New pan", "Rinse out dye"] { tab.click(button) }
    run_for(tab, 300ms)
    poured = poured_eddies(Dials { spin: experiment.spin })
    clockwise = poured.count(eddy => eddy.turning == :clockwise)
    expect counts(tab) == ["{poured.size - clockwise}", "{clockwise}"]
    for eddy in poured { expect has_badge(tab, eddy) }
  }
}
