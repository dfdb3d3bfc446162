#!/bin/sh
# Looks for old tracks in the page's picture. Run it from the project's top.
#
# Real storms take a quarter of an hour to lay 40,000 pieces, and can't be steered. So this tests a
# copy of the page in which each press of "Rinse out dye" also has made-up eddies lay that many.
set -e
copy=$(mktemp -d)
trap 'rm -rf "$copy"' EXIT
mkdir -p "$copy/site/src"
cp package.stet "$copy"
cp site/index.html site/style.css "$copy/site"
cp site/src/* "$copy/site/src"
cd "$copy"

sed -i 's/:rinse => @dyes.rinse()/:rinse => @lay_made_up_tracks()/' site/src/world.stet
cat >> site/src/world.stet <<'END'

fn World.lay_made_up_tracks(edit self) {
  @dyes.rinse()
  if @tracks.laid == 0 {
    @cross(-1, vec2(45, 0), :clockwise)
    @cross(-2, vec2(0, 56), :counterclockwise)
    for id in -12..-2 { @cross(id, vec2(0, -56), :counterclockwise) }
  }

  for k in 0..=40_000 { @pass(-13, vec2(-45, F32(k % 2 * 2)), :counterclockwise) }
}

fn World.cross(edit self, id: Int, place: Vec2, turning: Turning) {
  for y in -3..=3 { @pass(id, place + vec2(0, F32(y)), turning) }
}

fn World.pass(edit self, id: Int, place: Vec2, turning: Turning) {
  life = eddies.Life { eye: 0, speed: 0.05, is_low: true, age: 100 }
  @tracks.extend([eddies.Eddy { id, center: spot.Spot(place), turning, life }])
}
END
sed -i 's|^import ./specks .*|&\nimport ./spot|' site/src/world.stet

cat > site/src/old_tracks.tests <<'END'
import shading { vec2 }
import test_tabs { BrowserTab, TestColor }
import ./page_picture { color_at }
import ./page_steps { click_and_draw, open_pan, wait_and_draw }

with test_tabs

// The mint path is at the first of these, and a quarter turn of the pan brings it to the second.
const start = vec2(45, 0)
const turned = vec2(0, -45)

fn open_tracked_pan() -> BrowserTab {
  tab = open_pan()
  click_and_draw(tab, ["Pause", "Streaks", "Eddies", "Dark", "Rinse out dye"])
  tab
}

// The Dark map's water has far less green than this.
fn is_mint(color: TestColor) -> Bool { color.g > 60 and color.g > color.r + 15 }

fn is_gold(color: TestColor) -> Bool { color.r > color.g > color.b + 15 }

test "an old path shows in mint and fades no further, and other water is left alone" {
  set_time_limit(12m)
  tab = open_tracked_pan()
  settled = color_at(tab, start)
  expect is_mint(settled)
  click_and_draw(tab, ["Rinse out dye"])
  expect color_at(tab, start) == settled

  // The page grows by about 100 KB as it's first used, so its memory is taken after that.
  memory = tab.memory()
  for _ in 0..2 { click_and_draw(tab, ["Rinse out dye"]) }
  expect color_at(tab, start) == settled and tab.memory() < memory + 100_000

  far = [start + vec2(1.5, 0), turned, vec2(0, 0), vec2(30, 30), vec2(66, 0)]
  with_tracks = far.map(point => color_at(tab, point))
  click_and_draw(tab, ["Tracks"])
  expect far.map(point => color_at(tab, point)) == with_tracks
}

test "a place that was crossed ten times is a stronger gold than one that was crossed once" {
  set_time_limit(12m)
  tab = open_tracked_pan()
  (once, often) = (color_at(tab, vec2(0, 56)), color_at(tab, vec2(0, -56)))
  expect is_gold(once) and is_gold(often) and often.g > once.g + 15
}

test "an old path outlasts the GPU, turns with the pan, can be hidden, and can be removed" {
  set_time_limit(12m)
  remover = each("Wipe tracks", "New pan")
  tab = open_tracked_pan()
  settled = color_at(tab, start)
  tab.lose_gpu(1s)
  wait_and_draw(tab, 2500ms)
  expect is_mint(settled) and color_at(tab, start) == settled

  for button in ["Stand beside", "Resume"] { tab.click(button) }
  wait_and_draw(tab, 2790ms)
  click_and_draw(tab, ["Pause"])
  shown = color_at(tab, turned)
  expect is_mint(shown) and not is_mint(color_at(tab, start))

  click_and_draw(tab, ["Tracks"])
  expect not is_mint(color_at(tab, turned))
  click_and_draw(tab, ["Tracks"])
  expect color_at(tab, turned) == shown

  click_and_draw(tab, [remover])
  left = [start, turned].map(point => color_at(tab, point))
  click_and_draw(tab, ["Tracks"])
  expect [start, turned].map(point => color_at(tab, point)) == left
}
END

stet test site/src/old_tracks.tests
