# Weather on a Turntable

A spinning pan of water, with ice at its center and a heater around its rim, stands in for half the
globe. Warm water spreads toward the pole on top, cold water creeps back underneath, and the spin
bends both flows sideways. Nothing in the code makes a jet or a storm. They follow from that.

    stet run     # serves it at http://127.0.0.1:8080, for a browser that has WebGPU
    stet prove   # proves the claims
    stet test    # runs the tests, which take some minutes on a GPU that's drawn in software

## What you can do

- **Set the spin** and the heater. A still pan just overturns, a slow one has a smooth jet, and a
  faster one buckles the jet into waves and then storms. Spin it backward for the southern
  hemisphere. The water takes half a minute or so to settle, and New pan starts over at once.
- **Drip in dye.** It winds into the storms, sinks at the ice, and comes back dimmer along the
  bottom. Each bottle holds only so much, and rinsing the dye out fills it again.
- **Draw ridges** on the bottom, and **stir, warm or chill** the water by hand.
- **Ride with the pan or stand beside it,** and color the water by its heat, speed or swirl.
- **Watch the eddies.** Gold ones turn counterclockwise and mint ones clockwise. Each leaves a track,
  and the tracks show best on the Dark map. The latest 15,000 pieces of track are kept, which is
  several minutes of stormy weather, and older ones fade away.

The model is two layers of shallow water on a grid of 128 by 128 cells. Its gravity is weak, and its
bending is far stronger than the turning that's drawn would give, so that the pan needn't whirl. A
change of spin doesn't leave the water lagging behind, as it would in a real pan. If the browser
takes its GPU away, the page starts over with a new pan.

## The rules that it keeps

These are proved, for whatever the physics or the pointer asks of them.

- **Water is conserved exactly** (water.stet). It's counted in whole units. The warm and the cold
  always add up to what was poured in, no cell holds less than nothing, and none is outside the pan.
- **Heat enters or leaves only at the rim, the ice or the pointer** (water.stet, heating.stet). The
  pan's heat always equals what it began with, plus what's booked to those three. Each of them changes
  only the cells in its reach, and trading between cells makes no heat. Where those reaches lie, and
  that the pointer's is under the pointer on the screen, is only tested.
- **Dye is conserved exactly** (grains.stet). It's counted in grains, and those in the water and in
  the bottle always add up to one bottleful. A drip moves just the number asked for, or all that's
  left, and drifting doesn't change the count. A grain's place is a share of the way to the wall, so
  it can't be outside the pan. That the GPU moves and draws the grains is only tested.
- **An eddy is tracked only while water circles it** (circling.stet). In the flow that it was last
  checked against, water goes its way at all twelve points of a ring around its center. A clockwise
  eddy's water goes right along its top and left along its bottom, and so on, so still water or a
  steady stream is never one. Every proposed eddy that water does circle is kept. Finding them, and
  checking them against the newest flow on every tick, is only tested.
- **An eddy's color matches its turning.** It has no color of its own, only that of the direction
  that was just checked, and the two directions' colors differ. That the badge, its arrows and its
  track are drawn in that color and in the right place is only tested.

How the water moves is only tested: that a still pan overturns, that the spin makes a jet and storms
that turn its way, that ridges slow the jet, and that rough handling leaves the sums stable. Page
tests look in the picture for the water, ice, heater, turntable, streaks, dye, ridges, eddies, tracks
and maps, and read back the accounts. The page has been run only on Chromium's software GPU, so its
frame rate on a real one hasn't been measured.

## The code

It's all in site/src. Start with world.stet, which moves everything and draws it.

| Part | Files |
|-|-|
| The rules | water, grains, circling, and the grid that they share |
| The physics, which runs as Wasm | pan, current, carrying, heating, ridges, survey |
| What follows the water | eddies and tracks, and on the GPU chart, dye and specks |
| The picture | surface, relief, ice, markers, apparatus, turntable |
| The page | app, settings, pointer, tools, controls, readings, swatch |

The page uses Stet's look and icons. It leaves out tooltips, since each tool's hint is always shown,
which suits a touch screen too. It also leaves out shortcuts and dialogs, since every control is in
view and one press away. The accounts are a few labeled figures, and not a table to sort.
