# Weather on a Turntable

A spinning pan of water, with ice at its center and a heater around its rim, stands in for half the
globe. Warm water spreads toward the pole on top, cold water creeps back underneath, and the spin
bends both flows sideways. Nothing in the code makes a jet or a storm. They follow from that.

    stet run     # serves it at http://127.0.0.1:8080, for a browser that has WebGPU
    stet prove   # proves the claims
    stet test    # runs the tests, which take some minutes on a GPU that's drawn in software

slow/old_tracks.sh looks for old tracks in the picture, in a copy of the page that has made-up
eddies. It takes two minutes and isn't part of `stet test`, so run it when you change the tracks.

## What you can do

- **Set the spin** and the heater. A still pan just overturns, a slow one has a smooth jet, and a
  faster one buckles the jet into waves and then storms. Spin it backward for the southern
  hemisphere. With the heater under 60% all of this is weaker, and under 10% it dies down. The water
  takes a minute or two to settle, and New pan starts over at once. On the verge of buckling, a smooth
  jet may stay smooth where old waves would last. The page's forecasts are for a flat bottom.
- **Drip in dye.** It winds into the storms, sinks at the ice, and comes back dimmer along the
  bottom. Each bottle holds only so much, and rinsing the dye out fills it again.
- **Draw ridges** on the bottom, and **stir, warm or chill** the water by hand. One pass of Flatten
  along a ridge's line levels all of it, even from 2 cells off. So Flatten also works from the pan's
  wall, up to 3 cells out of the water.
- **Use the keyboard** for any of those tools. Tab to the pan, move the crosshair with the arrow keys,
  and hold Space.
- **Ride with the pan or stand beside it,** and color the water by its heat, speed or swirl.
- **Watch the eddies.** Gold ones turn counterclockwise and mint ones clockwise. Each leaves a track
  as it moves, from two thirds of a second after it's found. Tracks show best on the Dark map, and
  last until Wipe tracks or New pan. A new eddy's badge grows from a point. In a new pan or a paused
  one, every eddy has a full-sized badge at once, and keeps it when the pan runs.
- **Measure the weather,** and keep a notebook of it for a lab report. See below.

The model is two layers of shallow water on a grid of 128 by 128 cells. Its gravity is weak, and its
bending is far stronger than the turning that's drawn would give, so that the pan needn't whirl.

## The instruments and the notebook

Ring n, from 0 to 60, is the cells whose centers are at least n and under n + 1 cells from the middle.
Seconds are seconds of weather, which stop while paused. Winds are relative to the pan in both views,
in cells a second, with counterclockwise positive. The instruments outlast a lost GPU, and follow
what tools do to a paused pan.

- **The profile** charts each ring's warmth, which is the percent of its water that's warm, and its
  mean wind in the top and bottom layers. Press or drag on it, or use the arrow keys, to read a ring
  and mark it on the pan. None is picked at first, and Clear or Escape goes back to that.
- **The jet** is the ring whose top wind is fastest the way the pan is turning, the inner one on a
  tie. It's "none" if the pan is stopped or that speed is under 1. It goes by the turntable, which
  takes a few seconds of weather to follow the dial.
- **Waves** is the wave number, from 1 to 12, with the greatest amplitude in the warmth around ring
  36, the lower on a tie. It's "none" if that amplitude is under 2 percentage points. Ties and limits,
  here and for the jet, are judged before a figure is rounded to be shown.
- **The ice and the rim** can each add heat or take it. The ice brings its water toward 8% warm, so it
  adds heat wherever the flow has left that water colder. The rim brings its water toward the heater's
  setting, from 8% warm with the heater off to 92% at full, so it takes heat from any that's warmer.
  The page says so beside the accounts.
- **The polar cap** is rings 0 to n − 1, where n is set by the slider "Cap's edge", from 10 to 60. That
  begins at 36, and outlasts the chores and a lost GPU, but not a reload. It isn't a dial, and doesn't
  tick the checkbox that draws the edge. Waves are counted around ring 36 wherever it is.
- **The cap's heat accounts** start when the pan's do, and moving the edge doesn't restart them. They
  read at once as if the edge had been there all along. The ice, the rim and a touch count only for
  the cells inside. So with the edge under 21 the cap has just part of the ice, and with it over 52
  the cap takes in some of the heater, and its accounts have one more line, "The rim".
- **Heat to the pole** is the net heat carried in across the edge that's shown, in millions a second,
  averaged over the last ten completed seconds. A new pan uses those that it has completed, and has a
  dash till then. Every edge is timed all along, so a move brings no dash, and one paused pan can be
  read at each latitude in turn. What the rim gives to cells inside the cap isn't carried in.
- **Record** adds a numbered row to the notebook, running or paused. It has the dials as set, whether
  a ridge is drawn, the whole seconds since the pan appeared or a dial last changed, the jet, the
  waves, the heat to the pole, both counts of eddies, and last the cap's edge, which that heat is for.
  A dial that's turned and turned back has changed. What Flatten leaves of a ridge counts, if it's in
  the pan and over 1% of a ridge's height.
- **The notebook** holds 100 rows, and never reuses a number. Its rows outlast the chores and a lost
  GPU, but not a reload. Any column sorts, with "none" and dashes last. Each row that's chosen has
  its profile laid faintly under the live one. The CSV file has all the rows in the order of their
  numbers, with 1 or 0 for a ridge, and an empty field for "none" or a dash.

While the GPU is away, Record takes the pan that the instruments show, and chores wait for it.

## The rules that it keeps

- An eddy's turning is relative to the pan in both views, as on a weather map. The page says so
  beside the counts of eddies.
- The water doesn't lag when the spin changes, as it would in a real pan.
- If the browser takes its GPU away, the water, ridges, accounts, tracks, instruments and notebook are
  kept. The dye goes back in its bottles, and the page says so.
- A tool changes only what's near where the pointer really went. One that's held through New pan, or
  as the window changes size, goes on from where it is, and draws no line to get there.
- A reload starts afresh. New pan and Wipe tracks act at one press, with no undo.
- In every window from 320 by 320 up, a pointer can reach every control, no text lies over other text,
  and only the notebook's table scrolls sideways. The pan's picture is at least 380 pixels across, or
  half of the window's shorter side if that's less. From 667 by 360 up, it's never under 300.
- The whole pan stays in view while you work the dials. Up to 992 pixels wide, it keeps still while the
  rest scrolls: beside the rest if the window is over 608 wide and wider than it's tall, and otherwise
  above. A wider window has the dials beside the pan, and the two scroll away together for the notebook.

The proofs below hold however the water moves and whatever is done to it. They take the browser and
its GPU on trust, and don't cover the controls or the display. So it's only tested that each dial and
button does its job, that a tool stops when you let go, and that the page shows the right figures.

**Water is conserved exactly** (water.stet, pan.stet). It's counted in whole units.
- Proved: the warm and the cold always add up to what was poured in, no cell holds less than nothing,
  and none is outside the pan. Of the tools and chores, only New pan pours the water afresh or
  restarts the accounts. Stirring, and raising or flattening a ridge, leave every unit where it is
  until the next step.
- Proved: moving the warm layer leaves the cold one alone, and the reverse. Water crosses only between
  wet cells that are side by side. As much crosses as the current asks for, so far as one cell has it
  and the other has room.
- Only tested: what the current asks for.

**Heat enters or leaves only at the rim, the ice or the pointer** (water.stet, heating.stet,
grid.stet).
- Proved: the pan's heat always equals what it began with, plus what's booked to those three, and
  the flow makes none. Heating moves no water. The rim reaches from 52 to 61 cells out, the ice out to
  21, and the pointer 7 cells around its own, and none changes a cell beyond its reach. Only Warm and
  Chill change "Your hand", and only when they're pressed on the pan.
- Proved: Warm never takes heat from a cell or lowers "Your hand", and Chill never adds to either.
- Only tested: that the pointer's cell is the one under it on the screen, and how much each source
  warms or chills. Warm leaves alone water that's over 95% warm, and Chill water that's under 2%.

**The cap's heat is all accounted for** (caps.stet, water.stet, pan.stet, grid.stet). The accounts are
kept for each ring, and added up for the edge that's shown. These hold for every edge from 10 to 60.
- Proved: the cap's heat always equals its start, plus what's been carried in, the rim, the ice and
  the hand, to the unit. The cap is just the rings inside the edge, and only New pan restarts its
  accounts.
- Proved: "Carried in" counts just the warm water that crosses the edge. The rim, the ice and your hand
  each count just what they do to cells inside the cap. With the edge at 21 or more, "The ice" is the
  same for the cap as for the pan. At 52 or less, the rim adds nothing to the cap.
- Only tested: that the heading, the accounts, heat to the pole and the drawn edge follow the slider,
  and that the rim's line is shown when it counts.

**Measuring and recording never change the weather** (world.stet, app.stet). The instruments can
only read the pan. The picked ring, the cap's edge and the chosen rows never reach it.
- Proved: Record leaves the weather as it was, and so does restarting a row's seconds when a dial
  changes. Keeping the cap's accounts has no effect on the water.
- Proved: given the winds, the spin and the waves' amplitudes, the rules that choose the jet and the
  waves are as said above, with their ties and their "none". They never choose a wind that blows
  against that spin.
- Proved: heat to the pole is the rise in "Carried in" per second, at one edge, to the nearest tenth of
  a million. It's taken over the last ten completed seconds, or all of them if there are fewer. Paused
  time doesn't count, and of the chores only New pan restarts the timing.
- Only tested: measuring each ring's warmth and winds and each wave's amplitude, that the jet and the
  waves that you read come from those rules and the turntable's spin, and the chart.

**A row never changes once it's recorded** (notebook.stet).
- Proved: Record adds one row with the next number, unless there are 100, and Remove takes out just
  the one. Neither changes another row, and no number is used twice.
- Proved: a row's heat to the pole is for the edge that the row gives.
- Only tested: that its edge is the slider's as Record is pressed, what else goes into a row, that rows
  outlast the chores and a lost GPU, and sorting, choosing and the CSV file.

**Dye is conserved exactly** (grains.stet, dye.stet). It's counted in grains.
- Proved: those in the water and in the bottle always add up to one bottleful. A drip takes just the
  number asked for, or all that's left, from its own bottle, and leaves every earlier grain where it
  was. Only rinsing, a new pan or a lost GPU takes grains out of the water.
- Proved: the dye drifts only while the pan runs, and drifting changes no count. The picture of the
  dye has one point for each grain that's in the water.
- Only tested: what the shaders do with each grain, since proofs can't follow a GPU's floats. Tests
  compare the grains with a plain list to see that each lands in its place and is moved once, and
  count the grains of a drop in the picture. A grain's place is kept as a share of the way to the
  wall, so there's no way to write one that's outside the pan.

**An eddy is tracked only while water circles it** (circling.stet, eddies.stet, world.stet). Not
every swirl is counted. Its water has to go at about 4 cells a second for it to be found, and keep
circling at 0.7 or more. One that's within 4 cells of the wall or 7 of another eddy is left out.
- Proved: water goes an eddy's way at all 24 points of a ring 4 cells from its center. A clockwise
  eddy's water goes right along its top and left along its bottom, and so on, so still water or a
  steady stream is never one.
- Proved: every eddy that's marked, counted or given a new piece of track has passed that check on the
  surface as it is now, even after a stir while paused. The new piece ends at the eddy's center. This
  holds for speeds of up to 180 cells a second, which is over twice the limit that the physics sets.
- Only tested: that any eddy is found and kept, that water goes its way between the 24 points too,
  that the points are spread evenly around the ring, and that the warm water is really carried in the
  flow's direction.

**Tracks last** (tracks.stet, trackmap.stet). The latest 15,000 pieces are lines, which settle to a
fainter level. Older ones blend into a map of a fixed size, with a point every half cell. There a
place is stronger the more often it was crossed, up to a limit. Where both kinds of eddy have passed,
gold and mint are mixed in proportion to their crossings.
- Proved: only Wipe tracks and New pan remove a track. Until then the place where each piece ends is
  on record with its turning, in a line or on the map, and adding to the map lowers none of its counts.
- Only tested: that an eddy lays a track at all, that the map has the whole length of each piece and
  nothing far from one, that the GPU has a true copy, and how old tracks look.

**Flatten levels a ridge in one pass** (ridges.stet). A ridge reaches 7 cells to each side of its line.
- Proved: Flatten levels the drawn bottom within 9 cells of its stroke, raises it nowhere, and leaves
  alone whatever is over 14 cells away.
- Only tested: measuring those distances, that the stroke is where your hand went, and that a ridge is
  no wider than that, so that one pass leaves none of it. The real bottom follows the drawn one as the
  pan runs.

**A paused pan keeps still** (world.stet, eddies.stet). Stir moves, starts or ends only the eddies
near it, and one that it has moved starts a new line on Resume. Warm and Chill change neither the
current nor the water's height until the pan runs, so the badges have nothing to follow till then.
- Proved: while it's paused, neither waiting nor any tool lays track or ages an eddy. Of the tools,
  only Stir can change the eddies' places, letters or counts, and only by changing the current.
- Proved: in a new pan, and from the first tick of a pause, every eddy that's counted is on the list
  of those whose badges are drawn full-sized.
- Only tested: that Rinse out dye and Wipe tracks leave the eddies alone, that Stir leaves distant ones
  alone, and that the picture follows that list.

**An eddy's color matches its turning.**
- Proved: an eddy takes its color from the way that water was just seen to circle it, and the two
  ways have different colors. Each piece of track is laid in its eddy's color, and has that color for
  as long as it's a line.
- Only tested: that the badge, its arrows and the line appear in that color and at that place, how the
  map of old tracks is colored, and that the badge's L or H follows the height of the water.

How the water moves is only tested: that a still pan overturns, that the spin makes a jet and storms
that turn its way, that ridges slow the jet, and that rough handling leaves the sums stable. Each of
the page's forecasts is compared with the weather half a minute after the dials are turned, for every
experiment with the heater at 90% and 25%, and at the corners of the forecast's range. Those that
promise waves or storms are also tested from a calm pan, after two minutes at their gentlest settings.
It's only tested, too, that a drag of any speed touches just the water that it passes through, even
if it's held through New pan or a change of window, that the keys work every tool, and that the page
keeps its world when the GPU is lost. Page tests look
in the picture for the water, ice, heater, turntable, streaks, dye, ridges, eddies, tracks and maps,
and read back the accounts. They measure the layout in 72 windows, and try every control in the
tightest six. The page has been run only on Chromium's software GPU and emulated touch screens, so its
frame rate on a real one hasn't been measured.

## Limits

- The Heat map shows the depth of the warm water, and the profile shows its share. So a warmed pool
  near the ice can look cooler than the rim.
- On Still, the warmest ring is beside the ice, and the heater carries no more heat at 100% than at 90%.
- With the heater under 10% the storms go, but highs can circle for minutes.
- A row that's recorded just after a dial is turned has the old weather, as its seconds show.
- The notice of a lost GPU lies over the page until it's dismissed.

## The code

It's all in site/src. Start with world.stet, which moves everything and draws it.

| Part | Files |
|-|-|
| The rules | water, caps, grains, circling, and the grid and spot that they measure by |
| The physics, which runs as Wasm | pan, current, carrying, heating, ridges, survey |
| What follows the water | eddies, tracks and trackmap, and on the GPU chart, dye and specks |
| The instruments | profile, waves, heatmeter and notebook, and the figures that they give |
| The picture | surface, relief, ice, markers, apparatus, turntable |
| The page | app, settings, pointer, crosshair, tools, controls, forecast, readings, plot, sheet, swatch |

The page uses Stet's look, icons and toasts, and its data table for the notebook. That scrolls sideways
on a phone, so that rows can still be compared. Stet has no chart, so the profile is plain SVG. The
page leaves out tooltips, since each tool's hint is always shown, which suits a touch screen too, and
tabs, since the profile has to stay in view beside the notebook. It also leaves out shortcuts and
dialogs, since every control is one press away, and the crosshair needs keys that are held, which
shortcuts doesn't follow. The accounts are a few labeled figures, and not a table to sort.
