# Weather on a Turntable

This web page is a laboratory for weather students. It shows a spinning pan of water, with ice at its
center and a heater around its rim, which stands in for half the globe. Warm water spreads toward the
pole on top, cold water creeps back underneath, and the spin bends both flows sideways. Nothing in the
code makes a jet or a storm, since they follow from that. You set up an experiment, measure its
weather, and download the figures for a lab report.

To start it, run `stet run` in this folder, and open http://127.0.0.1:8080 in a browser that has WebGPU.

## Words that are used here

- The **dials** are the two sliders Spin and Rim heater. The buttons Still, Jet, Waves, Storms and South
  each set the Spin dial.
- The **chores** are the three buttons Rinse out dye, Wipe tracks and New pan.
- The **tools** are the three dyes, Stir, Warm, Chill, Ridge and Flatten. You choose one, and then press
  or drag on the pan.
- A **cell** is the unit of distance, and the pan reaches 61 cells from its middle. **Ring** n, from 0
  to 60, is the cells whose centers are at least n and under n + 1 cells from the middle.
- An **eddy** is a place that water circles. The page draws a **badge** on it, with an L for a low,
  which is a storm, or an H for a high.
- The **accounts** are the lists beside the pan that say where its heat came from.
- The **GPU** is the graphics processor, which a browser may take away, as after a long sleep.

## A first experiment

This compares a spinning pan with a still one. Begin with a page that you've just opened.

1. Press Pause, which is the button with two upright bars, and then New pan. The spin is 6 turns a
   minute, and the heater is at 90%.
2. Read the weather beside the pan. The jet is "21.2 counterclockwise at ring 30", there are 4 waves,
   and 5 eddies turn counterclockwise and 3 clockwise. Press Record, which adds row 1 to the notebook
   at the foot of the page.
3. Press Still, and then New pan.
4. Press the Pause button again to resume. Count about 20 seconds, pause, and press Record.
5. Press Download CSV, above the notebook's table.

If row 2 says 20 under Seconds, the file weather-notebook.csv is this:

    row,spin_rpm,heater_percent,ridge,seconds,jet_cells_per_second,jet_ring,waves,heat_to_pole_millions_per_second,counterclockwise_eddies,clockwise_eddies,cap_edge_cells
    1,6,90,0,0,21.2,30,4,,5,3,36
    2,0,90,0,20,,,,2184.6,0,0,36

Without the spin there's no jet, no wave and no eddy, and the water carries heat straight to the pole.
You needn't pause exactly on the second. If you were a little early or late, only two figures differ:

| Seconds | 18 | 19 | 20 | 21 | 22 |
|-|-|-|-|-|-|
| Heat to the pole, millions a second | 2201.5 | 2191.4 | 2184.6 | 2181.6 | 2182.5 |

## The rules

Each rule is either **proved** or **only tested**. A proved rule holds however the water moves and
whatever is done to it, though the proofs take the browser and its GPU on trust. A rule that's only
tested has been tried on chosen examples. No proof covers the controls or the display, so it's only
tested that each control does its job, and that the figures and the picture show what the pan holds.

### The weather

The model is two layers of shallow water on a grid of 128 by 128 cells. Its gravity is weak, and its
bending is far stronger than the turning that's drawn would give, so that the pan needn't whirl. How the
water moves is only tested:

- A still pan just overturns, a slow one has a smooth jet, and a faster one buckles the jet into waves
  and then storms, which turn its way. A backward spin gives the southern hemisphere.
- With the heater under 60% all of this is weaker. Ridges slow the jet, and rough handling leaves the
  model stable.
- The turntable takes a few seconds to follow the Spin dial. The water doesn't lag behind the turntable,
  as it would in a real pan, but it takes a minute or two to settle. New pan starts over at once.
- The forecast under the Spin dial is for a flat bottom. On the verge of buckling, a smooth jet may stay
  smooth where old waves would last.

### Water and heat

These are proved:
- Water is counted in whole units, and the warm and the cold always add up to what was poured in. No
  cell holds less than nothing, and none is outside the pan.
- Water crosses only between wet cells that are side by side, and moving one layer leaves the other
  alone. As much crosses as the current asks for, so far as one cell has it and the other has room.
- Of the tools and chores, only New pan pours the water afresh or restarts any account. Stir, Ridge and
  Flatten leave every unit where it is until the weather next moves it.
- The pan's heat always equals what it began with, plus what's booked to the rim, the ice and "Your
  hand". The flow makes no heat, and heating moves no water.
- The rim reaches from 52 to 61 cells out, the ice out to 21, and the pointer 7 cells around its own.
  None of them changes a cell beyond its reach.
- Only Warm and Chill change "Your hand", and only when they're pressed on the pan. Warm never takes
  heat from a cell or lowers that account, and Chill never adds to either.

These are only tested:
- The ice brings its water toward 8% warm, so it adds heat to any that's colder. The rim brings its
  water toward the heater's setting, from 8% warm with the heater off to 92% at full, so it takes heat
  from any that's warmer. The page says so beside the accounts.
- Warm and Chill work around the cell that's under the pointer on the screen. Warm leaves alone water
  that's over 95% warm, and Chill leaves water that's under 2%.

### The polar cap

The slider "Cap's edge" sets a number n from 10 to 60, and the cap has accounts of its own, which start
when the pan's do. These are proved for every n:
- The cap is rings 0 to n − 1. Its heat always equals its start, plus what's been carried in, the rim,
  the ice and your hand, to the unit. The accounts read as if the edge had been there all along.
- "Carried in" counts just the warm water that crosses the edge. The rim, the ice and your hand each
  count just what they do to cells inside the cap. So from an edge of 21 up the cap has all of the ice,
  and up to 52 it has nothing from the rim.
- "Heat to the pole" is the rise in "Carried in" at one edge, in millions a second, to the nearest tenth.
  It's averaged over the last ten completed seconds, or all of them if there are fewer, and there's no
  figure until one is complete. Of the chores, only New pan restarts that timing.

These are only tested:
- The edge begins at 36. The cap's heading, its accounts, heat to the pole and the drawn edge follow the
  slider at once, so one paused pan can be read at each latitude in turn.
- The slider isn't a dial, and doesn't tick the checkbox that draws the edge.
- With the edge over 52, the cap's accounts have a line for the rim. A missing figure is shown as a dash.

### Dye, ridges and the pointer

Ridge and Flatten change the bottom as it's drawn, and the real bottom follows that as the pan runs.
These are proved:
- Dye is counted in grains, and those in the water and in the bottle always add up to one bottleful. A
  drip takes just the number asked for, or all that's left, from its own bottle, and leaves every earlier
  grain where it was.
- Only rinsing, a new pan or a lost GPU takes grains out of the water, and rinsing fills every bottle
  again. Drifting changes no count, and the picture of the dye has one point for each grain in the water.
- Flatten levels the drawn bottom within 9 cells of its stroke, raises it nowhere, and leaves alone
  whatever is over 14 cells away. Measuring those distances is only tested.

These are only tested:
- Each grain lands under the pointer, and is moved just once each time that the dye drifts. Dye winds
  into the storms, sinks at the ice, comes back dimmer along the bottom, and never leaves the pan.
- A ridge reaches 7 cells to each side of its line, so one pass of Flatten levels all of it, even from 2
  cells off.
- Flatten works up to 3 cells out of the water, from the pan's wall. The other tools work only in it.
- A tool changes only what's near where the pointer really went, at any speed, and stops when you let go.
  One that's held through New pan, or as the window changes size, goes on from where it is, and draws no
  line to get there.
- The keys work every tool. Tab to the pan, move the crosshair with the arrow keys, and hold Space.

### Eddies and their tracks

You can ride with the pan or stand beside it, and color the water by its heat, speed or swirl. In both
views, winds and an eddy's turning are relative to the pan, as on a weather map, and the page says so
beside the counts of eddies. These are proved:
- Water goes an eddy's way at all 24 points of a circle 4 cells from its center. A clockwise eddy's water
  goes right along its top and left along its bottom, so still water or a steady stream is never one.
- Every eddy that's marked, counted or given a new piece of track has passed that check on the surface
  as it is now, even after a stir while paused. The new piece ends at its center. This holds for speeds
  of up to 180 cells a second, which is over twice the limit that the physics sets.
- An eddy takes its color from the way that water was just seen to circle it, and the two ways have
  different colors. Each piece of track has its eddy's color for as long as it's a line.
- Only Wipe tracks and New pan remove a track. Until then, the place where each piece ends is on record
  with its turning, as a line or on the map of old tracks. Adding to that map lowers none of its counts.

These are only tested:
- An eddy is found if its water goes at about 4 cells a second, and is kept while it circles at 0.7 or
  more. One that's within 4 cells of the wall or 7 of another eddy is left out.
- The 24 points are evenly spread, water goes the eddy's way between them too, and the warm water is
  really carried in that direction.
- Counterclockwise eddies are gold and clockwise ones are mint. A badge's arrows follow the turning, and
  its letter follows the height of the water. In a running pan, a new badge grows from a point.
- An eddy lays a track from two thirds of a second after it's found. Tracks show best on the Dark map.
- The latest 15,000 pieces are lines, which settle to a fainter level. Older ones blend into a map of a
  fixed size, with a point every half cell, which has the whole of each piece and nothing far from one.
  There a place is stronger the more often it was crossed, up to a limit, and gold and mint are mixed in
  proportion to their crossings.

### A paused pan

These are proved:
- All seconds are seconds of weather, so none is counted while the pan is paused. No dye drifts, no track
  is laid, and no eddy ages.
- Of the tools, only Stir can change a paused pan's eddies, and only by changing the current.
- In a new pan, and from the first moment of a pause, every eddy's badge is given its full size.

These are only tested:
- Stir moves, starts or ends only the eddies near it, and one that it has moved starts a new line when
  you resume. Rinse out dye and Wipe tracks leave the eddies alone.
- Warm and Chill change neither the current nor the water's height until the pan runs. The instruments
  follow what the tools do at once.
- A badge that's been made full-sized stays so when the pan runs.

### The instruments

The instruments can only read the pan, and the picked ring, the cap's edge and the ticked rows never
reach it. Winds are in cells a second, and counterclockwise is positive. These are proved:
- Record leaves the weather as it was, and so does restarting a row's seconds. Keeping the cap's accounts
  has no effect on the water.
- The **jet** is the ring whose top wind is fastest the way that the pan is turning, or the inner one on
  a tie. It's "none" if the pan is stopped or that speed is under 1, so it never blows against the spin.
- **Waves** is the wave number, from 1 to 12, with the greatest amplitude, or the lower one on a tie. It's
  "none" if that amplitude is under 2 percentage points.

The last two are proved for given winds, spin and amplitudes. Measuring those is only tested, as are these:
- The jet goes by the turntable's spin, and not by the dial's. The amplitudes are those of the warmth
  around ring 36, wherever the cap's edge is. Ties and limits are judged before a figure is rounded.
- The **profile** charts each ring's warmth, which is the percent of its water that's warm, and its mean
  wind in the top and bottom layers. Press or drag on it, or use the arrow keys, to read a ring and mark
  it on the pan. None is picked at first, and Clear or Escape goes back to that.

### The notebook

These are proved:
- Record adds one row with the next number, unless there are 100, and Remove takes out just the one.
  Neither changes another row, and no number is used twice.
- A row's heat to the pole is for the edge that the row gives.

These are only tested:
- A row can be recorded running or paused. It has the dials as set, whether a ridge is drawn, its
  seconds, the jet, the waves, the heat to the pole, both counts of eddies, and last the cap's edge as
  Record was pressed.
- Its seconds are the whole ones since the pan appeared or a dial last changed. A dial that's turned and
  turned back has changed.
- What Flatten leaves of a ridge counts, if it's in the pan and over 1% of a ridge's height.
- Any column sorts, with "none" and dashes last. Each row that's ticked has its profile laid faintly
  under the live one.
- The CSV file has all the rows in the order of their numbers, with 1 or 0 for a ridge, and an empty field
  for "none" or a dash.

### The page

These are only tested:
- A chore acts at one press, with no undo. The notebook and the cap's edge outlast the chores, and a
  reload starts everything afresh.
- If the browser takes its GPU away, all is kept but the dye, which goes back in its bottles, and the
  page says so. Until the GPU is back, chores wait, and Record takes the pan that the instruments show.
- In every window from 320 by 320 pixels up, a pointer can reach every control, no text lies over other
  text, and only the notebook's table scrolls sideways. The pan's picture is at least 380 pixels across,
  or half of the window's shorter side if that's less. From 667 by 360 up, it's never under 300.
- The whole pan stays in view while you work the dials. Up to 992 pixels wide, it keeps still while the
  rest scrolls. It's beside the rest if the window is over 608 wide and wider than it's tall, and
  otherwise above. A wider window has the dials beside the pan, and the two scroll away together.

## Limits

- The Heat map shows the depth of the warm water, and the profile shows its share. So a warmed pool near
  the ice can look cooler than the rim.
- On Still, the warmest ring is beside the ice, and the heater carries no more heat at 100% than at 90%.
- With the heater under 10% the storms go, but highs can circle for minutes.
- A row that's recorded just after a dial is turned has the old weather, as its seconds show.
- The notice of a lost GPU lies over the page until it's dismissed.
- The page has been run only on Chromium's software GPU and emulated touch screens, so its frame rate on
  a real GPU hasn't been measured.

## For a programmer

`stet prove` proves the claims, and `stet test` runs the tests, which take about half an hour on a GPU
that's drawn in software. When you change the tracks, also run slow/old_tracks.sh, which looks for old
tracks in a copy of the page that has made-up eddies.

The code is all in site/src. Start with world.stet, which moves everything and draws it. Each proved rule
is a claim beside the code that keeps it.

| Part | Files |
|-|-|
| The rules | water, caps, grains, circling, and the grid, spot and clock that they measure by |
| The physics, which runs as Wasm | pan, current, carrying, heating, ridges, stroke, survey |
| What follows the water | eddies, badges, tracks and trackmap, and on the GPU textures, dye and specks |
| The instruments | profile, waves, heatmeter, notebook and its columns, and the figures that they give |
| The picture | surface, relief, ice, markers, apparatus, turntable |
| The hand | pointer, crosshair, handling |
| The page | app, settings, tools, controls, forecast, readings, plot, sheet, swatch |
| The tests' helpers | page_steps, page_picture and page_text, and bare_pan for a pan with no page |

A test is in the file that's named for its module or its subject. sessions.tests has whole sessions with
exact answers, including the experiment above. forecast.tests compares each forecast with the weather
half a minute after the dials are turned, at the corners of its range too, and tries those that promise
waves or storms from a calm pan. layout.tests measures 72 windows, and tries every control in the
tightest six.

The page uses Stet's look, icons and toasts, and its data table for the notebook, which scrolls sideways
on a phone so that rows can still be compared. Stet has no chart, so the profile is plain SVG. The page
leaves out tooltips, since each tool's hint is always shown, which suits a touch screen too, and tabs,
since the profile has to stay in view beside the notebook. It leaves out shortcuts and dialogs, since
every control is one press away, and the crosshair needs keys that are held, which shortcuts doesn't
follow. The accounts are a few labeled figures, and not a table to sort.
