# Reviews

## 2027-01-09, at 0ae696a

**Tried,** in Chromium with its software GPU: the ends of both dials and of the cap's edge, and their
rows in the CSV file; sorting with negatives, "none" and dashes; choosing all rows and removing one;
chores and Record while the GPU is away; losing the GPU as the page opens, and four times running; 30
new pans, for leaks; 144 frames a second; and five sizes of window. Without the page, three pans ran
for five minutes each, two of them with random tools, dials and pauses. Each second their water, and
the cap's accounts at all 51 edges, matched a fresh count. Nothing panicked, and no tool changed a
distant eddy while paused. I found nothing wrong with the cap's edge. I had no real GPU or phone.

### One bug, a small one

**New pan, pressed while the pointer is held on the water, draws a stroke that nobody made.**
- Input: open the page, choose Stand beside, and wait 5 seconds. Choose Ridge. Hold the mouse down 45
  cells to the right of the center, and keep it still. Press Shift+Tab, which goes to New pan, and
  then Enter. Let go.
- Right answer: the new pan has at most a bump under the pointer. README.md says that a drag touches
  just the water that it passes through, and this pointer never moved.
- What it did: the new pan has a ridge about 90 cells long, from the pointer through the ice to the
  far side. I saw it in a paused pan, and in a running one after going back to Ride along.

### For the owner to decide

These look deliberate, but could mislead a student.

1. **A row can pair new dials with old weather.** Press Pause and New pan, choose South, and Record.
   The row has spin −6 with a jet of +21.2, which blows against that spin. Its 0 seconds is the only
   sign. It's the same if New pan was pressed before Record while the GPU was away, since the chore
   waits and Record doesn't. Should such a row be marked, or refused?
2. **A paused pan can count eddies that can't be seen.** Press Pause and New pan, run for 0.7 seconds,
   and pause. The count, and a row, say 7 counterclockwise, but there are 5 gold badges. The other two
   eddies are newborn, and stay specks of a pixel or two for as long as it's paused. On Storms, about
   one tick in eight has an eddy under a tenth of a second old. Should a pause show them full-sized?
3. **Flatten doesn't level a ridge that it's dragged along,** though its hint says "Drag over a ridge
   to level it". Draw a ridge from 25 to 55 cells above the center, and drag Flatten along the same
   line three times. Two thin shoulders are left, and Record says "yes" for a ridge. Should Flatten be
   as wide as a ridge?

## 2027-01-09, a second look, at b2a7aa3

**Tried,** in Chromium with its software GPU: some twenty sizes of window, looking for controls that a
pointer can't reach; a real crash of the GPU's process; leaving the page and coming back; a hidden
tab; the notebook's link and Back; a double click and a held Enter on Remove; sorting and choosing 100
rows; both dials by the keys in a German browser, and their CSV file; letting go outside the pan; a
canceled touch; and dye in a still pan for a minute. Without the page: Stir at 30 moves a second, and
153 pans for three minutes each, at 102 settings of the dials. Their jets, waves and storms agreed
with the forecasts at two minutes and at three. I had no real GPU, phone or tablet, so the sizes and
touches below are Chromium's emulation. The code hasn't changed since the review above.

### One bug

**In a window from 609 to 992 pixels wide, parts of the page cover each other, and the pan shrinks to
as little as one pixel.** That's most phones on their side, an upright tablet, half of a laptop's
screen, and a 1366 by 768 window zoomed to 200%.
- Input: open the page at 844 by 390 with a touch screen. Scroll down, and tap South, the pause button
  or New pan. Then open it at 768 by 1024, press Record, and scroll down to download the row.
- Right answer: the controls work, the notebook can be read, and the pan is large enough to use, as
  they all are at 390 by 844. The notebook's ticket (8da90bc) says "Everything works on a phone and by
  keyboard", and style.css says that a narrow window has the pan on top.
- What it did at 844 by 390: the notebook is printed over the controls, and the taps do nothing.
  However the page is scrolled, a pointer can't reach Spin, the five experiments, Rim heater, either
  view, Pause or the three chores. It's the same at 667 by 375, 740 by 360 and 683 by 384.
- What it did at 768 by 1024: the pan's dark background hides the right third of the notebook. That
  has Download CSV, every row's Remove, the cap's edge, and the words that say that a reload loses the
  rows. Scrolling the table sideways doesn't bring the buttons out. It's the same at 820 by 1180 and
  at 844 by 390.
- The pan's picture is 593 pixels wide in a window of 608, and 1 pixel in a window of 609. It's 32 at
  640, 59 at 667, 75 at 683, and 160 at 768.

### For the owner to decide

These follow from the model, but could mislead a student, and nothing on the page explains them.

1. **On Still, the warmest ring is the one beside the ice.** Press Pause, choose Still, press New pan,
   and run for 20 seconds. The profile gives 69.1% at ring 22, 56.6% at ring 30, and under 60% all
   through the heater's rings. The hump is still there after a minute. Also, the top of the heater's
   dial carries no more heat there: after two minutes, heat to the pole is 2,207.2 at 90% and 2,206.5
   at 100%, though it's 1,854.7 at 75%. Should the page or README.md say that this is the model's doing?
2. **The Heat map and the profile mean different things by "warm".** The map shows the depth of the
   warm water, and the profile shows its share. Press Pause and New pan, and hold Warm for 3 seconds,
   21 cells below the center. That takes the pool to Warm's limit of 95%, but it's drawn in dark plum.
   The rim, at 83%, is bright orange, at the "warm" end of the scale. Should the map's key say so?
