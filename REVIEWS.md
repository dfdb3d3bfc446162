# Reviews

## 2027-01-09, at 0ae696a

**Tried,** in Chromium with its software GPU: the ends of both dials and of the cap's edge, and their
rows in the CSV file; sorting with negatives, "none" and dashes; choosing all rows and removing one;
chores and Record while the GPU is away; losing the GPU as the page opens, and four times running; 30
new pans, for leaks; 144 frames a second; and five sizes of window. Without the page, three pans ran
for five minutes each, two of them with random tools, dials and pauses. Each second their water, and
the cap's accounts at all 51 edges, matched a fresh count. Nothing panicked, and no tool changed a
distant eddy while paused. I found nothing wrong with the cap's edge. I had no real GPU or phone.

### One bug, a small one

**New pan, pressed while the pointer is held on the water, draws a stroke that nobody made.**
- Input: open the page, choose Stand beside, and wait 5 seconds. Choose Ridge. Hold the mouse down 45
  cells to the right of the center, and keep it still. Press Shift+Tab, which goes to New pan, and
  then Enter. Let go.
- Right answer: the new pan has at most a bump under the pointer. README.md says that a drag touches
  just the water that it passes through, and this pointer never moved.
- What it did: the new pan has a ridge about 90 cells long, from the pointer through the ice to the
  far side. I saw it in a paused pan, and in a running one after going back to Ride along.

### For the owner to decide

These look deliberate, but could mislead a student.

1. **A row can pair new dials with old weather.** Press Pause and New pan, choose South, and Record.
   The row has spin −6 with a jet of +21.2, which blows against that spin. Its 0 seconds is the only
   sign. It's the same if New pan was pressed before Record while the GPU was away, since the chore
   waits and Record doesn't. Should such a row be marked, or refused?
2. **A paused pan can count eddies that can't be seen.** Press Pause and New pan, run for 0.7 seconds,
   and pause. The count, and a row, say 7 counterclockwise, but there are 5 gold badges. The other two
   eddies are newborn, and stay specks of a pixel or two for as long as it's paused. On Storms, about
   one tick in eight has an eddy under a tenth of a second old. Should a pause show them full-sized?
3. **Flatten doesn't level a ridge that it's dragged along,** though its hint says "Drag over a ridge
   to level it". Draw a ridge from 25 to 55 cells above the center, and drag Flatten along the same
   line three times. Two thin shoulders are left, and Record says "yes" for a ridge. Should Flatten be
   as wide as a ridge?
