# Reviews

## 2027-01-09, of commit 0884f2f

Four bugs, all where the map or the slice disagrees with the bog. I found none in the carbon figures,
the comparisons, the rot or the order of layers.

**Tried on the page,** with pictures at 390 by 800, 1024 by 768 and 1280 by 800: the ticket's case 4,
ditching and damming twice, reopening a dammed ditch, losing the GPU, starting over twice, droughts,
the widest wallow, and taps beyond the map's edge. **Tried on the rules:** 100 new hollows, which all
became raised bogs, a mended bog and its comparisons to year 100,000, 2,000 random strokes in random
rain, and 2,834 cells of ditch, all dammed. Nothing panicked. **Not tried:** a real GPU, and the
panel's layout at ten million tonnes.

Places are in cells. "The widest wallow" is "Dig your own", and then in year 0 a drag of Dig from
x = 2 to x = 126 along y = 4, 10, 16 and so on to 70.

### Bugs, worst first

**1. Dig cuts ground and peat outside its ring.**

- Input: at 390 by 800, press "Dig your own", and click Dig among the trees near the top of the map,
  196 pixels across and 23 down, which is (64.5, -12).
- Right: nothing outside the ring changes. README.md said so, and called it proved.
- Seen: nothing changes inside the ring. A pit opens about 8 cells south of its edge, and the guide
  goes from "A dry meadow." to "A small wallow." On the widest wallow, after 2,500 years at 200% rain,
  the same click takes "stored" from 82,564 to 82,350 tonnes, which can't be undone.

**2. Damming a dry ditch fills it with water that isn't there.**

- Input: in the opening hollow in year 1,500, drag Ditch from (64.5, 36.5) to (64.5, 50.5), and set the
  rain to 0%. Pause in year 2,200, when the ditch is drawn empty. Drag Dam from (64.5, 34.5) to
  (64.5, 68.5).
- Right: it stays empty. No cell holds any water before or after, and README.md says that damming
  pours none.
- Seen: still paused, the whole ditch brims with blue water, while the guide says "Drought." and the
  slice has no water level. It's still blue in year 2,260, with no rain and no water in any cell.

**3. A bog that reaches the map's edge is smeared out to the edge of the picture.**

- Input: in the opening hollow, set the rain to 200% in year 100, and look in year 3,000 at 390 by 800
  or 1024 by 768. That's the ticket's case 6.
- Right: bog is drawn only where there's bog, with meadow and woods beyond.
- Seen: a straight band of sedge, about 45 cells wide, runs from the dome through the woods to the top
  of the picture, and a narrower one to the bottom. On the widest wallow, after 2,500 years at 200%,
  hummocks and pools are drawn out into long red and blue bars over the top sixth of a phone's map.

**4. The water level runs off the top of the slice.**

- Input: dig the widest wallow, and set the rain to 200%. In year 1,000 click Core at (64.5, 36.5), at
  1280 by 800.
- Right: the slice shows the water level, as README.md says, all the way across.
- Seen: the water stands up to 6.5 m above the meadow, and the slice ends at 5.9 m. From about x = 25
  to x = 103 the line is missing, and blue fills the picture to its top.

### For the owner to decide

- **"Released" isn't always the nearest tonne of CO₂,** as the ticket asks. Year 300 reads
  15,862 = 15,454 + 408, and not 407. This is README.md's open question.
- **The guide ignores a ditch of five cells, which does real harm.** In year 1,500 drag Ditch from
  (64.5, 56.5) to (64.5, 70.5). It runs for the next 1,000 years and costs 395 tonnes, and all that
  time the guide says "A raised bog. ... What would a ditch do? Cut one and see."
- **A ditch can grow over while it's still being cut.** At Fast from year 300, drag Ditch from
  (30.5, 36.5) to (78.5, 36.5) in three seconds. Its first 13 cells or so have gone when you let go.
- **Water can stand in a heap with no peat to hold it up.** In bug 4 one lake covers most of the map,
  and bulges 1.8 m above the highest peat. SPEC.md has the peat holding up the water.

## 2027-01-09, a second review, of commit d9f7c55

Three more bugs, two in reaching the controls and one in the guide. The code hasn't changed since the
review above, so its four still stand, and these are numbered on from them.

**Tried on the page:** a tablet, a short laptop, and phones upright and on their sides; tooltips; two
fingers, two mouse buttons and a canceled touch; letting go off the map; keys after the mouse has left;
a hidden tab; losing the GPU with cores in the tray; and a ditch that runs along the slice. **Tried on
the built site in Chromium,** in real time and with the drawing left out: a grid of 24 ditches, half of
them then dammed, where no frame took over 0.14 s, and the widest wallow at 200% rain to year 121,000.
Its figures added up, and ten million tonnes of CO₂ fit at 1280 by 800. **Tried on the rules:** the
guide's line in each of 3,000 years, at eleven settings of the rain, and on narrow and scattered
wallows. Nothing panicked. **Not tried:** a real GPU, a real phone or a screen reader.

### Bugs, worst first

**5. On a small phone held sideways, nothing but the map can be reached.**

- Input: open the page on a touch screen at 667 by 375, 736 by 414 or 740 by 360, and swipe up.
- Right: the visitor can get to the guide, the tools, the slice and the panel, as on an upright phone.
- Seen: the map is taller than the screen, 495 pixels at 667 by 375, and everything else is below its
  foot. No swipe scrolls the page, at either edge, in the middle or with two fingers. Each uses the tool
  instead. With Dig chosen before turning the phone, in year 1,500 of the opening hollow, one swipe up
  the middle took "stored" from 11,125 to 8,894 tonnes, which can't be undone.

**6. A tool's tooltip covers the next tool, and swallows the click on it.**

- Input: at 1280 by 800, pause the opening hollow in year 1,500, with Dig chosen. Bring the mouse to
  Dig and rest it there for 0.6 s. Move straight down to the middle of Ditch, 44 pixels across and 255
  down, and click. Then drag from (64.5, 36.5) to (64.5, 50.5).
- Right: Ditch is chosen, and the drag cuts the ticket's ditch, which releases about 90 tonnes.
- Seen: Dig's tooltip hides four fifths of Ditch, and stays for as long as the mouse is on it. The click
  chooses nothing, so the drag digs, and "stored" falls from 11,125 to 9,886. A second click would have
  worked. Ditch's tooltip does the same to Dam's icon, and Dam's to Core's, so it can happen at each
  step of ditch, dam and core.

**7. The guide says "The pond is closing." for thousands of years after the pond has gone.**

- Input: press "Dig your own", and in year 0 click Dig at x = 24.5, 44.5, 64.5, 84.5 and 104.5, along
  y = 36.5. Run at 100% rain.
- Right: a line that fits five small, overgrown wallows. README.md says that whatever the guide says is
  true of the bog as it stands now.
- Seen: in year 850 the map has no open water, and each wallow has red hummocks. The guide says "The
  pond is closing. Sedge has built the peat up to the brim, and bog moss is moving in." It says so again
  in years 1,250 and 2,500, with "The bog has stalled." in between, while "stored" stays between 549
  and 596 tonnes at each look from year 600.

**Bug 2 needs no dam and no drought.** Press "Dig your own", and drag Ditch from (30.5, 36.5) to
(90.5, 36.5), paused in year 0. It brims with blue water, while the guide says "A dry meadow."

### For the owner to decide

- **"Released" counts backwards.** In the opening hollow it reads 11, 10 and 11 tonnes in years 130, 140
  and 150. As CO₂ it reads 11 in year 70, and 10 in year 80. That's README.md's rounding, but released
  carbon never comes back, so it bears on the open question there.
- **Space or Enter uses the tool where no ring is shown.** In year 1,500, click Dig on the grass, move
  the mouse onto the panel, and press Space, as if to pause. It digs the middle of the dome, and
  releases 618 tonnes.
- **A bog that's filling and growing is said to be sinking and rotting.** Set the rain to 50% in year 0.
  In year 200 the hollow is a pond that has stored 1,533 tonnes and released 25, and the guide says
  "Drought. ... As the water sinks, the peat above it rots." It keeps that line while a dome rises 1.3 m.
- **The slice and the map disagree about dams in a ditch that runs east and west.** In year 1,500 drag
  Ditch from (40.5, 36.5) to (90.5, 36.5), and dam it in year 1,700. In year 1,800 the map shows the dams
  standing clear of the water, and the slice shows most of them as stubs, about a meter under it.
