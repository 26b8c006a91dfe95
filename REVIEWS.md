# Reviews

## 2027-01-09, of commit 0884f2f

Four bugs, all where the map or the slice disagrees with the bog. I found none in the carbon figures,
the comparisons, the rot or the order of layers.

**Tried on the page,** with pictures at 390 by 800, 1024 by 768 and 1280 by 800: the ticket's case 4,
ditching and damming twice, reopening a dammed ditch, losing the GPU, starting over twice, droughts,
the widest wallow, and taps beyond the map's edge. **Tried on the rules:** 100 new hollows, which all
became raised bogs, a mended bog and its comparisons to year 100,000, 2,000 random strokes in random
rain, and 2,834 cells of ditch, all dammed. Nothing panicked. **Not tried:** a real GPU, and the
panel's layout at ten million tonnes.

Places are in cells. "The widest wallow" is "Dig your own", and then in year 0 a drag of Dig from
x = 2 to x = 126 along y = 4, 10, 16 and so on to 70.

### Bugs, worst first

**1. Dig cuts ground and peat outside its ring.**

- Input: at 390 by 800, press "Dig your own", and click Dig among the trees near the top of the map,
  196 pixels across and 23 down, which is (64.5, -12).
- Right: nothing outside the ring changes. README.md said so, and called it proved.
- Seen: nothing changes inside the ring. A pit opens about 8 cells south of its edge, and the guide
  goes from "A dry meadow." to "A small wallow." On the widest wallow, after 2,500 years at 200% rain,
  the same click takes "stored" from 82,564 to 82,350 tonnes, which can't be undone.

**2. Damming a dry ditch fills it with water that isn't there.**

- Input: in the opening hollow in year 1,500, drag Ditch from (64.5, 36.5) to (64.5, 50.5), and set the
  rain to 0%. Pause in year 2,200, when the ditch is drawn empty. Drag Dam from (64.5, 34.5) to
  (64.5, 68.5).
- Right: it stays empty. No cell holds any water before or after, and README.md says that damming
  pours none.
- Seen: still paused, the whole ditch brims with blue water, while the guide says "Drought." and the
  slice has no water level. It's still blue in year 2,260, with no rain and no water in any cell.

**3. A bog that reaches the map's edge is smeared out to the edge of the picture.**

- Input: in the opening hollow, set the rain to 200% in year 100, and look in year 3,000 at 390 by 800
  or 1024 by 768. That's the ticket's case 6.
- Right: bog is drawn only where there's bog, with meadow and woods beyond.
- Seen: a straight band of sedge, about 45 cells wide, runs from the dome through the woods to the top
  of the picture, and a narrower one to the bottom. On the widest wallow, after 2,500 years at 200%,
  hummocks and pools are drawn out into long red and blue bars over the top sixth of a phone's map.

**4. The water level runs off the top of the slice.**

- Input: dig the widest wallow, and set the rain to 200%. In year 1,000 click Core at (64.5, 36.5), at
  1280 by 800.
- Right: the slice shows the water level, as README.md says, all the way across.
- Seen: the water stands up to 6.5 m above the meadow, and the slice ends at 5.9 m. From about x = 25
  to x = 103 the line is missing, and blue fills the picture to its top.

### For the owner to decide

- **"Released" isn't always the nearest tonne of CO₂,** as the ticket asks. Year 300 reads
  15,862 = 15,454 + 408, and not 407. This is README.md's open question.
- **The guide ignores a ditch of five cells, which does real harm.** In year 1,500 drag Ditch from
  (64.5, 56.5) to (64.5, 70.5). It runs for the next 1,000 years and costs 395 tonnes, and all that
  time the guide says "A raised bog. ... What would a ditch do? Cut one and see."
- **A ditch can grow over while it's still being cut.** At Fast from year 300, drag Ditch from
  (30.5, 36.5) to (78.5, 36.5) in three seconds. Its first 13 cells or so have gone when you let go.
- **Water can stand in a heap with no peat to hold it up.** In bug 4 one lake covers most of the map,
  and bulges 1.8 m above the highest peat. SPEC.md has the peat holding up the water.
