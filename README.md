# The Bog Rises

A muddy hollow fills with rain, closes over with sedge, and grows into a dome of peat that holds up
its own water, ringed with pools and red hummocks. You watch it from above, and in a slice that
shows its layers and its water level. It's written in Stet, and needs a browser that has WebGPU.

    stet run               # serves it at http://127.0.0.1:8080
    stet test --scripts    # takes about fifteen minutes, since the page is drawn on a software GPU

## What you can do

- **Run centuries of rain.** A dome takes about a minute. You can pause, hurry, or change the rain.
- **Core.** Click to pull up a striped, dated core. The slice moves to wherever you click.
  Where 100 years or more lie between one layer and the next, the tray marks the seam and gives both
  years. Of several it marks the longest, and of equals the uppermost. A layer that has rotted away
  to nothing counts among the missing years. Other dates give way to the mark.
- **Ditch.** Drag across the bog. It dries, turns to heather and birch, and slumps. A ditch that
  has no way out is carried on to the nearest dry ground, or to the nearest undug ground if none is
  dry.
- **Dam.** Drag along the ditch. The water comes back and moss buries the scar, which stays in the
  slice and in later cores. Dams are spaced out, but any water that still runs near the pointer gets
  one of its own. A ditch that isn't running is drawn with water only in cells that hold some at or
  above its bed, and empty elsewhere.
- **Dig.** Widen the hollow, cut a lake in the peat, or start from a bare meadow. A wider wallow
  grows a higher dome. A spade takes only the water that was in the peat that it cuts. The deepest
  spots strike groundwater, whatever the rain.
- **Key.** This shows and hides the key to the colors, which takes the cores' place without losing
  them. Pulling a core puts it away, and starting over brings it back.
- **CO₂.** This switches the panel and the chart between tonnes of carbon and tonnes of CO₂, at once,
  even when paused. It's off when the page opens, and starting over leaves it as it was.

With the map in focus, the arrow keys move the pointer and Enter or Space uses the tool. Hold either
to drag.

Beyond the map's edge no ring shows, and no tool does anything. A drag works just along the part of
its path that's on the map. Within half a cell of the edge, the ring and the tool both stay half a cell
in.

A swipe on the map uses the tool, and a swipe anywhere else scrolls. So on any screen of at least 320
pixels each way, the map leaves room to reach the slice and all of the panel without touching it. A
phone on its side shows the whole map, the guide and the four tools together. Each tool has a tip,
which never covers a tool, and lets a click through to whatever it does cover.

## What the ditch cost, and what the dams saved

Your bog is compared with two others, which aren't on the map. The guide doesn't speak of them.

- **Never ditched** appears with the first ditch, wherever it's cut. It's the bog that you'd have had
  by doing everything the same, but never using Ditch or Dam.
- **Never dammed** appears with the first dam that's really built. It's the bog that you'd have had by
  never using Dam. It gets every later ditch, carried on as its own ground requires.

All three get the same rain and the same digging, and stand in the same year. A comparison stays until
you start over.

- **The panel** says how much more or less your bog stores than each, going by the whole tonnes that
  each one's panel would show. It follows a stroke at once.
- **The chart** has a named line for each bog, from the year when it appeared until now, on one scale.
  It marks each year when a ditch was cut or a dam was built, so a slow drag on a running clock leaves
  a row of marks. Marks that would fall on the same spot are drawn once. A screen reader gets the span
  of years and each bog's tonnes.
- **The slice** shows the never ditched surface as a dashed line, and makes room for the taller dome.
- **Core** pulls a second core from the same cell of the never ditched bog. The two stand to one scale
  with their feet level, and stay as they were pulled. The dates and the mark belong to yours. A core
  that was pulled before the first ditch stays single.

## Reading the carbon as CO₂

While "CO₂" is on, the heading reads "Carbon in tonnes of CO₂", and every weight beneath it is in that
unit. Switching changes nothing in any bog, or in the map, the slice, the cores or the guide.

- **The three figures** are converted from their own grams, at 44 of CO₂ to 12 of carbon, and rounded
  to the nearest tonne, with halves going up. Where they then wouldn't add up, "released" is rounded
  the other way. In carbon, "from the air" and "stored" are rounded down, and "released" is the rest.
  So in either unit it can step back a tonne. From a million tonnes of CO₂ they're in smaller type, so
  that they still fit.
- **The comparisons** keep their words, and go by the whole tonnes of CO₂ that each bog's panel would
  show. So two bogs can store the same in one unit, and differ in the other.
- **The chart's side** is numbered in round tonnes of CO₂, and its years and marks stay where they were.
  A screen reader gets each bog's "tonnes of CO₂".

## What the guide says

Whatever the guide says is true of the bog as it stands now. A meadow with no wallow, a running ditch,
a drought (50% rain or less) and a dam come first, in that order. A ditch is one to speak of, running
or not, from six cells of it in the wallow, but one cell behind a dam is enough for "Dammed."

In a drought, while water reaches the bed of no running ditch, they're all drawn empty and "Drought."
comes before them. They're still open, so they don't heal, and they drain again when water comes back.
Water reaches a bed if it stands at or above it, or if the ditch carried some off in the last year,
since a ditch in the shallows is emptied as fast as it fills. Above 50% rain an open ditch glints and
is said to drain, even before the water has come back.

A dam on the grass counts if ditch in the wallow lies still behind it, and that ditch stays dammed
when the dam and the ditch on the grass grow over first. A ditch that never touches the wallow counts
for nothing, dammed or not. While a ditch runs, the guide says "Still leaking." in place of "Drained."
if a dam stands in the wallow, or if one on the grass has stopped another of its ditches.

When none of those lines applies:

- A wallow of under 700 cells is called small until it has held up a high pool, whatever else is so.
- **"A raised bog."** needs a summit that has reached 3.3 m, and a high pool: open water over 5 cm
  deep that stands at least 2 m above the meadow.
- **"The dome is lost."** is for a bog with no high pool that once rose 1.2 m, and is now under both
  two thirds of its greatest height and 2.5 m. If it's taller than that and has had high pools, then
  **"The high pools have gone."** Both say that rain can bring them back.
- **"Mended."** needs moss that has grown over a dammed ditch in the wallow, some of the peat that
  buried it, and no other ditch to speak of. That peat stops counting once it's joined to an older
  layer. The line takes the place of "A raised bog.", and gives way to a lost dome or lost pools.
  It sends you to look for missing years only if a core along the ditch marks some.
- A pond is closing, or a bog rising, only while it gains peat, going by the last step. If not,
  **"The bog has stalled."**
- **"A low bog."** takes the place of "The pond is closing." and "The bog has stalled.", from the first
  step that gains no peat while the summit is 0.3 m or more, until the summit first reaches 1.2 m.
  Starting over forgets that step.

## The rules that it keeps

These rules are proved for all inputs and in any year, but for the parts that say otherwise. The proofs
are about the bog's numbers, and not about the pictures or which place a pixel stands for. "Limits" has
the known cases where those disagree. It also isn't proved that the program never stops on an overflow
or a bad index.

- **Carbon taken from the air equals what is stored plus what has been released,** to the gram, in
  every cell and in their total. What's stored is exactly what the layers hold. The panel's three
  figures add up too, and each is less than a tonne from the truth, as carbon and as CO₂. As CO₂ each
  is the nearest tonne, except that "released" gives way where they wouldn't add up.
- **Only peat above the water level rots quickly.** Peat grows and rots in a step every fifth year.
  In each step, a layer loses a twenty-fifth of the part that's above its cell's water, rounded up.
  Every tenth layer, in turn, also loses a 160th, wet or dry. Besides that, peat goes only when the
  visitor digs or ditches, and then from the top.
- **Older layers always lie beneath younger ones,** in every cell and in a core's stripes and dates,
  whatever is grown, rotted or cut. New peat goes on top with the year when it grew, and none is
  dated in the future. How much grows, and of which plant, is only tested.
- **A year's water adds up,** to the micrometer. It's what was there, plus rain and runoff, less
  evaporation, seepage and what running ditches carried off. So a year without rain adds none, and
  nor does Ditch or Dam. Water that moves sideways runs only downhill, and none is made or lost.
  It isn't proved how much rain falls, or how fast water moves.
- **Digging never makes a cell's open water shallower.** Peat that it leaves is as wet as it was, under
  the same depth of open water. Nothing is dug beyond the tool's reach of the place where it acts, or
  on the rim of the map. How much water bare ground strikes is only tested.
- **A click of Dig cuts nothing outside its ring, and a click beyond the map's edge does nothing,**
  whatever the tool. It's only tested that the ring is drawn in that place, and that a drag keeps to
  the part of its path that's on the map.
- **No ditch runs at a dam or beside one.** Damming leaves none running within half of the tool's
  reach. A ditch counts as in the wallow just where the ground is dug. One that runs again loses any
  healing, and only one that counts as dammed leaves a scar. Which stretches run, and which count as
  dammed, is only tested.
- **The guide chooses its line by the rules above.** It says "A raised bog.", "The dome is lost.",
  "The high pools have gone.", "Mended.", "A small wallow." and the lines that come first exactly
  when their rules hold. It says "A low bog." in place of just the two lines that it should. It
  measures and remembers the summit, the high pools and a step that stalled correctly, and knows
  whether the last step gained peat. It sends you to look for missing years only if a core from a scar
  marks some. That it does so whenever it should is only tested. So is what it's told of the ditches:
  which run, which are dammed and by which dam, and which carried water last year.
- **A core marks its longest gap of a century or more, and the uppermost of equals.** Layers that have
  rotted away count as missing, and so does a gap that a joined layer remembers. No layer starts
  inside the marked years. There's peat from both ends of them, unless the gap is a remembered one.
  How far down the mark is, and that it keeps its years as the bog grows on, are only tested.
- **The slice's bands hold all of a cell's peat,** and the last reaches just to the surface. Each band
  is worked out to end on its date. Their colors, and that the lower ones are drawn in the right
  place, are only tested.
- **Each reading that's kept for the chart is the carbon that its bog stored in that year,** and keeps
  its date when the readings are thinned. The scales have room for every point of every line, in
  either unit. Starting over clears the readings, the marks, the comparisons, the cores and the
  guide's memory. It's only tested that each line is drawn from all of its own bog's readings, where
  it begins and ends, and which years are marked.
- **Each year and each use of a tool does to a comparison just what it would do to that bog alone,** to
  the gram. Years and Dig reach all three bogs, Ditch reaches yours and never dammed, and Dam only
  yours. All three stand in the same year, and keep the rules above on carbon, rot and layers. Never
  ditched has no ditch, and never dammed no dam. That a whole visit then comes out as it would have
  without those tools is only tested, by playing it again. So is that a click of Dam is ignored only
  where it would build nothing.
- **A comparison's figure is the difference between two bogs' whole tonnes stored,** as carbon or as
  CO₂. It's never above zero for the bog that holds less, or below zero for the one that holds more.
  The words "more" and "less" are only tested.
- **A pair of cores comes from the same cell of yours and of never ditched.** The shorter is lowered by
  just the difference in their depths.

These are only tested:

- That a dome rises with pools and hummocks, that a ditch or a drought shrinks it, that the ditch
  behind a dam lies still, and that dams revive it.
- Where the tools act, by pointer and by keys, how much they cut, and where a ditch with no way out is
  carried.
- That just the ditches which lead out of the wallow run, against a slow model, and that digging
  never raises water to within 44 cm of the meadow.
- That every weight in the panel and the chart is in the heading's unit, and that switching it changes
  nothing else.
- The guide's words, and that they're fair. A witness checks each line against the bog while a random
  visitor uses the tools and the rain.
- That a core's dates name their plants, keep clear of its mark and stay in order with it, on a phone
  too.
- That swipes which keep off the map reach all of the page, and that no tip covers a tool. Each is
  tried on some twenty sizes of screen, from 320 by 320.
- Everything on the screen. The page's tests read its text, read its chart off the axes, and look in
  its pictures for mud, pools, moss, heather, layers, the water level, the dashed line, ditches and
  their glints, dams, cores, pines, rain, specks and cranes. They check that nothing in the panel
  overlaps at 1280 by 800 or on a phone, and that a still ditch is blue only where its cells hold
  water. test/focus-ring.py, which needs Python, looks in screenshots
  for the gold ring that shows the map's focus.

## Limits

It's a toy, and not a forecast. Peat grows several times faster here than in a real bog, the slice
stretches heights, and the trees and cranes are scenery that holds no carbon. It has been run only
on a software GPU.

- **Very old layers lose detail.** A cell keeps at most 64, and then joins its two thinnest neighbors.
  A gap between them is remembered, and marked at the middle of the joined layer. That layer has one
  plant and is the same all through. So after tens of thousands of years a core can read "Year 5 red
  moss" where sedge grew, and "Mended." can give way to "A raised bog." A spade that cuts into such a
  layer leaves its dates and its mark as they were.
- **Each comparison is a whole bog to run,** so with both a year is three times the work, and a slow
  computer runs fewer years a second.
- **A bog isn't saved.** A reload loses it, and "New hollow" and "Dig your own" don't ask first.
- **A drag rounds off its corners.** The tool follows the pointer in strides of 1.5 cells, so after a
  sharp turn and a long jump it can work up to that far from the straight line between two rings.

REVIEWS.md has the inputs for these, which are left as they are:

- A bog that reaches the map's edge is smeared out to the edge of the picture.
- On the widest wallow in heavy rain, the water level can run off the top of the slice, and a lake can
  stand in a heap with no peat to hold it up.
- The guide ignores a ditch of five cells, though it does real harm.
- At Fast, a ditch can grow over while it's still being cut.
- Space or Enter uses the tool in the middle of the map when the pointer is elsewhere on the page, and
  no ring is shown.
- At 50% rain the guide says that the water sinks and the peat rots, even while a new bog fills and
  grows.
- Dams in a ditch that runs east and west stand clear of the water on the map, but can be stubs under
  it in the slice.

## The code

It's all in site/src.

- rules/ is the bog, which runs on the CPU. Start with bog.stet, whose `pass_year` has the claims
  about a whole year. peat.stet, carbon.stet, core.stet and water.stet keep whole numbers.
- world.stet adds the clock and the visitor's tools, and hands both on to the bogs of comparison.stet.
  story.stet chooses what the guide says.
- carbon_panel.stet keeps the choice of unit to itself and its chart. chart.stet draws that, on the
  scales that axes.stet chooses.
- scene/ draws it. Start with painter.stet. There are no images, since shaders make every shape.
- exhibit.stet runs the frames. app.stet lays out the page, and has the claims about which code may
  change the peat, the water, the chart and the guide's memory.

The page uses Stet's look, icons and tooltips. It leaves out extra/zoomable, since a drag on the map
belongs to the tool, and widgets/toasts, since the guide's line has to stay for as long as it's true.
