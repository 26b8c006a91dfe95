# The Bog Rises

A muddy hollow fills with rain, closes over with sedge, and grows into a dome of peat that holds up
its own water, ringed with pools and red hummocks. You watch it from above, and in a slice that
shows its layers and its water level. It's written in Stet, and needs a browser that has WebGPU.

    stet run     # serves it at http://127.0.0.1:8080
    stet test    # takes a few minutes, since the page is drawn on a software GPU

## What you can do

- **Run centuries of rain.** A dome takes about a minute. You can pause, hurry, or change the rain.
- **Core.** Click to pull up a striped, dated core. The slice moves to wherever you click.
  Where 100 years or more lie between one layer and the next, the tray marks the seam and gives both
  years. Of several it marks the longest, and of equals the uppermost. A layer that has rotted away
  to nothing counts among the missing years. Other dates give way to the mark.
- **Ditch.** Drag across the bog. It dries, turns to heather and birch, and slumps. A ditch that
  has no way out is carried on to the nearest dry ground, or to the nearest undug ground if none is
  dry.
- **Dam.** Drag along the ditch. The water comes back and moss buries the scar, which stays in the
  slice and in later cores.
- **Dig.** Widen the hollow, cut a lake in the peat, or start from a bare meadow. A wider wallow
  grows a higher dome.

With the map in focus, the arrow keys move the pointer and Enter uses the tool.

## What the guide says

Whatever the guide says is true of the bog as it stands now. A running ditch, a drought and a dam
come first. Otherwise:

- **"A raised bog."** needs a summit that has reached 3.3 m, and a high pool: open water over 5 cm
  deep that stands at least 2 m above the meadow.
- **"The dome is lost."** is for a bog with no high pool that once rose 1.2 m, and is now under both
  two thirds of its greatest height and 2.5 m. If it's taller than that and has had high pools, then
  **"The high pools have gone."** Both say that rain can bring them back.
- **"Mended."** needs moss that has grown over a dammed ditch in the wallow, some of the peat that
  buried it, and no other ditch to speak of. It takes the place of "A raised bog.", and gives way
  to a lost dome or lost pools. Ditches and dams that never touch the wallow don't count, even a dam
  on the grass that stops the wallow's ditch. It sends you to look for missing years only if a core
  along the ditch marks some.
- A pond is closing, or a bog rising, only while it gains peat. If not, **"The bog has stalled."**
- A wallow is called small until it has held up a high pool.

## The rules that it keeps

These are proved, for all inputs:

- **Carbon taken from the air equals what is stored plus what has been released,** to the gram, in
  every cell and in their total. What's stored is exactly what the layers hold. The figures for the
  panel are in whole tonnes, still add up, and are each less than a tonne from the truth.
- **Only peat above the water level rots quickly.** The quick rot takes a twenty-fifth of whatever
  part of a layer is above the water, rounded up, and nothing from beneath. The slow rot takes a
  160th of each layer once in ten steps. When a cell rots, it goes by its own water level.
- **Older layers always lie beneath younger ones,** in every cell and in the stripes of a core,
  whatever is grown, rotted or cut.
- **Passing water sideways neither makes nor loses any,** and between two cells it runs only
  downhill. Rain, evaporation, seepage, digging and ditches do add and remove water.
- **The guide never chooses "A raised bog." without open water 2 m above the meadow,** nor "Mended."
  without a scar that holds both moss and peat from the years when it grew over. That scars are left
  by dammed ditches alone, and that these lines do come when they should, is only tested.
- **If a century or more lies between two of a core's layers, a gap at least that long is chosen for
  the mark.** The mark is always on such a seam, or on one that a joined layer remembers. Leaving out
  the layers that have rotted away, choosing among equals, and remembering are only tested.

These are only tested:

- That a step comes every five years, and that layers carry the dates when they grew.
- That a dome rises with pools and hummocks, that a ditch or a drought shrinks it, that no water
  runs down a ditch past a dam, and that dams revive it.
- The rest of what the guide says. A witness checks each line against the bog while a random visitor
  uses the tools and the rain.
- That a core's dates keep clear of its mark and stay in order, on a phone too.
- Everything on the screen. The page's tests read its text, and look in its pictures for mud, pools,
  moss, heather, layers, the water level, ditches, dams, cores, pines, rain, specks and cranes.

It's a toy, and not a forecast. Peat grows several times faster here than in a real bog, the slice
stretches heights, and the trees and cranes are scenery that holds no carbon. A cell keeps at most
64 layers, and then joins its two thinnest neighbors. A gap between them is remembered, and marked at
the middle of the joined layer. It has been run only on a software GPU.

## The code

It's all in site/src.

- rules/ is the bog, which runs on the CPU. Start with bog.stet. peat.stet, carbon.stet, core.stet
  and water.stet keep whole numbers, and have most of the claims.
- world.stet adds the clock and the visitor's tools, and story.stet chooses what the guide says.
- scene/ draws it. Start with painter.stet. There are no images, since shaders make every shape.
- exhibit.stet runs the frames, and app.stet lays out the page.

The page uses Stet's look, icons and tooltips. It leaves out extra/zoomable, since a drag on the map
belongs to the tool, and widgets/toasts, since the guide's line has to stay for as long as it's true.
