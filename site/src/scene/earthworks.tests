import test_tabs { BrowserTab, css }
import ../helpers {
  grown, is_blue, is_glint, is_timber, look, map_color, map_colors, open_exhibit, run_for,
  run_until, stroke, use_tool,
}
import ../rules/bog { Bog }
import ../rules/grid { Cell }
import ../world { Tool }

with test_tabs

test "a ditch that's dammed in a drought is empty until the rain comes back" {
  set_time_limit(20m)
  tab = open_exhibit()
  run_for(tab, 1500)
  tab.click("Ditch")
  stroke(tab, [(64.5, 36.5), (64.5, 50.5)])
  tab.type("Rain", "0")
  run_for(tab, 700)
  tab.click("Dam")
  stroke(tab, [(64.5, 34.5), (64.5, 68.5)])
  for (rainfall, years, has_water) in [("0", 0, false), ("0", 60, false), ("100", 20, true)] {
    tab.type("Rain", rainfall)
    run_for(tab, years)
    look(tab)
    ditch = [64.5, 65.5].flat_map(x => map_colors(tab, (x, 36.5), (x, 68.5), 64))
    expect ditch.any(is_blue) == has_water and ditch.count(is_timber) >= 5
  }

  expect tab.texts(css(".year")) == ["Year 2,280"]
}

test "a ditch across the dry meadow is empty" {
  set_time_limit(20m)
  tab = open_exhibit()
  tab.click("Dig your own")
  tab.click("Ditch")
  stroke(tab, [(30.5, 36.5), (90.5, 36.5)])
  for years in [0, 50] {
    run_for(tab, years)
    look(tab)
    ditch = map_colors(tab, (30.5, 36.8), (88.5, 36.8), 58)
    expect not ditch.any(is_blue)

    // Its bed turns from brown to olive as it heals, and both are redder than the grass.
    expect ditch.count(color => color.r * 10 > color.g * 8) > 40
    expect map_colors(tab, (30.5, 40.0), (88.5, 40.0), 58)
        .count(color => color.r * 10 > color.g * 8)
      < 10
  }
}

test "a ditch through a wet dome glints, and then holds water behind its dams" {
  set_time_limit(20m)
  tab = open_exhibit()
  run_for(tab, 1500)
  tab.click("Ditch")
  stroke(tab, [(64.5, 36.5), (64.5, 50.5)])
  look(tab)
  expect map_colors(tab, (64.5, 40.0), (64.5, 48.0), 16).any(is_glint)
  run_for(tab, 250)
  tab.click("Dam")
  stroke(tab, [(64.5, 34.5), (64.5, 68.5)])
  run_for(tab, 5)
  look(tab)
  ditch = map_colors(tab, (64.5, 37.0), (64.5, 50.0), 26)
  expect ditch.count(is_blue) >= 13 and not ditch.any(is_glint)
}

// The page's bog is played again here, to know what each cell holds. The ditches run each way, over
// grass, shallows and deep peat, and some of them dry up and fill again.
test "a still ditch has water drawn only in cells that hold some at or above its bed" {
  set_time_limit(20m)
  tab = open_exhibit()
  tab.resize(1280, 800)
  run_for(tab, 400)
  var world = grown(400)
  for tool in [Tool.ditch, :dam] {
    tab.click(tool.label)
    for (from, to) in [
      ((50.5, 68.5), (50.5, 40.5)), ((80.5, 4.5), (80.5, 24.5)), ((14.5, 30.5), (44.5, 30.5)),
      ((84.5, 42.5), (106.5, 64.5)),
    ] {
      stroke(tab, [from, to])
      use_tool(edit world, tool, vec2(F32(from.0), F32(from.1)), vec2(F32(to.0), F32(to.1)))
    }
  }

  for (rainfall, years) in [(100, 0), (0, 60), (0, 60), (100, 10)] {
    tab.type("Rain", "{rainfall}")
    run_for(tab, years)
    run_until(edit world, world.bog.year + years, rainfall)
    expect tab.texts(css(".year")) == ["Year {world.bog.year}"]
    look(tab)
    bog = world.bog
    (wet, dry) = (still_cells(bog, true), still_cells(bog, false))
    expect (bog.year, dry.filter(cell => looks_blue(tab, cell))) == (bog.year, [])

    // Planks, trees and tussocks hide some of the water.
    expect wet.count(cell => looks_blue(tab, cell)) * 2 > wet.size and not dry.is_empty()
  }
}

fn still_cells(bog: Bog, is_wet: Bool) -> List<Cell> {
  bog.ditches.reaches.keys().filter(cell => {
    depth = bog.water.depths[cell]
    not bog.ditches.is_running(cell)
      and is_wet == (depth > 0 and bog.water.floors[cell] + depth >= bog.meadow[cell] - 300_000)
  })
}

fn looks_blue(tab: BrowserTab, cell: Cell) -> Bool {
  middle = grid.middle_of(cell)
  is_blue(map_color(tab, F64(middle.x), F64(middle.y)))
}
