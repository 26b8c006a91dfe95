import shading { vec2 }
import ./helpers { cut_south, drag_south, grown, run_until, use_tool }
import ./rules/peat { Column }
import ./world { World }

fn storing(grams: Size) -> Ledger {
  var column = Column()
  column.grow(5, :sedge, grams)
  Ledger.of([column])
}

test "the figure is the difference between whole tonnes, however few grams part them" {
  other = Account { version: :never_dammed, ledger: storing(2_000_000), line: [] }
  expect verdict(storing(1_999_999), other, :carbon) == "Stores 1 less than if never dammed"
  expect verdict(storing(2_999_999), other, :carbon) == "Stores the same as if never dammed"
}

test "as CO₂, the figure is the difference between the nearest tonnes" {
  other = Account { version: :never_dammed, ledger: storing(1_500_000), line: [] }
  expect verdict(storing(1_499_999), other, :co2) == "Stores 1 less than if never dammed"
  expect verdict(storing(1_772_727), other, :co2) == "Stores the same as if never dammed"
  expect verdict(storing(1_772_728), other, :co2) == "Stores 1 more than if never dammed"
}

// The tonnes that are stored, and the line on each comparison. The figures in these tests came from
// running the program again without the tools, before it had any comparisons.
fn panel(world: World, unit: Unit = :carbon) -> List<Text> {
  stored: List<Text> = [world.ledger().in_tonnes(unit).stored.with_commas()]
  stored + world.accounts()[1..].map(account => verdict(world.ledger(), account, unit))
}

test "a ditch costs carbon at once and for centuries, and dams save some" {
  set_time_limit(5m)
  var world = grown(1500)
  expect panel(world) == ["11,125"]
  cut_south(edit world)
  expect panel(world) == ["11,035", "Stores 90 less than if never ditched"]
  run_until(edit world, 1750)
  expect panel(world) == ["9,622", "Stores 1,459 less than if never ditched"]
  drag_south(edit world, :dam)
  expect panel(world)
    == ["9,622", "Stores 1,459 less than if never ditched", "Stores the same as if never dammed"]
  run_until(edit world, 2510)
  expect panel(world)
    == ["11,156", "Stores 755 less than if never ditched", "Stores 2,612 more than if never dammed"]
}

test "the comparisons get the same rain and digging, and never dammed gets a later ditch" {
  set_time_limit(5m)
  var world = grown(1500)
  cut_south(edit world)
  run_until(edit world, 1600)
  run_until(edit world, 1750, rainfall: 50)
  drag_south(edit world, :dam)
  run_until(edit world, 1800, rainfall: 50)
  use_tool(edit world, :dig, vec2(40.5, 36.5), vec2(40.5, 36.5))
  run_until(edit world, 1900, rainfall: 50)
  use_tool(edit world, :ditch, vec2(88.5, 36.5), vec2(88.5, 28.5))
  run_until(edit world, 2200, rainfall: 150)
  expect panel(world) == [
    "9,741",
    "Stores 2,346 less than if never ditched",
    "Stores 1,496 more than if never dammed",
  ]
}

test "a ditch that's dammed at once can leave more carbon than none, or the same" {
  set_time_limit(5m)
  var world = grown(100)
  cut_south(edit world)
  drag_south(edit world, :dam)
  run_until(edit world, 500)
  expect panel(world)
    == ["6,054", "Stores 4 more than if never ditched", "Stores 986 more than if never dammed"]
  run_until(edit world, 2500)
  expect panel(world)
    == ["11,862", "Stores the same as if never ditched", "Stores 3,758 more than if never dammed"]

  // CO₂ has finer steps, which tell the first two apart.
  expect panel(world, unit: :co2)
    == ["43,497", "Stores 1 more than if never ditched", "Stores 13,780 more than if never dammed"]
  tonnes = world.ledger().in_tonnes(:co2)
  expect (tonnes.taken, tonnes.stored, tonnes.released) == (89_908, 43_497, 46_411)
}

test "a ditch on the rim begins a comparison, and Dam with no ditch under it doesn't" {
  set_time_limit(5m)
  var world = grown(1500)
  use_tool(edit world, :dam, vec2(64.5, 36.5), vec2(64.5, 36.5))
  expect panel(world) == ["11,125"]
  use_tool(edit world, :ditch, vec2(2.5, 1.5), vec2(12.5, 1.5))
  use_tool(edit world, :dam, vec2(64.5, 36.5), vec2(64.5, 36.5))
  run_until(edit world, 2000)
  expect panel(world) == ["11,423", "Stores the same as if never ditched"]
}
