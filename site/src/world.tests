import shading { vec2 }
import ./helpers as visitor { cut_south, drag_south, grown, run_until, titles_over, use_tool }
import ./rules/grid { cell_at, cell_count }
import ./rules/helpers { aged, count_cells, run, summit }

test "a ditch that stops in the middle of the bog is carried on to dry ground" {
  var world = World(aged(100))
  use_tool(edit world, :ditch, vec2(64.5, 36.5), vec2(70, 30))
  expect world.bog.ditches.is_running(summit)
}

test "it's carried to the nearest dry ground, whichever way that lies" {
  place = each([vec2(30.5, 36.5), vec2(98.5, 36.5), vec2(64.5, 20.5), vec2(64.5, 52.5)])
  var world = World(aged(100))
  before = copy world.bog
  use_tool(edit world, :ditch, place, place)
  longest = world.bog.ditches.reaches.keys().map(cell => hundredths_to(cell, place)).max()
  dry = List
    .filled_by(cell_count, cell => cell)
    .filter(
      cell => not before.is_dug(cell)
        and before.water.depths[cell] == 0
        and before.columns[cell].stored == 0
    )

  expect before.is_dug(grid.cell_under(place))
  expect longest == dry.map(cell => hundredths_to(cell, place)).min()
}

fn hundredths_to(cell: Int, place: Vec2) -> Int {
  ((grid.middle_of(cell) - place).length() * 100).to_int_clamped()
}

test "where a bog has left no dry ground, a ditch is carried to the nearest rim" {
  set_time_limit(120s)
  var bog = Bog(1)
  bog.dig(grid.size / 2, 300)
  run(edit bog, 1000, rainfall: 200)
  expect count_cells(cell => bog.water.depths[cell] == 0 and bog.columns[cell].stored == 0) == 0
  var world = World(bog)
  use_tool(edit world, :ditch, vec2(100.5, 50.5), vec2(104.5, 50.5))
  expect world.bog.ditches.is_running(cell_at(100, 50))
  expect world.bog.ditches.reaches.has(cell_at(103, 68)) and world.bog.ditches.reaches.size == 22
}

test "a ditch that already has a way out is left as it was drawn" {
  var world = World(aged(100))
  use_tool(edit world, :ditch, vec2(64.5, 2.5), vec2(64.5, 20.5))
  expect world.bog.ditches.reaches.keys().sorted() == List.filled_by(19, k => cell_at(64, k + 2))
}

test "a ditch that's dragged off the map runs out over the rim, and gets no other outfall" {
  var world = World(aged(100))
  use_tool(edit world, :ditch, vec2(64.5, 36.5), vec2(64.5, -12))
  expect world.bog.ditches.is_running(summit)
  expect world.bog.ditches.reaches.keys().sorted() == List.filled_by(37, k => cell_at(64, k))
}

test "a ditch stops running once its way out has been dug into the wallow" {
  var world = World(aged(100))
  use_tool(edit world, :ditch, vec2(74.5, 66.5), vec2(74.5, 36.5))
  expect world.bog.ditches.is_running(cell_at(74, 40))
  use_tool(edit world, :dig, vec2(74.5, 66), vec2(74.5, 66))
  expect world.bog.ditches.reaches.all((cell, _) => world.bog.is_dug(cell))
  expect not world.bog.ditches.is_running(cell_at(74, 40))
}

test "digging sends peat back to the air" {
  var world = World(aged(300))
  before = copy world.bog.columns[summit]
  use_tool(edit world, :dig, vec2(60, 36), vec2(68, 36))
  after = world.bog.columns[summit]
  expect before.stored > 0 and (after.stored, after.released) == (0, before.taken)
}

fn open_water(bog: Bog, cell: grid.Cell) -> Int {
  max(bog.water.depths[cell] - bog.columns[cell].stored, 0)
}

test "digging again in a lake takes its peat and leaves its water" {
  set_time_limit(3m)
  var world = grown(1500)
  lake = vec2(64.5, 36.5)
  use_tool(edit world, :dig, lake, lake)
  _ = titles_over(edit world, 200)
  before = open_water(world.bog, summit)
  expect 3_450_000 < before < 3_550_000 and world.bog.columns[summit].stored > 1_000_000
  use_tool(edit world, :dig, lake, lake)
  expect world.bog.columns[summit].stored == 0
  expect open_water(world.bog, summit) == before
}

test "the deepest spots strike the same water after a drought as on a fresh meadow" {
  var parched = aged(100), meadow = Bog(1)
  while parched.water.depths.sum() > 0 { run(edit parched, 50, rainfall: 0) }
  parched.dig(vec2(64.5, 36.5), 8)
  meadow.dig(vec2(64.5, 36.5), 8)
  expect open_water(parched, summit) == 367_911
  expect parched.water.depths == meadow.water.depths
}

test "the rim can't be dug, however far off the map the pointer goes" {
  var world = World(Bog(1))
  use_tool(edit world, :dig, vec2(-836, -864), vec2(964, 936))
  expect world.bog.is_dug(summit)
  expect count_cells(cell => world.bog.is_dug(cell) and grid.distance_to_edge(cell) < 4) == 0
}

test "a core doesn't change after it's pulled, and starting over clears it" {
  var world = World(aged(100))
  use_tool(edit world, :core, vec2(50, 20), vec2(50, 20))
  pulled = copy world.core
  for _ in 0..10 { world.advance(0.1, :fast, 100) }
  expect world.core == pulled and world.core?.year == 100 and world.slice_row == 20
  world.start_over(Bog(2))
  expect world.core is none and world.bog.year == 0
}

test "the chart has what was stored in every tenth year, and falls when the peat does" {
  var world = World(Bog.with_hollow(1)), stored: List<Int> = [0]
  for year in 1..=400 {
    if year == 305 { use_tool(edit world, :dig, vec2(40, 36), vec2(90, 36)) }
    world.advance(0.01, :fast, 100)
    if year % 10 == 0 { stored.push(world.bog.columns.sum(column => column.stored)) }
  }

  expect world.history.readings == stored and world.history.interval == 10
  expect stored[31] < stored[30]
}

fn peat_and_water(world: World) -> (Int, Int) {
  (world.ledger().stored, world.bog.water.depths.sum())
}

// These figures were recorded from a run, and change only if the rules of growth or water do.
test "a bog that nobody digs in has the same peat and water as ever, to the micrometer" {
  set_time_limit(3m)
  var world = grown(1500)
  expect peat_and_water(world) == (11_125_383_075, 10_563_252_930)
  use_tool(edit world, :ditch, vec2(64.5, 36.5), vec2(64.5, 50.5))
  _ = titles_over(edit world, 700, rainfall: 0)
  expect peat_and_water(world) == (368_460_360, 0)
  _ = titles_over(edit world, 100)
  expect peat_and_water(world) == (1_241_416_285, 2_411_691_250)
  use_tool(edit world, :dam, vec2(65.5, 66.5), vec2(65.5, 66.5))
  _ = titles_over(edit world, 400)
  expect peat_and_water(world) == (7_106_839_005, 7_063_210_511)
}

// These were recorded too. Some of the corners are within half a cell of the edge.
test "strokes that stay on the map give the same peat and water as ever" {
  set_time_limit(3m)
  var world = grown(200)
  for (tool, corners) in [
    (Tool.dig, [vec2(30, 0), vec2(40.3, 20.1), vec2(0.2, 33), vec2(20, 71.9)]),
    (Tool.ditch, [vec2(128, 30), vec2(70.7, 31.2), vec2(71, 32), vec2(55.1, 72)]),
    (Tool.dam, [vec2(127.8, 31), vec2(80, 30.4), vec2(70, 33), vec2(60, 60)]),
  ] {
    world.touch(:press(tool, corners[0]))
    for corner in corners[1..] { world.touch(:drag(corner)) }
    world.touch(:lift)
    _ = titles_over(edit world, 50)
  }

  expect peat_and_water(world) == (4_601_003_239, 4_741_685_483)
}

test "the first years pass slowly" {
  var world = World(Bog(1))
  for _ in 0..20 { world.advance(0.1, :steady, 100) }
  expect 5 <= world.bog.year <= 8
}

// A place is given as a share of a span that's wider than the map, so that some are off it.
type Move = press(Tool, x: u8, y: u8) | drag(x: u8, y: u8) | lift | wait(Rainfall)

fn place_at(x: u8, y: u8) -> Vec2 { vec2(F32(x) * 0.6 - 10, F32(y) * 0.35 - 10) }

fn make(edit world: World, move: Move) {
  match move {
    :press(tool, x, y) => world.touch(:press(tool, place_at(x, y)))
    :drag(x, y) => world.touch(:drag(place_at(x, y)))
    :lift => world.touch(:lift)
    :wait(rainfall) => world.advance(0.05, :fast, rainfall)
  }
}

test "whatever a visitor does, no carbon is lost or dated after today" (moves: [Move; 8]) {
  set_time_limit(5m)
  var world = World(aged(10))
  for move in moves {
    before = world.ledger()
    make(edit world, move)
    after = world.ledger()
    expect after.taken >= before.taken and after.released >= before.released
    expect move is :wait(_) or after.taken == before.taken
  }

  expect world.bog.columns.all(
    column => column.layers.all(layer => layer.last_year <= world.bog.year)
  )
}

test "digging never raises water to within 44 cm of the meadow" (x: u8, y: u8, digs: [Bool; 3]) {
  set_time_limit(5m)
  var world = World(aged(10))
  for is_beside in digs {
    before = copy world.bog.water
    place = place_at(x, y) + vec2(if is_beside { 5 } else { 0 }, 0)
    use_tool(edit world, :dig, place, place)
    bog = world.bog
    expect every cell in 0..cell_count {
      bog.water.level(cell) <= max(before.level(cell), bog.meadow[cell] - 440_000)
    }
  }
}

fn is_beyond_edge(at: Vec2, by: F32 = 0) -> Bool {
  at.x < -by or at.x > 128 + by or at.y < -by or at.y > 72 + by
}

// A slow model of the ring's way between two places, in steps. On the map, the ring stays half a
// cell in from the edge.
fn ring_steps(from: Vec2, to: Vec2) -> List<Vec2> {
  ends = [from, to].map(at => if is_beyond_edge(at) { at } else { grid.inside(at) })
  List.filled_by(1001, k => ends[0].mix(ends[1], F32(k) / 1000))
}

// No place on the way is farther than this from a step.
const half_step: F32 = 0.13

// Where there's newly dug ground, a new ditch, a new dam or a new core.
fn places_worked(before: World, after: World) -> List<Vec2> {
  (was, now) = (before.bog, after.bog)
  cells = List
    .filled_by(cell_count, cell => cell)
    .filter(
      cell => now.water.floors[cell] != was.water.floors[cell]
        or (now.ditches.reaches.has(cell) and not was.ditches.reaches.has(cell))
        or (after.core?.cell == cell and before.core?.cell != cell)
    )

  dams = now.ditches.dams.values().filter(dam => not was.ditches.dams.has(grid.cell_under(dam.at)))
  cells.map(cell => grid.middle_of(cell)) + dams.map(dam => dam.at)
}

fn is_near(place: Vec2, others: [Vec2], reach: F32) -> Bool {
  others.any(other => (other - place).length() < reach)
}

test "a stroke works along the part of its path that's on the map, and nowhere else" (
  tool: Tool,
  corners: [(u8, u8); 5],
) {
  set_time_limit(5m)
  var world = World(Bog(1))
  if tool == :dam { use_tool(edit world, :ditch, vec2(1, 1), vec2(127, 71)) }
  places = corners.map(((x, y)) => vec2(F32(x) * 0.8 - 38, F32(y) * 0.6 - 40))
  for k, place in places {
    (before, from) = (copy world, places[max(k - 1, 0)])
    world.touch(if k == 0 { :press(tool, place) } else { :drag(place) })
    path = ring_steps(from, place).filter(at => not is_beyond_edge(at, by: half_step))
    if path.is_empty() {
      expect world == World { ..before, stroke: world.stroke, revision: world.revision }
    }

    // A tool trails the pointer by up to a stride, and so rounds off a corner that's on the map.
    lag: F32 = if k > 1 and not is_beyond_edge(from) { 1.5 } else { 0 }
    expect places_worked(before, world).all(at => is_near(at, path, tool.radius + half_step + lag))

    on_map = path.filter(at => not is_beyond_edge(at))
    ditch = world.bog.ditches.reaches.keys().map(grid.middle_of)
    expect match tool {
      :dig => on_map.map(grid.cell_under)
        .all(cell => world.bog.is_dug(cell) or grid.distance_to_edge(cell) < 4)
      :ditch => on_map.all(at => is_near(at, ditch, 2.3))
      :core => on_map.is_empty() or world.core is not none
      :dam => true
    }
  }
}

fn are_touching(a: Int, b: Int) -> Bool {
  (a % grid.width - b % grid.width).abs() <= 1 and (a / grid.width - b / grid.width).abs() <= 1
}

// A slow model that goes by the ground, and not by the ditches' marks. A stretch of ditch between
// dams runs if it has both dug and undug ground in it.
fn cells_that_should_run(bog: Bog) -> List<Int> {
  dams = bog.ditches.dams.keys()
  var open = bog.ditches.reaches.keys().filter(cell => not dams.any(dam => are_touching(cell, dam)))
  var running = List<Int>()
  while open.pop() is some(first) {
    var stretch: List<Int> = [first], next = 0
    while next < stretch.size {
      here = stretch[next]
      for cell in open.filter(other => are_touching(other, here)) { stretch.push(cell) }
      open.retain(other => not are_touching(other, here))
      next += 1
    }

    if stretch.any(cell => bog.is_dug(cell)) and stretch.any(cell => not bog.is_dug(cell)) {
      running.append(stretch)
    }
  }

  running.sorted()
}

test "whatever a visitor does, just the ditches that lead out of the wallow run" (
  moves: [Move; 8],
) {
  set_time_limit(5m)
  var world = World(aged(10))
  use_tool(edit world, :ditch, vec2(2, 30), vec2(126, 42))
  for move in moves {
    make(edit world, move)
    ditches = world.bog.ditches
    running = ditches.reaches.keys().filter(cell => ditches.is_running(cell))
    expect running.map(cell => Int(cell)).sorted() == cells_that_should_run(world.bog)
  }
}

// ## Comparing

// The slow model of a comparison is a whole world, whose visitor takes a core in place of using
// these tools.
fn without(tools: [Tool], move: Move) -> Move {
  match move {
    :press(tool, x, y) if tools.has(tool) => :press(:core, x, y)
    else => move
  }
}

// Makes the moves, and checks after each that both comparisons are what the model says.
fn expect_true_comparisons(take start: World, moves: [Move]) -> World {
  var world = start
  var unditched = copy world, undammed = copy world, has_ditched = false, has_dammed = false
  for move in moves {
    make(edit world, move)
    make(edit unditched, without([:ditch, :dam], move))
    make(edit undammed, without([:dam], move))
    has_ditched = has_ditched or not world.bog.ditches.reaches.is_empty()
    has_dammed = has_dammed or not world.bog.ditches.dams.is_empty()
    expect (world.never_ditched is not none) == has_ditched
    expect (world.never_dammed is not none) == has_dammed
    expect (world.never_ditched?.bog else world.bog) == unditched.bog
    expect (world.never_dammed?.bog else world.bog) == undammed.bog
  }

  world
}

test "a comparison is the bog that the same moves make without its tools" (moves: [Move; 8]) {
  set_time_limit(5m)
  _ = expect_true_comparisons(World(aged(10)), moves)
}

// These cut a ditch from the middle to the south, and dam it near its top.
const ditch_and_dam: List<Move> = [
  :press(:ditch, 124, 133), :drag(124, 173), :lift, :wait(100), :press(:dam, 124, 160), :lift,
]

test "that still holds once there's a dam, whatever comes next" (moves: [Move; 8]) {
  set_time_limit(5m)
  world = expect_true_comparisons(World(aged(10)), ditch_and_dam + moves)
  expect world.never_dammed is not none
}

test "a ditch that joins a dammed one is carried on, but not where that one still runs" {
  branch: List<Move> = [:press(:ditch, 140, 136), :drag(122, 136), :lift, :wait(100)]
  world = expect_true_comparisons(World(aged(10)), ditch_and_dam + branch)
  other = world.never_dammed else panic("a dam was built")
  expect other.bog.ditches.reaches.size + 15 < world.bog.ditches.reaches.size
}

test "Dam is passed over just where it would have changed nothing" (
  moves: [Move; 6],
  clicks: [(u8, u8); 6],
) {
  set_time_limit(5m)
  var world = World(aged(10))
  for move in ditch_and_dam + moves { make(edit world, move) }
  var bog = copy world.bog
  for (x, y) in clicks {
    place = place_at(115 + x % 20, 125 + y % 100)
    (before, has_room) = (copy bog.ditches, bog.ditches.has_room_for_dam(place, Tool.dam.radius))
    bog.dam(place, Tool.dam.radius)
    expect if has_room { bog.ditches.dams.size > before.dams.size } else { bog.ditches == before }
  }
}

test "the comparisons outlast the ditch and the dam that began them, and go on starting over" {
  var world = World(aged(10))
  for tool in [Tool.ditch, :dam] { use_tool(edit world, tool, vec2(2.5, 1.5), vec2(12.5, 1.5)) }
  _ = titles_over(edit world, 160)
  expect world.bog.ditches.reaches.is_empty() and world.bog.ditches.dams.is_empty()
  expect world.never_ditched?.bog.year == 170 and world.never_dammed?.bog.year == 170
  world.start_over(Bog(2))
  expect world.never_ditched is none and world.never_dammed is none
  expect world.ditch_years == [] and world.dam_years == []
}

test "each bog's line runs from the year when it appeared, through what it really stored" {
  var world = grown(103)
  var unditched = copy world
  cut_south(edit world)
  run_until(edit world, 120)
  var undammed = copy world
  drag_south(edit world, :dam)
  run_until(edit world, 147)
  [yours, never_ditched, never_dammed] = world.accounts() else panic("there should be three")
  expect yours.line.first() == Reading { year: 0, stored: 0 }
  expect yours.line.last() == Reading { year: 147, stored: world.ledger().stored }
  expect never_ditched.line == readings_in(edit unditched, [103, 110, 120, 130, 140, 147])
  expect never_dammed.line == readings_in(edit undammed, [120, 130, 140, 147])
}

fn readings_in(edit world: World, years: [Int]) -> List<Reading> {
  var readings = List<Reading>()
  for year in years {
    run_until(edit world, year)
    readings.push(Reading { year, stored: world.ledger().stored })
  }

  readings
}

test "a year is noted once if any ditch was cut in it, or any dam really built" {
  var world = grown(11)
  drag_south(edit world, :dam)
  world.touch(:press(:ditch, vec2(64.5, 36.5)))
  run_until(edit world, 12)
  world.touch(:drag(vec2(64.5, 50.5)))

  // Letting go carries the ditch on.
  run_until(edit world, 14)
  world.touch(:lift)
  for year in [15, 16] {
    run_until(edit world, year)
    use_tool(edit world, :dam, vec2(64.5, 37), vec2(64.5, 37))
  }

  run_until(edit world, 17)
  drag_south(edit world, :dam)
  expect world.ditch_years == [11, 12, 14] and world.dam_years == [15, 17]
}

test "a core is single before the first ditch, and then a pair, and each stays as it was pulled" {
  var world = grown(200)
  place = vec2(64.5, 40.5)
  use_tool(edit world, :core, place, place)
  var unditched = copy world
  cut_south(edit world)
  run_until(edit world, 250)
  expect world.core == unditched.core and world.never_ditched_core is none

  use_tool(edit world, :core, place, place)
  run_until(edit unditched, 250)
  (yours, other) = (copy world.core, copy world.never_ditched_core)
  expect yours?.column == world.bog.columns[cell_at(64, 40)] and yours?.year == 250
  expect other?.column == unditched.bog.columns[cell_at(64, 40)] and other?.year == 250
  drag_south(edit world, :dam)
  run_until(edit world, 300)
  expect world.core == yours and world.never_ditched_core == other
  world.start_over(Bog(2))
  expect world.core is none and world.never_ditched_core is none
}
