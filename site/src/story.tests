import random
import shading { Vec2, vec2 }
import ./helpers as visitor { grown, run_until, titles_over, use_tool, cut_south, drag_south }
import ./rules/core { Core }
import ./rules/grid { Cell }
import ./rules/helpers { count_cells, run }
import ./world { Tool, World }

// Runs the bog on, and returns each chapter that begins.
fn read_on(edit story: Story, edit bog: Bog, years: Int) -> List<Chapter> {
  var chapters = List<Chapter>()
  for _ in 0..years / 10 {
    story.follow(bog)
    chapter = story.chapter(bog, 100)
    if chapters.last() != chapter { chapters.push(chapter) }
    run(edit bog, 10)
  }

  chapters
}

test "the guide follows the bog from a hollow to a dome, and through its mending" {
  set_time_limit(3m)
  var story = Story(), bog = Bog.with_hollow(1)
  expect read_on(edit story, edit bog, 1300) == [:pond, :fen, :rising, :dome]
  expect story.chapter(bog, 30) == :parched

  bog.cut_ditch(vec2(64.5, 2), vec2(64.5, 70))
  expect read_on(edit story, edit bog, 50) == [:drained]
  bog.dam(vec2(64.5, 30), 4)
  expect read_on(edit story, edit bog, 10) == [:leaking]
  for y in 2..70 by 4 { bog.dam(vec2(64.5, F32(y)), 4) }
  expect read_on(edit story, edit bog, 600) == [:mending, :mended]
}

test "the guide asks for a wallow, and then for a wider one" {
  var bog = Bog(1)
  expect Story().chapter(bog, 100) == :meadow
  bog.dig(vec2(64, 36), 8)
  expect Story().chapter(bog, 100) == :cramped
}

// What the guide says once Rain is back at 100%.
fn title_of(world: World) -> Str { world.story.chapter(world.bog, 100).title }

test "a dome that a drought has taken is lost, until rain brings it back" {
  set_time_limit(5m)
  var world = grown(1500)
  expect titles_over(edit world, 600, rainfall: 0) == ["Drought."]
  expect title_of(world) == "The dome is lost."
  expect titles_over(edit world, 1500) == ["The dome is lost.", "A raised bog."]
}

test "a dome that has been dug away is lost" {
  set_time_limit(3m)
  var world = grown(1510)
  for y in 8..=62 by 6 {
    use_tool(edit world, :dig, vec2(10, F32(y)), vec2(118, F32(y)))
  }

  expect title_of(world) == "The dome is lost."
}

test "a dome that still stands in scant rain has lost its pools" {
  set_time_limit(3m)
  var world = grown(1500)
  expect titles_over(edit world, 100, rainfall: 60).last() == "The high pools have gone."
  expect world.bog.summit() > 3
  expect titles_over(edit world, 200).last() == "A raised bog."
}

test "a tall dome that has lost a third of its height isn't lost until it's under 2.5 m" {
  set_time_limit(3m)
  var world = grown(1500)
  while world.bog.height() * 3 >= world.story.peak * 2 { world.advance(0.05, :fast, 0) }
  expect world.bog.summit() > 3
  while world.bog.summit() >= 2.5 {
    expect title_of(world) == "The high pools have gone."
    world.advance(0.05, :fast, 0)
  }

  expect title_of(world) == "The dome is lost."
}

test "a small wallow that heavy rain has raised isn't called too small" {
  set_time_limit(3m)
  var world = World(Bog(1))
  use_tool(edit world, :dig, vec2(52, 36), vec2(76, 36))
  titles = titles_over(edit world, 1500, rainfall: 200)
  expect titles[0] == "A small wallow." and sees_high_pools(world.bog)
  expect titles.last() != "A small wallow."
}

test "a wallow stops being small in the very year when it first holds up a high pool" {
  set_time_limit(3m)
  half_length = each([10, 12, 14])
  var world = World(Bog(1))
  use_tool(edit world, :dig, vec2(64 - F32(half_length), 36), vec2(64 + F32(half_length), 36))
  while not sees_high_pools(world.bog) {
    expect title_of(world) == "A small wallow." and world.bog.year < 3000
    world.advance(0.01, :fast, 200)
  }

  expect title_of(world) != "A small wallow."
}

test "a young bog that gets too little rain has stalled, and rises again with more" {
  var world = grown(300)
  expect titles_over(edit world, 600, rainfall: 60).has("The bog has stalled.")
  expect titles_over(edit world, 100, rainfall: 150).last() == "The bog rises."
}

test "five small wallows become a low bog, and stay one until heavy rain lifts them" {
  set_time_limit(5m)
  var world = World(Bog(1))
  for x in [F32(24.5), 44.5, 64.5, 84.5, 104.5] {
    use_tool(edit world, :dig, vec2(x, 36.5), vec2(x, 36.5))
  }

  expect titles_over(edit world, 700) == ["A muddy hollow.", "The pond is closing.", "A low bog."]
  expect titles_over(edit world, 2300) == ["A low bog."]
  expect world.story.chapter(world.bog, 100).text
    == "Its peat hasn't risen into a dome. That takes centuries, a wide wallow and plenty of rain."
  expect titles_over(edit world, 299, rainfall: 200)[..2] == ["A low bog.", "The bog rises."]
}

test "a narrow wallow is a low bog for centuries, and starting over forgets that" {
  set_time_limit(5m)
  var world = World(Bog(1))
  use_tool(edit world, :dig, vec2(34.5, 36.5), vec2(94.5, 36.5))
  run_until(edit world, 699)
  expect titles_over(edit world, 1201) == ["A low bog."]

  // These reach years 169, 339 and 844.
  world.start_over(Bog.with_hollow(1))
  expect titles_over(edit world, 169) == ["A muddy hollow."]
  expect titles_over(edit world, 170) == ["The pond is closing."]
  expect titles_over(edit world, 505) == ["The bog rises."]
  expect titles_over(edit world, 1) == ["A raised bog."]
}

test "the guide says that rain can bring back what's lost" {
  expect Chapter.lost_dome.text.contains("rain can bring it back")
  expect Chapter.lost_pools.text.contains("rain can bring them back")
}

// ## Mending

test "a ditch and a dam on the grass leave the story as it would have been" {
  set_time_limit(3m)
  var world = grown(0)
  for tool in [Tool.ditch, :dam] { use_tool(edit world, tool, vec2(8, 10), vec2(8, 20)) }
  expect titles_over(edit world, 1510)
    == ["A muddy hollow.", "The pond is closing.", "The bog rises.", "A raised bog."]
}

fn click_dam(edit world: World, x: F32, y: F32) {
  use_tool(edit world, :dam, vec2(x, y), vec2(x, y))
}

// The dome in year 1,750, after 250 years with a ditch.
fn drained_dome() -> World {
  var world = grown(1500)
  cut_south(edit world)
  _ = titles_over(edit world, 250)
  world
}

test "a dam on the grass that stops the wallow's ditch is credited, and mends it" {
  set_time_limit(3m)
  var world = drained_dome()
  click_dam(edit world, 65.5, 66.5)
  expect world.bog.ditches.dams.keys().map(cell => world.bog.is_dug(cell)) == [false, false]
  expect title_of(world) == "Dammed."

  // The dams and the ditch on the grass grow over first.
  expect titles_over(edit world, 150) == ["Dammed."]
  expect world.bog.ditches.dams.is_empty()
  expect titles_over(edit world, 200) == ["Dammed.", "Mended."]
  gap = Core.pull(world.bog, grid.cell_at(64, 40)).seam()?.gap
  expect gap == peat.Gap { from_year: 145, to_year: 1755 }
}

test "a dam on the grass that leaves the ditch running changes nothing" {
  set_time_limit(3m)
  var world = drained_dome()
  click_dam(edit world, 65.5, 68.5)
  expect world.bog.ditches.dams.size == 1 and title_of(world) == "Drained."
  expect titles_over(edit world, 350) == ["Drained."]
}

// The wallow's last cell of ditch is at y = 60.5.
test "a dam that stops one ditch of two is still leaking, on either side of the wallow's edge" {
  y = each([F32(60.5), 61.5, 62.5])
  var bog = grown(100).bog
  for x in [F32(50.5), 65.5] { bog.cut_ditch(vec2(x, 36.5), vec2(x, 70.5)) }
  bog.dam(vec2(65.5, y), 0.6)
  expect bog.ditches.dams.keys().map(cell => bog.is_dug(cell)) == [y < 61]
  expect Story().chapter(bog, 100) == :leaking
}

test "a dam on the grass changes nothing while its ditch runs out at the other end" {
  y = each([F32(61.5), 62.5, 63.5])
  var bog = grown(100).bog
  bog.cut_ditch(vec2(65.5, 1.5), vec2(65.5, 70.5))
  bog.dam(vec2(65.5, y), 0.6)
  expect bog.ditches.dams.keys().map(cell => bog.is_dug(cell)) == [false]
  expect Story().chapter(bog, 100) == :drained_low
}

test "a dammed ditch on the rim leaves a raised bog as it was" {
  set_time_limit(3m)
  var world = grown(1500)
  for tool in [Tool.ditch, :dam] { use_tool(edit world, tool, vec2(2.5, 1.5), vec2(12.5, 1.5)) }
  expect not world.bog.ditches.dams.is_empty() and title_of(world) == "A raised bog."
  expect titles_over(edit world, 500) == ["A raised bog."]
}

test "a dam comes first in a small wallow too" {
  var world = World(Bog(1))
  use_tool(edit world, :dig, vec2(64, 36), vec2(64, 36))
  cut_south(edit world)
  expect title_of(world) == "Drained."
  drag_south(edit world, :dam)
  expect titles_over(edit world, 400) == ["Dammed.", "A small wallow."]
}

test "ditches that lie side by side are stopped by dragging Dam along each" {
  var world = grown(100)
  for tool in [Tool.ditch, :dam] {
    for x in [F32(60.5), 62.5, 64.5] {
      use_tool(edit world, tool, vec2(x, 2.5), vec2(x + 20, 69.5))
    }
  }

  expect title_of(world) == "Dammed."
}

test "a dammed ditch that's dug away is never mended" {
  set_time_limit(3m)
  var world = grown(1500)
  cut_south(edit world)
  drag_south(edit world, :dam)
  expect titles_over(edit world, 10) == ["Dammed."]
  drag_south(edit world, :dig)
  expect title_of(world) != "Mended." and not titles_over(edit world, 400).has("Mended.")
}

test "a ditch is mended for as long as some of the peat that buried it is left" {
  set_time_limit(5m)
  var world = grown(1500)
  cut_south(edit world)
  expect titles_over(edit world, 250) == ["Drained."]
  drag_south(edit world, :dam)
  expect titles_over(edit world, 760) == ["Dammed.", "Mended."]
  tonnes = world.ledger().in_tonnes(:carbon)
  expect (tonnes.taken, tonnes.stored, tonnes.released) == (24_374, 11_156, 13_218)

  var dug = copy world
  drag_south(edit dug, :dig)
  expect title_of(dug) != "Mended."

  while world.ledger().stored > 0 { world.advance(0.1, :fast, 0) }
  expect title_of(world) == "The dome is lost."
  expect titles_over(edit world, 1000) == ["The dome is lost.", "A raised bog."]
}

test "a ditch behind a single dam isn't mended until all of it is buried" {
  set_time_limit(3m)
  var world = grown(1500)
  cut_south(edit world)
  use_tool(edit world, :dam, vec2(65.5, 61.5), vec2(65.5, 61.5))
  expect titles_over(edit world, 200) == ["Dammed."]
  expect world.bog.ditches.dams.is_empty() and world.bog.ditches.reaches.size > 6
  expect titles_over(edit world, 400) == ["Dammed.", "Mended."]
}

test "a ditch that's reopened and dammed again has to start its mending afresh" {
  var world = grown(300)
  cut_south(edit world)
  dam = vec2(65.5, 61.5)
  use_tool(edit world, :dam, dam, dam)
  expect titles_over(edit world, 145) == ["Dammed."]
  use_tool(edit world, :ditch, vec2(65.5, 58.5), vec2(65.5, 66.5))
  expect titles_over(edit world, 3) == ["Drained."]
  reopened = world.bog.ditches.reaches.keys().filter(cell => world.bog.ditches.is_running(cell))
  use_tool(edit world, :dam, dam, dam)
  expect titles_over(edit world, 140) == ["Dammed."]
  expect reopened.all(cell => world.bog.ditches.reaches.has(cell))
  expect titles_over(edit world, 400) == ["Dammed.", "Mended."]
}

test "a dammed ditch that dries up in a drought isn't mended" {
  var world = grown(200)
  _ = titles_over(edit world, 300, rainfall: 0)
  cut_south(edit world)
  drag_south(edit world, :dam)
  _ = titles_over(edit world, 160, rainfall: 0)
  expect world.bog.ditches.reaches.is_empty() and title_of(world) != "Mended."
}

test "a mended ditch doesn't count while six cells of another lie open" {
  set_time_limit(3m)
  var world = grown(0)
  cut_south(edit world)
  drag_south(edit world, :dam)
  expect titles_over(edit world, 400).last() == "Mended." and world.bog.ditches.reaches.is_empty()

  // This one has no way out and no dam, since the visitor is still dragging.
  world.touch(:press(:ditch, vec2(40.5, 36.5)))
  world.touch(:drag(vec2(44.5, 36.5)))
  expect world.bog.ditches.reaches.size < 6 and title_of(world) == "Mended."
  world.touch(:drag(vec2(45.5, 36.5)))
  expect world.bog.ditches.reaches.size == 6 and title_of(world) == "The bog rises."
}

test "a ditch that cost the bog no years is mended without sending anyone to look for them" {
  set_time_limit(3m)
  var world = grown(0)
  cut_south(edit world)
  drag_south(edit world, :dam)
  expect titles_over(edit world, 300) == ["Dammed.", "Mended."]
  expect world.bog.ditches.scars.all((cell, _) => Core.pull(world.bog, cell).seam() is none)
  expect not world.story.chapter(world.bog, 100).text.contains("missing years")
}

// ## Running dry

test "a ditch that has run dry gives way to the drought, and drains again with the rain" {
  set_time_limit(3m)
  var world = grown(1500)
  cut_south(edit world)
  ditches = copy world.bog.ditches
  expect titles_over(edit world, 100, rainfall: 0) == ["Drained."]
  expect titles_over(edit world, 600, rainfall: 0) == ["Drained.", "Drought."]
  expect world.bog.water.depths.sum() == 0 and world.bog.ditches == ditches
  expect world.story.chapter(world.bog, 50).title == "Drought."
  expect world.story.chapter(world.bog, 51).title == "Drained."
  expect titles_over(edit world, 50) == ["Drained."]
  expect world.story.chapter(world.bog, 0).title == "Drained."
}

// ## Checking every line against the bog

// Someone who has watched the bog all along, and doesn't take the guide's word for anything.
// `dammed` has the year since which each cell of the wallow's ditches has lain still behind dams,
// and `buried` has the years over which such a cell went by itself. A pond has closed once its peat
// has passed the brim and stopped growing.
data Witness {
  highest: F32 = 0,
  has_seen_high_pools: Bool = false,
  is_peat_growing: Bool = false,
  has_seen_pond_close: Bool = false,
  dammed: Map<Cell, Int> = Map(),
  buried: Map<Cell, (Int, Int)> = Map(),
}

fn sees_high_pools(bog: Bog) -> Bool {
  count_cells(cell => bog.dryness(cell) < -0.05 and bog.rise(cell) - bog.dryness(cell) >= 2) > 0
}

fn Witness.watch_step(edit self, edit world: World, rainfall: Rainfall) {
  @note_dammed(world.bog)
  before = world.ledger().stored
  for _ in 0..5 {
    world.advance(0.01, :fast, rainfall)
    @has_seen_high_pools = @has_seen_high_pools or sees_high_pools(world.bog)
  }

  for cell, since in @dammed {
    if not world.bog.ditches.reaches.has(cell) { @buried[cell] = (since, world.bog.year) }
  }

  @is_peat_growing = world.ledger().stored > before
  @highest = max(@highest, world.bog.summit())
  if not @is_peat_growing and world.bog.summit() >= 0.3 { @has_seen_pond_close = true }
}

fn Witness.note_dammed(edit self, bog: Bog) {
  @dammed.retain((cell, _) => bog.ditches.reaches.has(cell) and not bog.ditches.is_running(cell))
  still =
    bog.ditches.reaches.keys().filter(cell => bog.is_dug(cell) and not bog.ditches.is_running(cell))
  if not bog.ditches.dams.any((dam, _) => still.any(cell => is_just_behind(cell, dam))) { return }
  for cell in still { _ = @dammed.get_or_insert(cell, bog.year) }
}

// A dam's planks cover the cells beside it, so the ditch behind it may start two cells away.
fn is_just_behind(cell: Cell, dam: Cell) -> Bool {
  (grid.middle_of(cell) - grid.middle_of(dam)).length() < 3
}

fn Witness.sees_mending(self, bog: Bog) -> Bool {
  @buried.any((cell, years) => {
    peat = bog.columns[cell].layers.filter(layer => layer.carbon > 0 and layer.last_year > years.0)
    peat.any(layer => layer.first_year <= years.1)
      and peat.any(layer => layer.plant is :green_moss | :red_moss)
  })
}

fn Witness.finds_missing_years(self, bog: Bog) -> Bool {
  @buried.any((cell, _) => Core.pull(bog, cell).seam() is not none)
}

// Every chapter has an arm, so a new one has to say what makes it true.
fn Witness.agrees(self, chapter: Chapter, bog: Bog, rainfall: Rainfall) -> Bool {
  (height, has_high_pools) = (bog.summit(), sees_high_pools(bog))
  is_draining = bog.ditches.reaches.any((cell, reach) => bog.is_dug(cell) and reach.is_running())
  has_lost_pools = @has_seen_high_pools and not has_high_pools
  match chapter {
    :meadow => count_cells(cell => bog.is_dug(cell)) == 0
    :cramped => @highest < 2.5 and not has_lost_pools
    :pond => @highest < 1.5 and height < 0.5
    :fen => @highest < 1.5 and height > 0.2 and @is_peat_growing and not @has_seen_pond_close
    :low => @has_seen_pond_close and @highest < 1.2 and height >= 0.3
    :rising => @is_peat_growing and height > @highest / 2 and not has_lost_pools
    :dome => has_high_pools
    :stalled => not @is_peat_growing and @highest >= 1.2 and not has_lost_pools
    :lost_dome => @highest > 1 and height < @highest * 0.7 and not has_high_pools
    :lost_pools => has_lost_pools and height > 1
    :parched => rainfall < 60
    :drained => is_draining and height > 1
    :drained_low => is_draining
    :leaking => is_draining and not bog.ditches.dams.is_empty()
    :mending =>
      bog.ditches.reaches.any((cell, reach) => bog.is_dug(cell) and not reach.is_running())
    :mended => @sees_mending(bog) and not has_lost_pools and @finds_missing_years(bog)
    :mended_whole => @sees_mending(bog) and not has_lost_pools
  }
}

const rainfalls: [Rainfall; _] = [0, 60, 100, 100, 100, 200]

fn some_place(edit rng: random.Rng) -> Vec2 { vec2(F32(rng.below(128)), F32(rng.below(72))) }

// Uses the tools and the rain at random, and has the witness check each line that the guide says.
fn wander(edit world: World, seed: Int, edit heard: Set<Chapter>, edit untrue: Set<Chapter>) {
  var rng = random.new(seed), witness = Witness {}, line = (vec2(64, 36), vec2(64, 70))
  for _ in 0..20 {
    match rng.below(10) {
      0 | 1 => {
        line = (some_place(edit rng), some_place(edit rng))
        use_tool(edit world, :ditch, line.0, line.1)
      }
      2 | 3 => for _, reach in copy world.bog.ditches.reaches {
        use_tool(edit world, :dam, reach.at, reach.at)
      }
      4 => use_tool(edit world, :dam, line.0, line.0.mix(line.1, 0.5))
      5 => use_tool(edit world, :dig, line.0, line.1)
      6 => for tool in [Tool.ditch, :dam] { use_tool(edit world, tool, vec2(1, 1), vec2(1, 9)) }
      else => {}
    }

    rainfall = rainfalls[rng.below(rainfalls.size)]
    for _ in 0..10 + rng.below(70) {
      chapter = world.story.chapter(world.bog, rainfall)
      heard.add(chapter)
      if not witness.agrees(chapter, world.bog, rainfall) { untrue.add(chapter) }
      witness.watch_step(edit world, rainfall)
    }
  }
}

test "whatever a visitor does, what the guide says is true of the bog as it stands" {
  set_time_limit(40m)
  var heard = Set<Chapter>(), untrue = Set<Chapter>()
  for seed in 0..10 {
    var bog = if seed % 3 == 0 { Bog(1) } else { Bog.with_hollow(u16(seed)) }
    if seed is 3 | 6 { bog.dig(vec2(64, 36), 14.5) }
    if seed == 9 {
      for x in 24..=104 by 20 { bog.dig(vec2(F32(x), 36), 8) }
    }

    var world = World(bog)
    wander(edit world, seed, edit heard, edit untrue)
  }

  expect Chapter.all.filter(chapter => untrue.has(chapter)) == []
  expect Chapter.all.filter(chapter => not heard.has(chapter)) == []
}

test "in scattered wallows and changing rain, what the guide says stays true for centuries" {
  set_time_limit(10m)
  var rng = random.new(each(0..6)), world = World(Bog(1)), witness = Witness {}
  var untrue = Set<Chapter>()
  while count_cells(cell => world.bog.is_dug(cell)) < 700 {
    place = some_place(edit rng)
    use_tool(edit world, :dig, place, place)
  }

  for _ in 0..12 {
    rainfall = 60 + rng.below(8) * 10
    for _ in 0..20 {
      witness.watch_step(edit world, rainfall)
      chapter = world.story.chapter(world.bog, rainfall)
      if not witness.agrees(chapter, world.bog, rainfall) { untrue.add(chapter) }
    }
  }

  expect Chapter.all.filter(chapter => untrue.has(chapter)) == [] and witness.has_seen_pond_close
}
