// The whole piece of land, and what happens to it as the years pass.
import shading { Vec2, noise, random, smoothstep, vec2 }
import ./ditches { Ditches }
import ./grid { Cell, Height, cell_count, in_meters, meter, middle_of, millimeter }
import ./peat { Column, years_per_step }
import ./plants { Cover, Site }
import ./surroundings
import ./water { Resistance, Water }
import ./weather { Rainfall }

const flows_per_year = 4
const meadow_resistance = 70
const dam_resistance = 500

// These two are in meters.
pub const meadow_level: F32 = 1.5
const wallow_depth: F32 = 0.7

// Less water than this is only a film on the moss, and hardly shows on the map.
const shallowest_pool = 50 * millimeter

// A ditch is cut down to this far below the meadow.
const ditch_fall = 300 * millimeter

// A ditch that has stopped running takes at least this long to grow over.
pub const years_to_mend = 150

// The rim of the map can't be dug, so that rain always has somewhere to soak away.
const rim_cells = 4

// `meadow` is the height of the ground before anyone dug it. `gains` has how much each cell's peat
// grew in the last step, which is negative where it shrank. `outflows` has how much water a ditch
// carried off from each cell in the last year.
pub type Bog {
  pub readonly year: Size = 0,
  pub readonly meadow: List<Height>,
  pub readonly water: Water,
  pub readonly columns: List<Column>,
  pub readonly covers: List<Cover>,
  pub readonly luck: List<F32>,
  pub readonly gains: List<Int> = List.filled(cell_count, 0),
  pub readonly outflows: List<Int> = List.filled(cell_count, 0),
  pub readonly ditches: Ditches = Ditches(),
}
  where meadow.size == cell_count
    and columns.size == cell_count
    and covers.size == cell_count
    and luck.size == cell_count
    and gains.size == cell_count
    and outflows.size == cell_count
  // No peat is dated in the future.
  claim every column in @columns { peat.last_year_in(column.layers) <= @year }
  // The rim is never dug.
  claim every cell in 0..cell_count {
    grid.distance_to_edge(cell) >= 4 or @water.floors[cell] == @meadow[cell]
  }

  // No ditch runs at a dam.
  claim @ditches.are_dams_tight()
  // A ditch is marked as in the wallow just where the ground is dug, since anywhere else is its way
  // out.
  claim every cell, reach in @ditches.reaches {
    reach.is_in_wallow == (@water.floors[cell] < @meadow[cell])
  }

// A dry meadow, where nothing will happen until someone digs.
pub fn Bog.new(seed: u16) -> Bog {
  shift = vec2(random(seed), random(Int(seed) + 1)) * 500
  meadow = List.filled_by(cell_count, cell => {
    in_micrometers(meadow_level + 0.12 * (noise(middle_of(cell) / 14 + shift) - 0.5))
  })

  Bog {
    meadow,
    water: Water(meadow),
    columns: List.filled(cell_count, Column()),
    covers: List.filled(cell_count, Cover {}),
    luck: List.filled_by(cell_count, cell => noise(middle_of(cell) / 2.2 + shift) * 2 - 1),
  }
}

// A meadow with a muddy hollow in it, whose outline depends on the seed.
pub fn Bog.with_hollow(seed: u16) -> Bog {
  var bog = Bog(seed)
  shift = vec2(F32(seed % 100) * 7 + 3.3, 11.6)
  middle = grid.size / 2
  for cell in 0..cell_count {
    place = middle_of(cell)
    wobble = noise(place / 15 + shift) * 0.45 + noise(place / 6 + shift) * 0.14 - 0.3
    bog.dig_cell(cell, ((place - middle) / vec2(45, 25)).length() + wobble)
  }

  bog
}

fn in_micrometers(meters: F32) -> Height { (meters * F32(meter)).to_int_clamped(0, 1000 * meter) }

// ## Measuring

pub fn Bog.surface(self, cell: Cell) -> Int { @water.floors[cell] + @columns[cell].stored }

// How far the surface is above the water, in meters. It's negative in a pool.
pub fn Bog.dryness(self, cell: Cell) -> F32 { in_meters(@surface(cell) - @water.level(cell)) }

// How far the surface is above the old meadow, in meters.
pub fn Bog.rise(self, cell: Cell) -> F32 { in_meters(@surface(cell) - @meadow[cell]) }

// The greatest rise anywhere, in micrometers.
pub fn Bog.height(self) -> Int {
  claim result >= 0 and every cell in 0..cell_count { result >= rise_at(self, cell) }
  claim result == 0 or any cell in 0..cell_count { result == rise_at(self, cell) }

  var highest = 0
  for cell in 0..cell_count { highest = max(highest, @surface(cell) - @meadow[cell]) }
  highest
}

spec fn rise_at(bog: Bog, cell: Cell) -> Int {
  bog.water.floors[cell] + peat.carbon_in(bog.columns[cell].layers) - bog.meadow[cell]
}

// The same in meters.
pub fn Bog.summit(self) -> F32 { in_meters(@height()) }

// Whether some open water over 5 cm deep stands at least 2 m above the meadow.
pub fn Bog.has_high_pools(self) -> Bool {
  claim result == any cell in 0..cell_count {
    open_water = @water.depths[cell] - peat.carbon_in(@columns[cell].layers)
    open_water > 50_000 and rise_at(self, cell) + open_water >= 2_000_000
  }

  for cell in 0..cell_count {
    level = @water.level(cell)
    if level > @surface(cell) + shallowest_pool and level >= @meadow[cell] + 2 * meter {
      return true
    }
  }

  false
}

// Digging puddles the ground, which then holds water. Everywhere else it leaks.
pub fn Bog.is_dug(self, cell: Cell) -> Bool { @water.floors[cell] < @meadow[cell] }

// Nothing changes on such a cell, since its rain soaks straight in.
fn Bog.is_dry_meadow(self, cell: Cell) -> Bool {
  @water.depths[cell] == 0 and not @is_dug(cell) and @columns[cell].stored == 0
}

// ## Digging

// Whether a spade has done no more than send some of the peat back to the air.
spec fn is_cut_from(after: [Column], before: [Column]) -> Bool {
  after.size == before.size and every cell, column in after {
    column.taken == before[cell].taken and column.stored <= before[cell].stored
  }
}

// The depth of the water that stands over a cell's peat, or over its bare ground.
spec fn open_water_at(bog: Bog, cell: Cell) -> Int {
  max(bog.water.depths[cell] - bog.columns[cell].stored, 0)
}

// The rest of a cell's water, which is in its peat.
spec fn peat_water_at(bog: Bog, cell: Cell) -> Int {
  min(bog.water.depths[cell], bog.columns[cell].stored)
}

// Digs a round wallow, through any peat, ditch or dam that's there.
pub fn Bog.dig(edit self, place: Vec2, radius: F32) {
  claim @year == old @year and is_cut_from(@columns, old @columns)
  claim @ditches.is_no_more_than(old @ditches)

  // It leaves the peat, the ground and the water alone wherever it doesn't reach.
  claim every cell in 0..cell_count {
    (middle_of(cell) - place).length() < radius
      or (identical(@columns[cell], (old @columns)[cell])
        and @water.floors[cell] == (old @water.floors)[cell]
        and @water.depths[cell] == (old @water.depths)[cell])
  }

  // It never makes open water shallower.
  claim every cell in 0..cell_count { open_water_at(self, cell) >= open_water_at(old self, cell) }

  // Peat that's left is as wet as it was, and only bare ground can strike more water.
  claim every cell in 0..cell_count {
    peat_water_at(self, cell) == min(peat_water_at(old self, cell), @columns[cell].stored)
      and (@columns[cell].stored == 0 or open_water_at(self, cell) == open_water_at(old self, cell))
  }

  @ditches.forget((cell, _) => distance_to(cell, place) < radius)
  for cell in 0..cell_count {
    distance = distance_to(cell, place)
    if distance < radius {
      @dig_cell(cell, distance / radius + @luck[cell].abs() * 0.15)
    }
  }
}

fn distance_to(cell: Cell, place: Vec2) -> F32 { (middle_of(cell) - place).length() }

// `offset` is 0 in the middle of the wallow, and 1 at its edge.
fn Bog.dig_cell(edit self, cell: Cell, offset: F32) {
  proved require not @ditches.reaches.has(cell)

  if offset >= 1 or grid.distance_to_edge(cell) < rim_cells { return }

  // Peat is cut back to a sloping bank, and takes just the water that was in it. Only bare ground
  // is dug.
  open_water = max(@water.depths[cell] - @columns[cell].stored, 0)
  @columns[cell].cut_to(in_micrometers(6 * smoothstep(0.7, 1, offset)))
  @water.drain_to(cell, @columns[cell].stored + open_water)
  if @columns[cell].stored > 0 { return }
  depth = 0.05 + (wallow_depth + @luck[cell] * 0.14) * smoothstep(1.15, 0.1, offset)
  @water.lower_floor(cell, @meadow[cell] - in_micrometers(depth))

  // The deepest spots strike water.
  @water.pour(cell, in_micrometers(depth - 0.45 - in_meters(@water.depths[cell])))
  @covers[cell] = plants.bare_mud
}

// ## Ditching and damming

pub fn Bog.cut_ditch(edit self, from: Vec2, to: Vec2) {
  // It takes peat only from where there's a ditch, and leaves the water to run out by itself.
  claim identical(@water, old @water) and @year == old @year
  claim is_cut_from(@columns, old @columns) and @ditches.dams.size <= old @ditches.dams.size
  claim every cell in 0..cell_count {
    @ditches.reaches.has(cell) or identical(@columns[cell], (old @columns)[cell])
  }

  @ditches.cut(from, to, cell => @water.floors[cell] < @meadow[cell])

  // The new stretch is dug out, and so is any old one that it has set running again.
  for cell, reach in @ditches.reaches {
    if reach.idle_years > 0 { continue }
    @columns[cell].cut_to(max(@meadow[cell] - ditch_fall - @water.floors[cell], 0))
    if not @is_dry_meadow(cell) { @covers[cell] = plants.bare_mud }
  }
}

// A ditch with no way out would only fill up, so it's carried on to the nearest dry ground. This is
// where one that ends here has to go, if anywhere.
pub fn Bog.outfall_needed(self, end: Vec2) -> Vec2? {
  if @has_outfall(end) { none } else { @nearest_outfall(end) }
}

// The middle of the nearest cell where a ditch's water could soak away. A bog that fills the map
// leaves no dry ground, but its rim is never dug, and so still leaks.
pub fn Bog.nearest_outfall(self, place: Vec2) -> Vec2 {
  nearest_to(place, cell => @is_dry_meadow(cell))
    else nearest_to(place, cell => not @is_dug(cell))
    else place
}

fn nearest_to(place: Vec2, is_wanted: fn(Cell) -> Bool) -> Vec2? {
  var nearest: Vec2? = none
  for cell in 0..cell_count {
    distance = distance_to(cell, place)
    is_nearer = nearest.map(at => distance < (at - place).length()) else true
    if is_nearer and is_wanted(cell) { nearest = middle_of(cell) }
  }

  nearest
}

// Whether a ditch here has a way out, or would only fill up.
pub fn Bog.has_outfall(self, place: Vec2) -> Bool { @ditches.leads_outside(grid.cell_under(place)) }

pub fn Bog.dam(edit self, place: Vec2, radius: F32) {
  claim identical(self, Bog { ..old self, ditches: @ditches })

  @ditches.dam(place, radius)
}

// How deep a cell's water is once it has sunk to the bed of a ditch.
spec fn emptied(bog: Bog, cell: Cell) -> Int {
  min(bog.water.depths[cell], max(bog.meadow[cell] - 300 * millimeter - bog.water.floors[cell], 0))
}

// Returns how much water the ditches carried off.
fn Bog.empty_ditches(edit self) -> Int {
  claim identical(self, Bog { ..old self, water: @water, outflows: @outflows })
  claim identical(@water.floors, old @water.floors)
  claim result == old @water.depths.sum() - @water.depths.sum() and result >= 0
  claim @outflows.sum() == old @outflows.sum() + result
  claim if not @ditches.reaches.any((_, reach) => reach.is_running()) { result == 0 }

  // A running ditch is emptied down to its bed, and no other cell loses any water.
  claim every cell in 0..cell_count {
    @water.depths[cell]
      == if @ditches.is_running(cell) { emptied(old self, cell) } else { (old @water.depths)[cell] }
  }

  var carried_off = 0
  for cell, reach in @ditches.reaches {
    invariant every k in 0..cell_count {
      is_emptied = @ditches.is_running(k) and not _rest.has(k)
      @water.depths[k] == if is_emptied { emptied(old self, k) } else { (old @water.depths)[k] }
    }

    if not reach.is_running() { continue }
    before = @water.depths[cell]
    @water.drain_to(cell, @meadow[cell] - ditch_fall - @water.floors[cell])
    outflow = before - @water.depths[cell]
    @outflows[cell] += outflow
    carried_off += outflow
  }

  carried_off
}

// Whether a drought has left no water at the bed of any running ditch. They're still open.
pub fn Bog.are_ditches_dry(self, rainfall: Rainfall) -> Bool {
  weather.is_drought(rainfall)
    and not @ditches.reaches.any((cell, reach) => reach.is_running() and @is_bed_wet(cell))
}

// In the shallows a ditch is emptied to the ground, so only its outflow shows that water reaches
// it.
fn Bog.is_bed_wet(self, cell: Cell) -> Bool { @outflows[cell] > 0 or @has_water_at_bed(cell) }

// Whether a cell holds some water at or above the level that ditches are cut to.
pub fn Bog.has_water_at_bed(self, cell: Cell) -> Bool {
  @water.depths[cell] > 0 and @water.level(cell) >= @meadow[cell] - ditch_fall
}

// A still ditch is mended once its moss has nearly reached the top of the water.
fn Bog.mend_ditches(edit self) {
  claim identical(self, Bog { ..old self, ditches: @ditches })
  claim @ditches.is_no_more_than(old @ditches)

  @ditches.age(years_per_step)
  @ditches.bury(@year, (cell, reach) => {
    depth = @water.depths[cell] - @columns[cell].stored
    reach.idle_years >= years_to_mend and depth < 400 * millimeter
  })
}

// Whether moss has grown over a dammed ditch here, and some of the peat that buried it is left.
// A ditch also goes if a drought dries it up, and sedge may fill one long before any moss comes.
pub fn Bog.is_mended(self, cell: Cell) -> Bool {
  scar = @ditches.scars.get(cell) else return false
  since =
    @columns[cell].layers.filter(layer => layer.carbon > 0 and layer.first_year > scar.from_year)
  since.any(layer => layer.first_year <= scar.to_year)
    and since.any(layer => layer.plant is :green_moss | :red_moss)
}

// ## Passing time

// Whether a column has released just what one step's rot takes, with this depth of water in it.
spec fn has_rotted(before: Column, after: Column, water: Int) -> Bool {
  lost = after.released - before.released
  dry = max(before.stored - water, 0)

  // What stands above the water loses at least a twenty-fifth, and what's beneath at most a 160th.
  lost == peat.rot_due(before, water)
    and lost * 25 >= dry
    and (lost - dry) * 160 <= before.stored - dry
}

// Whether any peat that a column has gained is on top, with this date.
spec fn has_grown(before: Column, after: Column, year: Int) -> Bool {
  after.taken == before.taken
    or (after.taken > before.taken and peat.last_year_in(after.layers) == year)
}

// How deep a cell's water is after a year's weather, and before any has moved sideways.
spec fn weathered(bog: Bog, cell: Cell, rain: Int) -> Int {
  (depth, is_dug) = (bog.water.depths[cell], bog.water.floors[cell] < bog.meadow[cell])
  if depth == 0 and not is_dug and bog.columns[cell].stored == 0 { return 0 }
  runoff = rain * max(bog.meadow[cell] - bog.water.floors[cell] - depth, 0) / (200 * millimeter)
  wet = depth + rain + runoff
  seepage = if is_dug { 0 } else { 23 * millimeter + wet / 30 }
  max(wet - 4 * millimeter - seepage, 0)
}

spec fn all_weathered(bog: Bog, rain: Int) -> Int {
  claim if rain == 0 { result <= bog.water.depths.sum() }

  range_list(0, cell_count).sum(cell => weathered(bog, cell, rain))
}

spec fn carried_off() -> Int { Bog.empty_ditches.calls.sum(call => call.result else 0) }

// Water moves every year. Plants and peat are slower, and take a step every few years.
pub fn Bog.pass_year(edit self, rainfall: Rainfall) {
  spec rain = weather.rain_in(old @year, rainfall)

  claim @year == old @year + 1 and identical(@water.floors, old @water.floors)
  claim @ditches.is_no_more_than(old @ditches)

  // The land holds just the water that the weather left it, less what ditches carried off.
  claim @water.depths.sum() == all_weathered(old self, rain) - carried_off()
  claim carried_off() >= 0 and carried_off() == @outflows.sum()
  claim if not old @ditches.reaches.any((_, reach) => reach.is_running()) { carried_off() == 0 }

  // So it never gains any in a year without rain.
  claim if rainfall == 0 { @water.depths.sum() <= old @water.depths.sum() }

  // A step comes every five years. Each cell then rots once, by the water that it's left with.
  claim if @year % 5 != 0 {
    identical(@columns, old @columns) and identical(@gains, old @gains)
  }

  claim if @year % 5 == 0 {
    every cell in 0..cell_count {
      has_rotted((old @columns)[cell], @columns[cell], @water.depths[cell])
        and has_grown((old @columns)[cell], @columns[cell], @year)
        and @gains[cell] == @columns[cell].stored - (old @columns)[cell].stored
    }
  }

  @rain(weather.rain_in(@year, rainfall))

  // The rain is all that could add water, and the rest of the year leaves it alone.
  prove if rainfall == 0 { @water.depths.sum() <= old @water.depths.sum() }

  @year += 1
  if @year % years_per_step == 0 {
    @grow_and_rot()
    @mend_ditches()
  }
}

fn Bog.rain(edit self, amount: Height) {
  claim identical(self, Bog { ..old self, water: @water, outflows: @outflows })
  claim identical(@water.floors, old @water.floors)
  claim @water.depths.sum() == all_weathered(old self, amount) - carried_off()
  claim carried_off() >= 0 and carried_off() == @outflows.sum()
  claim if not @ditches.reaches.any((_, reach) => reach.is_running()) { carried_off() == 0 }

  var resistances: List<Resistance> = List.filled(cell_count, meadow_resistance)
  for cell in 0..cell_count {
    invariant every k in cell..cell_count { @water.depths[k] == (old @water.depths)[k] }
    invariant every k in 0..cell { @water.depths[k] == weathered(old self, k, amount) }

    if @is_dry_meadow(cell) { continue }
    @rain_on(cell, amount)
    resistances[cell] = @covers[cell].resistance(@dryness(cell))
  }

  for cell, _ in @ditches.dams { resistances[cell] = dam_resistance }
  @outflows.fill(0)
  for _ in 0..flows_per_year {
    @water.flow(resistances)
    _ = @empty_ditches()
  }
}

fn Bog.rain_on(edit self, cell: Cell, amount: Height) {
  @water.pour(cell, amount + @runoff(cell, amount))
  @water.drain_to(cell, @water.depths[cell] - weather.evaporation - @seepage(cell))
}

// Rain runs off the meadow into a wallow, and the emptier that is, the more it gets.
fn Bog.runoff(self, cell: Cell, rain: Height) -> Int {
  rain * max(@meadow[cell] - @water.level(cell), 0) / (200 * millimeter)
}

// Undug ground drinks more than the wettest year brings.
fn Bog.seepage(self, cell: Cell) -> Int {
  if @is_dug(cell) { 0 } else { 23 * millimeter + @water.depths[cell] / 30 }
}

fn Bog.grow_and_rot(edit self) {
  claim @year == old @year and identical(@water, old @water) and identical(@ditches, old @ditches)
  claim every cell in 0..cell_count {
    has_rotted((old @columns)[cell], @columns[cell], @water.depths[cell])
      and has_grown((old @columns)[cell], @columns[cell], @year)
  }

  claim every cell in 0..cell_count {
    @gains[cell] == @columns[cell].stored - (old @columns)[cell].stored
  }

  // Every cell sees its neighbors as they were before the step.
  hummocks = @covers.map(cover => cover.hummock)
  for cell in 0..cell_count {
    before = @columns[cell].stored
    if not @is_dry_meadow(cell) {
      site = surroundings.site_at(self, cell, hummocks)
      @columns[cell].rot(@water.depths[cell])
      @grow(cell, site)
    }

    @gains[cell] = @columns[cell].stored - before
  }
}

fn Bog.grow(edit self, cell: Cell, site: Site) {
  // Running water keeps a ditch bare, but moss races across one that's still and sheltered.
  if @ditches.is_running(cell) { return }
  years = if @ditches.reaches.has(cell) { 2 * years_per_step } else { years_per_step }
  @covers[cell].adapt(site)
  growth = in_micrometers(@covers[cell].growth(site) * F32(years))
  @columns[cell].grow(@year, @covers[cell].main_plant(), growth)
}
