// The exhibit: a bog, the clock that runs it, and what the visitor does to it. Nothing here draws.
import shading { Vec2, exp, mix, saturate }
import ./comparison { Account, Comparison, account_of }
import ./rules/bog { Bog }
import ./rules/carbon { History, Ledger, Reading }
import ./rules/core { Core }
import ./rules/grid
import ./rules/peat { years_per_step }
import ./rules/weather { Rainfall }
import ./story { Story }

pub table Speed | label: Str | years_per_second: F64 {
  paused        | "Pause"    | 0.0
  steady        | "Play"     | 25.0
  fast          | "Fast"     | 100.0
}

// A tool's radius is in cells.
pub table Tool | label: Str | radius: F32 {
  dig          | "Dig"      | 8
  ditch        | "Ditch"    | 1
  dam          | "Dam"      | 4.5
  core         | "Core"     | 1
}

// What the pointer did on the map, at a place that's measured in cells.
pub type Touch = press(Tool, Vec2) | drag(Vec2) | lift

// A drag that's under way. `pointer` may be off the map, and `last` is where its tool was last
// used.
data Stroke { tool: Tool, pointer: Vec2, last: Vec2, highest_rise: F32 = 0 }

// Tools are used at about this spacing along a drag, which also smooths the line of a ditch.
const stride: F32 = 1.5

// A slow computer runs fewer years, so that its frames don't get longer and longer.
const most_years_per_frame = 10.0

// `revision` goes up whenever there's something new to draw. `shower` is how hard it looks to be
// raining, from 0 to 1. `corings` counts the times that Core has been set down on the map.
pub type World {
  pub readonly bog: Bog,
  pub readonly never_ditched: Comparison? = none,
  pub readonly never_dammed: Comparison? = none,
  pub readonly revision: Int = 0,
  pub readonly history: History = History(),
  pub readonly ditch_years: List<Int> = [],
  pub readonly dam_years: List<Int> = [],
  pub readonly story: Story = Story(),
  pub readonly shower: F32 = 0.6,
  pub readonly slice_row: Int = grid.height / 2,
  pub readonly core: Core? = none,
  pub readonly never_ditched_core: Core? = none,
  pub readonly corings: Int = 0,
  stroke: Stroke? = none,
  core_seconds: F64 = 0.0,
  seconds: F64 = 0.0,
  years_due: F64 = 0.0,
}
  // All three bogs stand in the same year.
  claim if @never_ditched is some(other) { other.bog.year == @bog.year }
  claim if @never_dammed is some(other) { other.bog.year == @bog.year }
  // The never ditched bog has no ditch, and the never dammed one no dam.
  claim @unditched().ditches.reaches.is_empty() and @undammed().ditches.dams.is_empty()

pub fn World.new(take bog: Bog) -> World {
  require bog.ditches.reaches.is_empty() and bog.ditches.dams.is_empty()

  World { bog }
}

pub fn World.start_over(edit self, take bog: Bog) {
  require bog.ditches.reaches.is_empty() and bog.ditches.dams.is_empty()

  // Nothing of the old bog is left in the chart, the guide or the tray.
  claim @history == History() and @story == Story() and @core is none
  claim @never_ditched is none and @never_dammed is none and @never_ditched_core is none
  claim @ditch_years.is_empty() and @dam_years.is_empty()

  self = World { bog, revision: @revision + 1, seconds: @seconds }
}

// The clock for ripples and wings. It starts again each hour, before an F32 gets too coarse.
pub fn World.time(self) -> F32 { F32(@seconds % 3600.0) }

pub fn World.advance(edit self, seconds: F64, speed: Speed, rainfall: Rainfall) {
  @seconds += seconds

  // The shower follows the weather gently, so that it doesn't flicker as the centuries race by.
  downpour = saturate(F32(rainfall) / 100 * (0.15 + weather.wetness(@bog.year) * 0.7))
  @shower = mix(downpour, @shower, exp(F32(-seconds)))

  @years_due = min(@years_due + seconds * @pace(speed), most_years_per_frame)
  while @years_due >= 1.0 {
    @years_due -= 1.0
    @pass_year(rainfall)
  }
}

fn World.pass_year(edit self, rainfall: Rainfall) {
  claim @bog.year == old @bog.year + 1

  // Each bog has the year that it would have had by itself.
  claim identical(@bog, after_year(old @bog, rainfall))
  claim identical(@unditched(), after_year((old self).unditched(), rainfall))
  claim identical(@undammed(), after_year((old self).undammed(), rainfall))

  // When the chart is due a reading, it gets the carbon that's then in the layers.
  claim @history.has_noted(old @history, @bog.year, carbon_in(@bog))

  // The guide remembers the height after every step, and the pools of every year.
  claim @story.peak
    == if @bog.year % 5 == 0 { max(old @story.peak, @bog.height()) } else { old @story.peak }
  claim @story.had_high_pools == (old @story.had_high_pools or @bog.has_high_pools())

  // It also remembers any step that gained no peat with the summit at 0.3 m or more.
  claim @story.has_stalled
    == (old @story.has_stalled
      or (@bog.year % 5 == 0 and @bog.height() >= 300_000 and @bog.gains.sum() <= 0))

  @bog.pass_year(rainfall)
  if edit @never_ditched is some(other) { other.pass_year(rainfall) }
  if edit @never_dammed is some(other) { other.pass_year(rainfall) }
  @story.follow(@bog)
  if @bog.year % years_per_step == 0 {
    @history.note(@bog.year, @ledger().stored)
    @revision += 1
  }
}

spec fn carbon_in(bog: Bog) -> Int { bog.columns.sum(column => peat.carbon_in(column.layers)) }

// The first century starts slowly, or the mud would be gone before anyone had seen it.
fn World.pace(self, speed: Speed) -> F64 {
  speed.years_per_second
    * if speed == :steady { min(0.12 + F64(@bog.year) / 110.0, 1.0) } else { 1.0 }
}

pub fn World.ledger(self) -> Ledger {
  claim result.stored == carbon_in(@bog)
  claim result.taken == @bog.columns.sum(column => column.taken)

  Ledger.of(@bog.columns)
}

// Until the first ditch, the bog that they'd have had without one is their own.
pub fn World.unditched(self) -> read Bog {
  if @never_ditched is some(other) { other.bog } else { @bog }
}

spec fn World.undammed(self) -> Bog {
  if @never_dammed is some(other) { other.bog } else { @bog }
}

// The visitor's own comes first.
pub fn World.accounts(self) -> List<Account> {
  claim every account in result {
    account.ledger.stored == match account.version {
      :yours => carbon_in(@bog)
      :never_ditched => carbon_in(@unditched())
      :never_dammed => carbon_in(@undammed())
    }
  }

  var accounts: List<Account> = [account_of(:yours, @bog, @history, Reading { year: 0, stored: 0 })]
  if @never_ditched is some(other) { accounts.push(other.account(:never_ditched)) }
  if @never_dammed is some(other) { accounts.push(other.account(:never_dammed)) }
  accounts
}

// The seconds since the core was pulled up.
pub fn World.core_age(self) -> F32 { F32(@seconds - @core_seconds) }

// ## The visitor's tools

pub fn World.touch(edit self, touch: Touch) {
  // A click beyond the map's edge changes no bog, comparison, core or slice.
  claim if touch is :press(_, at) and (at.x < 0 or at.x > 128 or at.y < 0 or at.y > 72) {
    identical(self, World { ..old self, stroke: @stroke, revision: @revision })
  }

  // A click of Dig cuts no peat and no ground outside its ring.
  claim if touch is :press(:dig, at) and grid.aim(at) is some(ring) {
    every cell in 0..grid.cell_count {
      (grid.middle_of(cell) - ring).length() < Tool.dig.radius
        or (identical(@bog.columns[cell], (old @bog).columns[cell])
          and @bog.water.floors[cell] == (old @bog).water.floors[cell])
    }
  }

  match touch {
    :press(tool, place) => @press(tool, place)
    :drag(place) => @drag(place)
    :lift => @lift()
  }

  @revision += 1
}

// A stroke keeps the tool that it began with.
pub fn World.tool_in_use(self) -> Tool? { @stroke?.tool }

fn World.press(edit self, tool: Tool, place: Vec2) {
  pointer = grid.aim(place) else place
  var stroke = Stroke { tool, pointer, last: pointer }
  if grid.is_on_map(place) { @set_down(edit stroke, pointer) }
  @stroke = stroke
}

fn World.drag(edit self, place: Vec2) {
  var stroke = @stroke.take() else return
  pointer = grid.aim(place) else place
  if grid.part_on_map(stroke.pointer, pointer) is some((from, to)) {
    if not grid.is_on_map(stroke.pointer) { @set_down(edit stroke, from) }
    @work_toward(edit stroke, to)
  }

  stroke.pointer = pointer
  @stroke = stroke
}

// A ditch that has left the map has crossed the rim, and so has a way out already.
fn World.lift(edit self) {
  stroke = @stroke.take() else return
  if stroke.tool == :ditch and grid.is_on_map(stroke.pointer) { @carry_ditch_on(stroke.last) }
}

// Starts work where a stroke begins on the map, or comes onto it.
fn World.set_down(edit self, edit stroke: Stroke, place: Vec2) {
  if stroke.tool == :core { (@core_seconds, @corings) = (@seconds, @corings + 1) }
  stroke.last = place
  @work(edit stroke, place)
}

fn World.work_toward(edit self, edit stroke: Stroke, place: Vec2) {
  while (place - stroke.last).length() >= stride {
    next = stroke.last + (place - stroke.last).normalize_or_zero() * stride
    @work(edit stroke, next)
  }
}

fn World.work(edit self, edit stroke: Stroke, place: Vec2) {
  cell = grid.cell_under(place)

  // The slice follows the pointer, but a ditch shows best where the bog is highest.
  rise = @bog.rise(cell)
  if stroke.tool is :dig | :core or (stroke.tool == :ditch and rise > stroke.highest_rise) {
    (@slice_row, stroke.highest_rise) = (cell / grid.width, rise)
  }

  match stroke.tool {
    :dig => @dig(place)
    :ditch => @cut_ditch(stroke.last, place)
    :dam => @dam(place)
    :core => @pull_cores(cell)
  }

  stroke.last = place
}

fn World.pull_cores(edit self, cell: grid.Cell) {
  claim identical(self, World { ..old self, core: @core, never_ditched_core: @never_ditched_core })
  claim @core is some(yours) and identical(yours.column, @bog.columns[cell])
  claim if @never_ditched is some(other) {
    @never_ditched_core is some(theirs) and identical(theirs.column, other.bog.columns[cell])
  }

  claim if @never_ditched is not none {
    @core is some(yours)
      and @never_ditched_core is some(theirs)
      and yours.headroom == max(theirs.column.stored - yours.column.stored, 0)
      and theirs.headroom == max(yours.column.stored - theirs.column.stored, 0)
  }

  if @never_ditched is some(other) {
    (yours, theirs) = Core.pull_pair(@bog, other.bog, cell)
    (@core, @never_ditched_core) = (yours, theirs)
  } else {
    @core = Core.pull(@bog, cell)
  }
}

fn World.dig(edit self, place: Vec2) {
  claim identical(@bog, after_digging(old @bog, place))
  claim identical(@unditched(), after_digging((old self).unditched(), place))
  claim identical(@undammed(), after_digging((old self).undammed(), place))

  @bog.dig(place, Tool.dig.radius)
  if edit @never_ditched is some(other) { other.dig(place, Tool.dig.radius) }
  if edit @never_dammed is some(other) { other.dig(place, Tool.dig.radius) }
}

fn World.cut_ditch(edit self, from: Vec2, to: Vec2) {
  claim identical(@bog, after_ditching(old @bog, from, to))
  claim @never_ditched is not none and identical(@unditched(), (old self).unditched())
  claim identical(@undammed(), after_ditching((old self).undammed(), from, to))

  @cut_own_ditch(from, to)
  if edit @never_dammed is some(other) { other.cut_ditch(from, to) }
}

// Each bog has its own ways out, and its own dry ground.
fn World.carry_ditch_on(edit self, end: Vec2) {
  claim identical(@bog, after_letting_go(old @bog, end))
  claim identical(@unditched(), (old self).unditched())
  claim identical(@undammed(), after_letting_go((old self).undammed(), end))

  if @bog.outfall_needed(end) is some(outfall) { @cut_own_ditch(end, outfall) }
  if edit @never_dammed is some(other) {
    if other.bog.outfall_needed(end) is some(outfall) { other.cut_ditch(end, outfall) }
  }
}

fn World.cut_own_ditch(edit self, from: Vec2, to: Vec2) {
  if @never_ditched is none { @never_ditched = Comparison(@bog, @history) }
  @bog.cut_ditch(from, to)
  note_year(edit @ditch_years, @bog.year)
}

fn World.dam(edit self, place: Vec2) {
  spec has_room = old @bog.ditches.has_room_for_dam(place, Tool.dam.radius)

  claim if has_room {
    identical(@bog, after_damming(old @bog, place)) and @never_dammed is not none
  } else {
    identical(self, old self)
  }

  claim identical(@unditched(), (old self).unditched())
  claim identical(@undammed(), (old self).undammed())

  if not @bog.ditches.has_room_for_dam(place, Tool.dam.radius) { return }
  if @never_dammed is none { @never_dammed = Comparison(@bog, @history) }
  @bog.dam(place, Tool.dam.radius)
  note_year(edit @dam_years, @bog.year)
}

fn note_year(edit years: List<Int>, year: Int) {
  if years.last() != year { years.push(year) }
}

// ## What would happen to a bog by itself

spec fn after_year(bog: Bog, rainfall: Rainfall) -> Bog {
  var alone = bog
  alone.pass_year(rainfall)
  alone
}

spec fn after_digging(bog: Bog, place: Vec2) -> Bog {
  var alone = bog
  alone.dig(place, Tool.dig.radius)
  alone
}

spec fn after_ditching(bog: Bog, from: Vec2, to: Vec2) -> Bog {
  var alone = bog
  alone.cut_ditch(from, to)
  alone
}

spec fn after_damming(bog: Bog, place: Vec2) -> Bog {
  var alone = bog
  alone.dam(place, Tool.dam.radius)
  alone
}

spec fn after_letting_go(bog: Bog, end: Vec2) -> Bog {
  if bog.has_outfall(end) { bog } else { after_ditching(bog, end, bog.nearest_outfall(end)) }
}
