// The page's state, and the task that runs the world and has it drawn on each frame.
import browser
import gpu
import shading { Vec2 }
import ./comparison { Account }
import ./rules/bog { Bog }
import ./rules/carbon { Ledger }
import ./rules/core { Core }
import ./rules/grid
import ./rules/weather { Rainfall }
import ./scene/marks { Brush }
import ./scene/painter { Painter, draw_core }
import ./scene/view { Gauge }
import ./story { Chapter }
import ./world { Speed, Tool, Touch, World }

// A hidden tab gets no frames, and the bog waits for it.
const longest_frame_seconds = 0.25

pub var tool = Tool.core
pub var speed = Speed.steady
pub var rainfall: Rainfall = 100

// The key to the colors takes the place of any cores.
pub var is_key_shown = true

// The views read these copies of what the world knows.
pub var year = 0
pub var gauge = Gauge.for_summit(0)
pub var chapter = Chapter.pond
pub var ledger = Ledger()
pub var accounts: List<Account> = [Account { version: :yours, ledger: Ledger(), line: [] }]
pub var ditch_years: List<Int> = []
pub var dam_years: List<Int> = []
pub var latest_core: Core? = none
pub var never_ditched_core: Core? = none

// These wait for the next frame, since the world belongs to the task that runs it.
var touches: List<Touch> = []
var next_bog: Bog? = none

// Where the pointer is, if it's over the map's picture, which may reach beyond the map's edge.
pub var pointer: Vec2? = none

// This is none until the browser has answered.
pub var has_gpu: Bool? = none
var gpu_losses = 0
var map_canvas: HTMLCanvasElement? = none
var slice_canvas: HTMLCanvasElement? = none
var core_canvas: HTMLCanvasElement? = none

pub fn touch(latest: Touch) { @touches.push(latest) }
pub fn point_at(place: Vec2?) { @pointer = place }
pub fn set_tool(chosen: Tool) { @tool = chosen }
pub fn set_speed(chosen: Speed) { @speed = chosen }
pub fn set_rainfall(chosen: Rainfall) { @rainfall = chosen }
pub fn toggle_key() { @is_key_shown = not @is_key_shown }
pub fn show_map_on(canvas: HTMLCanvasElement) { @map_canvas = canvas }
pub fn show_slice_on(canvas: HTMLCanvasElement) { @slice_canvas = canvas }
pub fn show_core_on(canvas: HTMLCanvasElement) { @core_canvas = canvas }

pub fn start_with_hollow() { start_over(Bog.with_hollow(random_seed()), :core) }
pub fn start_with_meadow() { start_over(Bog(random_seed()), :dig) }

fn random_seed() -> u16 { u16(Random.below(65_536)) }

// Any touches that are still waiting were meant for the old bog.
fn start_over(take bog: Bog, first_tool: Tool) {
  (@next_bog, @tool) = (bog, first_tool)
  @touches.clear()
}

// A browser may take its GPU away, as after a long sleep, and then have none for a while.
task find_gpu {
  loop {
    @has_gpu = await gpu.start()
    if @has_gpu == true {
      await gpu.lost()
      @has_gpu = none
      @gpu_losses += 1
    }

    await sleep(2s)
  }
}

// The world outlives each GPU, so a visitor's bog survives the loss of one.
task play {
  var world = World(Bog.with_hollow(1))
  loop {
    _ = await Window.next_frame()
    if @has_gpu == true { await play_until_gpu_is_lost(edit world) }
  }
}

fn play_until_gpu_is_lost(edit world: World) {
  losses = @gpu_losses
  var painter = Painter(world), last_frame = await Window.next_frame()
  var last_rainfall: Rainfall? = none
  loop {
    now = await Window.next_frame()
    if @gpu_losses != losses { return }
    seconds = min((now - last_frame) / 1000.0, longest_frame_seconds)
    last_frame = now

    (revision, last_year) = (world.revision, world.bog.year)
    take_input(edit world)
    world.advance(seconds, @speed, @rainfall)
    painter.follow(world, F32(seconds))
    @year = world.bog.year
    if world.revision != revision { publish(world, painter) }

    // Water moves between the steps that are drawn, and the rain can be changed during a pause.
    if world.revision != revision or world.bog.year != last_year or last_rainfall != @rainfall {
      @chapter = world.story.chapter(world.bog, @rainfall)
      last_rainfall = @rainfall
    }

    draw(painter, world)
  }
}

fn take_input(edit world: World) {
  if @next_bog.take() is some(bog) {
    world.start_over(bog)
    @is_key_shown = true
  }

  corings = world.corings
  for next in replace(edit @touches, []) { world.touch(next) }
  if world.corings != corings { @is_key_shown = false }
}

fn publish(world: World, painter: Painter) {
  (@ledger, @accounts, @gauge) = (world.ledger(), world.accounts(), painter.gauge())
  (@ditch_years, @dam_years) = (world.ditch_years, world.dam_years)
  if @latest_core != world.core { @latest_core = world.core }
  if @never_ditched_core != world.never_ditched_core {
    @never_ditched_core = world.never_ditched_core
  }
}

fn brush(world: World) -> Brush? {
  Brush { at: try grid.aim(try @pointer), radius: (world.tool_in_use() else @tool).radius }
}

fn draw(painter: Painter, world: World) {
  map = @map_canvas else return
  painter.draw_map(map, world, @rainfall, brush(world))
  if @slice_canvas is some(slice) { painter.draw_slice(slice, map, world) }
  if not @is_key_shown and @core_canvas is some(tray) { draw_core(tray, world) }
}
