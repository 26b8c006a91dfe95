// The exhibit: a bog, the clock that runs it, and what the visitor does to it. Nothing here draws.
import shading { Vec2 }
import ./rules/bog { Bog }
import ./rules/core { Core }
import ./rules/grid
import ./rules/peat { years_per_step }
import ./rules/weather { Rainfall }

pub table Speed | label: Str | years_per_second: F64 {
  paused        | "Pause"    | 0.0
  steady        | "Play"     | 25.0
  fast          | "Fast"     | 100.0
}

// What the pointer did on the map, at a place that's measured in cells.
pub type Touch = press(Vec2) | drag(Vec2)

// A slow computer runs fewer years, so that its frames don't get longer and longer.
const most_years_per_frame = 10.0

// `revision` goes up whenever there's something new to draw.
pub type World {
  pub readonly bog: Bog,
  pub readonly revision: Int = 0,
  pub readonly slice_row: Int = grid.height / 2,
  pub readonly core: Core? = none,
  core_seconds: F64 = 0.0,
  seconds: F64 = 0.0,
  years_due: F64 = 0.0,
}

pub fn World.new(take bog: Bog) -> World { World { bog } }

// The clock for ripples and wings. It starts again each hour, before an F32 gets too coarse.
pub fn World.time(self) -> F32 { F32(@seconds % 3600.0) }

pub fn World.advance(edit self, seconds: F64, speed: Speed, rainfall: Rainfall) {
  @seconds += seconds
  @years_due = min(@years_due + seconds * speed.years_per_second, most_years_per_frame)
  while @years_due >= 1.0 {
    @years_due -= 1.0
    @bog.pass_year(rainfall)
    if @bog.year % years_per_step == 0 { @revision += 1 }
  }
}

// The seconds since the core was pulled up.
pub fn World.core_age(self) -> F32 { F32(@seconds - @core_seconds) }

pub fn World.touch(edit self, touch: Touch) {
  if touch is :press(_) { @core_seconds = @seconds }
  place = match touch {
    :press(at) | :drag(at) => at
  }

  cell = grid.cell_under(place)
  @core = Core.pull(@bog, cell)
  @slice_row = cell / grid.width
  @revision += 1
}
