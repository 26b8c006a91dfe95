// The view from the side: a cut along one row of the map, with its heights stretched.
import gpu
import graphics { Grid }
import shading {
  Rgb, Vec2, abs, floor, fract, mix, noise, rgb, saturate, smoothstep, sqrt, srgb, vec2,
}
import ../rules/bog { Bog }
import ../rules/grid { cell_at, in_meters }
import ./ground
import ./land { Land }
import ./paint { billows, clump_at, coverage }
import ./palette
import ./sky
import ./strata { Band, band_count }
import ./view { Gauge, View }

const water_line = srgb(0x7fdcff)

// Heights at one cell, in meters.
data Levels { floor: F32 = 0, surface: F32 = 0, water: F32 = 0, unditched: F32 = 0 }

Levels is vector

pub type Slice {
  pub readonly row: F32,
  pub readonly gauge: Gauge,
  levels: Grid<Levels>,
  bands: Grid<Band>,
}

pub fn Slice.new(bog: Bog, unditched: Bog, row: Int, gauge: Gauge) -> Slice {
  var levels = Grid.filled(grid.width, 1, Levels {})
  levels.cells = gpu.Buffer.of(List.filled_by(grid.width, x => {
    cell = cell_at(x, row)
    Levels {
      floor: in_meters(bog.water.floors[cell]),
      surface: in_meters(bog.surface(cell)),
      water: in_meters(bog.water.level(cell)),
      unditched: in_meters(unditched.surface(cell)),
    }
  }))

  var bands = Grid.filled(grid.width, band_count, Band { top: 0, color: shading.black })
  bands.cells = gpu.Buffer.of(strata.bands_along(bog, row))
  Slice { row: F32(row) + 0.5, gauge, levels, bands }
}

// Weights for the three cells nearest to x, which blend them along a smooth curve.
data Blend { cell: i16, left: F32, middle: F32, right: F32 }

fn blend_at(x: F32) -> Blend {
  (left, right) = ((1 - fract(x)).powi(2) / 2, fract(x).powi(2) / 2)
  Blend { cell: i16(floor(x).to_int_clamped(-999, 999)), left, middle: 1 - left - right, right }
}

fn Slice.levels_at(self, x: F32) -> Levels {
  Blend { cell, left, middle, right } = blend_at(x)
  @levels.at(Int(cell) - 1, 0) * left
    + @levels.at(cell, 0) * middle
    + @levels.at(Int(cell) + 1, 0) * right
}

fn Slice.band_at(self, x: F32, band: Int) -> Band {
  Blend { cell, left, middle, right } = blend_at(x)
  @bands.at(Int(cell) - 1, band) * left
    + @bands.at(cell, band) * middle
    + @bands.at(Int(cell) + 1, band) * right
}

// Where the ground's surface is drawn, in the camera's units.
pub fn Slice.surface_at(self, x: F32, view: View) -> Vec2 {
  vec2(x, @gauge.share_down(@levels_at(x).surface) * view.camera.size.y)
}

// The same for the surface of the bog that was never ditched.
pub fn Slice.unditched_at(self, x: F32, view: View) -> Vec2 {
  vec2(x, @gauge.share_down(@levels_at(x).unditched) * view.camera.size.y)
}

pub fn Slice.is_flooded(self, x: F32) -> Bool {
  levels = @levels_at(x)
  levels.water > levels.surface + 0.03
}

pub fn Slice.color_at(self, at: Vec2, land: Land, view: View) -> Rgb {
  levels = @levels_at(at.x)
  height = @gauge.height_at(at.y / view.camera.size.y)
  stretch = view.camera.size.y / @gauge.span()
  (above_ground, above_water) =
    ((height - levels.surface) * stretch, (height - levels.water) * stretch)
  is_wet = smoothstep(0.01, 0.05, levels.water - levels.floor)

  pool = palette.shallows.mix(palette.deeps, saturate(-above_water * 0.3))
  air = sky.color_at(at, view).mix(pool * 1.5, coverage(above_water, view.pixel_size) * is_wet)
  soil = @peat_at(at, height, above_water).mix(
    mineral(at, (levels.floor - height) * stretch),
    coverage((height - levels.floor) * stretch, view.pixel_size),
  )
  cut = air.mix(soil, coverage(above_ground, view.pixel_size))
  lined = cut.mix(
    water_line,
    coverage(abs(above_water) - view.pixel_size * 0.6, view.pixel_size) * is_wet * 0.9,
  )
  @with_plants(lined, at.x, above_ground, land, view)
}

// Peat above the water is drawn pale and dusty, since that's the part that is rotting.
fn Slice.peat_at(self, at: Vec2, height: F32, above_water: F32) -> Rgb {
  ragged = height + (noise(at * vec2(0.9, 2.5)) - 0.5) * 0.04
  var band = 0
  for step in [32, 16, 8, 4, 2, 1] {
    if @band_at(at.x, band + step - 1).top < ragged { band += step }
  }

  color = @band_at(at.x, band).color * (0.8 + noise(at * vec2(2.5, 9)) * 0.4)
  color.mix(color * 1.2 + rgb(0.3, 0.19, 0.09), smoothstep(-0.05, 0.15, above_water))
}

fn mineral(at: Vec2, depth: F32) -> Rgb {
  pebble = clump_at(at * vec2(0.8, 1.1))
  is_stone = smoothstep(0.36, 0.3, pebble.offset.length() + pebble.luck.x * 0.7)
  earth = (palette.mud * 0.8).mix(
    palette.clay * 0.55,
    smoothstep(0.2, 2.2, depth + billows(at * 0.4) - 0.5),
  )
  (earth * (0.85 + noise(at * 4) * 0.3)).mix(palette.clay * pebble.light(), is_stone * 0.7)
}

// The living skin takes its color from the map. Cushions, blades and bushes give it an outline.
fn Slice.with_plants(self, behind: Rgb, x: F32, above_ground: F32, land: Land, view: View) -> Rgb {
  if abs(above_ground) > 2 { return behind }
  place = vec2(x, @row)
  patch = land.at(place)
  cushions = sqrt(abs(shading.sin(x * 4.2))) * (0.15 + patch.hummock * 0.4 + patch.heather * 0.6)
  blades = noise(vec2(x * 6 + above_ground * shading.sin(view.time + x * 0.2), 0))
    * mix(0.5, 1.5, patch.mire)
  tallness = mix(blades, cushions, patch.moss) * patch.green
  amount =
    coverage(above_ground - tallness, view.pixel_size) * smoothstep(-0.4, -0.15, above_ground)
  color =
    ground.plants_at(place + vec2(0, above_ground * 0.3), patch, view) * (1.15 + above_ground * 0.4)
  behind.mix(color, amount * smoothstep(0.1, 0.5, patch.green))
}
