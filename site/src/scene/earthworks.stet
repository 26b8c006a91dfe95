// Ditches and dams, on the map and in the slice.
import gpu
import graphics { Grid, RenderPass }
import shading {
  Quad, Rgba, Vec2, abs, black, fract, mix, noise, saturate, sin, smoothstep, srgb, transparent,
  vec2,
}
import ../rules/bog { Bog, years_to_mend }
import ../rules/ditches { Dam, Ditches, Reach }
import ../rules/grid
import ./land { Land }
import ./paint { coverage, distance_to_segment, over, toward_sun }
import ./palette
import ./slice { Slice }
import ./view { View }

const cut_peat = srgb(0x3d281b)
const stream = srgb(0x4a8bb0)
const foam = srgb(0xd9f1ff)
const timber = srgb(0xe6c48a)

// `healing` runs from 0 to 1 as a still reach grows over.
data Trench { from: Vec2, to: Vec2, is_running: Bool, is_dry: Bool, course: F32, healing: F32 }

fn trench_of(reach: Reach, is_dry: Bool) -> Trench {
  Trench {
    from: reach.at - reach.along * 0.7,
    to: reach.at + reach.along * 0.7,
    is_running: reach.is_running(),
    is_dry,
    course: F32(reach.course else 0),
    healing: saturate(F32(reach.idle_years) / F32(years_to_mend)),
  }
}

// This is 1 in each cell that has water at a ditch's bed, and 0 elsewhere.
fn wet_cells(bog: Bog) -> Grid<F32> {
  has_water = List.filled_by(grid.cell_count, cell => bog.has_water_at_bed(cell))
  var wet = Grid.filled(grid.width, grid.height, F32(0))
  wet.cells = gpu.Buffer.of(has_water.map(is_wet => if is_wet { F32(1) } else { 0 }))
  wet
}

// All the banks are drawn before any of the water, so that reaches join without a seam. Running
// ditches are dry all together, if `are_dry`, and a still one goes by its own cells.
pub fn draw_on_map(edit pass: RenderPass, bog: Bog, are_dry: Bool, land: Land, view: View) {
  if bog.ditches.reaches.is_empty() { return }
  wet = wet_cells(bog)
  trenches = gpu.Buffer.of(bog.ditches.reaches.map((cell, reach) => {
    trench_of(reach, if reach.is_running() { are_dry } else { not bog.has_water_at_bed(cell) })
  }))

  pass.draw_quads(
    trenches,
    :alpha,
    trench => Quad.stroke(trench.from, trench.to, 1.3),
    (pixel, trench) => trench.bank_at(pixel.position_2d(), land, view),
  )
  pass.draw_quads(
    trenches,
    :alpha,
    trench => Quad.stroke(trench.from, trench.to, 1.3),
    (pixel, trench) => trench.water_at(pixel.position_2d(), wet, land, view),
  )
  pass.draw_quads(
    gpu.Buffer.of(bog.ditches.dams.values()),
    :premultiplied,
    dam => Quad.square(dam.at, 2.6),
    (pixel, dam) => dam_from_above(pixel.position_2d() - dam.at, dam.along, view),
  )
}

// A dammed ditch often drowns in the pond that gathers over it.
fn Trench.is_drowned(self, at: Vec2, land: Land) -> Bool {
  not @is_running and land.at(at).dryness < -0.05
}

fn Trench.bank_at(self, at: Vec2, land: Land, view: View) -> Rgba {
  if @is_drowned(at, land) { return transparent }
  distance = distance_to_segment(at, @from, @to) + noise(at * 2.5) * 0.25
  color = (cut_peat * (0.6 + noise(at * 5) * 1.2)).mix(
    palette.green_moss * 0.6,
    smoothstep(0, 0.6, @healing),
  )
  color.with_alpha(coverage(distance - 1.1 + @healing * 0.3, view.pixel_size))
}

// Glints run down an open ditch, unless it's dry. A still one brims as far as the wet cells reach,
// and then moss closes in from its sides.
fn Trench.water_at(self, at: Vec2, wet: Grid<F32>, land: Land, view: View) -> Rgba {
  if @is_dry or @is_drowned(at, land) { return transparent }
  distance = distance_to_segment(at, @from, @to) + noise(at * 2) * 0.15
  glint = smoothstep(0.3, 1, sin(@course * 0.9 + view.time * 7)) * noise(at * 3 + view.time * 2)
  color = if @is_running { stream.mix(foam, glint) } else { palette.shallows * 1.2 }
  radius = if @is_running { 0.4 } else { 0.85 - @healing * 0.55 }
  share = if @is_running { 1 } else { smoothstep(0.35, 0.55, wet.sample(at.over(grid.size), mix)) }
  color.with_alpha(coverage(distance - radius, view.pixel_size) * share)
}

fn dam_from_above(offset: Vec2, along: Vec2, view: View) -> Rgba {
  shadow =
    coverage(distance_to_planks(offset + toward_sun * 0.25, along) - 0.1, view.pixel_size * 2)
  joints = smoothstep(0.5, 0.3, abs(fract(offset.cross(along) * 1.6) - 0.5))
  planks = coverage(distance_to_planks(offset, along), view.pixel_size)
  over(over(transparent, black, shadow * 0.7), timber * (0.55 + joints * 0.45), planks)
}

fn distance_to_planks(offset: Vec2, along: Vec2) -> F32 {
  max(abs(offset.dot(along)) - 0.33, abs(offset.cross(along)) - 1.7)
}

// A dam that's close to the slice shows as a wall of planks, up to the height of its banks.
pub fn draw_on_slice(edit pass: RenderPass, ditches: Ditches, slice: Slice, view: View) {
  pass.draw_quads(
    gpu.Buffer.of(ditches.dams.values().filter(dam => abs(dam.at.y - slice.row) < 2.5)),
    :alpha,
    dam => {
      bed = slice.surface_at(dam.at.x, view).y
      banks = min(slice.surface_at(dam.at.x - 2, view).y, slice.surface_at(dam.at.x + 2, view).y)
      (top, bottom) = (min(banks, bed) - 0.9, bed + 0.8)
      Quad.rectangle(vec2(dam.at.x, (top + bottom) / 2), vec2(1.5, bottom - top), 0)
    },
    (pixel, _) => (
      timber * (0.45 + 0.5 * smoothstep(0.5, 0.3, abs(fract(pixel.uv.x * 3) - 0.5)))
    ).opaque(),
  )
}
