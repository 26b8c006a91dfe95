// The GPU's copy of the bog's surface. It eases toward each step's state, so that the picture
// changes smoothly although the bog moves in jumps.
import gpu
import graphics { Grid, Texture }
import shading { Vec2, exp, rgba, smoothstep, tanh, vec2 }
import ../rules/bog { Bog }
import ../rules/grid { Cell, cell_count, in_meters }
import ../rules/peat { years_per_step }
import ./paint { sample_smoothly, toward_sun }

// The look of one spot. `rise` and `dryness` are in meters, `gain` is in millimeters of peat a
// year, and `light` is 1 on level ground. The rest are shares, and `mire` is 0 on the meadow.
pub data Patch {
  rise: F32 = 0,
  dryness: F32 = 0,
  mire: F32 = 0,
  light: F32 = 1,
  green: F32 = 1,
  moss: F32 = 0,
  hummock: F32 = 0,
  heather: F32 = 0,
  gain: F32 = 0,
}

pub Patch is vector

pub fn Patch.of(bog: Bog, cell: Cell) -> Patch {
  cover = bog.covers[cell]
  peat = in_meters(bog.columns[cell].stored)
  Patch {
    rise: bog.rise(cell),
    dryness: bog.dryness(cell),
    mire: if bog.is_dug(cell) { 1 } else { smoothstep(0, 0.12, peat) },
    green: cover.green,
    moss: cover.moss,
    hummock: cover.hummock,
    heather: cover.heather,
    gain: F32(bog.gains[cell]) / F32(grid.millimeter * years_per_step),
  }
}

// The two textures hold the fields of each shown Patch that have to be blended between cells.
pub type Land { latest: Grid<Patch>, shown: Grid<Patch>, relief: Texture, cover: Texture }

pub fn Land.new(bog: Bog) -> Land {
  Land {
    latest: survey(bog),
    shown: survey(bog),
    relief: graphics.create_writable_texture(grid.width, grid.height),
    cover: graphics.create_writable_texture(grid.width, grid.height),
  }
}

fn survey(bog: Bog) -> Grid<Patch> {
  var patches = Grid.filled(grid.width, grid.height, Patch {})
  patches.cells = gpu.Buffer.of(List.filled_by(cell_count, cell => Patch.of(bog, cell)))
  patches
}

pub fn Land.follow(edit self, bog: Bog) { @latest = survey(bog) }

pub fn Land.ease(edit self, seconds: F32) {
  share = 1 - exp(-7 * seconds)
  @shown.update((x, y, edit patch) => patch += (@latest.at(x, y) - patch) * share)
  @relief.fill((x, y) => {
    patch = @shown.at(x, y)
    rgba(patch.rise, patch.dryness, patch.mire, light_at(@shown, x, y))
  })

  @cover.fill((x, y) => {
    patch = @shown.at(x, y)
    rgba(patch.green, patch.moss, patch.hummock, patch.heather)
  })
}

// The slope from nearby cells lights each ridge, and the slope from far ones lights the dome.
fn light_at(patches: Grid<Patch>, x: Int, y: Int) -> F32 {
  slope = slope_at(patches, x, y, 1) * 0.8 + slope_at(patches, x, y, 3) + slope_at(patches, x, y, 5)
  1 - 0.7 * tanh(slope.dot(toward_sun) * 1.3)
}

fn slope_at(patches: Grid<Patch>, x: Int, y: Int, reach: u8) -> Vec2 {
  east = top_of(patches.at(x +% reach, y)) - top_of(patches.at(x -% reach, y))
  south = top_of(patches.at(x, y +% reach)) - top_of(patches.at(x, y -% reach))
  vec2(east, south) / (2 * F32(reach))
}

fn top_of(patch: Patch) -> F32 { patch.rise + max(-patch.dryness, 0) }

pub fn Land.at(self, place: Vec2) -> Patch {
  (relief, cover) = (sample_smoothly(@relief, place), sample_smoothly(@cover, place))
  Patch {
    rise: relief.r,
    dryness: relief.g,
    mire: relief.b,
    light: relief.a,
    green: cover.r,
    moss: cover.g,
    hummock: cover.b,
    heather: cover.a,
  }
}

pub fn Land.gain_at(self, place: Vec2) -> F32 {
  @shown.at(place.x.to_int_clamped(0, grid.width), place.y.to_int_clamped(0, grid.height)).gain
}
