// The lines that are drawn over the land: where the slice runs, where the core came from, what
// the tool would reach, and how high the bog would stand if it had never been ditched.
import graphics { RenderPass }
import shading { Rgba, Vec2, abs, black, fract, srgb, step, transparent, vec2 }
import ../rules/grid
import ../world { World }
import ./paint { coverage, distance_to_segment, over }
import ./slice { Slice }
import ./view { View }

const chalk = srgb(0xfff6df)
const ink = srgb(0x1d2f33)
const flag = srgb(0xffc93c)

// This is in cells.
const dash_spacing: F32 = 2

// A place that no camera shows, for a mark that isn't wanted.
const nowhere = vec2(-9999, -9999)

pub data Brush { at: Vec2, radius: F32 }

fn core_place(world: World) -> Vec2 {
  world.core.map(core => grid.middle_of(core.cell)) else nowhere
}

pub fn draw_on_map(edit pass: RenderPass, world: World, brush: Brush?, view: View) {
  reach = brush else Brush { at: nowhere, radius: 1 }
  (row, pole) = (F32(world.slice_row) + 0.5, core_place(world))
  pass.fill_with_alpha(:premultiplied, pixel => {
    at = pixel.position_2d()
    dashes = coverage(abs(at.y - row) - view.pixel_size * 0.5, view.pixel_size)
      * step(0.5, fract(at.x * 0.7))
    ring = coverage(abs((at - reach.at).length() - reach.radius) - view.pixel_size, view.pixel_size)
    with_pole(over(transparent, chalk, max(dashes * 0.55, ring * 0.9)), at - pole, view)
  })
}

pub fn draw_on_slice(edit pass: RenderPass, world: World, slice: Slice, view: View) {
  if world.never_ditched is not none {
    pass.fill_with_alpha(:premultiplied, pixel => unditched_line(pixel.position_2d(), slice, view))
  }

  place = core_place(world)
  if place.y != F32(world.slice_row) + 0.5 { return }
  pass.fill_with_alpha(:premultiplied, pixel => {
    with_pole(transparent, pixel.position_2d() - slice.surface_at(place.x, view), view)
  })
}

// The dashes are dark with a pale edge, so that they show against both the sky and the peat.
fn unditched_line(at: Vec2, slice: Slice, view: View) -> Rgba {
  (west, east) = (slice.unditched_at(at.x - 0.1, view), slice.unditched_at(at.x + 0.1, view))
  along = (east - west).normalize_or_zero()
  across = abs(at.y - (west.y + east.y) / 2) * along.x
  past_end = (abs(fract(at.x / dash_spacing) - 0.35) - 0.3) * dash_spacing / along.x
  thickness = max(view.camera.size.y / 210, view.pixel_size * 0.7)
  distance = max(across - thickness, past_end)
  edged = over(transparent, chalk, coverage(distance - thickness, view.pixel_size) * 0.8)
  over(edged, ink, coverage(distance, view.pixel_size))
}

// A surveyor's pole with a pennant, standing in the hole that the core left.
fn with_pole(below: Rgba, at: Vec2, view: View) -> Rgba {
  hole = coverage((at * vec2(1, 1.6)).length() - 0.55, view.pixel_size)
  pole = distance_to_segment(at, vec2(0, 0), vec2(0, -3.4))
  pennant = max(-at.x, abs(at.y + 2.8) - (2 - at.x) * 0.33)
  outlined =
    over(below, black, max(hole, coverage(min(pole - 0.2, pennant - 0.1), view.pixel_size)) * 0.7)
  over(
    over(outlined, flag, coverage(pennant, view.pixel_size)),
    chalk,
    coverage(pole - 0.11, view.pixel_size),
  )
}
