// The woods round the meadow, and the trees that come and go on the bog. They show where the
// ground is dry, but they're only scenery, and have no part in the carbon account.
import gpu
import graphics { RenderPass }
import shading {
  Quad, Rgb, Rgba, Vec2, abs, black, exp, fract, mix, noise, random, saturate, sin, smoothstep,
  srgb, transparent, vec2,
}
import ../rules/grid
import ./land { Land, Patch }
import ./paint { clump_at, coverage, over, toward_sun }
import ./slice { Slice }
import ./view { View }

// Trees can stand about this many cells apart, and as far as `margin` beyond the map.
const spacing: F32 = 2
const margin = vec2(50, 36)

const pine_green = srgb(0x2c5a48)
const leaf_green = srgb(0x4f8340)
const birch_green = srgb(0x9dba4e)
const pine_bark = srgb(0x5a3b2a)
const birch_bark = srgb(0xeee8d8)

// A spot where a tree may grow. Its height is in cells, and is 0 while there's none.
data Tree { at: Vec2, chance: F32, luck: F32, height: F32 = 0, is_on_bog: Bool = false }

// The trees are in order from north to south, so that nearer ones cover farther ones.
pub type Woods { trees: gpu.Buffer<Tree> }

pub fn Woods.new() -> Woods {
  area = (grid.size + margin * 2) / spacing
  (columns, rows) = (area.x.to_int_clamped(1, 999), area.y.to_int_clamped(1, 999))
  spots = List.filled_by(columns * rows, k => {
    corner = vec2(F32(k % columns), F32(k / columns))
    at = (corner + vec2(random(4 * k), random(4 * k + 1))) * spacing - margin
    tree = Tree { at, chance: random(4 * k + 2), luck: random(4 * k + 3) }
    Tree { ..tree, height: tree.height_on(Patch {}) }
  })

  Woods { trees: gpu.Buffer.of(spots.sorted_by(tree => (tree.at.y * 100).to_int_clamped())) }
}

pub fn Woods.grow(edit self, land: Land, seconds: F32) {
  share = 1 - exp(-2.5 * seconds)
  @trees.each((_, edit tree) => {
    patch = land.at(tree.at)
    tree.height = mix(tree.height, tree.height_on(patch), share)
    if tree.height < 0.5 { tree.is_on_bog = patch.mire > 0.5 }
  })
}

// How tall this tree would grow on that ground.
fn Tree.height_on(self, patch: Patch) -> F32 {
  from_middle = ((@at - grid.size / 2) / (grid.size / 2)).length() + noise(@at * 0.09) * 0.4
  is_wooded = @chance < smoothstep(1.12, 1.4, from_middle) * 0.8 + 0.004
  if patch.mire < 0.3 {
    return if is_wooded { 3.6 + @luck * 2.2 } else { 0 }
  }

  on_drained_peat = saturate(patch.heather * 2 - 0.7 - @chance * 6) * 4
  on_the_fringe =
    smoothstep(0.1, 0.06, @chance) * (1 - patch.moss) * smoothstep(0.02, 0.1, patch.dryness) * 3.4
  on_a_hummock = smoothstep(0.93, 0.95, @chance) * smoothstep(0.6, 0.9, patch.hummock) * 2.3
  max(on_drained_peat, max(on_the_fringe, on_a_hummock)) * patch.green * (0.8 + @luck * 0.3)
}

pub fn Woods.draw_on_map(self, edit pass: RenderPass, view: View) {
  pass.draw_quads(
    @trees,
    :premultiplied,
    tree => tree.quad(tree.at),
    (pixel, tree) => tree.color_at(pixel.uv, 1, view),
  )
}

pub fn Woods.draw_on_slice(self, edit pass: RenderPass, slice: Slice, view: View) {
  pass.draw_quads(
    @trees,
    :premultiplied,
    tree => if abs(tree.at.y - slice.row) < 2.5 and not slice.is_flooded(tree.at.x) {
      tree.quad(slice.surface_at(tree.at.x, view))
    } else {
      Quad.square(Vec2.zero(), 0)
    },
    (pixel, tree) => tree.color_at(pixel.uv, 0, view),
  )
}

// The quad is wider and deeper than the tree, to make room for its shadow.
const quad_size: F32 = 1.3
const foot_uv = vec2(0.36, 0.82)

fn Tree.quad(self, foot: Vec2) -> Quad {
  size = if @height < 0.3 { 0 } else { @height * quad_size }
  Quad.square(foot + (vec2(0.5, 0.5) - foot_uv) * size, size / 2)
}

// Within a tree, its foot is at (0, 0) and its tip at (0, -1).
fn Tree.color_at(self, uv: Vec2, shadow: F32, view: View) -> Rgba {
  still = (uv - foot_uv) * quad_size
  at = still + vec2(sin(view.time * 1.3 + @at.x * 0.3) * still.y * still.y * 0.03, 0)
  pixel_size = view.pixel_size / @height
  is_pine = if @is_on_bog { @chance > 0.5 } else { noise(@at * 0.07 + 30) + @luck * 0.5 > 0.75 }

  shade = smoothstep(1, 0.6, ((still - vec2(0.27, 0.02)) / vec2(0.45, 0.18)).length()) * shadow
  trunk = coverage(max(abs(at.x) - 0.03, abs(at.y + 0.25) - 0.25), pixel_size)
  bark = if @is_on_bog and not is_pine { birch_bark } else { pine_bark }
  (crown, distance) = if is_pine { @needles_at(at) } else { @leaves_at(at) }
  over(
    over(over(transparent, black, shade * 0.5), bark, trunk),
    crown,
    coverage(distance, pixel_size),
  )
}

// Each crown gives its color, and the distance to its edge.
fn Tree.needles_at(self, at: Vec2) -> (Rgb, F32) {
  tier = fract((at.y + 1) * 4.7)
  reach = (at.y + 1) * 0.24 + tier * 0.09
  light = 1.25 - at.x / max(reach, 0.01) * 0.6 + tier * 0.5
  (pine_green * light * (0.55 + @luck * 0.3), max(abs(at.x) - reach, max(at.y + 0.15, -1 - at.y)))
}

fn Tree.leaves_at(self, at: Vec2) -> (Rgb, F32) {
  offset = (at - vec2(0, -0.62)) * vec2(if @is_on_bog { 1.35 } else { 0.95 }, 1)
  bough = clump_at(at * 6 + @at * 7)
  light = (1 + offset.dot(toward_sun) * 1.9) * mix(1, bough.light(), 0.6)
  color = if @is_on_bog {
    birch_green
  } else {
    leaf_green.mix(birch_green, fract(@luck * 7).powi(3) * 0.6)
  }

  (color * light * 0.9, offset.length() + bough.offset.length() * 0.13 - 0.39)
}
