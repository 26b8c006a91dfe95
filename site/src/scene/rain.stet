// Showers, the shadows of their clouds, and the rings that they make on water.
import graphics { RenderPass }
import shading { Rgba, Vec2, abs, floor, fract, mix, smoothstep, srgb, step, transparent, vec2 }
import ./paint { billows, clump_at, coverage, over, scatter }
import ./view { View }

const gloom = srgb(0x0f2036)
const drop = srgb(0xe2f1ff)

// The clouds thicken with the rain, and it falls hardest beneath them.
fn cloud_at(place: Vec2, view: View) -> F32 {
  clouds = billows(place * vec2(0.022, 0.03) - vec2(view.time * 0.025, 4))
  smoothstep(0.4, 0.8, clouds + (view.rain - 0.5) * 0.4)
}

pub fn draw_on_map(edit pass: RenderPass, view: View) {
  pass.fill_with_alpha(:premultiplied, pixel => {
    cloud = cloud_at(pixel.position_2d(), view)
    shadow = over(transparent, gloom, cloud * 0.3 + (pixel.uv - 0.5).length_squared() * 0.35)
    over(shadow, drop, streaks(pixel.position_2d(), view.rain * mix(0.4, 1, cloud), view) * 0.5)
  })
}

// How much falling rain covers this pixel. Each narrow lane has its own speed and its own drops.
pub fn streaks(at: Vec2, amount: F32, view: View) -> F32 {
  across = (at.x - at.y * 0.22) * 0.8
  lane = scatter(vec2(floor(across), 0))
  down = (at.y - view.time * mix(38, 55, lane.x)) / 14 + lane.y
  luck = scatter(vec2(floor(across), floor(down)))
  line =
    coverage(abs(fract(across) - mix(0.2, 0.8, luck.y)) - view.pixel_size * 0.2, view.pixel_size)
  line * smoothstep(0.78, 1, fract(down)) * step(luck.x + 0.01, amount * amount * 0.9)
}

// How bright the rings from raindrops are, at this spot on a pool.
pub fn rings(place: Vec2, view: View) -> F32 {
  splash = clump_at(place * vec2(0.42, 0.55))
  turn = view.time * 0.9 + splash.luck.x * 9
  is_struck = step(scatter(splash.luck * 50 + floor(turn)).x, view.rain * 0.8)
  ring = abs(splash.offset.length() - fract(turn) * 0.42)
  coverage(ring - 0.012, view.pixel_size * 0.5) * (1 - fract(turn)) * is_struck
}
