// A skein of cranes, which crosses the map now and then.
import gpu
import graphics { RenderPass }
import shading {
  Quad, Rgba, Vec2, abs, black, direction, floor, random, sin, smoothstep, srgb, transparent, vec2,
}
import ../rules/grid
import ./paint { coverage, distance_to_segment, over }
import ./view { View }

const flock_size = 7
const seconds_between_flights: F32 = 45
const cells_per_second: F32 = 6

const plumage = srgb(0xf1f0ea)
const wing_tips = srgb(0x2b2c33)
const shadow_offset = vec2(3, 5)

// `heading` has a length of 1, and `spread` is how far the wings are stretched, from 0 to 1.
data Crane { at: Vec2, heading: Vec2, spread: F32 }

// Each flight passes over the middle of the map, from a direction of its own.
fn flock(time: F32) -> List<Crane> {
  flight = floor(time / seconds_between_flights)
  heading = direction(flight * 2.7)
  flown = (time - (flight + 0.4) * seconds_between_flights) * cells_per_second
  List.filled_by(flock_size, k => {
    rank = F32((k + 1) / 2)
    side: F32 = if k % 2 == 0 { 1 } else { -1 }
    place = vec2(flown - rank * 3.2, side * rank * (2.4 + random(k) * 0.4) - 8)
    spread = 0.8 + 0.2 * sin(time * 5 - rank * 0.9 + side)
    Crane { at: grid.size / 2 + place.rotate(heading), heading, spread }
  })
}

pub fn draw(edit pass: RenderPass, view: View) {
  cranes = gpu.Buffer.of(flock(view.time))
  pass.draw_quads(
    cranes,
    :alpha,
    crane => Quad.square(crane.at + shadow_offset, 2.4),
    (pixel, crane) => black.with_alpha(crane.color_at(pixel.uv, 0.3).a * 0.35),
  )
  pass.draw_quads(
    cranes,
    :premultiplied,
    crane => Quad.square(crane.at, 2.4),
    (pixel, crane) => crane.color_at(pixel.uv, view.pixel_size),
  )
}

fn Crane.color_at(self, uv: Vec2, blur: F32) -> Rgba {
  offset = (uv - 0.5) * 4.8
  at = vec2(offset.dot(@heading), abs(offset.cross(@heading)))
  neck_and_legs = distance_to_segment(at, vec2(-1.3, 0), vec2(1.4, 0)) - 0.07
  body = distance_to_segment(at, vec2(-0.4, 0), vec2(0.35, 0)) - 0.22
  (wrist, tip) = (vec2(0.25, 0.9 * @spread), vec2(-0.15, 1.9 * @spread))
  wing = min(distance_to_segment(at, vec2(0, 0), wrist), distance_to_segment(at, wrist, tip))
    - 0.34
    + at.y * 0.1
  feathers = plumage.mix(wing_tips, smoothstep(0.65, 0.85, at.y / tip.y))
  over(
    over(transparent, plumage * 0.6, coverage(neck_and_legs, blur)),
    feathers,
    coverage(min(body, wing), blur),
  )
}

test "the cranes are off the map whenever one flight gives way to the next" {
  for time in [F32(0), 44.9, 45, 89.9] {
    expect flock(time).all(crane => (crane.at - grid.size / 2).length() > 100)
  }
}
