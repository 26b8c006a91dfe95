// Patterns and shapes that all of the shaders share.
import graphics { Texture }
import shading { Rgb, Rgba, Vec2, floor, fract, noise, saturate, smoothstep, vec2, vec3 }

// The sun is in the north west, which is the top left of every picture.
pub const toward_sun = vec2(-0.6, -0.8)

// Two numbers from 0 to 1 that look random, and are always the same for the same place.
pub fn scatter(at: Vec2) -> Vec2 {
  seed = (vec3(at.x, at.y, at.x) * vec3(0.1031, 0.103, 0.0973)).map(fract)
  mixed = seed + seed.dot(vec3(seed.y, seed.z, seed.x) + 33.33)
  vec2(fract((mixed.x + mixed.y) * mixed.z), fract((mixed.x + mixed.z) * mixed.y))
}

// Smooth noise from 0 to 1, with smaller bumps on its bumps.
pub fn billows(at: Vec2) -> F32 {
  turned = vec2(at.x * 0.8 - at.y * 0.6, at.x * 0.6 + at.y * 0.8)
  noise(turned) * 0.55 + noise(at * 2.1 + 17) * 0.3 + noise(turned * 4.7 + 41) * 0.15
}

// A small push in any direction, which roughens an edge.
pub fn wobble(at: Vec2) -> Vec2 { vec2(noise(at), noise(at + 57.3)) - 0.5 }

// One of many round clumps that pack the plane, about 1 apart. `offset` leads from its middle.
pub data Clump { offset: Vec2, luck: Vec2 }

pub fn clump_at(at: Vec2) -> Clump {
  corner = (at - 0.5).map(floor)
  var nearest = Clump { offset: vec2(9, 9), luck: Vec2.zero() }
  for step in [vec2(0, 0), vec2(1, 0), vec2(0, 1), vec2(1, 1)] {
    luck = scatter(corner + step)
    offset = at - (corner + step + luck * 0.7 + 0.15)
    if offset.length_squared() < nearest.offset.length_squared() {
      nearest = Clump { offset, luck: scatter(luck * 99) }
    }
  }

  nearest
}

// How brightly a clump is lit here, as if it were a cushion. Flat ground would be 1.
pub fn Clump.light(self) -> F32 {
  1.12 + @offset.dot(toward_sun) * 0.75 - @offset.length_squared() * 0.85
}

// How much of a pixel a shape covers, where `distance` is negative inside the shape.
pub fn coverage(distance: F32, pixel_size: F32) -> F32 {
  smoothstep(pixel_size * 0.7, pixel_size * -0.7, distance)
}

pub fn distance_to_segment(at: Vec2, from: Vec2, to: Vec2) -> F32 {
  along = saturate((at - from).dot(to - from) / max((to - from).length_squared(), 1e-9))
  (at - from.mix(to, along)).length()
}

// Paints over a color that's already scaled by its alpha, as the blend :premultiplied expects.
pub fn over(below: Rgba, color: Rgb, amount: F32) -> Rgba { below.mix(color.opaque(), amount) }

// Reads a texture at a place that's measured in its pixels. Four reads make a cubic blend, which
// hides the corners of the cells.
pub fn sample_smoothly(texture: Texture, at: Vec2) -> Rgba {
  size = vec2(F32(texture.width), F32(texture.height))
  corner = (at - 0.5).map(floor)
  (x, y) = (cubic_reads(at.x - 0.5 - corner.x), cubic_reads(at.y - 0.5 - corner.y))
  (near, far) = ((corner + vec2(x.near, y.near)) / size, (corner + vec2(x.far, y.far)) / size)
  upper = texture.sample(near).mix(texture.sample(vec2(far.x, near.y)), x.far_share)
  lower = texture.sample(vec2(near.x, far.y)).mix(texture.sample(far), x.far_share)
  upper.mix(lower, y.far_share)
}

data Reads { near: F32, far: F32, far_share: F32 }

// A B-spline weighs four pixels. Each of two reads, placed between a pair, weighs two of them.
fn cubic_reads(t: F32) -> Reads {
  (first, last) = ((1 - t).powi(3) / 6, t.powi(3) / 6)
  second = (4 - 6 * t * t + 3 * t.powi(3)) / 6
  far_share = 1 - first - second
  Reads { near: second / (first + second) - 0.5, far: last / far_share + 1.5, far_share }
}
