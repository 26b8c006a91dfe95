// The sky behind the slice, with hills and woods in the distance.
import shading { Rgb, Vec2, abs, fract, mix, noise, smoothstep, srgb, vec2, white }
import ./paint { billows, coverage }
import ./palette
import ./rain
import ./view { View }

const horizon = srgb(0xf2ecd4)
const storm = srgb(0x6f8499)
const far_hills = srgb(0x9db8bd)
const far_woods = srgb(0x6f968c)

pub fn color_at(at: Vec2, view: View) -> Rgb {
  down = at.y / view.camera.size.y
  clouds = billows(at * vec2(0.05, 0.17) - vec2(view.time * 0.02, 0))
  gloom = smoothstep(0.3, 1, view.rain)
  clear = (palette.sky * 0.85).mix(storm, gloom * 0.7).mix(horizon, smoothstep(0, 0.85, down))
  cloud = (white * 0.95).mix(storm * 1.3, gloom * (0.95 - down * 0.8))
  sky = clear.mix(cloud, smoothstep(0.45, 0.75, clouds + view.rain * 0.3 - down * 0.5) * 0.85)

  hills = view.camera.size.y * mix(0.42, 0.66, billows(vec2(at.x * 0.025, 3)))
  spires = abs(fract(at.x * 0.9 + noise(vec2(at.x * 0.5, 0))) - 0.5) * 1.6
  woods = view.camera.size.y * mix(0.62, 0.74, noise(vec2(at.x * 0.06, 8))) + spires
  sky
    .mix(far_hills, coverage(hills - at.y, view.pixel_size) * 0.6)
    .mix(far_woods, coverage(woods - at.y, view.pixel_size) * 0.8)
    .mix(storm * 0.6, rain.streaks(at, view.rain, view) * 0.8)
}
