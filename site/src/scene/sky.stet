// The sky behind the slice, with hills and woods in the distance.
import shading { Rgb, Vec2, abs, fract, mix, noise, smoothstep, srgb, vec2, white }
import ./paint { billows, coverage }
import ./palette
import ./view { View }

const horizon = srgb(0xf2ecd4)
const far_hills = srgb(0x9db8bd)
const far_woods = srgb(0x6f968c)

pub fn color_at(at: Vec2, view: View) -> Rgb {
  down = at.y / view.camera.size.y
  clouds = billows(at * vec2(0.05, 0.17) - vec2(view.time * 0.02, 0))
  clear = (palette.sky * 0.85).mix(horizon, smoothstep(0, 0.75, down))
  sky = clear.mix(white * 0.95, smoothstep(0.5, 0.75, clouds - down * 0.2) * 0.8)

  hills = view.camera.size.y * mix(0.42, 0.66, billows(vec2(at.x * 0.025, 3)))
  spires = abs(fract(at.x * 0.9 + noise(vec2(at.x * 0.5, 0))) - 0.5) * 1.6
  woods = view.camera.size.y * mix(0.62, 0.74, noise(vec2(at.x * 0.06, 8))) + spires
  sky
    .mix(far_hills, coverage(hills - at.y, view.pixel_size) * 0.6)
    .mix(far_woods, coverage(woods - at.y, view.pixel_size) * 0.8)
}
