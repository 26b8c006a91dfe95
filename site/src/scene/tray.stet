// The core, as it's lifted into its tray.
import gpu
import graphics { RenderPass }
import shading { Quad, Rgb, Rgba, Vec2, abs, exp, noise, smoothstep, sqrt, srgb, vec2, white }
import ../rules/core { Core }
import ../rules/peat { Plant }
import ./paint { coverage }
import ./palette
import ./strata
import ./view { View }

// This is the panel's color in style.css.
pub const background = srgb(0x211a15)

// A length of the core. The tray is 1 high.
data Piece { top: F32, bottom: F32, color: Rgb, is_living: Bool = false }

table living_color(plant: Plant) -> Rgb {
  :sedge      => palette.sedge
  :green_moss => palette.green_moss
  :red_moss   => palette.red_moss * 1.4
  :heather    => palette.heather
}

fn pieces_of(sample: Core) -> List<Piece> {
  foot = sample.share_down(sample.column.stored)
  var pieces = sample.stripes().map(stripe => Piece {
    top: sample.share_down(stripe.depth),
    bottom: sample.share_down(stripe.depth + stripe.layer.carbon),
    color: strata.color_of(stripe.layer),
  })

  pieces.push(Piece { top: foot, bottom: foot + 0.06, color: palette.clay })

  living = living_color(sample.living)
  pieces.push(Piece {
    top: sample.share_down(0) - 0.05,
    bottom: sample.share_down(0) + 0.004,
    color: living,
    is_living: true,
  })

  pieces
}

// The core slides up from below, in the first second after it's pulled.
pub fn draw(edit pass: RenderPass, sample: Core, middle: F32, width: F32, age: F32, view: View) {
  sunk = exp(-age * 6)
  pass.draw_quads(
    gpu.Buffer.of(pieces_of(sample)),
    :alpha,
    piece => Quad.rectangle(
      vec2(middle, (piece.top + piece.bottom) / 2 + sunk),
      vec2(width, piece.bottom - piece.top),
      0,
    ),
    (pixel, piece) => piece.color_at(pixel.uv, width, view),
  )
}

fn Piece.color_at(self, uv: Vec2, width: F32, view: View) -> Rgba {
  (across, down) = (uv.x * 2 - 1, shading.mix(@top, @bottom, uv.y))
  roundness = sqrt(max(1 - across * across, 0))
  fibers =
    0.7 + noise(vec2(across * 7, down * 260)) * 0.35 + noise(vec2(across * 22, down * 150)) * 0.25
  gleam = smoothstep(0.22, 0, abs(across + 0.42)) * fibers * 0.05

  // Each layer has a dark seam at its foot, and faint bands from the years within it.
  seam =
    smoothstep(0.006, 0.001, @bottom - down + (noise(vec2(across * 4, @top * 99)) - 0.5) * 0.004)
  banding = (0.7 + noise(vec2(across * 0.6, down * 130)) * 0.5) * (1 - seam * 0.6)
  color = @color * banding * (0.3 + roundness * 0.8 - across * 0.2) * fibers + white * gleam

  side = (abs(across) - 0.9 - noise(vec2(down * 70, across)) * 0.07) * width / 2
  shoots = shading.mix(@bottom, @top, roundness * (0.45 + noise(vec2(across * 9, 0)) * 0.5)) - down
  color.with_alpha(coverage(if @is_living { max(side, shoots) } else { side }, view.pixel_size))
}
