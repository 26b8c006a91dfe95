// Specks that show which way carbon is going. Green ones sink into peat that's gaining it, and
// orange ones rise from peat that's losing it.
import gpu
import graphics { RenderPass }
import shading { Quad, Rgba, Vec2, abs, floor, fract, random, sin, smoothstep, srgb, vec2, white }
import ../rules/grid
import ./land { Land }
import ./paint { scatter }
import ./slice { Slice }
import ./view { View }

const mote_count = 2600

// These match the figures in the carbon panel.
const stored_color = srgb(0xb9ff6b)
const released_color = srgb(0xff7f27)

// Every mote over a cell shows if it's gaining or losing this many millimeters a year. Losses are
// made more of, since they're usually over a small area.
const busiest_gain: F32 = 28
const busiest_loss: F32 = 12

// Each mote is just a number from 0 to 1, and the rest follows from that and the time.
pub type Motes { seeds: gpu.Buffer<F32> }

pub fn Motes.new() -> Motes {
  Motes { seeds: gpu.Buffer.filled_by(mote_count, k => random(k)) }
}

// One trip of a mote, between a spot on the map and the air above it. `age` runs from 0 to 1.
data Trip { spot: Vec2, age: F32, luck: F32 }

fn trip_of(seed: F32, view: View) -> Trip {
  clock = view.time * 0.4 + seed * 77
  luck = scatter(vec2(seed * 5000, floor(clock)))
  Trip { spot: luck * grid.size, age: fract(clock), luck: scatter(luck * 300).x }
}

fn Trip.quad(self, ground: Vec2, gain: F32) -> Quad {
  height = (if gain > 0 { 1 - @age } else { @age }) * 5
  sway = sin(height * 1.1 + @luck * 90) * 0.35 + height * 0.15
  busiest = if gain > 0 { busiest_gain } else { busiest_loss }
  radius: F32 = if abs(gain) > 0.5 + @luck * busiest { 0.6 } else { 0 }
  Quad.square(ground + vec2(sway, -height), radius)
}

fn Trip.color_at(self, uv: Vec2, gain: F32) -> Rgba {
  distance = (uv - 0.5).length() * 2
  color = (if gain > 0 { stored_color } else { released_color }).mix(
    white,
    smoothstep(0.3, 0, distance) * 0.4,
  )
  color.with_alpha(
    smoothstep(0.85, 0.15, distance).powi(2) * smoothstep(0.5, 0.25, abs(@age - 0.5))
  )
}

pub fn Motes.draw_on_map(self, edit pass: RenderPass, land: Land, view: View) {
  pass.draw_quads(
    @seeds,
    :alpha,
    seed => {
      trip = trip_of(seed, view)
      trip.quad(trip.spot, land.gain_at(trip.spot))
    },
    (pixel, seed) => {
      trip = trip_of(seed, view)
      trip.color_at(pixel.uv, land.gain_at(trip.spot))
    },
  )
}

// The slice borrows the motes from a strip of the map, and moves them onto its own row.
pub fn Motes.draw_on_slice(self, edit pass: RenderPass, slice: Slice, land: Land, view: View) {
  pass.draw_quads(
    @seeds,
    :alpha,
    seed => {
      trip = trip_of(seed, view)
      gain = if trip.spot.y < 7 { land.gain_at(vec2(trip.spot.x, slice.row)) } else { 0 }
      trip.quad(slice.surface_at(trip.spot.x, view), gain)
    },
    (pixel, seed) => {
      trip = trip_of(seed, view)
      trip.color_at(pixel.uv, land.gain_at(vec2(trip.spot.x, slice.row)))
    },
  )
}
