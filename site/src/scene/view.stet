// The part of the world that a canvas shows, and the moment that it shows.
import shading { Camera2d, Vec2, vec2 }
import ../rules/bog
import ../rules/grid

// `pixel_size` is in the camera's units, `time` is in seconds, and `rain` runs from 0 to 1.
pub data View { camera: Camera2d, pixel_size: F32, time: F32, rain: F32 }

// The camera for a map of this size in pixels. It shows all the cells, and more meadow if the
// shapes differ.
pub fn map_camera(pixels: Vec2) -> Camera2d {
  canvas = pixels.max(vec2(1, 1))
  size = canvas * max(grid.size.x / canvas.x, grid.size.y / canvas.y)
  Camera2d { top_left: (grid.size - size) / 2, size }
}

// The camera for a slice of this size in pixels. It's as wide as the map's, and its top is at 0.
pub fn slice_camera(pixels: Vec2, map: Camera2d) -> Camera2d {
  Camera2d { top_left: vec2(map.top_left.x, 0), size: pixels * (map.size.x / max(pixels.x, 1)) }
}

expect map_camera(vec2(640, 360)) == Camera2d { top_left: vec2(0, 0), size: vec2(128, 72) }
expect map_camera(vec2(256, 256)) == Camera2d { top_left: vec2(0, -28), size: vec2(128, 128) }

// The range of heights that the slice shows, in meters.
pub data Gauge { bottom: F32, top: F32 }

// It leaves room for a usual dome, and shrinks the picture to fit a taller one.
pub fn Gauge.for_summit(rise: F32) -> Gauge {
  Gauge { bottom: bog.meadow_level - 1.3, top: bog.meadow_level + max(rise + 1.3, 5.6) }
}

// It fits the taller of two domes, and keeps the dashed line clear of the labels above and below.
pub fn Gauge.for_summits(rise: F32, other_rise: F32) -> Gauge {
  taller = max(rise, other_rise)
  usual = Gauge.for_summit(taller)
  Gauge {
    bottom: min(usual.bottom, bog.meadow_level - taller * 0.22),
    top: max(usual.top, bog.meadow_level + taller * 1.18),
  }
}

pub fn Gauge.span(self) -> F32 { @top - @bottom }

// The meters between one number and the next, which leaves room for them on a phone.
pub fn Gauge.step(self) -> Int { 2 * (@span() / 18).ceil().to_int_clamped(1, 100) }

expect [4, 15, 16, 26].map(rise => Gauge.for_summit(F32(rise)).step()) == [2, 2, 4, 4]
expect Gauge.for_summits(1, 26).step() == 6
expect Gauge.for_summits(4.2, 1) == Gauge.for_summit(4.2)

// A height's place in the slice, from 0 at the top to 1 at the bottom, and the reverse.
pub fn Gauge.share_down(self, height: F32) -> F32 { (@top - height) / @span() }
pub fn Gauge.height_at(self, share_down: F32) -> F32 { @top - share_down * @span() }
