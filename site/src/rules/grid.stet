// The square cells that the land is divided into, and the units that it's measured in.
import shading { Vec2, vec2 }

pub const width = 128
pub const height = 72
pub const cell_count = width * height
pub const size = vec2(F32(width), F32(height))

// Cells are numbered in rows, from the north west.
pub type Cell = Int where 0 <= it < cell_count

// Heights and depths are whole micrometers, so that no water or peat is lost to rounding.
pub type Height = Int where 0 <= it <= 1000 * meter
pub const millimeter = 1000
pub const meter = 1_000_000

// Past an edge, this is the nearest cell inside.
pub fn cell_at(x: Int, y: Int) -> Cell { y.clamp(0, height - 1) * width + x.clamp(0, width - 1) }

pub fn beside(cell: Cell, east: i16, south: i16) -> Cell {
  cell_at(cell % width + east, cell / width + south)
}

// A place on the map is measured in cells, from its north west corner.
pub fn cell_under(place: Vec2) -> Cell {
  cell_at(place.x.to_int_clamped(0, width), place.y.to_int_clamped(0, height))
}

// The nearest place that's on the map.
pub fn inside(place: Vec2) -> Vec2 { place.max(vec2(0.5, 0.5)).min(size - 0.5) }

pub fn middle_of(cell: Cell) -> Vec2 { vec2(F32(cell % width) + 0.5, F32(cell / width) + 0.5) }

pub fn in_meters(micrometers: Int) -> F32 { F32(micrometers) / F32(meter) }

// How many cells lie between this one and the nearest edge.
pub fn distance_to_edge(cell: Cell) -> Int {
  (x, y) = (cell % width, cell / width)
  min(min(x, width - 1 - x), min(y, height - 1 - y))
}

expect cell_under(middle_of(300)) == 300
expect cell_under(vec2(-4, 1000)) == cell_at(0, height - 1)
expect beside(cell_at(width - 1, 5), 1, -1) == cell_at(width - 1, 4)
expect distance_to_edge(cell_at(60, height - 3)) == 2
