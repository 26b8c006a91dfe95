// The square cells that the land is divided into, and the units that it's measured in.
import shading { Vec2, vec2 }

pub const width = 128
pub const height = 72
pub const cell_count = width * height
pub const size = vec2(F32(width), F32(height))

// Cells are numbered in rows, from the north west.
pub type Cell = Int where 0 <= it < cell_count

// Heights and depths are whole micrometers, so that no water or peat is lost to rounding.
pub type Height = Int where 0 <= it <= 1000 * meter
pub const millimeter = 1000
pub const meter = 1_000_000

// Past an edge, this is the nearest cell inside.
pub fn cell_at(x: Int, y: Int) -> Cell { y.clamp(0, height - 1) * width + x.clamp(0, width - 1) }

pub fn beside(cell: Cell, east: i16, south: i16) -> Cell {
  cell_at(cell % width + east, cell / width + south)
}

// A place on the map is measured in cells, from its north west corner.
pub fn cell_under(place: Vec2) -> Cell {
  cell_at(place.x.to_int_clamped(0, width), place.y.to_int_clamped(0, height))
}

// The nearest place that's at least half a cell in from the map's edge.
pub fn inside(place: Vec2) -> Vec2 { place.max(vec2(0.5, 0.5)).min(size - 0.5) }

pub fn is_on_map(place: Vec2) -> Bool { 0 <= place.x <= size.x and 0 <= place.y <= size.y }

// Where a tool acts with the pointer here, which is also where its ring is drawn.
pub fn aim(pointer: Vec2) -> Vec2? {
  if is_on_map(pointer) { inside(pointer) } else { none }
}

// The ends of the part of a straight line that's on the map. An end that isn't cut off is exact.
pub fn part_on_map(from: Vec2, to: Vec2) -> (Vec2, Vec2)? {
  line = to - from
  var first: F32 = 0, last: F32 = 1
  for (start, step, span) in [(from.x, line.x, size.x), (from.y, line.y, size.y)] {
    if step != 0 {
      (near, far) = (-start / step, (span - start) / step)
      (first, last) = (max(first, min(near, far)), min(last, max(near, far)))
    } else if start < 0 or start > span {
      return none
    }
  }

  if first > last { none } else { (from + line * first, to - line * (1 - last)) }
}

pub fn middle_of(cell: Cell) -> Vec2 { vec2(F32(cell % width) + 0.5, F32(cell / width) + 0.5) }

pub fn in_meters(micrometers: Int) -> F32 { F32(micrometers) / F32(meter) }

// How many cells lie between this one and the nearest edge.
pub fn distance_to_edge(cell: Cell) -> Int {
  (x, y) = (cell % width, cell / width)
  min(min(x, width - 1 - x), min(y, height - 1 - y))
}

expect cell_under(middle_of(300)) == 300
expect cell_under(vec2(-4, 1000)) == cell_at(0, height - 1)
expect beside(cell_at(width - 1, 5), 1, -1) == cell_at(width - 1, 4)
expect distance_to_edge(cell_at(60, height - 3)) == 2
expect part_on_map(vec2(0.7, 3.3), vec2(99.1, 71.3)) == (vec2(0.7, 3.3), vec2(99.1, 71.3))
expect part_on_map(vec2(-64, 9), vec2(192, 9)) == (vec2(0, 9), vec2(128, 9))
expect part_on_map(vec2(-5, 4), vec2(4, -5)) is none
