// The shape of the stadium from above: oval rows round a field, on a plan whose y points down.
import math { tau }

pub const width = 1040.0
pub const height = 800.0
pub const center = Point { x: width / 2.0, y: height / 2.0 }

const front_half_width = 326.0
const front_half_height = 206.0
const row_depth = 27.0

pub data Point { x: F64, y: F64 }

pub fn Point.distance_to(self, other: Point) -> F64 { (@x - other.x).hypot(@y - other.y) }

// Row 0 is at the front. A turn goes clockwise from 0 at the north, to 1 when it's back there.
pub fn point_at(row: F64, turn: F64) -> Point {
  across = front_half_width + row * row_depth
  down = front_half_height + row * row_depth

  // Equal angles would crowd the seats at the oval's ends, and this evens them out.
  squash = (across * across - down * down) / (across * across + down * down)
  angle = turn * tau - squash / 4.0 * (2.0 * turn * tau).sin()
  Point { x: center.x + across * angle.sin(), y: center.y - down * angle.cos() }
}
