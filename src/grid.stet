// The floor is divided into square cells. A carpet is always `side` cells across, whatever its real
// width, so resizing it changes weights and distances but never its regions.

pub const side = 100
pub const radius = side / 2
pub const cell_count = side * side

// The carpet's real width. Beyond 10 m, the cells would be too coarse to plan a child's reach on.
pub type WidthCm = Int where 50 <= it <= 1000

// A cell of the square around the carpet, numbered row by row from the top left.
pub type Cell = Int where 0 <= it < cell_count

// A position on the floor, in cells from the square's top left. It may be outside the square.
pub data Point { x: Int, y: Int }

pub fn point_of(cell: Cell) -> Point {
  claim 0 <= result.x < side and result.y * side + result.x == cell

  Point { x: cell % side, y: cell / side }
}

pub fn Point.cell(self) -> Cell? {
  if 0 <= @x < side and 0 <= @y < side { @y * side + @x } else { none }
}

// Returns how far the point's middle is to the right of the carpet's center, and above it.
pub fn Point.offset(self) -> (F64, F64) { (F64(@x - radius) + 0.5, F64(radius - @y) - 0.5) }

pub fn Point.distance_from_center(self) -> F64 {
  (right, up) = @offset()
  (right * right + up * up).sqrt()
}

// Returns the direction from the center, in radians clockwise from the top.
pub fn Point.bearing(self) -> F64 {
  (right, up) = @offset()
  right.atan2(up)
}

// Returns the cell at this bearing and distance from the center, or the nearest one if that's
// outside the square.
pub fn cell_near(bearing: F64, distance: F64) -> Cell {
  x = (F64(radius) + distance * bearing.sin()).to_int_clamped(0, side - 1)
  y = (F64(radius) - distance * bearing.cos()).to_int_clamped(0, side - 1)
  y * side + x
}

pub fn Point.is_on_carpet(self) -> Bool { @distance_from_center() < F64(radius) }

// Two cells touch if they share a side or a corner.
pub spec fn touch(a: Int, b: Int) -> Bool {
  a != b and (a % side - b % side).abs() <= 1 and (a / side - b / side).abs() <= 1
}

pub fn neighbors(cell: Cell) -> List<Cell> {
  claim every other in 0..cell_count { result.has(other) == touch(cell, other) }

  point = point_of(cell)
  var found = List<Cell>()
  for y in point.y - 1..=point.y + 1 {
    for x in point.x - 1..=point.x + 1 {
      if Point { x, y }.cell() is some(other) and other != cell { found.push(other) }
    }
  }

  found
}

// Returns the four points that share a side with this one.
pub fn Point.beside(self) -> [Point; 4] {
  [
    Point { x: @x - 1, y: @y },
    Point { x: @x + 1, y: @y },
    Point { x: @x, y: @y - 1 },
    Point { x: @x, y: @y + 1 },
  ]
}

pub fn Point.squared_distance(self, other: Point) -> Int {
  (@x - other.x) * (@x - other.x) + (@y - other.y) * (@y - other.y)
}

pub fn centroid(points: [Point]) -> Point {
  require not points.is_empty()

  Point {
    x: points.sum(point => point.x) / points.size,
    y: points.sum(point => point.y) / points.size,
  }
}

expect neighbors(side - 1) == [side - 2, 2 * side - 2, 2 * side - 1]
expect neighbors(side + 1).size == 8

test "a cell's point leads back to it" (cell: Cell) { expect point_of(cell).cell() == cell }

expect Point { x: 0, y: 50 }.is_on_carpet() and not Point { x: 0, y: 0 }.is_on_carpet()
expect Point { x: side, y: 0 }.cell() is none
