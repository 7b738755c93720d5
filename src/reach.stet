// What a kneeling child can reach, and how much floor they take up.
//
// A spot is a circle around the middle of a point. Each test is made on the part of a cell that's
// worst for the child, and in whole numbers, so rounding can't tip it.
import ./grid { Cell, Point, WidthCm }

// Measured from the middle of the spot.
pub type ReachCm = Int where 30 <= it <= 200

pub const spot_radius_cm = 20

pub data Scale { width_cm: WidthCm, reach_cm: ReachCm }

// Returns the square of the distance from a spot to a cell's farthest corner, in half cells.
pub fn stretch(spot: Point, point: Point) -> Int {
  across = 2 * (spot.x - point.x).abs() + 1
  down = 2 * (spot.y - point.y).abs() + 1
  across * across + down * down
}

// Returns the largest `stretch` that's no longer than this.
pub fn Scale.stretch_for(self, length_cm: Int) -> Int {
  (2 * grid.side * length_cm).pow(2) / (@width_cm * @width_cm)
}

// Returns how many cells it takes to span this length.
pub fn Scale.cells_in(self, length_cm: Int) -> Int { (length_cm * grid.side).ceil_div(@width_cm) }

pub fn Scale.can_reach(self, spot: Point, point: Point) -> Bool {
  claim result == reaches(self, spot, point)

  stretch(spot, point) * @width_cm * @width_cm <= (2 * grid.side * @reach_cm).pow(2)
}

// Returns whether a child on this spot would cover any part of the cell at `point`.
pub fn Scale.kneels_on(self, spot: Point, point: Point) -> Bool {
  claim result == covers(self, spot, point)

  across = max(2 * (spot.x - point.x).abs() - 1, 0)
  down = max(2 * (spot.y - point.y).abs() - 1, 0)
  (across * across + down * down) * @width_cm * @width_cm < (2 * grid.side * spot_radius_cm).pow(2)
}

// Returns whether a child on this spot would cover any of the chosen cells.
pub fn Scale.kneels_on_any(self, spot: Point, is_chosen: fn(Cell) -> Bool) -> Bool {
  claim result == any cell in 0..grid.cell_count {
    is_chosen(cell) and covers(self, spot, grid.point_of(cell))
  }

  near = @cells_in(spot_radius_cm)
  prove every cell in 0..grid.cell_count {
    if covers(self, spot, grid.point_of(cell)) {
      (cell % grid.side - spot.x).abs() <= near and (cell / grid.side - spot.y).abs() <= near
    }
  } by {
    covers_only_near(self, spot, grid.point_of(cell), near)
  }

  for y in max(spot.y - near, 0)..min(spot.y + near + 1, grid.side) {
    invariant every cell in 0..min(y * grid.side, grid.cell_count) {
      not (is_chosen(cell) and covers(self, spot, grid.point_of(cell)))
    }

    for x in max(spot.x - near, 0)..min(spot.x + near + 1, grid.side) {
      invariant every cell in 0..y * grid.side + min(x, grid.side) {
        not (is_chosen(cell) and covers(self, spot, grid.point_of(cell)))
      }

      prove grid.point_of(y * grid.side + x) == Point { x, y }
      if is_chosen(y * grid.side + x) and @kneels_on(spot, Point { x, y }) { return true }
    }
  }

  false
}

pub fn Scale.spots_overlap(self, one: Point, other: Point) -> Bool {
  claim result == overlap(self, one, other)

  one.squared_distance(other) * @width_cm * @width_cm < (2 * spot_radius_cm * grid.side).pow(2)
}

// Returns whether a whole spot here is outside the square around the carpet.
pub fn Scale.is_outside(self, spot: Point) -> Bool {
  claim result == is_beyond_carpet(self, spot)

  beyond = max(max(-spot.x, spot.x - (grid.side - 1)), max(-spot.y, spot.y - (grid.side - 1)))
  (2 * beyond - 1) * @width_cm >= 2 * grid.side * spot_radius_cm
}

// The rules are stated in these terms, which share nothing with the code. Their lengths are real
// ones, in 10,000ths of a centimeter.
pub spec fn reaches(scale: Scale, spot: Point, point: Point) -> Bool {
  opaque

  (x, y) = ((point.x - spot.x).abs(), (point.y - spot.y).abs())
  squared_length(100 * x + 50, 100 * y + 50, scale.width_cm)
    <= (scale.reach_cm * 10_000) * (scale.reach_cm * 10_000)
}

pub spec fn covers(scale: Scale, spot: Point, point: Point) -> Bool {
  opaque

  (x, y) = ((point.x - spot.x).abs(), (point.y - spot.y).abs())
  squared_length(max(100 * x - 50, 0), max(100 * y - 50, 0), scale.width_cm)
    < (20 * 10_000) * (20 * 10_000)
}

pub spec fn overlap(scale: Scale, one: Point, other: Point) -> Bool {
  opaque

  squared_length(100 * (one.x - other.x), 100 * (one.y - other.y), scale.width_cm)
    < (40 * 10_000) * (40 * 10_000)
}

// The spot's middle is at least 20 cm past one of the square's four edges.
pub spec fn is_beyond_carpet(scale: Scale, spot: Point) -> Bool {
  opaque

  [-spot.x, spot.x - 99, -spot.y, spot.y - 99].any(
    cells => (100 * cells - 50) * scale.width_cm >= 20 * 10_000
  )
}

// Returns the square of the real distance from the middle of a spot to a place in a cell, in
// 10,000ths of a centimeter. The place is in hundredths of a cell from the cell's top left.
spec fn squared_gap(scale: Scale, spot: Point, point: Point, right: Int, down: Int) -> Int {
  squared_length(
    100 * (point.x - spot.x) + right - 50,
    100 * (point.y - spot.y) + down - 50,
    scale.width_cm,
  )
}

spec fn squared_length(x: Int, y: Int, unit: Int) -> Int { (x * x + y * y) * unit * unit }

// These two show that the worst part of a cell stands for every place in it.
pub proof fn all_of_a_cell_is_reached(
  scale: Scale,
  spot: Point,
  point: Point,
  right: Int,
  down: Int,
) {
  require 0 <= right <= 100 and 0 <= down <= 100
  claim if reaches(scale, spot, point) {
    squared_gap(scale, spot, point, right, down)
      <= (scale.reach_cm * 10_000) * (scale.reach_cm * 10_000)
  }

  (x, y) = (point.x - spot.x, point.y - spot.y)
  (far_x, far_y) = (100 * x.abs() + 50, 100 * y.abs() + 50)
  length_grows(100 * x + right - 50, 100 * y + down - 50, far_x, far_y, scale.width_cm)
}

pub proof fn none_of_a_cell_is_knelt_on(
  scale: Scale,
  spot: Point,
  point: Point,
  right: Int,
  down: Int,
) {
  require 0 <= right <= 100 and 0 <= down <= 100
  claim if not covers(scale, spot, point) {
    squared_gap(scale, spot, point, right, down) >= (20 * 10_000) * (20 * 10_000)
  }

  (x, y) = (point.x - spot.x, point.y - spot.y)
  (near_x, near_y) = (max(100 * x.abs() - 50, 0), max(100 * y.abs() - 50, 0))
  length_grows(near_x, near_y, 100 * x + right - 50, 100 * y + down - 50, scale.width_cm)
}

proof fn covers_only_near(scale: Scale, spot: Point, point: Point, near: Int) {
  require near * scale.width_cm >= 20 * 100
  require covers(scale, spot, point)
  claim (point.x - spot.x).abs() <= near and (point.y - spot.y).abs() <= near
}

pub proof fn reaches_only_near(scale: Scale, spot: Point, point: Point, near: Int) {
  require near * scale.width_cm >= scale.reach_cm * 100
  require reaches(scale, spot, point)
  claim (point.x - spot.x).abs() < near and (point.y - spot.y).abs() < near

  (x, y) = ((point.x - spot.x).abs(), (point.y - spot.y).abs())
  prove squared_length(100 * near, 50, scale.width_cm)
      > (scale.reach_cm * 10_000) * (scale.reach_cm * 10_000) by {
    length_grows(scale.reach_cm * 10_000, 0, 100 * near * scale.width_cm, 0, 1)
  }

  prove squared_length(50, 100 * near, scale.width_cm)
    == squared_length(100 * near, 50, scale.width_cm)
  if x >= near {
    length_grows(100 * near, 50, 100 * x + 50, 100 * y + 50, scale.width_cm)
  }

  if y >= near {
    length_grows(50, 100 * near, 100 * x + 50, 100 * y + 50, scale.width_cm)
  }
}

proof fn length_grows(x: Int, y: Int, larger_x: Int, larger_y: Int, unit: Int) {
  require x.abs() <= larger_x.abs() and y.abs() <= larger_y.abs()
  claim squared_length(x, y, unit) <= squared_length(larger_x, larger_y, unit)

  prove x * x <= larger_x * larger_x
  prove y * y <= larger_y * larger_y
}
