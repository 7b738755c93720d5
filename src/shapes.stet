// Rings, arcs and petals, and the cells that they cover.
import math { pi, tau }
import ./grid { Cell, Point }

pub type Kind = ring | arc | petal

// A distance from the center, in cells.
pub type Radius = Int where 0 <= it <= grid.radius

// More repeats than this would be too fine for the cells.
pub const max_repeats = 32
pub type Repeats = Int where 1 <= it <= max_repeats

// How wide each repeat is, as a percentage of its share of the circle.
pub type Girth = Int where 10 <= it <= 200

// How far the shape is turned clockwise, in eighths of the angle between two repeats.
pub const turn_steps = 8
pub type Turn = Int where 0 <= it < turn_steps

// A ring goes all the way around, so it ignores `repeats`, `girth` and `turn`.
pub data Shape {
  kind: Kind,
  inner: Radius,
  outer: Radius,
  repeats: Repeats = 1,
  girth: Girth = 100,
  turn: Turn = 0,
} where inner < outer, "the inner edge has to be inside the outer one"

// The cells on a diagonal can be exactly on an edge, where rounding would decide for each of them
// differently. This is far more than that rounding, and far less than a cell.
const hair = 1e-9

// Returns which repeat covers this point, counting clockwise from the top. Where two would overlap,
// the nearer one has it, or the clockwise one if they're equally near.
pub fn Shape.repeat_at(self, point: Point) -> Int? {
  distance = point.distance_from_center()
  if not F64(@inner) <= distance < F64(@outer) { return none }
  if @kind is :ring { return 0 }

  spacing = @spacing()
  position = @position_of(point)
  nearest = (position + hair).round()
  angle = (position - nearest).abs() * spacing
  is_covered = if @kind is :petal {
    @petal_covers(along: distance * angle.cos(), across: distance * angle.sin())
  } else {
    angle <= spacing / 2.0 * F64(@girth) / 100.0 + hair
  }

  if not is_covered { return none }
  (nearest.to_int() else panic("a bearing is finite")).floor_mod(@repeats)
}

// The angle from one repeat to the next.
fn Shape.spacing(self) -> F64 { tau / F64(@repeats) }

// Returns how many repeats clockwise this point is from the middle of the first.
fn Shape.position_of(self, point: Point) -> F64 {
  point.bearing() / @spacing() - F64(@turn) / F64(turn_steps)
}

// How many shares the circle is cut into to give a repeat its width. With very few repeats, a full
// share of the circle would be a blob and not a petal.
fn Shape.shares(self) -> F64 {
  F64(if @kind is :petal { max(@repeats, 6) } else { @repeats })
}

// A petal is pointed at both ends. `along` is measured from the carpet's center along the petal's
// middle line, and `across` from that line.
fn Shape.petal_covers(self, along: F64, across: F64) -> Bool {
  progress = (along - F64(@inner)) / F64(@outer - @inner)
  share = pi * F64(@inner + @outer) / @shares()
  widest = share / 2.0 * F64(@girth) / 100.0
  across <= widest * 4.0 * progress * (1.0 - progress)
}

// Where a cell lies on its repeat, whatever the shape's turn and number of repeats. `distance` is
// in cells from the center, and `aside` is in shares, clockwise from the repeat's middle.
pub type Place { distance: F64, aside: F64 }

pub fn Shape.place_of(self, cell: Cell, repeat: Int) -> Place {
  point = grid.point_of(cell)
  circles = (@position_of(point) - F64(repeat)) / F64(@repeats)
  Place { distance: point.distance_from_center(), aside: (circles - circles.round()) * @shares() }
}

pub fn Shape.cell_at(self, repeat: Int, place: Place) -> Cell {
  middle = (F64(repeat) + F64(@turn) / F64(turn_steps)) * @spacing()
  grid.cell_near(middle + place.aside * tau / @shares(), place.distance)
}

// Something about a shape that the user can adjust.
pub table Setting | title: Str {
  inner           | "Inner edge"
  outer           | "Outer edge"
  repeats         | "Repeats"
  girth           | "Girth"
  turn            | "Turn"
}

pub fn Kind.settings(self) -> List<Setting> {
  if self is :ring { [:inner, :outer] } else { copy Setting.all[..] }
}

// Returns the shape with a setting moved by so many steps, or none if it can't go that far.
pub fn Shape.adjusted(self, setting: Setting, steps: Int) -> Shape? {
  match setting {
    :inner => @with_edges(@inner + steps, @outer)
    :outer => @with_edges(@inner, @outer + steps)
    :repeats => Shape { ..self, repeats: try Repeats.of(@repeats + steps) }
    :girth => Shape { ..self, girth: try Girth.of(@girth + 10 * steps) }
    :turn => Shape { ..self, turn: (@turn + steps).floor_mod(turn_steps) }
  }
}

fn Shape.with_edges(self, inner: Int, outer: Int) -> Shape? {
  if 0 <= inner < outer <= grid.radius { Shape { ..self, inner, outer } } else { none }
}
