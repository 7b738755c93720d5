// Finds where a child can kneel, given the cells that have petals on them.
import ./grid { Cell, Point }
import ./reach { Scale }

// The square around the carpet, with enough floor outside it to walk all the way around.
pub type Room { pub readonly margin: Int }

pub fn Room.around(scale: Scale) -> Room {
  Room { margin: scale.cells_in(reach.spot_radius_cm) + 1 }
}

pub fn Room.side(self) -> Int { grid.side + 2 * @margin }

fn Room.index(self, x: Int, y: Int) -> Int { (y + @margin) * @side() + x + @margin }

pub fn Room.point_at(self, index: Int) -> Point {
  Point { x: index % @side() - @margin, y: index / @side() - @margin }
}

// Where a run of cells or spots starts, and the position after its end.
pub type Run = (Int, Int)

// Returns the spots that are on bare floor, are right up against petals, and have a way out that's
// as wide as a spot. Any other spot with a way out is farther from every petal than one of these.
pub fn edge_spots(is_covered: [Bool], scale: Scale) -> List<Point> {
  room = Room.around(scale)
  is_blocked = blocked_spots(is_covered, scale, room)
  (first, last) = (-room.margin, grid.side - 1 + room.margin)
  var is_seen = List.filled(is_blocked.size, false), edge = List<Point>()
  var pending: List<Point> = [Point { x: first, y: first }]
  is_seen[0] = true
  while pending.pop() is some(spot) {
    var is_at_edge = false
    for (x, y) in [
      (spot.x - 1, spot.y),
      (spot.x + 1, spot.y),
      (spot.x, spot.y - 1),
      (spot.x, spot.y + 1),
    ] {
      if not (first <= x <= last and first <= y <= last) { continue }
      index = room.index(x, y)
      if is_blocked[index] {
        is_at_edge = true
      } else if not replace(edit is_seen[index], true) {
        pending.push(Point { x, y })
      }
    }

    if is_at_edge { edge.push(spot) }
  }

  edge
}

// The shortest ways out of the room. `steps` has each spot's distance from the room's edge, or none
// if it's on petals or walled in.
pub type Exits { room: Room, steps: List<Size?> }

pub fn Exits.of(is_covered: [Bool], scale: Scale) -> Exits {
  room = Room.around(scale)
  is_blocked = blocked_spots(is_covered, scale, room)
  side = room.side()
  var steps: List<Size?> = List.filled(side * side, none), frontier = List<Int>()
  for at in 0..side {
    for index in [at, at * side, at * side + side - 1, (side - 1) * side + at] {
      if replace(edit steps[index], 0) is none { frontier.push(index) }
    }
  }

  // A step off one side of the room lands on the opposite edge, which is done already.
  var count = 0
  while not frontier.is_empty() {
    count += 1
    for from in replace(edit frontier, []) {
      for index in [from - 1, from + 1, from - side, from + side] {
        if 0 <= index < steps.size and steps[index] is none and not is_blocked[index] {
          steps[index] = count
          frontier.push(index)
        }
      }
    }
  }

  Exits { room, steps }
}

// Returns the points from this spot to the room's edge.
pub fn Exits.way_from(self, spot: Point) -> List<Point> {
  var way: List<Point> = [spot], here = spot
  for left in reverse 0..(@steps_at(here) else panic("a spot has a way out")) {
    here = here.beside().first_where(next => @steps_at(next) == left) else panic("a step leads on")
    way.push(here)
  }

  way
}

// Returns whether each spot in the room has a way out.
pub fn Exits.open_spots(self) -> List<Bool> { @steps.map(steps => steps is not none) }

fn Exits.steps_at(self, spot: Point) -> Size? { @steps[@room.index(spot.x, spot.y)] }

// Each run of covered cells blocks a run of spots in each row near it. Only the ends of those are
// recorded, and a running total then fills them in.
fn blocked_spots(is_covered: [Bool], scale: Scale, room: Room) -> List<Bool> {
  widths = half_widths((spot, point) => scale.kneels_on(spot, point))
  var changes = List.filled(room.side() * room.side(), 0)
  for y in 0..grid.side {
    for (start, end) in runs(is_covered[y * grid.side..(y + 1) * grid.side]) {
      for down in 1 - widths.size..widths.size {
        changes[room.index(start - widths[down.abs()], y + down)] += 1
        changes[room.index(end + widths[down.abs()], y + down)] -= 1
      }
    }
  }

  var total = 0
  changes.map(change => {
    total += change
    total > 0
  })
}

// Returns the spots that these cells block, by their indexes in the room.
pub fn footprint(cells: [Cell], scale: Scale) -> List<Run> {
  room = Room.around(scale)
  widths = half_widths((spot, point) => scale.kneels_on(spot, point))
  var blocked = List<Run>()
  for (start, end) in joined(cells.map(cell => {
    point = grid.point_of(cell)
    index = room.index(point.x, point.y)
    (index, index + 1)
  })) {
    for down in 1 - widths.size..widths.size {
      (shift, width) = (down * room.side(), widths[down.abs()])
      blocked.push((start + shift - width, end + shift + width))
    }
  }

  joined(blocked)
}

// Makes one run of any that overlap or meet.
fn joined(take pieces: List<Run>) -> List<Run> {
  pieces.sort_by_int(piece => piece.0)
  var whole = List<Run>()
  for (start, end) in pieces {
    if edit whole.last() is some(last) and start <= last.1 {
      last.1 = max(last.1, end)
    } else {
      whole.push((start, end))
    }
  }

  whole
}

// Returns how far a circle around a spot extends sideways in its middle row, and in each row from
// there down.
pub fn half_widths(is_inside: fn(Point, Point) -> Bool) -> List<Int> {
  middle = Point { x: 0, y: 0 }
  var widths = List<Int>()
  while is_inside(middle, Point { x: 0, y: widths.size }) {
    var width = 0
    while is_inside(middle, Point { x: width + 1, y: widths.size }) { width += 1 }
    widths.push(width)
  }

  widths
}

// Returns the runs of covered cells.
fn runs(row: [Bool]) -> List<Run> {
  var found = List<Run>(), start = 0
  for x, is_covered in row {
    if not is_covered {
      start = x + 1
    } else if x + 1 == row.size or not row[x + 1] {
      found.push((start, x + 1))
    }
  }

  found
}

// Returns each cell's `stretch` from the nearest of these spots. It's only exact for the cells that
// are in reach, and is too large for the others.
pub fn least_stretches(spots: [Point], scale: Scale) -> List<Int> {
  limit = scale.cells_in(scale.reach_cm)
  var least = List.filled(grid.cell_count, Int.max_value())
  for spot in spots {
    for y in max(spot.y - limit, 0)..min(spot.y + limit + 1, grid.side) {
      for x in max(spot.x - limit, 0)..min(spot.x + limit + 1, grid.side) {
        cell = y * grid.side + x
        least[cell] = min(least[cell], reach.stretch(spot, Point { x, y }))
      }
    }
  }

  least
}
