import ./fixtures { usual_scale }
import ./flowers { Flower }

fn at(x: Int) -> Point { Point { x, y: 0 } }

// Only cells 0 and 30, on the top row, are filled. They're in these two regions.
fn two_cells(regions: (Size, Size)) -> Carpet {
  var region_at: List<Size?> = List.filled(grid.cell_count, none)
  var flower_at: List<Flower?> = List.filled(grid.cell_count, none)
  (region_at[0], region_at[30]) = regions
  (flower_at[0], flower_at[30]) = (:fern, :lotus)
  Carpet { regions: [], region_at, flower_at }
}

fn leaving_upward(spot: Point) -> Post {
  Post {
    spot,
    way_out: List.filled_by(spot.y + 12, steps => Point { x: spot.x, y: spot.y - steps }),
  }
}

// Each cell is a region, which is begun when it's laid.
fn plan_of(rounds: [List<Point>], first: Job, second: Job) -> Plan {
  var job_at: List<Job> = List.filled(grid.cell_count, :bare)
  (job_at[0], job_at[30]) = (first, second)
  var begun_in = List<Size?>()
  for job in [first, second] {
    begun_in.push(if job is :laid(round, _) { round } else { none })
  }

  Plan { rounds: rounds.map(spots => spots.map(leaving_upward)), job_at, begun_in }
}

fn passes(rounds: [List<Point>], first: Job, second: Job, team: TeamSize = 2) -> Bool {
  plan_of(rounds, first, second).passes_check(two_cells((0, 1)), usual_scale, team)
}

test "a child may kneel on a cell before it's laid, but not then or later" {
  expect passes([[at(30)], [at(60)]], :laid(0, 0), :laid(1, 0))
  expect not passes([[at(30), at(60)]], :laid(0, 0), :laid(0, 1))
  expect not passes([[at(60)], [at(30)]], :laid(1, 0), :laid(0, 0))
}

test "a cell has to be in reach of its own child" {
  expect passes([[at(-20), at(60)]], :laid(0, 0), :laid(0, 1))
  expect not passes([[at(-20), at(60)]], :laid(0, 0), :laid(0, 0))
  expect not passes([[at(-20)]], :laid(0, 0), each(Job.laid(0, 1), Job.laid(1, 0)))
}

test "a filled cell is laid or marked" {
  expect passes([[at(-20)]], :laid(0, 0), :unreachable)
  expect not passes([[at(-20)]], :laid(0, 0), :bare)
}

test "a round has room for its children, and no more than the team has" {
  expect not passes([[at(-20), at(-25)]], :laid(0, 0), :unreachable)
  expect not passes([[at(-20), at(60)]], :laid(0, 0), :laid(0, 1), team: 1)
}

test "a region isn't laid in part, or knelt on once it's begun" {
  one_region = two_cells((0, 0))
  expect plan_of([[at(-20)], [at(60)]], :laid(0, 0), :laid(1, 0))
    .passes_check(one_region, usual_scale, 2)
  expect not plan_of([[at(30)], [at(60)]], :laid(0, 0), :laid(1, 0))
    .passes_check(one_region, usual_scale, 2)
  expect not plan_of([[at(-20)]], :laid(0, 0), :unreachable)
    .passes_check(one_region, usual_scale, 2)
  expect not plan_of([[at(60)]], :unreachable, :laid(0, 0)).passes_check(one_region, usual_scale, 2)
}

// Both cells are in one region, which may be laid in parts.
fn passes_in_parts(rounds: [List<Point>], first: Job, second: Job) -> Bool {
  Plan { ..plan_of(rounds, first, second), wide: Set.of([0]) }.passes_check(
    two_cells((0, 0)),
    usual_scale,
    2,
  )
}

test "a cell of a wide region may be knelt on until the round in which it's laid" {
  expect passes_in_parts([[at(30)], [at(60)]], :laid(0, 0), :laid(1, 0))
  expect not passes_in_parts([[at(30), at(60)]], :laid(0, 0), :laid(0, 1))
  expect not passes_in_parts([[at(-20)], [at(0)]], :laid(0, 0), :laid(1, 0))
}

test "a wide region is finished, or left wholly bare" {
  expect passes_in_parts([], :unreachable, :unreachable)
  expect not passes_in_parts([[at(-20)]], :laid(0, 0), :unreachable)
  expect not passes_in_parts([[at(60)]], :unreachable, :laid(0, 0))
}

test "one region's being wide doesn't let anyone kneel on another" {
  found = Plan { ..plan_of([[at(30)], [at(60)]], :laid(0, 0), :laid(1, 0)), wide: Set.of([1]) }
  expect not found.passes_check(two_cells((0, 0)), usual_scale, 2)
}

// Cell 30 is laid from a spot that's 30 cm below it, and its child leaves by this way.
fn passes_with_way(way_out: [Point]) -> Bool {
  var found = plan_of([[Point { x: 30, y: 15 }]], :unreachable, :laid(0, 0))
  found.rounds[0][0].way_out = copy way_out
  found.passes_check(two_cells((0, 1)), usual_scale, 1)
}

test "a way out is unbroken, misses the petals, and goes from the spot right off the carpet" {
  // The last of these is the first that's 20 cm past the edge.
  leftward = List.filled_by(42, steps => Point { x: 30 - steps, y: 15 })
  expect passes_with_way(leftward)
  expect not passes_with_way(leftward[..41]) and not passes_with_way(leftward[1..])
  expect not passes_with_way(leftward[..9] + leftward[10..]) and not passes_with_way([])
  expect not passes_with_way(leaving_upward(leftward[0]).way_out)
}

test "a way out is as wide as a spot" {
  sideways = each(10, 11)
  along = List.filled_by(sideways, steps => Point { x: 30 + steps, y: 15 })
  way_out = along + leaving_upward(Point { x: 30 + sideways, y: 15 }).way_out
  expect passes_with_way(way_out) == (sideways == 11)
}
