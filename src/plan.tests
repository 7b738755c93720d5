const scale = Scale { width_cm: 200, reach_cm: 75 }

fn at(x: Int) -> Point { Point { x, y: 0 } }

// Checks a plan for a carpet in which only cells 0 and 30, on the top row, are filled.
fn passes(rounds: [List<Point>], first: Job, second: Job, team: TeamSize = 2) -> Bool {
  var job_at: List<Job> = List.filled(grid.cell_count, :bare)
  var flower_at: List<Flower?> = List.filled(grid.cell_count, none)
  (job_at[0], job_at[30]) = (first, second)
  (flower_at[0], flower_at[30]) = (:fern, :lotus)
  Plan { rounds: copy rounds, job_at }.passes_check(flower_at, scale, team)
}

test "a child may kneel on a cell before it's laid, but not then or later" {
  expect passes([[at(30)], [at(60)]], :laid(0, 0), :laid(1, 0))
  expect not passes([[at(30), at(60)]], :laid(0, 0), :laid(0, 1))
  expect not passes([[at(60)], [at(30)]], :laid(1, 0), :laid(0, 0))
}

test "a cell has to be in reach of its own child" {
  expect passes([[at(-20), at(60)]], :laid(0, 0), :laid(0, 1))
  expect not passes([[at(-20), at(60)]], :laid(0, 0), :laid(0, 0))
  expect not passes([[at(-20)]], :laid(0, 0), each(Job.laid(0, 1), Job.laid(1, 0)))
}

test "a filled cell is laid or marked" {
  expect passes([[at(-20)]], :laid(0, 0), :unreachable)
  expect not passes([[at(-20)]], :laid(0, 0), :bare)
}

test "a round has room for its children, and no more than the team has" {
  expect not passes([[at(-20), at(-25)]], :laid(0, 0), :unreachable)
  expect not passes([[at(-20), at(60)]], :laid(0, 0), :laid(0, 1), team: 1)
}
