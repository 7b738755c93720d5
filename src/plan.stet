// A laying order, and the rules that it has to keep. Nothing here knows how one is found.
import ./flowers { Flower }
import ./grid { Cell, Point }
import ./reach { Scale }

pub type TeamSize = Int where 1 <= it <= 40

// What happens to one cell. A cell that's unreachable stays bare.
pub type Job = bare | unreachable | laid(round: Size, child: Size)

// Each round has a spot for each child who works in it, and `job_at` has an item for each cell.
pub data Plan { rounds: List<List<Point>>, job_at: List<Job> }

pub fn Plan.job_under(self, point: Point) -> Job {
  if point.cell() is some(cell) { @job_at[cell] } else { :bare }
}

pub spec fn is_safe(plan: Plan, flower_at: [Flower?], scale: Scale, team: Int) -> Bool {
  plan.job_at.size == grid.cell_count
    and flower_at.size == grid.cell_count
    // Each filled cell is laid or marked, and no other cell is.
    and (every cell in 0..grid.cell_count {
      (plan.job_at[cell] is :bare) == (flower_at[cell] is none)
    })
    and (every cell in 0..grid.cell_count { is_laid_safely(plan, cell, scale) })
    and (every spots in plan.rounds { spots.size <= team and are_apart(spots, scale) })
}

// The cell is in its child's reach, and nobody kneels on it in that round or a later one.
spec fn is_laid_safely(plan: Plan, cell: Cell, scale: Scale) -> Bool {
  :laid(round, child) = (plan.job_at.get(cell) else :bare) else return true
  round < plan.rounds.size
    and child < plan.rounds[round].size
    and reach.reaches(scale, plan.rounds[round][child], grid.point_of(cell))
    and every later in round..plan.rounds.size {
      every spot in plan.rounds[later] { not reach.covers(scale, spot, grid.point_of(cell)) }
    }
}

spec fn are_apart(spots: [Point], scale: Scale) -> Bool {
  every i in 0..spots.size {
    every j in 0..i { not reach.overlap(scale, spots[i], spots[j]) }
  }
}

pub fn Plan.passes_check(self, flower_at: [Flower?], scale: Scale, team: TeamSize) -> Bool {
  claim result == is_safe(self, flower_at, scale, team)

  if @job_at.size != grid.cell_count or flower_at.size != grid.cell_count { return false }
  for cell in 0..grid.cell_count {
    if (@job_at[cell] is :bare) != (flower_at[cell] is none) { return false }
    if not @cell_passes(cell, scale) { return false }
  }

  @rounds.all(spots => spots.size <= team and not has_overlap(spots, scale))
}

fn Plan.cell_passes(self, cell: Cell, scale: Scale) -> Bool {
  require @job_at.size == grid.cell_count
  claim result == is_laid_safely(self, cell, scale)

  :laid(round, child) = @job_at[cell] else return true
  if round >= @rounds.size or child >= @rounds[round].size { return false }
  point = grid.point_of(cell)
  for later in round..@rounds.size {
    if @rounds[later].any(spot => scale.kneels_on(spot, point)) { return false }
  }

  scale.can_reach(@rounds[round][child], point)
}

fn has_overlap(spots: [Point], scale: Scale) -> Bool {
  claim result == not are_apart(spots, scale)

  for i in 0..spots.size {
    for j in 0..i {
      if scale.spots_overlap(spots[i], spots[j]) { return true }
    }
  }

  false
}
