// A laying order, and the rules that it has to keep. Nothing here knows how one is found.
import ./carpet { Carpet }
import ./grid { Cell, Point }
import ./reach { Scale }

pub type TeamSize = Int where 1 <= it <= 40

// What happens to one cell. A cell that's unreachable stays bare.
pub type Job = bare | unreachable | laid(round: Size, child: Size)

// Where one child kneels in one round. `way_out` leads from there off the carpet, a cell at a time.
pub data Post { spot: Point, way_out: List<Point> }

// Each round has a post for each child who works in it, and `job_at` has an item for each cell.
// `begun_in` has the round in which each region is begun, or none if it stays bare. `wide` has the
// regions that may be laid in parts.
pub data Plan {
  rounds: List<List<Post>>,
  job_at: List<Job>,
  begun_in: List<Size?>,
  wide: Set<Size> = Set(),
}

pub fn Plan.job_under(self, point: Point) -> Job {
  if point.cell() is some(cell) { @job_at[cell] } else { :bare }
}

pub fn Plan.has_wide_region_at(self, carpet: Carpet, cell: Cell) -> Bool {
  claim result == is_wide(self, carpet, cell)

  carpet.region_at.get(cell) is some(some(region)) and @wide.has(region)
}

pub spec fn is_safe(plan: Plan, carpet: Carpet, scale: Scale, team: Int) -> Bool {
  plan.job_at.size == grid.cell_count
    and carpet.flower_at.size == grid.cell_count
    // Each filled cell is laid or marked, and no other cell is.
    and (every cell in 0..grid.cell_count {
      (plan.job_at[cell] is :bare) == (carpet.flower_at[cell] is none)
    })
    and (every cell in 0..grid.cell_count { is_laid_safely(plan, carpet, cell, scale) })
    and (every posts in plan.rounds { posts.size <= team and are_apart(posts, scale) })
    and (every round, posts in plan.rounds {
      every post in posts {
        leads_out(post, scale)
          and every point in post.way_out { is_clear(plan, carpet, scale, round, point) }
      }
    })
}

// The round in which this cell's region is begun.
spec fn start_of(plan: Plan, carpet: Carpet, cell: Int) -> Size? {
  some(some(region)) = carpet.region_at.get(cell) else return none
  plan.begun_in.get(region) else none
}

pub spec fn is_wide(plan: Plan, carpet: Carpet, cell: Int) -> Bool {
  carpet.region_at.get(cell) is some(some(region)) and plan.wide.has(region)
}

// The round from which everyone keeps off this cell. That's when its region is begun, or in a wide
// region, when the cell itself is laid.
pub spec fn closed_from(plan: Plan, carpet: Carpet, cell: Int) -> Size? {
  if not is_wide(plan, carpet, cell) { return start_of(plan, carpet, cell) }
  if plan.job_at.get(cell) is some(:laid(round, _)) { round } else { none }
}

// A cell is laid exactly if its region is begun. It isn't laid before that, and is in its child's
// reach.
spec fn is_laid_safely(plan: Plan, carpet: Carpet, cell: Cell, scale: Scale) -> Bool {
  :laid(round, child) =
    (plan.job_at.get(cell) else :bare) else return start_of(plan, carpet, cell) is none
  start_of(plan, carpet, cell) is some(start)
    and start <= round < plan.rounds.size
    and child < plan.rounds[round].size
    and reach.reaches(scale, plan.rounds[round][child].spot, grid.point_of(cell))
}

// A child at this point would cover no part of a cell that's closed by this round.
spec fn is_clear(plan: Plan, carpet: Carpet, scale: Scale, round: Int, point: Point) -> Bool {
  every cell in 0..grid.cell_count {
    if closed_from(plan, carpet, cell) is some(start) and start <= round {
      not reach.covers(scale, point, grid.point_of(cell))
    }
  }
}

// Each step is straight up, down, left or right. So a child between two points is no nearer to any
// cell than at one of them.
pub spec fn leads_out(post: Post, scale: Scale) -> Bool {
  way = post.way_out
  way.size > 0
    and way[0] == post.spot
    and reach.is_beyond_carpet(scale, way[way.size - 1])
    and every i in 1..way.size {
      (way[i].x - way[i - 1].x).abs() + (way[i].y - way[i - 1].y).abs() == 1
    }
}

spec fn are_apart(posts: [Post], scale: Scale) -> Bool {
  every i in 0..posts.size {
    every j in 0..i { not reach.overlap(scale, posts[i].spot, posts[j].spot) }
  }
}

// Nothing that this plan marks can be laid along with all that it lays, even by the largest team,
// and with any of its wide regions in parts.
pub spec fn needs_every_mark(plan: Plan, carpet: Carpet, scale: Scale) -> Bool {
  every other: Plan {
    if is_safe(other, carpet, scale, 40)
        and splits_no_more(other, plan)
        and lays_all_of(other, plan) {
      lays_all_of(plan, other)
    }
  }
}

pub spec fn splits_no_more(plan: Plan, other: Plan) -> Bool {
  every region in plan.wide { other.wide.has(region) }
}

pub spec fn lays_all_of(plan: Plan, other: Plan) -> Bool {
  every cell in 0..grid.cell_count {
    if lays(other, cell) { lays(plan, cell) }
  }
}

pub spec fn lays(plan: Plan, cell: Int) -> Bool { plan.job_at.get(cell) is some(:laid(_, _)) }

// The harms that those rules are there to prevent.
pub proof fn nobody_kneels_or_steps_on_petals(
  plan: Plan,
  carpet: Carpet,
  scale: Scale,
  team: Int,
  cell: Cell,
) {
  require is_safe(plan, carpet, scale, team)
  claim if plan.job_at[cell] is :laid(round, _) {
    every later in round..plan.rounds.size {
      every post in plan.rounds[later] {
        not reach.covers(scale, post.spot, grid.point_of(cell))
          and every point in post.way_out { not reach.covers(scale, point, grid.point_of(cell)) }
      }
    }
  }
}

pub proof fn nobody_kneels_or_steps_on_a_begun_whole_region(
  plan: Plan,
  carpet: Carpet,
  scale: Scale,
  team: Int,
  first: Cell,
  cell: Cell,
) {
  require is_safe(plan, carpet, scale, team), not is_wide(plan, carpet, first)
  require carpet.region_at.get(first) == carpet.region_at.get(cell)
  claim if plan.job_at[first] is :laid(round, _) {
    every later in round..plan.rounds.size {
      every post in plan.rounds[later] {
        every point in post.way_out { not reach.covers(scale, point, grid.point_of(cell)) }
      }
    }
  }
}

pub proof fn no_region_is_half_laid(
  plan: Plan,
  carpet: Carpet,
  scale: Scale,
  team: Int,
  one: Cell,
  other: Cell,
) {
  require is_safe(plan, carpet, scale, team)
  require carpet.region_at.get(one) == carpet.region_at.get(other)
  claim (plan.job_at[one] is :laid(_, _)) == (plan.job_at[other] is :laid(_, _))
}

pub proof fn nothing_is_marked_if_a_plan_lays_it_all(
  plan: Plan,
  other: Plan,
  carpet: Carpet,
  scale: Scale,
  team: Int,
) {
  require is_safe(plan, carpet, scale, team), needs_every_mark(plan, carpet, scale)
  require is_safe(other, carpet, scale, 40), splits_no_more(other, plan)
  require not other.job_at.has(:unreachable)
  claim not plan.job_at.has(:unreachable)
}

pub fn Plan.passes_check(self, carpet: Carpet, scale: Scale, team: TeamSize) -> Bool {
  claim result == is_safe(self, carpet, scale, team)

  if @job_at.size != grid.cell_count or carpet.flower_at.size != grid.cell_count { return false }
  starts = List.filled_by(grid.cell_count, cell => @closed_at(carpet, cell))
  for cell in 0..grid.cell_count {
    if (@job_at[cell] is :bare) != (carpet.flower_at[cell] is none) { return false }
    if not @cell_passes(carpet, cell, scale) { return false }
  }

  for round, posts in @rounds {
    if posts.size > team or has_overlap(posts, scale) { return false }
    for post in posts {
      if not post.has_whole_way(scale) { return false }
      if post.way_out.any(point => is_blocked(point, starts, round, scale)) { return false }
    }
  }

  true
}

fn Plan.start_at(self, carpet: Carpet, cell: Cell) -> Size? {
  claim result == start_of(self, carpet, cell)

  region = try (carpet.region_at.get(cell) else none)
  @begun_in.get(region) else none
}

fn Plan.closed_at(self, carpet: Carpet, cell: Cell) -> Size? {
  claim result == closed_from(self, carpet, cell)

  if not @has_wide_region_at(carpet, cell) { return @start_at(carpet, cell) }
  if @job_at.get(cell) is some(:laid(round, _)) { round } else { none }
}

fn Plan.cell_passes(self, carpet: Carpet, cell: Cell, scale: Scale) -> Bool {
  require @job_at.size == grid.cell_count
  claim result == is_laid_safely(self, carpet, cell, scale)

  :laid(round, child) = @job_at[cell] else return @start_at(carpet, cell) is none
  start = @start_at(carpet, cell) else return false
  start <= round < @rounds.size
    and child < @rounds[round].size
    and scale.can_reach(@rounds[round][child].spot, grid.point_of(cell))
}

fn is_blocked(point: Point, starts: [Size?], round: Size, scale: Scale) -> Bool {
  require starts.size == grid.cell_count

  scale.kneels_on_any(point, cell => starts[cell] is some(start) and start <= round)
}

fn Post.has_whole_way(self, scale: Scale) -> Bool {
  claim result == leads_out(self, scale)

  end = @way_out.last() else return false
  for i in 1..@way_out.size {
    (from, to) = (@way_out[i - 1], @way_out[i])
    if (to.x - from.x).abs() + (to.y - from.y).abs() != 1 { return false }
  }

  @way_out[0] == @spot and scale.is_outside(end)
}

fn has_overlap(posts: [Post], scale: Scale) -> Bool {
  claim result == not are_apart(posts, scale)

  for i in 0..posts.size {
    for j in 0..i {
      if scale.spots_overlap(posts[i].spot, posts[j].spot) { return true }
    }
  }

  false
}
