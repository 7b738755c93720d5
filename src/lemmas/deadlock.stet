// Why no plan can lay all the pieces of a deadlock.
part of deadlock

pub proof fn every_mark_is_needed(marks: [Mark], found: Plan, carpet: Carpet, scale: Scale) {
  require are_explained(marks, found, carpet, scale)
  require plan.is_safe(found, carpet, scale, 40)
  claim plan.needs_every_mark(found, carpet, scale)

  prove every other: Plan {
    if plan.is_safe(other, carpet, scale, 40)
        and plan.splits_no_more(other, found)
        and plan.lays_all_of(other, found) {
      plan.lays_all_of(found, other)
    }
  } by {
    prove every cell in 0..grid.cell_count {
      if found.job_at[cell] is :unreachable { not plan.lays(other, cell) }
    } by {
      if found.job_at[cell] is :unreachable
          and carpet.region_at.get(cell) is some(some(region))
          and marks.first_where(mark => mark.region == region) is some(mark) {
        stays_bare(mark, found, other, carpet, scale, cell)
      }
    }
  }
}

// A plan that laid this cell of the marked region would lay the whole of its deadlock.
proof fn stays_bare(
  mark: Mark,
  found: Plan,
  other: Plan,
  carpet: Carpet,
  scale: Scale,
  cell: Cell,
) {
  require is_justified(mark, found, carpet, scale)
  require plan.is_safe(other, carpet, scale, 40), plan.lays_all_of(other, found)
  require plan.splits_no_more(other, found)
  require carpet.region_at.get(cell) is some(some(region)) and region == mark.region
  claim not plan.lays(other, cell)

  if plan.lays(other, cell) {
    none_is_last(mark.deadlock, found, other, carpet, scale, mark.deadlock.hard_cells[0])
  }
}

spec fn lays_group(other: Plan, deadlock: Deadlock) -> Bool {
  every hard in deadlock.hard_cells { plan.lays(other, hard) }
}

// Goes on to a piece of the group that's begun later, until it comes to the last. The child who
// lays that one's hard cell has a way out past the whole group, which can't be.
proof fn none_is_last(
  deadlock: Deadlock,
  found: Plan,
  other: Plan,
  carpet: Carpet,
  scale: Scale,
  hard: Cell,
) {
  require is_deadlock(deadlock, found, carpet, scale), plan.is_safe(other, carpet, scale, 40)
  require plan.splits_no_more(other, found), deadlock.hard_cells.has(hard)
  claim not lays_group(other, deadlock)
  decreases other.rounds.size - begun(other, carpet, hard)

  if not lays_group(other, deadlock) { return }

  // Each piece is begun in one of the rounds, so there is a last one.
  prove every each in deadlock.hard_cells {
    plan.closed_from(other, carpet, each) is some(start)
      and other.job_at[each] is :laid(round, _)
      and start <= round < other.rounds.size
  }

  prove every later in deadlock.hard_cells {
    begun(other, carpet, later) <= begun(other, carpet, hard)
  } by {
    if begun(other, carpet, later) > begun(other, carpet, hard) {
      none_is_last(deadlock, found, other, carpet, scale, later)
    }
  }

  if other.job_at[hard] is :laid(round, child) {
    post = other.rounds[round][child]

    // The child reaches the hard cell, so their spot is shut, and so is the end of their way out.
    prove shuts(deadlock, post.spot.x, post.spot.y)
    stays_shut(deadlock, found, carpet, scale, post, post.way_out.size - 1)
  }
}

spec fn begun(other: Plan, carpet: Carpet, cell: Int) -> Int {
  plan.closed_from(other, carpet, cell) else 0
}

// A way that starts on a shut spot, and keeps off the group, never leaves the shut spots.
proof fn stays_shut(
  deadlock: Deadlock,
  found: Plan,
  carpet: Carpet,
  scale: Scale,
  post: plan.Post,
  steps: Int,
) {
  require is_deadlock(deadlock, found, carpet, scale), plan.leads_out(post, scale)
  require shuts(deadlock, post.spot.x, post.spot.y), 0 <= steps < post.way_out.size
  require every point in post.way_out {
    every cell in 0..grid.cell_count {
      if is_in_group(deadlock, found, carpet, cell) {
        not reach.covers(scale, point, grid.point_of(cell))
      }
    }
  }

  spec here = post.way_out[steps]
  claim is_sealed(deadlock, found, carpet, scale, here.x, here.y)
    and not reach.is_beyond_carpet(scale, here)

  if steps > 0 { stays_shut(deadlock, found, carpet, scale, post, steps - 1) }
  prove shuts(deadlock, here.x, here.y)
}
