// Puts the stages and their rounds together as a plan.
import ./carpet { Carpet }
import ./deadlock
import ./floor { Exits }
import ./grid
import ./plan { Job, Plan, Post, TeamSize }
import ./reach { Scale }
import ./rounds
import ./stages

// Lays each region whole.
pub fn plan_for(carpet: Carpet, scale: Scale, team: TeamSize) -> Plan {
  claim plan.is_safe(result, carpet, scale, team)
  claim plan.needs_every_mark(result, carpet, scale)
  claim result.wide.is_empty()

  checked_plan(carpet, scale, team, Set())
}

// Lays in parts the regions that `plan_for` marks.
pub fn plan_in_parts(carpet: Carpet, scale: Scale, team: TeamSize) -> Plan {
  claim plan.is_safe(result, carpet, scale, team)
  claim plan.needs_every_mark(result, carpet, scale)
  claim adds_parts_to(result, plan_for(carpet, scale, team), carpet)

  whole = plan_for(carpet, scale, team)
  if not whole.job_at.has(:unreachable) { return whole }

  found = checked_plan(carpet, scale, team, marked_regions(whole, carpet))
  for cell, job in found.job_at {
    if job is :unreachable and whole.job_at[cell] is not :unreachable {
      panic("a region that can be laid whole is marked")
    }
  }

  found
}

fn marked_regions(found: Plan, carpet: Carpet) -> Set<Size> {
  claim every cell, job in found.job_at {
    if job is :unreachable {
      carpet.region_at.get(cell) is some(some(region)) and result.has(region)
    }
  }

  claim every region in result {
    any cell, job in found.job_at {
      job is :unreachable and carpet.region_at.get(cell) is some(some(own)) and own == region
    }
  }

  var marked = Set<Size>()
  for cell, job in found.job_at {
    if job is :unreachable {
      marked.add(carpet.region_at[cell] else panic("a filled cell has a region"))
    }
  }

  marked
}

// What `whole` marks may be laid in parts. What it lays is still laid, and still whole. If it marks
// nothing, nothing changes.
pub spec fn adds_parts_to(found: Plan, whole: Plan, carpet: Carpet) -> Bool {
  (whole.job_at.has(:unreachable) or found == whole) and every cell, job in whole.job_at {
    (if job is :unreachable { plan.is_wide(found, carpet, cell) })
      and if job is :laid(_, _) {
        plan.lays(found, cell) and not plan.is_wide(found, carpet, cell)
      }
  }
}

fn checked_plan(carpet: Carpet, scale: Scale, team: TeamSize, wide: Set<Size>) -> Plan {
  // The search isn't proved, so these hold because each of its answers is checked.
  claim plan.is_safe(result, carpet, scale, team)
  claim plan.needs_every_mark(result, carpet, scale)
  claim identical(result.wide, wide)

  order = stages.order(carpet, scale, wide)
  found = Plan { ..share_out(order, carpet, scale, team), wide }
  if not found.passes_check(carpet, scale, team) { panic("the laying order isn't safe") }
  if not deadlock.explains(order.marks, found, carpet, scale) {
    panic("a region is marked for no reason")
  }

  proof deadlock.every_mark_is_needed(order.marks, found, carpet, scale)
  found
}

fn share_out(order: stages.Order, carpet: Carpet, scale: Scale, team: TeamSize) -> Plan {
  var found = Plan {
    rounds: [],
    job_at: List.filled(grid.cell_count, Job.bare),
    begun_in: List.filled(carpet.regions.size, none),
  }

  for mark in order.marks {
    for cell in carpet.regions[mark.region].cells { found.job_at[cell] = :unreachable }
  }

  var is_covered = List.filled(grid.cell_count, false)
  for stage in order.stages {
    for cell in stage.cells {
      is_covered[cell] = true
      region = carpet.region_at[cell] else panic("a filled cell has a region")
      if found.begun_in[region] is none { found.begun_in[region] = found.rounds.size }
    }

    exits = Exits.of(is_covered, scale)
    points = stage.cells.map(cell => grid.point_of(cell))
    for round in rounds.share(points, stage.spots, scale, team) {
      add_round(edit found, round, exits)
    }
  }

  found
}

fn add_round(edit found: Plan, round: [rounds.Patch], exits: Exits) {
  for child, patch in round {
    for point in patch.points.value {
      found.job_at[point.cell() else panic("a patch is on the carpet")] =
        :laid(found.rounds.size, child)
    }
  }

  found.rounds.push(round.map(patch => Post {
    spot: patch.spot,
    way_out: exits.way_from(patch.spot),
  }))
}
