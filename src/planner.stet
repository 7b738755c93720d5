// Puts the stages and their rounds together as a plan.
import ./carpet { Carpet }
import ./deadlock
import ./floor { Exits }
import ./grid
import ./plan { Job, Plan, Post, TeamSize }
import ./reach { Scale }
import ./rounds
import ./stages

pub fn plan_for(carpet: Carpet, scale: Scale, team: TeamSize) -> Plan {
  // The search isn't proved, so these hold because each of its answers is checked.
  claim plan.is_safe(result, carpet, scale, team)
  claim plan.needs_every_mark(result, carpet, scale)

  order = stages.order(carpet, scale)
  found = share_out(order, carpet, scale, team)
  if not found.passes_check(carpet, scale, team) { panic("the laying order isn't safe") }
  if not deadlock.explains(order.marks, found, carpet, scale) {
    panic("a region is marked for no reason")
  }

  proof deadlock.every_mark_is_needed(order.marks, found, carpet, scale)
  found
}

fn share_out(order: stages.Order, carpet: Carpet, scale: Scale, team: TeamSize) -> Plan {
  var found = Plan {
    rounds: [],
    job_at: List.filled(grid.cell_count, Job.bare),
    begun_in: List.filled(carpet.regions.size, none),
  }

  for mark in order.marks {
    for cell in carpet.regions[mark.region].cells { found.job_at[cell] = :unreachable }
  }

  var is_covered = List.filled(grid.cell_count, false)
  for stage in order.stages {
    for cell in stage.cells {
      is_covered[cell] = true
      region = carpet.region_at[cell] else panic("a filled cell has a region")
      if found.begun_in[region] is none { found.begun_in[region] = found.rounds.size }
    }

    exits = Exits.of(is_covered, scale)
    points = stage.cells.map(cell => grid.point_of(cell))
    for round in rounds.share(points, stage.spots, scale, team) {
      add_round(edit found, round, exits)
    }
  }

  found
}

fn add_round(edit found: Plan, round: [rounds.Patch], exits: Exits) {
  for child, patch in round {
    for point in patch.points {
      found.job_at[point.cell() else panic("a patch is on the carpet")] =
        :laid(found.rounds.size, child)
    }
  }

  found.rounds.push(round.map(patch => Post {
    spot: patch.spot,
    way_out: exits.way_from(patch.spot),
  }))
}
