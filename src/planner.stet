// Puts the stages and their rounds together as a plan.
import ./carpet { Carpet }
import ./floor { Exits }
import ./grid
import ./plan { Job, Plan, Post, TeamSize }
import ./reach { Scale }
import ./rounds
import ./stages

pub fn plan_for(carpet: Carpet, scale: Scale, team: TeamSize) -> Plan {
  // The search isn't proved, so this holds because each of its answers is checked.
  claim plan.is_safe(result, carpet, scale, team)

  found = search(carpet, scale, team)
  if not found.passes_check(carpet, scale, team) { panic("the laying order isn't safe") }
  found
}

fn search(carpet: Carpet, scale: Scale, team: TeamSize) -> Plan {
  order = stages.order(carpet, scale)
  var found = Plan {
    rounds: [],
    job_at: List.filled(grid.cell_count, Job.bare),
    begun_in: List.filled(carpet.regions.size, none),
  }

  for index in order.unreachable {
    for cell in carpet.regions[index].cells { found.job_at[cell] = :unreachable }
  }

  var is_covered = List.filled(grid.cell_count, false)
  for stage in order.stages {
    for index in stage.regions {
      found.begun_in[index] = found.rounds.size
      for cell in carpet.regions[index].cells { is_covered[cell] = true }
    }

    exits = Exits.of(is_covered, scale)
    points =
      stage.regions.flat_map(index => carpet.regions[index].cells.map(cell => grid.point_of(cell)))
    for round in rounds.share(points, stage.spots, scale, team) {
      add_round(edit found, round, exits)
    }
  }

  found
}

fn add_round(edit found: Plan, round: [rounds.Patch], exits: Exits) {
  for child, patch in round {
    for point in patch.points {
      found.job_at[point.cell() else panic("a patch is on the carpet")] =
        :laid(found.rounds.size, child)
    }
  }

  found.rounds.push(round.map(patch => Post {
    spot: patch.spot,
    way_out: exits.way_from(patch.spot),
  }))
}
