import ./fixtures { disc, filled, ring, usual_scale }
import ./plan { Job }
import ./stages

// The middle ring is too wide to lay, and walls in the disc. The rim can be lifted off.
fn stuck_carpet() -> Carpet { Carpet.of(filled([ring(0, 10), ring(10, 45), ring(45, 50)])) }

// The check only asks which cells are laid and which are marked, and which regions are wide.
fn marking(regions: [Size], carpet: Carpet) -> Plan {
  job_at: List<Job> = carpet.region_at.map(here => match here {
    some(index) => if regions.has(index) { Job.unreachable } else { Job.laid(0, 0) }
    none => Job.bare
  })

  Plan { rounds: [], job_at, begun_in: [] }
}

test "a deadlock only explains a mark on one of its own regions" {
  carpet = stuck_carpet()
  found = stages.order(carpet, usual_scale).marks
  expect explains(found, marking([1], carpet), carpet, usual_scale)
  expect not explains(found, marking([0, 1, 2], carpet), carpet, usual_scale)
  expect not explains([], marking([1], carpet), carpet, usual_scale)
  expect not explains([Mark { ..found[0], region: 2 }], marking([2], carpet), carpet, usual_scale)
}

test "a deadlock explains nothing if another of its regions is left bare" {
  // The disc is only walled in if the wide ring is laid.
  carpet = stuck_carpet()
  ring_mark = stages.order(carpet, usual_scale).marks[0]
  disc_mark = Mark { ..ring_mark, region: 0 }
  expect explains([disc_mark], marking([0], carpet), carpet, usual_scale)
  expect not explains([ring_mark, disc_mark], marking([0, 1], carpet), carpet, usual_scale)
}

test "a region that can be reached isn't in a deadlock" {
  carpet = stuck_carpet()
  var found = stages.order(carpet, usual_scale).marks
  expect not explains(found, marking([1], carpet), carpet, Scale { ..usual_scale, reach_cm: 125 })

  // Neither a cell of the rim will do, nor one of the wide ring that's next to the rim.
  found[0].deadlock.hard_cells.push(each(carpet.regions[2].anchor, carpet.regions[1].cells[0]))
  expect not explains(found, marking([1], carpet), carpet, usual_scale)
}

test "open floor can't be called shut" {
  carpet = stuck_carpet()
  var found = stages.order(carpet, usual_scale).marks
  edit deadlock = found[0].deadlock
  if each(true, false) {
    deadlock.shut[deadlock.margin][deadlock.margin] = true
  } else {
    deadlock.shut = deadlock.shut.map(row => row.map(_ => true))
  }

  expect not explains(found, marking([1], carpet), carpet, usual_scale)
}

test "a cell that's out of reach doesn't stand for the rest of a wide region" {
  carpet = stuck_carpet()
  found = stages.order(carpet, usual_scale).marks
  expect not explains(
    found,
    Plan { ..marking([1], carpet), wide: Set.of([1]) },
    carpet,
    usual_scale,
  )
}

test "a wide region is in a deadlock if all of its cells are out of reach" {
  carpet = Carpet.of(disc(:fern))
  scale = Scale { width_cm: 1000, reach_cm: each(35, 40) }
  var found = stages.order(carpet, scale).marks
  found[0].deadlock.hard_cells = carpet.regions[0].cells
  expect explains(found, Plan { ..marking([0], carpet), wide: Set.of([0]) }, carpet, scale)
    == (scale.reach_cm == 35)
}
