import ./fixtures { filled, ring }
import ./plan { Job }
import ./stages

const usual = Scale { width_cm: 200, reach_cm: 75 }

// The middle ring is too wide to lay, and walls in the disc. The rim can be lifted off.
fn stuck_carpet() -> Carpet { Carpet.of(filled([ring(0, 10), ring(10, 45), ring(45, 50)])) }

fn marking(regions: [Size], carpet: Carpet) -> Plan {
  job_at = carpet.region_at.map(here => if here is some(index) and regions.has(index) {
    Job.unreachable
  } else {
    Job.bare
  })

  Plan { rounds: [], job_at, begun_in: [] }
}

test "a deadlock only explains marks on its own regions" {
  carpet = stuck_carpet()
  found = stages.order(carpet, usual).deadlock
  expect found.explains(marking([1], carpet), carpet, usual)
  expect not found.explains(marking([0, 1, 2], carpet), carpet, usual)
  expect not Deadlock {}.explains(marking([1], carpet), carpet, usual)
}

test "a region that can be reached isn't in a deadlock" {
  carpet = stuck_carpet()
  var found = stages.order(carpet, usual).deadlock
  expect not found.explains(marking([1], carpet), carpet, Scale { ..usual, reach_cm: 125 })

  // Neither a cell of its own nor one of another region will do.
  found.hard_cells[2] = carpet.regions[each(2, 0)].anchor
  expect not found.explains(marking([1], carpet), carpet, usual)
}

test "open floor can't be called shut" {
  carpet = stuck_carpet()
  var found = stages.order(carpet, usual).deadlock
  if each(true, false) {
    found.shut[found.margin][found.margin] = true
  } else {
    found.shut = found.shut.map(row => row.map(_ => true))
  }

  expect not found.explains(marking([1], carpet), carpet, usual)
}
