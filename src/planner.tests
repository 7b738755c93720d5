import ./design { Design, Layer }
import ./fixtures { filled, ring }
import ./grid { Point }
import ./sample
import ./shapes

const usual = Scale { width_cm: 200, reach_cm: 75 }

fn patch_sizes(found: Plan, round: Size) -> List<Int> {
  List.filled_by(
    found.rounds[round].size,
    child => found.job_at.count(job => job == :laid(round, child)),
  )
}

test "a team shares a ring evenly, in one round" {
  found = plan_for(Carpet.of(filled([ring(25, 30)])), usual, 6)
  expect found.rounds.size == 1 and found.rounds[0].size == 6
  sizes = patch_sizes(found, 0)
  expect sizes.all(size => (size - sizes[0]).abs() <= 1)
}

test "the whole team gets a place around a disc" {
  // Every spot is equally far from the center, which is the hardest cell of each slice.
  expect plan_for(Carpet.of(filled([ring(0, 15)])), usual, 6).rounds.map(spots => spots.size) == [6]
}

test "one child lays a ring over several rounds" {
  found = plan_for(Carpet.of(filled([ring(25, 30)])), usual, 1)
  expect found.rounds.size > 1 and not found.job_at.has(:unreachable)
}

test "the sample can be laid in a few rounds" {
  found = plan_for(Carpet.of(sample.design()), usual, 6)
  expect found.rounds.size <= 8 and not found.job_at.has(:unreachable)
}

test "nothing is laid if even the nearest cell is too far" {
  found = plan_for(Carpet.of(filled([ring(49, 50)])), Scale { width_cm: 1000, reach_cm: 30 }, 6)
  expect found.rounds.is_empty() and found.job_at.has(:unreachable)
}

fn centimeters(one: Point, other: Point, scale: Scale) -> F64 {
  F64(one.squared_distance(other)).sqrt() * F64(scale.width_cm) / 100.0
}

// Acts the plan out with a tape measure, and looks at what the plan's own check leaves out.
fn rehearse(design: Design, scale: Scale, team: TeamSize) {
  carpet = Carpet.of(design)
  found = plan_for(carpet, scale, team)
  for round, _ in found.rounds {
    sizes = patch_sizes(found, round)
    expect not sizes.is_empty() and not sizes.has(0)
  }

  for region in carpet.regions {
    jobs = region.cells.map(cell => found.job_at[cell])
    expect jobs.all(job => job is :unreachable) or not jobs.has(:unreachable)

    // Once a region is begun, nobody kneels on any of it.
    begun =
      jobs.filter_map(job => if job is :laid(round, _) { round } else { none }).min() else continue
    spots = found.rounds[begun..].flat_map(each => each)
    for cell in region.cells {
      point = grid.point_of(cell)
      expect spots.all(spot => centimeters(spot, point, scale) > 20.0)
      expect found.job_at[cell] is :laid(round, child)
        and centimeters(found.rounds[round][child], point, scale) < F64(scale.reach_cm)
    }
  }
}

test "the sample is safe at any size" {
  rehearse(
    sample.design(),
    Scale { width_cm: each(50, 200, 450, 1000), reach_cm: each(30, 75, 200) },
    each(1, 40),
  )
}

test "any filled design is safe" (drawn: [shapes.Shape; 4], scale: Scale, team: TeamSize) {
  rehearse(filled(drawn), scale, team)
}

test "a partly filled design is safe" (layers: [Layer; 4], scale: Scale, team: TeamSize) {
  rehearse(Design { layers: copy layers[..] }, scale, team)
}
