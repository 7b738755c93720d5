import ./design { Design }
import ./fixtures { Cramped, beaded, filled, ring, usual_scale }
import ./grid { Point }
import ./layers { Layer }
import ./sample
import ./shapes

fn patch_sizes(found: Plan, round: Size) -> List<Int> {
  List.filled_by(
    found.rounds[round].size,
    child => found.job_at.count(job => job == :laid(round, child)),
  )
}

test "a team shares a ring evenly, in one round" {
  found = plan_for(Carpet.of(filled([ring(25, 30)])), usual_scale, 6)
  expect found.rounds.size == 1 and found.rounds[0].size == 6
  sizes = patch_sizes(found, 0)
  expect sizes.all(size => (size - sizes[0]).abs() <= 1)
}

test "the whole team gets a place around a disc" {
  // Every spot is equally far from the center, which is the hardest cell of each slice.
  expect plan_for(Carpet.of(filled([ring(0, 15)])), usual_scale, 6).rounds.map(posts => posts.size)
    == [6]
}

test "one child lays a ring over several rounds" {
  found = plan_for(Carpet.of(filled([ring(25, 30)])), usual_scale, 1)
  expect found.rounds.size > 1 and not found.job_at.has(:unreachable)
}

test "nothing is laid if even the nearest cell is too far" {
  found = plan_for(Carpet.of(filled([ring(49, 50)])), Scale { width_cm: 1000, reach_cm: 30 }, 6)
  expect found.rounds.is_empty() and found.job_at.has(:unreachable)
}

fn centimeters(one: Point, other: Point, scale: Scale) -> F64 {
  F64(one.squared_distance(other)).sqrt() * F64(scale.width_cm) / 100.0
}

// Walks a child's way out, and measures from each step to the petals around it.
fn walk_out(found: Plan, round: Size, post: Post, scale: Scale) {
  near = 2000 / scale.width_cm
  var here = post.spot
  for next in post.way_out {
    expect here.squared_distance(next) <= 1
    here = next
    for y in max(here.y - near, 0)..=min(here.y + near, 99) {
      for x in max(here.x - near, 0)..=min(here.x + near, 99) {
        if found.job_at[y * 100 + x] is :laid(when, _) and when <= round {
          expect centimeters(here, Point { x, y }, scale) > 20.0
        }
      }
    }
  }

  expect here.distance_from_center() * F64(scale.width_cm) / 100.0
    >= F64(scale.width_cm) / 2.0 + 20.0
}

// Acts out the plans for both ways of laying wide regions.
fn rehearse(design: Design, scale: Scale, team: TeamSize) {
  carpet = Carpet.of(design)
  whole = plan_for(carpet, scale, team)
  act_out(whole, carpet, scale, may_split: _ => false)

  in_parts = plan_in_parts(carpet, scale, team)
  if not whole.job_at.has(:unreachable) {
    expect in_parts == whole
    return
  }

  act_out(in_parts, carpet, scale, may_split: cell => whole.job_at[cell] is :unreachable)
  for cell, job in in_parts.job_at {
    if job is :unreachable {
      expect whole.job_at[cell] is :unreachable and scale.reach_cm < 45
    }
  }
}

// Acts a plan out with a tape measure, without using the plan's own check.
fn act_out(found: Plan, carpet: Carpet, scale: Scale, may_split: fn(grid.Cell) -> Bool) {
  for round, posts in found.rounds {
    for post in posts { walk_out(found, round, post, scale) }
    sizes = patch_sizes(found, round)
    expect not sizes.is_empty() and not sizes.has(0)
  }

  for region in carpet.regions {
    jobs = region.cells.map(cell => found.job_at[cell])
    expect jobs.all(job => job is :unreachable) or not jobs.has(:unreachable)

    // Once a whole region is begun, nobody kneels on any of it.
    begun =
      jobs.filter_map(job => if job is :laid(round, _) { round } else { none }).min() else continue
    spots = found.rounds[begun..].flat_map(posts => posts.map(post => post.spot))
    for cell in region.cells {
      point = grid.point_of(cell)
      expect may_split(cell) or spots.all(spot => centimeters(spot, point, scale) > 20.0)
      expect found.job_at[cell] is :laid(round, child)
        and centimeters(found.rounds[round][child].spot, point, scale) < F64(scale.reach_cm)
    }
  }
}

test "the sample is safe at any size" {
  rehearse(
    sample.design(),
    Scale { width_cm: each(50, 200, 450, 1000), reach_cm: each(30, 75, 200) },
    each(1, 40),
  )
}

test "any filled design is safe" (drawn: [shapes.Shape; 4], scale: Scale, team: TeamSize) {
  rehearse(filled(drawn), scale, team)
}

test "a partly filled design is safe" (layers: [Layer; 4], scale: Scale, team: TeamSize) {
  rehearse(Design { layers: copy layers[..] }, scale, team)
}

test "a design is safe where even parts may not finish it" (
  cramped: Cramped,
  repeats: shapes.Repeats,
  team: TeamSize,
) {
  set_time_limit(120s)
  rehearse(beaded(repeats), cramped.scale(), team)
}

test "the same regions are in parts, and the same are marked, whatever the team's size" {
  (carpet, scale) = (Carpet.of(beaded(8)), Scale { width_cm: 850, reach_cm: 35 })
  (usual_team, other) = (plan_in_parts(carpet, scale, 6), plan_in_parts(carpet, scale, each(1, 40)))
  expect other.wide == usual_team.wide and other.job_at.has(:unreachable)
  expect other.job_at.map(job => job is :unreachable)
    == usual_team.job_at.map(job => job is :unreachable)
}

test "the sample at 350 cm is all laid, with two of its 43 regions in parts" {
  (carpet, scale) = (Carpet.of(sample.design()), Scale { ..usual_scale, width_cm: 350 })
  found = plan_in_parts(carpet, scale, 6)
  expect carpet.regions.size == 43 and found.wide.size == 2 and not found.job_at.has(:unreachable)
  rehearse(sample.design(), scale, 6)
}

test "a child inside a ring leaves by its gap" {
  // The arc is too wide to lay from outside, and its gap is at the bottom.
  horseshoe = shapes.Shape { kind: :arc, inner: 20, outer: 50, girth: 80 }
  found = plan_for(Carpet.of(filled([horseshoe])), Scale { width_cm: 400, reach_cm: 100 }, 6)
  expect not found.job_at.has(:unreachable)
  inside =
    found.rounds.flat_map(posts => posts.filter(post => post.spot.distance_from_center() < 20.0))
  expect not inside.is_empty()
  expect inside.all(post => post.way_out.last() is some(end) and end.y >= grid.side)
}

test "one more child never adds a round to the sample at 250 cm" {
  set_time_limit(120s)
  (carpet, scale) = (Carpet.of(sample.design()), Scale { ..usual_scale, width_cm: 250 })
  counts = List.filled_by(40, index => plan_for(carpet, scale, index + 1).rounds.size)
  expect counts == counts.sorted().reversed()
  expect counts[4 - 1] <= 11 and counts[8 - 1] <= 7
}

test "a larger team never gets more rounds, whole or in parts" (
  drawn: [shapes.Shape; 2],
  scale: Scale,
  smallest: TeamSize,
) {
  set_time_limit(120s)
  carpet = Carpet.of(filled([ring(0, 40), drawn[0], drawn[1]]))
  teams = [smallest, min(smallest + 1, 40), min(smallest + 3, 40)]
  whole = teams.map(team => plan_for(carpet, scale, team).rounds.size)
  in_parts = teams.map(team => plan_in_parts(carpet, scale, team).rounds.size)
  expect whole == whole.sorted().reversed() and in_parts == in_parts.sorted().reversed()
}

// Returns how many rounds lay under 500 square cm.
fn small_rounds(found: Plan, scale: Scale) -> Int {
  cells = List.filled_by(found.rounds.size, round => patch_sizes(found, round).sum())
  cells.count(count => count * scale.width_cm * scale.width_cm < 500 * 100 * 100)
}

test "few of the sample's rounds in parts lay just a handful of petals" {
  scale = Scale { ..usual_scale, width_cm: each(380, 400, 500) }
  found = plan_in_parts(Carpet.of(sample.design()), scale, 6)
  expect small_rounds(found, scale) <= 3 and not found.job_at.has(:unreachable)
  if scale.width_cm == 400 { expect found.rounds.size <= 35 }
}

test "small rounds are few at any width, where petals leave pockets of a wide region" {
  set_time_limit(120s)
  petals = shapes.Shape { kind: :petal, inner: 6, outer: 32, repeats: 8, girth: 80 }
  carpet = Carpet.of(each(sample.design(), filled([ring(0, 50), petals])))
  for width_cm in 280..=700 by 20 {
    scale = Scale { ..usual_scale, width_cm }
    expect small_rounds(plan_in_parts(carpet, scale, 6), scale) <= 3
  }
}
