import ./fixtures { Cramped, filled }
import ./shapes { Shape }

// Lifts off all that can be, by looking at the whole floor each time.
fn lift_all(carpet: Carpet, edit is_covered: List<Bool>, scale: Scale, wide: Set<Size>) {
  stretches = floor.least_stretches(floor.edge_spots(is_covered, scale), scale)
  limit = scale.stretch_for(scale.reach_cm)
  var lifted = List<Cell>()
  for index, region in carpet.regions {
    in_reach = region.cells.filter(cell => is_covered[cell] and stretches[cell] <= limit)
    if wide.has(index) or in_reach.size == region.cells.size { lifted.extend(in_reach) }
  }

  for cell in lifted { is_covered[cell] = false }
  if not lifted.is_empty() { lift_all(carpet, edit is_covered, scale, wide) }
}

fn expect_as_if_afresh(drawn: [Shape; 2], scale: Scale, wide: Set<Size>, picks: [u8]) {
  // The slices meet in the middle, so something is stuck at most scales.
  slices = Shape { kind: :arc, inner: 0, outer: 50, repeats: 9 }
  carpet = Carpet.of(filled([slices, drawn[0], drawn[1]]))
  var is_covered = carpet.flower_at.map(flower => flower is not none)
  lift_all(carpet, edit is_covered, scale, wide)
  var clearing = Clearing(carpet, is_covered, scale, wide)
  for pick in picks {
    stuck = clearing.stuck_regions()
    if stuck.is_empty() { return }
    region = stuck[pick % stuck.size]
    clearing.leave_bare([region])
    for cell in carpet.regions[region].cells { is_covered[cell] = false }
    lift_all(carpet, edit is_covered, scale, wide)

    afresh = Clearing(carpet, is_covered, scale, wide)
    expect clearing.blockers == afresh.blockers and clearing.is_open == afresh.is_open
    expect clearing.is_too_far == afresh.is_too_far
    expect clearing.too_far_counts == afresh.too_far_counts
  }
}

test "a clearing always matches one that's worked out afresh" (
  drawn: [Shape; 2],
  scale: Scale,
  picks: [u8; 4],
) {
  expect_as_if_afresh(drawn, scale, Set(), picks)
}

test "a clearing with wide regions matches one that's worked out afresh" (
  drawn: [Shape; 2],
  cramped: Cramped,
  wide: [u8; 8],
  picks: [u8; 4],
) {
  expect_as_if_afresh(
    drawn,
    cramped.scale(),
    Set.of(wide[..].map(index => Size(index % 16))),
    picks,
  )
}
