import ./fixtures { filled }
import ./shapes { Shape }

// Lifts off all that can be, by looking at the whole floor each time.
fn lift_all(carpet: Carpet, edit is_covered: List<Bool>, scale: Scale) {
  stretches = floor.least_stretches(floor.edge_spots(is_covered, scale), scale)
  limit = scale.stretch_for(scale.reach_cm)
  lifted = carpet.regions.filter(
    region => is_covered[region.anchor] and region.cells.all(cell => stretches[cell] <= limit)
  )
  for region in lifted {
    for cell in region.cells { is_covered[cell] = false }
  }

  if not lifted.is_empty() { lift_all(carpet, edit is_covered, scale) }
}

test "a clearing always matches one that's worked out afresh" (
  drawn: [Shape; 2],
  scale: Scale,
  picks: [u8; 4],
) {
  // The slices meet in the middle, so something is stuck at most scales.
  slices = Shape { kind: :arc, inner: 0, outer: 50, repeats: 9 }
  carpet = Carpet.of(filled([slices, drawn[0], drawn[1]]))
  var is_covered = carpet.flower_at.map(flower => flower is not none)
  lift_all(carpet, edit is_covered, scale)
  var clearing = Clearing(carpet, is_covered, scale)
  for pick in picks {
    stuck = clearing.stuck_regions()
    if stuck.is_empty() { return }
    region = stuck[pick % stuck.size]
    clearing.leave_bare([region])
    for cell in carpet.regions[region].cells { is_covered[cell] = false }
    lift_all(carpet, edit is_covered, scale)

    afresh = Clearing(carpet, is_covered, scale)
    expect clearing.blockers == afresh.blockers and clearing.is_open == afresh.is_open
    expect clearing.is_too_far == afresh.is_too_far
    expect clearing.too_far_counts == afresh.too_far_counts
  }
}
