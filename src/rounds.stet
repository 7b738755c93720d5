// Shares the cells of one stage among the children, in as few rounds as it can find.
import ./grid { Point }
import ./plan { TeamSize }
import ./reach { Scale }

// What one child lays in one round. Many tries share its points.
pub data Patch { spot: Point, points: Frozen<List<Point>> }

pub type Round = List<Patch>

// Cuts the work like a cake, into more and more slices, and keeps the best try. Each point has to
// be in reach of one of `spots`.
//
// Children can sit out, so this makes every try that a smaller team would, unless it can't win.
pub fn share(points: [Point], spots: [Point], scale: Scale, team: TeamSize) -> List<Round> {
  clockwise = points.sorted_by(point => point.bearing())
  var best = pack(cut(clockwise, 1, spots, scale), scale, team)
  for slices in 1..=points.size {
    var patches = List<Patch>()
    for working in reverse 1..=team {
      // Each slice has at least one patch.
      if max(slices, patches.size) > best.size * working { break }

      // Past the first round, only try the counts that would keep them all busy.
      if slices > working and slices % working != 0 { continue }
      if patches.is_empty() { patches = cut(clockwise, slices, spots, scale) }
      rounds = pack(patches, scale, working)
      if effort(rounds) < effort(best) { best = rounds }
    }
  }

  best
}

fn cut(clockwise: [Point], slices: Int, spots: [Point], scale: Scale) -> List<Patch> {
  var patches = List<Patch>()
  for slice in 0..slices {
    (start, end) = (clockwise.size * slice / slices, clockwise.size * (slice + 1) / slices)
    patches.append(cover(clockwise[start..end], spots, scale))
  }

  patches
}

// Fewer rounds are better, and then a smaller share for whoever has the most to do.
fn effort(rounds: [Round]) -> (Int, Int) {
  var largest = 0
  for round in rounds {
    for patch in round { largest = max(largest, patch.points.value.size) }
  }

  (rounds.size, largest)
}

// Makes one patch of these points if a spot reaches them all, and otherwise halves them.
fn cover(points: [Point], all_spots: [Point], scale: Scale) -> List<Patch> {
  // A small team on a wide carpet has hundreds of patches, and most spots are far from each.
  (low, high) = corners(points)
  far = scale.cells_in(scale.reach_cm)
  (left, right, top, bottom) = (low.x - far, high.x + far, low.y - far, high.y + far)
  spots = all_spots.filter(spot => left <= spot.x <= right and top <= spot.y <= bottom)
  if best_spot(points, spots, scale) is some(spot) {
    return [Patch { spot, points: Frozen.of(copy points) }]
  }

  if points.size == 1 { panic("each cell of a stage is in reach of a spot") }

  splits_by_x = high.x - low.x > high.y - low.y
  in_line = points.sorted_by(point => if splits_by_x { point.x } else { point.y })
  var patches = cover(in_line[..points.size / 2], spots, scale)
  for patch in cover(in_line[points.size / 2..], spots, scale) {
    add_patch(edit patches, patch, scale)
  }

  patches
}

// Halving cuts through pockets of cells, and in a narrow gap each scrap would need a round of its
// own. So two patches become one if the spot of either reaches all of the other.
fn add_patch(edit patches: List<Patch>, take patch: Patch, scale: Scale) {
  limit = scale.stretch_for(scale.reach_cm)
  for edit other in patches {
    if not patch.is_within(limit, of: other.spot) {
      if not other.is_within(limit, of: patch.spot) { continue }
      other.spot = patch.spot
    }

    other.points.edit_value(points => points.extend(patch.points.value))
    return
  }

  patches.push(patch)
}

fn Patch.is_within(self, stretch: Int, of: Point) -> Bool {
  @points.value.all(point => reach.stretch(of, point) <= stretch)
}

// Returns the top left and the bottom right of the box around these points.
fn corners(points: [Point]) -> (Point, Point) {
  var low = points[0], high = points[0]
  for point in points {
    low = Point { x: min(low.x, point.x), y: min(low.y, point.y) }
    high = Point { x: max(high.x, point.x), y: max(high.y, point.y) }
  }

  (low, high)
}

// Of the spots that reach every point, returns the nearest to their middle. That puts each child in
// front of their own slice, and out of the next one's way.
fn best_spot(points: [Point], spots: [Point], scale: Scale) -> Point? {
  middle = grid.centroid(points)
  limit = scale.stretch_for(scale.reach_cm)

  // The point that ruled out one spot usually rules out the next at once.
  var hardest = points[0], best: Point? = none
  for spot in spots {
    if reach.stretch(spot, hardest) > limit { continue }
    if best is some(rival) and rival.squared_distance(middle) <= spot.squared_distance(middle) {
      continue
    }

    hardest = points.max_by(point => reach.stretch(spot, point)) else panic("a patch has a cell")
    if reach.stretch(spot, hardest) <= limit { best = spot }
  }

  best
}

// Deals the patches out like cards, so that each round's children are spread around the carpet.
// One that's crowded out goes to the next round that has room, or to a new one.
fn pack(take patches: List<Patch>, scale: Scale, team: TeamSize) -> List<Round> {
  var rounds = List.filled(patches.size.ceil_div(team), List<Patch>()), next = 0
  for patch in take patches {
    var tries = 0
    while tries < rounds.size
        and not has_room(rounds[(next + tries) % rounds.size], patch.spot, scale, team) {
      tries += 1
    }

    if tries == rounds.size {
      rounds.push([patch])
    } else {
      next = (next + tries) % rounds.size
      rounds[next].push(patch)
      next += 1
    }
  }

  rounds
}

fn has_room(round: [Patch], spot: Point, scale: Scale, team: TeamSize) -> Bool {
  round.size < team and not round.any(patch => scale.spots_overlap(patch.spot, spot))
}
