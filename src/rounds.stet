// Shares the cells of one stage among the children, in as few rounds as it can find.
import ./grid { Point }
import ./plan { TeamSize }
import ./reach { Scale }

// What one child lays in one round. Many tries share its points.
pub data Patch { spot: Point, points: Frozen<List<Point>> }

pub type Round = List<Patch>

// Cuts the work like a cake, into more and more slices, and tries each cut with several crews. A
// crew is the children who work, while the rest of the team sits out. This keeps the best try, or
// the first of equals. Each point has to be in reach of one of `spots`.
//
// A larger team has all of a smaller one's crews, and a try is only skipped if it would take more
// rounds than the best so far. So a larger team never gets more rounds.
pub fn share(points: [Point], spots: [Point], scale: Scale, team: TeamSize) -> List<Round> {
  clockwise = points.sorted_by(point => point.bearing())
  var best = pack(cut(clockwise, 1, spots, scale), scale, team)
  for slices in 1..=points.size {
    // Each slice has at least one patch. So if the whole team is too small, no finer cut can win.
    if not fits_in(best.size, slices, team) { return best }

    crews = crews_for(slices, team).filter(crew => fits_in(best.size, slices, crew))
    if not crews.is_empty() {
      improve(edit best, cut(clockwise, slices, spots, scale), crews, scale)
    }
  }

  best
}

// Returns the sizes of crew that are tried for a cut, the largest first: those that have a child
// for each slice, and those that the slices would keep busy in every round.
fn crews_for(slices: Int, team: TeamSize) -> List<TeamSize> {
  var crews = List<TeamSize>()
  for crew in reverse 1..=team {
    if slices <= crew or slices % crew == 0 { crews.push(crew) }
  }

  crews
}

// A child lays one patch in a round. So if this is false, `pack` would take more than these rounds.
fn fits_in(rounds: Int, patches: Int, crew: TeamSize) -> Bool { patches <= rounds * crew }

// Tries these patches with each crew, and keeps any try that's better than `best`.
fn improve(edit best: List<Round>, patches: List<Patch>, crews: [TeamSize], scale: Scale) {
  for crew in crews {
    if fits_in(best.size, patches.size, crew) {
      rounds = pack(patches, scale, crew)
      if effort(rounds) < effort(best) { best = rounds }
    }
  }
}

// Cuts the points into slices of equal size, and returns the patches of them all.
fn cut(clockwise: [Point], slices: Int, spots: [Point], scale: Scale) -> List<Patch> {
  var patches = List<Patch>()
  for slice in 0..slices {
    (start, end) = (clockwise.size * slice / slices, clockwise.size * (slice + 1) / slices)
    patches.append(patches_for(clockwise[start..end], spots, scale))
  }

  patches
}

// Fewer rounds are better, and then a smaller share for whoever has the most to do.
fn effort(rounds: [Round]) -> (Int, Int) {
  var largest = 0
  for round in rounds {
    for patch in round { largest = max(largest, patch.points.value.size) }
  }

  (rounds.size, largest)
}

// Makes one patch of these points if a spot reaches them all. Otherwise it halves them, makes
// patches of each half, and joins those of the second half to earlier ones where it can.
fn patches_for(points: [Point], all_spots: [Point], scale: Scale) -> List<Patch> {
  bounds = Bounds.around(points)
  spots = bounds.spots_near(all_spots, scale)
  if best_spot(points, spots, scale) is some(spot) {
    return [Patch { spot, points: Frozen.of(copy points) }]
  }

  if points.size == 1 { panic("each cell of a stage is in reach of a spot") }

  in_line = bounds.sorted_lengthwise(points)
  var patches = patches_for(in_line[..points.size / 2], spots, scale)
  for patch in patches_for(in_line[points.size / 2..], spots, scale) {
    join_or_add(edit patches, patch, scale)
  }

  patches
}

// Halving cuts through pockets of cells, and in a narrow gap each scrap would need a round of its
// own. So two patches become one if the spot of either reaches all of the other.
fn join_or_add(edit patches: List<Patch>, take patch: Patch, scale: Scale) {
  limit = scale.stretch_for(scale.reach_cm)
  for edit other in patches {
    if not patch.is_within(limit, of: other.spot) {
      if not other.is_within(limit, of: patch.spot) { continue }
      other.spot = patch.spot
    }

    other.points.edit_value(points => points.extend(patch.points.value))
    return
  }

  patches.push(patch)
}

fn Patch.is_within(self, stretch: Int, of: Point) -> Bool {
  @points.value.all(point => reach.stretch(of, point) <= stretch)
}

// The top left and the bottom right of the box around some points.
data Bounds { low: Point, high: Point }

fn Bounds.around(points: [Point]) -> Bounds {
  var low = points[0], high = points[0]
  for point in points {
    low = Point { x: min(low.x, point.x), y: min(low.y, point.y) }
    high = Point { x: max(high.x, point.x), y: max(high.y, point.y) }
  }

  Bounds { low, high }
}

// Leaves out spots that reach nothing in the box. That only saves time: a small team on a wide
// carpet has hundreds of patches, and most spots are far from each.
fn Bounds.spots_near(self, spots: [Point], scale: Scale) -> List<Point> {
  far = scale.cells_in(scale.reach_cm)
  (left, right, top, bottom) = (@low.x - far, @high.x + far, @low.y - far, @high.y + far)
  spots.filter(spot => left <= spot.x <= right and top <= spot.y <= bottom)
}

// Sorts the points along the box's longer side.
fn Bounds.sorted_lengthwise(self, points: [Point]) -> List<Point> {
  is_longer_across = @high.x - @low.x > @high.y - @low.y
  points.sorted_by(point => if is_longer_across { point.x } else { point.y })
}

// Of the spots that reach every point, returns the nearest to their middle. That puts each child in
// front of their own slice, and out of the next one's way.
fn best_spot(points: [Point], spots: [Point], scale: Scale) -> Point? {
  middle = grid.centroid(points)
  limit = scale.stretch_for(scale.reach_cm)

  // The point that ruled out one spot usually rules out the next at once.
  var hardest = points[0], best: Point? = none
  for spot in spots {
    if reach.stretch(spot, hardest) > limit { continue }
    if best is some(rival) and rival.squared_distance(middle) <= spot.squared_distance(middle) {
      continue
    }

    hardest = points.max_by(point => reach.stretch(spot, point)) else panic("a patch has a cell")
    if reach.stretch(spot, hardest) <= limit { best = spot }
  }

  best
}

// Deals the patches out like cards, so that each round's children are spread around the carpet.
// One that's crowded out goes to the next round that has room, or to a new one.
fn pack(take patches: List<Patch>, scale: Scale, crew: TeamSize) -> List<Round> {
  // `share` relies on this to skip tries.
  claim fits_in(result.size, old patches.size, crew)

  var rounds = List.filled(patches.size.ceil_div(crew), List<Patch>()), next = 0
  for patch in take patches {
    var tries = 0
    while tries < rounds.size
        and not has_room(rounds[(next + tries) % rounds.size], patch.spot, scale, crew) {
      tries += 1
    }

    if tries == rounds.size {
      rounds.push([patch])
    } else {
      next = (next + tries) % rounds.size
      rounds[next].push(patch)
      next += 1
    }
  }

  rounds
}

fn has_room(round: [Patch], spot: Point, scale: Scale, crew: TeamSize) -> Bool {
  round.size < crew and not round.any(patch => scale.spots_overlap(patch.spot, spot))
}
