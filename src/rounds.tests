// The cells of a small rectangle.
data Pocket { width: u8, height: u8 }

const scale = Scale { width_cm: 400, reach_cm: 75 }

// Returns the pockets' points and spots. The pockets are 2 m apart, in two rows, and each has a
// spot that reaches all of it.
fn laid_out(pockets: [Pocket]) -> (List<Point>, List<Point>) {
  var points = List<Point>(), spots = List<Point>()
  for index, pocket in pockets {
    spot = Point { x: 20 + 50 * (index % 2), y: 20 + 50 * (index / 2) }
    spots.push(spot)
    for right in 0..=pocket.width % 8 {
      for down in 0..=pocket.height % 8 {
        points.push(Point { x: spot.x + 6 + right, y: spot.y + down })
      }
    }
  }

  (points, spots)
}

test "a pocket that one spot reaches isn't split over several rounds" (pockets: [Pocket; 4]) {
  (points, spots) = laid_out(pockets)
  found = share(points, spots, scale, 1)
  expect found.size == pockets.size
  expect found.sum(round => round[0].points.value.size) == points.size
}

// Makes every try, however hopeless, and returns the first of the best.
fn best_of_every_try(points: [Point], spots: [Point], team: TeamSize) -> List<Round>? {
  clockwise = points.sorted_by(point => point.bearing())
  var tries = List<List<Round>>()
  for slices in 1..=points.size {
    patches = cut(clockwise, slices, spots, scale)
    for crew in reverse 1..=team {
      if crew >= slices or slices % crew == 0 { tries.push(pack(patches, scale, crew)) }
    }
  }

  tries.min_by(rounds => effort(rounds))
}

test "no try that's skipped would have been better" (
  pockets: [Pocket; 3],
  team: TeamSize,
  has_spots_all_over: Bool,
) {
  var (points, spots) = laid_out(pockets)
  if has_spots_all_over {
    spots.append(List.filled_by(100, at => Point { x: 10 * (at % 10), y: 10 * (at / 10) }))
  }

  expect share(points, spots, scale, team) == best_of_every_try(points, spots, team)
}
