// The cells of a small rectangle.
data Pocket { width: u8, height: u8 }

// The pockets are 2 m apart, in two rows, and each has a spot that reaches all of it.
test "a pocket that one spot reaches isn't split over several rounds" (pockets: [Pocket; 4]) {
  var points = List<Point>(), spots = List<Point>()
  for index, pocket in pockets {
    spot = Point { x: 20 + 50 * (index % 2), y: 20 + 50 * (index / 2) }
    spots.push(spot)
    for right in 0..=pocket.width % 8 {
      for down in 0..=pocket.height % 8 {
        points.push(Point { x: spot.x + 6 + right, y: spot.y + down })
      }
    }
  }

  found = share(points, spots, Scale { width_cm: 400, reach_cm: 75 }, 1)
  expect found.size == pockets.size
  expect found.sum(round => round[0].points.value.size) == points.size
}
