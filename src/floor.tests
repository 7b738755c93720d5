import ./fixtures { usual_scale }

fn covered_where(is_covered: fn(Point) -> Bool) -> List<Bool> {
  List.filled_by(grid.cell_count, cell => is_covered(grid.point_of(cell)))
}

fn is_on_rim(point: Point) -> Bool { 45.0 < point.distance_from_center() < 50.0 }

fn has_spot_inside(is_covered: [Bool]) -> Bool {
  spots = edge_spots(is_covered, usual_scale)
  spots.any(spot => spot.distance_from_center() < 40.0 and spot.y > grid.radius)
}

test "nobody kneels inside a closed ring" {
  expect not has_spot_inside(covered_where(point => is_on_rim(point)))
}

test "a gap in a ring is a way out only if it's as wide as a spot" {
  with_narrow_gap =
    covered_where(point => is_on_rim(point) and not (40 <= point.x < 60 and point.y < 50))
  with_wide_gap =
    covered_where(point => is_on_rim(point) and not (40 <= point.x < 61 and point.y < 50))
  expect not has_spot_inside(with_narrow_gap) and has_spot_inside(with_wide_gap)
}

test "a spot is blocked exactly when it would cover a petal" (cells: [grid.Cell; 3], scale: Scale) {
  points = cells.map(cell => grid.point_of(cell))
  room = Room { margin: scale.cells_in(reach.spot_radius_cm) + 1 }
  is_blocked = blocked_spots(covered_where(point => points.has(point)), scale, room)
  for y in -room.margin..grid.side + room.margin {
    for x in -room.margin..grid.side + room.margin {
      expect is_blocked[room.index(x, y)]
        == points.any(point => scale.kneels_on(Point { x, y }, point))
    }
  }
}

test "there's a way around a square that's completely covered" (scale: Scale) {
  spots = edge_spots(covered_where(_ => true), scale)
  expect spots.any(spot => spot.x >= grid.side and spot.y == grid.radius)
}

expect runs([true, true, false, false, true]) == [(0, 2), (4, 5)]

test "a footprint has each spot that the cells block, once" (cells: [grid.Cell; 3], scale: Scale) {
  set_time_limit(120s)

  // Some of the cells are side by side, and some run on to the next row.
  region = cells[..] + cells[..].filter_map(cell => Cell.of(cell + 1))
  room = Room.around(scale)
  var counts = List.filled(room.side() * room.side(), 0)
  for (start, end) in footprint(region, scale) {
    for index in start..end { counts[index] += 1 }
  }

  for index, count in counts {
    expect count
      == Int(region.any(cell => scale.kneels_on(room.point_at(index), grid.point_of(cell))))
  }
}
