import ./fixtures { usual_scale }

const spot = Point { x: 0, y: 0 }

test "the far corner of a cell has to be in reach" {
  // This cell runs from 71 to 73 cm, and the next one's corners are just past 75 cm.
  expect usual_scale.can_reach(spot, Point { x: 36, y: 0 })
  expect not usual_scale.can_reach(spot, Point { x: -37, y: 0 })
}

test "the near edge of a cell has to be clear of the spot" {
  expect usual_scale.kneels_on(spot, Point { x: 0, y: 10 })
  expect not usual_scale.kneels_on(spot, Point { x: 0, y: -11 })
}

test "spots may touch, but not overlap" {
  expect usual_scale.spots_overlap(spot, Point { x: 19, y: 0 })
  expect not usual_scale.spots_overlap(spot, Point { x: 20, y: 0 })
}

test "stretch_for agrees with can_reach" (scale: Scale, cell: grid.Cell) {
  point = grid.point_of(cell)
  is_short = stretch(spot, point) <= scale.stretch_for(scale.reach_cm)
  expect is_short == scale.can_reach(spot, point)
}
