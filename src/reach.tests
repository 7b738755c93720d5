// A cell is 2 cm wide.
const scale = Scale { width_cm: 200, reach_cm: 75 }
const spot = Point { x: 0, y: 0 }

test "the far corner of a cell has to be in reach" {
  // This cell runs from 71 to 73 cm, and the next one's corners are just past 75 cm.
  expect scale.can_reach(spot, Point { x: 36, y: 0 })
  expect not scale.can_reach(spot, Point { x: -37, y: 0 })
}

test "the near edge of a cell has to be clear of the spot" {
  expect scale.kneels_on(spot, Point { x: 0, y: 10 })
  expect not scale.kneels_on(spot, Point { x: 0, y: -11 })
}

test "spots may touch, but not overlap" {
  expect scale.spots_overlap(spot, Point { x: 19, y: 0 })
  expect not scale.spots_overlap(spot, Point { x: 20, y: 0 })
}

test "stretch_for agrees with can_reach" (any_scale: Scale, cell: grid.Cell) {
  point = grid.point_of(cell)
  is_short = stretch(spot, point) <= any_scale.stretch_for(any_scale.reach_cm)
  expect is_short == any_scale.can_reach(spot, point)
}
