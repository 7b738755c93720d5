fn covered_cells(shape: Shape, repeat: Int) -> Int {
  var count = 0
  for cell in 0..grid.cell_count {
    if shape.repeat_at(grid.point_of(cell)) == repeat { count += 1 }
  }

  count
}

test "a ring has the area of a real one" {
  area = pi * F64(40 * 40 - 20 * 20)
  expect (F64(covered_cells(Shape { kind: :ring, inner: 20, outer: 40 }, 0)) - area).abs() < 20.0
}

test "arcs of half girth cover half of their ring" {
  arcs = Shape { kind: :arc, inner: 20, outer: 40, repeats: 4, girth: 50 }
  area = pi * F64(40 * 40 - 20 * 20) / 8.0
  expect (F64(covered_cells(arcs, each(0..4))) - area).abs() < 10.0
}

test "repeats are counted clockwise from the top" {
  petals = Shape { kind: :petal, inner: 10, outer: 40, repeats: 4, girth: 50 }
  expect petals.repeat_at(Point { x: 50, y: 25 }) == 0
  expect petals.repeat_at(Point { x: 75, y: 50 }) == 1
  expect petals.repeat_at(Point { x: 25, y: 50 }) == 3
  expect petals.repeat_at(Point { x: 68, y: 32 }) is none
  expect Shape { ..petals, turn: 4 }.repeat_at(Point { x: 68, y: 32 }) == 0
}

test "a petal is widest in the middle" {
  petal = Shape { kind: :petal, inner: 10, outer: 40, repeats: 8 }
  expect petal.repeat_at(Point { x: 57, y: 25 }) == 0
  expect petal.repeat_at(Point { x: 57, y: 12 }) is none
}

test "the repeats are alike" {
  petals = Shape { kind: :petal, inner: 10, outer: 45, repeats: 4, turn: each(0, 1, 3) }
  expect covered_cells(petals, each(1..4)) == covered_cells(petals, 0)
}

test "a shape stays on the carpet" (shape: Shape, cell: grid.Cell) {
  point = grid.point_of(cell)
  if shape.repeat_at(point) is some(repeat) {
    expect point.is_on_carpet() and 0 <= repeat < shape.repeats
  }
}

test "a setting stops at its limits, but a turn goes around" {
  thin = Shape { kind: :arc, inner: 49, outer: 50 }
  expect thin.adjusted(:inner, 1) is none and thin.adjusted(:outer, each(-1, 1)) is none
  expect thin.adjusted(:repeats, -1) is none
  expect thin.adjusted(:turn, -1) == Shape { ..thin, turn: 7 }
}

test "a cell's place on a repeat leads back to it" (shape: Shape, cell: Cell, repeat: u8) {
  expect shape.cell_at(repeat, shape.place_of(cell, repeat)) == cell
}

test "nine arcs of full girth leave no bare line between them" {
  arcs = Shape { kind: :arc, inner: 0, outer: 50, repeats: 9, turn: 1 }
  expect [(25, 25), (74, 25), (25, 74), (74, 74)].all(
    ((x, y)) => arcs.repeat_at(Point { x, y }) is not none
  )
}

test "four quarters are the same size" {
  quarters = Shape { kind: :arc, inner: 20, outer: 44, repeats: 4 }
  expect covered_cells(quarters, each(0..4)) == 1207
}

test "arcs of full girth cover just what their ring does" {
  arcs = Shape {
    kind: :arc,
    inner: 20,
    outer: 30,
    repeats: each(1..=max_repeats),
    turn: each(0..turn_steps),
  }

  for cell in 0..grid.cell_count {
    point = grid.point_of(cell)
    expect (arcs.repeat_at(point) is none)
      == (Shape { ..arcs, kind: :ring }.repeat_at(point) is none)
  }
}

test "a shape with fourfold symmetry has the same cells in each quarter" {
  shape = Shape {
    kind: each(Kind.arc, Kind.petal),
    inner: 20,
    outer: 30,
    repeats: 4 * each(1..=max_repeats / 4),
    girth: each(50, 100, 200),
    turn: each(0..turn_steps),
  }

  for cell in 0..grid.cell_count {
    point = grid.point_of(cell)
    expect shape.repeat_at(Point { x: grid.side - 1 - point.y, y: point.x })
      == shape.repeat_at(point).map(repeat => (repeat + shape.repeats / 4) % shape.repeats)
  }
}
