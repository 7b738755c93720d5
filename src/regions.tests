const band = Shape { kind: :ring, inner: 20, outer: 30 }
const spokes = Shape { kind: :arc, inner: 10, outer: 40, repeats: 6, girth: 30 }

fn pieces_of(layout: Layout, layer: Size) -> Int {
  layout.regions.count(region => region.layer == layer)
}

test "a shape on top cuts the one below it into pieces" {
  layout = divide([band, spokes])
  expect pieces_of(layout, 0) == 6 and pieces_of(layout, 1) == 6

  // On top, the ring stays whole and cuts each spoke in two.
  reordered = divide([spokes, band])
  expect pieces_of(reordered, 0) == 12 and pieces_of(reordered, 1) == 1
}

test "repeats that touch are still separate regions" {
  expect divide([Shape { ..spokes, girth: 100 }]).regions.size == 6
}

test "a hidden shape has no regions" {
  expect pieces_of(divide([band, Shape { ..band, outer: 31 }]), 0) == 0
  expect divide([]).regions.is_empty()
}

test "a ring's anchor is away from its edges" {
  anchor = grid.point_of(divide([band]).regions[0].anchor)
  expect 22.0 < anchor.distance_from_center() < 28.0
}

test "each covered cell is in exactly one region" (shapes: [Shape; 3]) {
  layout = divide(shapes)
  var counts = List.filled(grid.cell_count, 0)
  for index, region in layout.regions {
    expect region.cells.has(region.anchor)
    expect region.cells.all(cell => layout.region_at[cell] == index)
    for cell in region.cells { counts[cell] += 1 }
  }

  for cell, count in counts {
    is_covered = shapes.any(shape => shape.repeat_at(grid.point_of(cell)) is not none)
    expect count == if is_covered { 1 } else { 0 }
  }
}

test "a cell is in its top shape's region, with all that it touches of that repeat" (
  shapes: [Shape; 3],
) {
  layout = divide(shapes)
  for cell, here in layout.region_at {
    region = layout.regions[here else continue]
    point = grid.point_of(cell)
    expect shapes[region.layer].repeat_at(point) == region.repeat
    expect shapes[region.layer + 1..].all(shape => shape.repeat_at(point) is none)
    for next in grid.neighbors(cell) {
      other = layout.regions[layout.region_at[next] else continue]
      expect (layout.region_at[next] == here)
        == (other.layer == region.layer and other.repeat == region.repeat)
    }
  }
}
