import ./design { Design }
import ./fixtures { filled, ring }
import ./shapes { Shape }

// A cell is 2 cm wide, so a child can reach some 27 cells past the edge of their spot.
const usual = Scale { width_cm: 200, reach_cm: 75 }

// Returns the regions of each stage, and the unreachable ones.
fn outline(drawn: [Shape], scale: Scale = usual) -> (List<List<Size>>, List<Size>) {
  found = order(Carpet.of(filled(drawn)), scale)
  (found.stages.map(stage => stage.regions), found.unreachable)
}

test "rings are laid from the inside out" {
  expect outline([ring(0, 15), ring(15, 35), ring(35, 50)]) == ([[0], [1], [2]], [])
}

test "regions that are all in reach are laid together" {
  expect outline([ring(0, 10), ring(10, 20)]) == ([[0, 1]], [])
}

test "a region that's too wide is marked, and the others are still laid" {
  expect outline([ring(0, 10), ring(10, 45), ring(45, 50)]) == ([[0], [2]], [1])
  expect outline([ring(0, 50)]) == ([], [0])
  expect outline([ring(0, 50)], Scale { ..usual, reach_cm: 125 }) == ([[0]], [])
}

test "a ring isn't laid from inside, where the child would be walled in" {
  expect outline([ring(15, 50)]) == ([], [0])
}

test "of slices that all meet in the middle, only enough to kneel in are given up" {
  // In one bare slice, a spot only fits 77 cm from the middle. In two, it fits 40 cm from it.
  (stages, unreachable) = outline([Shape { kind: :arc, inner: 0, outer: 50, repeats: 12 }])
  expect unreachable.size == 2 and stages.sum(stage => stage.size) == 10
}

test "an empty design has no stages" {
  expect order(Carpet.of(Design {}), usual) == Order { stages: [], unreachable: [] }
}

// This tries every order. It shares the search for spots with the code, but not its choices.
fn can_finish(carpet: Carpet, scale: Scale, laid: List<Size>) -> Bool {
  if laid.size == carpet.regions.size { return true }
  for next, region in carpet.regions {
    if laid.has(next) { continue }
    after = laid + [next]
    is_covered = carpet.region_at.map(here => here is some(index) and after.has(index))
    spots = floor.edge_spots(is_covered, scale)
    is_reached =
      region.cells.all(cell => spots.any(spot => scale.can_reach(spot, grid.point_of(cell))))
    if is_reached and can_finish(carpet, scale, after) { return true }
  }

  false
}

test "something is marked only if no order lays everything" {
  carpet = Carpet.of(filled([
    ring(0, each(12, 25)),
    Shape {
      kind: each(shapes.Kind.arc, shapes.Kind.petal),
      inner: each(0, 20),
      outer: 50,
      repeats: 3,
      girth: each(70, 100),
    },
  ]))
  scale = Scale { ..usual, reach_cm: each(50, 65, 80) }
  expect order(carpet, scale).unreachable.is_empty() == can_finish(carpet, scale, [])
}
