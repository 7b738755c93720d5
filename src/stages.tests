import ./design { Design }
import ./fixtures { Cramped, beaded, filled, ring, usual_scale }
import ./sample
import ./shapes { Shape }

fn Order.marked(self) -> List<Size> { @marks.map(mark => mark.region) }

// Returns the regions of each stage, and the unreachable ones.
fn outline(drawn: [Shape], scale: Scale = usual_scale) -> (List<List<Size>>, List<Size>) {
  carpet = Carpet.of(filled(drawn))
  found = order(carpet, scale)
  (found.stages.map(stage => stage.regions(carpet)), found.marked())
}

fn Stage.regions(self, carpet: Carpet) -> List<Size> {
  Set.of(@cells.filter_map(cell => carpet.region_at[cell])).keys()
}

test "rings are laid from the inside out" {
  expect outline([ring(0, 15), ring(15, 35), ring(35, 50)]) == ([[0], [1], [2]], [])
}

test "regions that are all in reach are laid together" {
  expect outline([ring(0, 10), ring(10, 20)]) == ([[0, 1]], [])
}

test "a region that's too wide is marked, and the others are still laid" {
  expect outline([ring(0, 10), ring(10, 45), ring(45, 50)]) == ([[0], [2]], [1])
  expect outline([ring(0, 50)]) == ([], [0])
  expect outline([ring(0, 50)], Scale { ..usual_scale, reach_cm: 125 }) == ([[0]], [])
}

test "a ring isn't laid from inside, where the child would be walled in" {
  expect outline([ring(15, 50)]) == ([], [0])
}

test "of slices that all meet in the middle, only enough to kneel in are given up" {
  // In one bare slice, a spot only fits 77 cm from the middle. In two, it fits 40 cm from it.
  (stages, unreachable) = outline([Shape { kind: :arc, inner: 0, outer: 50, repeats: 12 }])
  expect unreachable.size == 2 and stages.sum(stage => stage.size) == 10
}

test "an empty design has no stages" {
  expect order(Carpet.of(Design {}), usual_scale) == Order { stages: [], marks: [] }
}

// A plain model of the floor, which shares no geometry with the code. Positions are in cells from
// the top left of a room that's `pad` cells larger than the square on each side. `blocks` has the
// spots that each region's petals are under.
data Model { carpet: Carpet, scale: Scale, pad: Int, side: Int, blocks: List<List<Bool>> = [] }

fn Model.new(carpet: Carpet, scale: Scale) -> Model {
  pad = 2000 / scale.width_cm + 2
  var model = Model { carpet, scale, pad, side: 100 + 2 * pad }
  var under = List<Int>()
  for y in -pad..=pad {
    for x in -pad..=pad {
      if model.compare(max(2 * x.abs() - 1, 0), max(2 * y.abs() - 1, 0), 20) < 0 {
        under.push(y * model.side + x)
      }
    }
  }

  for region in carpet.regions {
    var is_blocked = List.filled(model.side * model.side, false)
    for cell in region.cells {
      middle = (cell / 100 + pad) * model.side + cell % 100 + pad
      for offset in under { is_blocked[middle + offset] = true }
    }

    model.blocks.push(is_blocked)
  }

  model
}

// The result's sign says whether a line of so many half cells is longer than this.
fn Model.compare(self, across: Int, down: Int, length_cm: Int) -> Int {
  (across * @scale.width_cm).pow(2) + (down * @scale.width_cm).pow(2) - (200 * length_cm).pow(2)
}

fn Model.reaches(self, spot: Int, cell: Int) -> Bool {
  (across, down) = (spot % @side - @pad - cell % 100, spot / @side - @pad - cell / 100)
  @compare(2 * across.abs() + 1, 2 * down.abs() + 1, @scale.reach_cm) <= 0
}

// Returns every spot that a child can walk to from the room's corner.
fn Model.open_spots(self, laid: [Size]) -> List<Int> {
  var open: List<Int> = [0], is_seen = List.filled(@side * @side, false), done = 0
  while open.get(done) is some(spot) {
    done += 1
    for next in [spot - 1, spot + 1, spot - @side, spot + @side] {
      if not 0 <= next < is_seen.size or replace(edit is_seen[next], true) { continue }
      if not laid.any(region => @blocks[region][next]) { open.push(next) }
    }
  }

  open
}

fn Model.reaches_all(self, region: Size, open: [Int]) -> Bool {
  var spot = 0
  for cell in @carpet.regions[region].cells {
    if @reaches(spot, cell) { continue }
    spot = open.first_where(each => @reaches(each, cell)) else return false
  }

  true
}

// Tries every order of these regions, with the others left bare. `failed` has the sets that have
// been tried already.
fn Model.can_lay(self, regions: List<Size>, edit failed: Set<List<Size>>) -> Bool {
  if regions.is_empty() { return true }
  if failed.has(regions) { return false }
  open = @open_spots(regions)
  for last in regions {
    if @reaches_all(last, open) and @can_lay(regions.filter(other => other != last), edit failed) {
      return true
    }
  }

  failed.add(regions)
  false
}

// What isn't marked can be laid. It couldn't be with any one of the marked regions put back.
fn expect_as_modeled(carpet: Carpet, scale: Scale) {
  marked = order(carpet, scale).marked()
  model = Model.new(carpet, scale)
  all: List<Size> = List.filled_by(carpet.regions.size, index => index)
  kept = all.filter(index => not marked.has(index))
  var failed = Set<List<Size>>()
  expect marked.is_empty() == model.can_lay(all, edit failed)
  expect model.can_lay(kept, edit failed)
  for region in marked {
    expect not model.can_lay((kept + [region]).sorted(), edit failed)
  }
}

test "something is marked only if no order lays everything" {
  carpet = Carpet.of(filled([
    ring(0, each(12, 25)),
    Shape {
      kind: each(shapes.Kind.arc, shapes.Kind.petal),
      inner: each(0, 20),
      outer: 50,
      repeats: 3,
      girth: each(70, 100),
    },
  ]))
  expect_as_modeled(carpet, Scale { ..usual_scale, reach_cm: each(50, 65, 80) })
}

test "any few shapes are marked only if no order lays them" (drawn: [Shape; 3], scale: Scale) {
  // The model tries every order, so it's given few repeats, and at most seven of the regions.
  var carpet =
    Carpet.of(filled(drawn.map(shape => Shape { ..shape, repeats: 1 + shape.repeats % 3 })))
  carpet.regions.truncate(7)
  for cell, here in carpet.region_at {
    if here is some(index) and index >= 7 { carpet.flower_at[cell] = none }
  }

  expect_as_modeled(carpet, scale)
}

// For more regions than every order can be tried on. Returns those that are left when all that can
// be laid last have been taken away, again and again.
fn Model.stuck_among(self, regions: [Size]) -> List<Size> {
  open = @open_spots(regions)
  left = regions.filter(region => not @reaches_all(region, open))
  if left.size == regions.size { left } else { @stuck_among(left) }
}

// The rule of thumb alone. Whenever it's stuck, it gives up the region with the most cells in
// reach.
fn Model.given_up(self, stuck: [Size]) -> List<Size> {
  open = @open_spots(stuck)
  worst = stuck.max_by(region => @cells_in_reach(region, open)) else return []
  [worst] + @given_up(@stuck_among(stuck.filter(region => region != worst)))
}

fn Model.cells_in_reach(self, region: Size, open: [Int]) -> Int {
  @carpet.regions[region].cells.count(cell => open.any(spot => @reaches(spot, cell)))
}

fn expect_each_mark_needed(carpet: Carpet, scale: Scale) {
  marked = order(carpet, scale).marked()
  model = Model.new(carpet, scale)
  stuck = model.stuck_among(List.filled_by(carpet.regions.size, index => index))
  kept = stuck.filter(region => not marked.has(region))
  expect marked.all(region => stuck.has(region)) and model.stuck_among(kept).is_empty()
  for region in marked { expect model.stuck_among(kept + [region]).has(region) }
}

// Two whorls of petals on a disc, with a center, at a size where they tend to block each other.
data Rosette { repeats: u8, girth: u8, center: u8, width: u8, reach: u8 }

fn Rosette.carpet(self) -> Carpet {
  (repeats, girth) = (5 + @repeats % 5, 70 + @girth % 30)
  Carpet.of(filled([
    ring(0, 41),
    Shape { kind: :petal, inner: 14, outer: 41, repeats, girth, turn: 4 },
    Shape { kind: :petal, inner: 8, outer: 38, repeats, girth },
    ring(0, 6 + @center % 10),
  ]))
}

fn Rosette.scale(self) -> Scale {
  Scale { width_cm: 250 + Int(@width), reach_cm: 55 + @reach % 20 }
}

test "where regions block each other, none is marked that the rest leave room for" (
  rosette: Rosette,
) {
  set_time_limit(120s)
  expect_each_mark_needed(rosette.carpet(), rosette.scale())
}

test "nothing is marked that the rule of thumb alone would lay" {
  (width_cm, reach_cm, count) = each((350, 75, 9), (500, 75, 7), (400, 75, 5))
  model = Model.new(Carpet.of(sample.design()), Scale { width_cm, reach_cm })
  given_up = model.given_up(model.stuck_among(List.filled_by(model.carpet.regions.size, at => at)))
  expect given_up.size == count
  expect order(model.carpet, model.scale).marked().all(region => given_up.has(region))
}

test "none of the sample is marked that the rest leaves room for" {
  (width_cm, reach_cm) = each((350, 75), (250, 60), (500, 75), (400, 75), (200, 60))
  expect_each_mark_needed(Carpet.of(sample.design()), Scale { width_cm, reach_cm })
}

fn order_in_parts(carpet: Carpet, scale: Scale) -> Order {
  order(carpet, scale, Set.of(order(carpet, scale).marked()))
}

test "a wide region is laid in parts, around the regions that are laid whole" {
  carpet = Carpet.of(filled([ring(0, 10), ring(10, 45), ring(45, 50)]))
  found = order_in_parts(carpet, usual_scale)
  expect found.marks.is_empty()
  expect found.stages.map(stage => stage.regions(carpet).sorted()) == [[0], [1], [1, 2]]
}

test "no part of a disc or a ring is a sliver, at any width" {
  set_time_limit(120s)
  carpet = Carpet.of(filled([ring(each(0, 20), 50)]))
  for width_cm in 120..=500 by 10 {
    for stage in order_in_parts(carpet, Scale { ..usual_scale, width_cm }).stages {
      distances = stage.cells.map(cell => grid.point_of(cell).distance_from_center()).sorted()
      depth_cm = (distances[distances.size - 1] - distances[0] + 1.0) * F64(width_cm) / 100.0
      expect depth_cm >= 10.0
    }
  }
}

// The model in parts. Takes away each cell of a wide region that could be laid last, and each other
// region that could be, again and again. Returns whether that clears the floor.
fn Model.can_lay_in_parts(self, regions: [Size], wide: [Size]) -> Bool {
  (under, in_reach) = (
    @offsets((across, down) => {
      @compare(max(2 * across - 1, 0), max(2 * down - 1, 0), 20) < 0
    }),
    @offsets((across, down) => @compare(2 * across + 1, 2 * down + 1, @scale.reach_cm) <= 0),
  )

  var pieces = List<List<Cell>>()
  for region in regions {
    cells = @carpet.regions[region].cells
    for piece in cells.chunks(if wide.has(region) { 1 } else { cells.size }) {
      pieces.push(copy piece)
    }
  }

  var model = Model { ..self, blocks: [] }
  while not pieces.is_empty() {
    model.blocks = [List.filled(@side * @side, false)]
    for piece in pieces {
      for cell in piece {
        for (x, y) in under {
          model.blocks[0][(cell / 100 + @pad + y) * @side + cell % 100 + @pad + x] = true
        }
      }
    }

    var is_open = List.filled(@side * @side, false)
    for spot in model.open_spots([0]) { is_open[spot] = true }

    count = pieces.size
    pieces.retain(piece => not piece.all(cell => in_reach.any(((x, y)) => {
      (column, row) = (cell % 100 + @pad + x, cell / 100 + @pad + y)
      0 <= column < @side and 0 <= row < @side and is_open[row * @side + column]
    })))

    if pieces.size == count { return false }
  }

  true
}

// Returns the steps from a cell that pass a test, which gets their sizes.
fn Model.offsets(self, passes: fn(Int, Int) -> Bool) -> List<(Int, Int)> {
  far = 100 * @scale.reach_cm / @scale.width_cm + 1
  var found = List<(Int, Int)>()
  for y in -far..=far {
    for x in -far..=far {
      if passes(x.abs(), y.abs()) { found.push((x, y)) }
    }
  }

  found
}

// Returns how many regions are wide, and how many of those stay marked.
fn expect_parts_as_modeled(carpet: Carpet, scale: Scale) -> (Int, Int) {
  wide = order(carpet, scale).marked()
  found = order(carpet, scale, Set.of(wide))
  marked = found.marked()
  kept = List.filled_by(carpet.regions.size, at => Size(at)).filter(at => not marked.has(at))
  expect marked.all(region => wide.has(region))
  expect found.stages.flat_map(stage => stage.cells).sorted()
    == kept.flat_map(region => carpet.regions[region].cells).sorted()

  model = Model.new(carpet, scale)
  expect model.can_lay_in_parts(kept, wide)
  for region in marked { expect not model.can_lay_in_parts(kept + [region], wide) }
  (wide.size, marked.size)
}

test "a region stays marked only if it can't be finished even in parts" (
  drawn: [Shape; 3],
  cramped: Cramped,
) {
  set_time_limit(120s)
  few = drawn.map(shape => Shape { ..shape, repeats: 1 + shape.repeats % 3 })
  _ = expect_parts_as_modeled(Carpet.of(filled(few)), cramped.scale())
}

test "some wide regions may stay marked while others are finished" {
  (repeats, width_cm, reach_cm) = each((8, 650, 30), (8, 850, 35), (16, 600, 30), (16, 850, 35))
  (wide, marked) = expect_parts_as_modeled(Carpet.of(beaded(repeats)), Scale { width_cm, reach_cm })
  expect 0 < marked < wide
}

test "with a reach of 45 cm, nothing stays marked at any width" {
  set_time_limit(120s)
  carpet = Carpet.of(sample.design())
  for width_cm in 50..=1000 by 50 {
    expect order_in_parts(carpet, Scale { width_cm, reach_cm: 45 }).marks.is_empty()
  }
}
