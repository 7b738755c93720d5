import ./carpet { Carpet }
import ./fixtures { unfilled }
import ./grid { Cell }
import ./redraw
import ./refill { Spread }
import ./regions { Region }
import ./shapes { Shape }

const petals = Shape { kind: :petal, inner: 10, outer: 40, repeats: 4, girth: 60 }
const band = Shape { kind: :ring, inner: 22, outer: 28 }

fn Design.fill_at(edit self, index: Size, spread: Spread, flower: Flower?) {
  refill.apply(edit self, @layout().regions[index], spread, flower)
}

fn Design.region_flowers(self) -> List<Flower?> { layers.flowers_of(@layers, @layout()) }

// Earlier versions changed the shapes and left the fills alone. Their files still have to open with
// the flowers that they showed.
type Version = present | earlier

fn Design.add(edit self, shape: Shape, version: Version) {
  if version is :earlier { return @layers.push(Layer { shape }) }
  redraw.apply(edit self, :add(shape))
}

fn Design.delete_top(edit self, version: Version) {
  if version is :present { return redraw.apply(edit self, :delete(@layers.size - 1)) }
  _ = @layers.pop()
}

// Goes a step at a time, as the keys do. An edge that moves outward goes before one that moves in.
fn Design.adjust(edit self, layer: Size, goal: Shape, version: Version) {
  if version is :earlier { @layers[layer].shape = goal }
  while @layers[layer].shape != goal {
    shape = @layers[layer].shape
    gaps: List<(shapes.Setting, Int)> = [
      (:outer, max(goal.outer - shape.outer, 0)),
      (:inner, goal.inner - shape.inner),
      (:outer, goal.outer - shape.outer),
      (:repeats, goal.repeats - shape.repeats),
      (:turn, goal.turn - shape.turn),
      (:girth, goal.girth - shape.girth),
    ]

    (setting, gap) = gaps.first_where(each => each.1 != 0) else panic("a setting differs")
    next = shape.adjusted(setting, gap.sign()) else panic("the step is in range")
    redraw.apply(edit self, :adjust(layer, next))
  }
}

test "a fill covers one region, every other repeat or the whole shape" {
  var design = unfilled([petals])
  design.fill_at(1, :one_region, :lotus)
  expect design.region_flowers() == [none, :lotus, none, none]
  design.fill_at(2, :alternate_repeats, :fern)
  expect design.region_flowers() == [:fern, :lotus, :fern, none]
  design.fill_at(3, :whole_shape, :aster)
  design.fill_at(0, :one_region, none)
  expect design.region_flowers() == [none, :aster, :aster, :aster]
}

test "a pattern survives turning, cutting and adding repeats" {
  version = each(Version.all)
  var design = unfilled([petals])
  design.fill_at(0, :whole_shape, :lotus)
  design.fill_at(0, :alternate_repeats, :fern)
  design.adjust(0, Shape { ..petals, turn: 7 }, version)
  expect design.region_flowers() == [:fern, :lotus, :fern, :lotus]
  design.adjust(0, Shape { ..petals, turn: 7, repeats: 6 }, version)
  expect design.region_flowers() == [:fern, :lotus, :fern, :lotus, :fern, :lotus]
  design.add(band, version)
  expect design.region_flowers()[..4] == [:fern, :fern, :lotus, :lotus]
}

test "the pieces of a cut ring keep their own flowers when it's widened" {
  var design = unfilled([band, petals])
  design.fill_at(0, :whole_shape, :lotus)
  design.fill_at(2, :one_region, :fern)
  anchor = design.layout().regions[2].anchor
  design.adjust(0, Shape { ..band, outer: 30 }, each(Version.all))
  expect Carpet.of(design).flower_at[anchor] == :fern
  expect design.region_flowers().count(flower => flower == :lotus) == 3
}

test "filling one region changes its cells and no others" (layers: [Layer; 3], cell: Cell) {
  var design = Design { layers: copy layers[..] }
  before = Carpet.of(design)
  index = before.region_at[cell] else return
  refill.apply(edit design, before.regions[index], :one_region, :tulsi)
  for other, flower in Carpet.of(design).flower_at {
    expect flower == if before.region_at[other] == index { :tulsi } else { before.flower_at[other] }
  }
}

test "replacing a flower changes all of its cells and no others" (layers: [Layer; 3], to: Flower) {
  var design = Design { layers: copy layers[..] }
  before = Carpet.of(design).flower_at
  from = before.filter_map(flower => flower).first() else return
  design.replace_flower(from, to)
  expect Carpet.of(design).flower_at
    == before.map(flower => if flower == from { to } else { flower })
}

const long_petals = Shape { ..petals, inner: 6, outer: 45, girth: 80 }

// The band cuts each petal into a base of fern and a tip of lotus.
fn two_tone(repeats: shapes.Repeats) -> Design {
  var design = unfilled([Shape { ..long_petals, repeats }, band])
  for region in design.layout().regions.filter(region => region.layer == 0) {
    refill.apply(
      edit design,
      region,
      :one_region,
      if radius_of(region) < 25.0 { :fern } else { :lotus },
    )
  }

  design
}

fn radius_of(region: Region) -> F64 { grid.point_of(region.anchor).distance_from_center() }

// Returns the flowers of each repeat of the bottom shape, from the center outward.
fn Design.repeat_flowers(self) -> List<List<Flower?>> {
  carpet = Carpet.of(self)
  List.filled_by(@layers[0].shape.repeats, repeat => {
    carpet.regions
      .filter(region => region.layer == 0 and region.repeat == repeat)
      .sorted_by(region => radius_of(region))
      .map(region => carpet.flower_at[region.anchor])
  })
}

test "petals keep their tips' flower when they're turned or given more repeats" {
  var design = two_tone(4)
  (repeats, turn) = each((5, 0), (8, 0), (4, 7))
  design.adjust(0, Shape { ..long_petals, repeats, turn }, each(Version.all))
  expect design.repeat_flowers() == List.filled_by<List<Flower?>>(repeats, _ => [:fern, :lotus])
}

// A shape that's cut in two along its middle, or else across it by the band.
fn halved(shape: Shape, is_lengthwise: Bool) -> Design {
  spokes = Shape { ..shape, kind: :arc, inner: 0, outer: 50, girth: 20 }
  unfilled([shape, if is_lengthwise { spokes } else { band }])
}

// Returns 1 for the clockwise or the outer half of a repeat, and 0 for the other.
fn half_of(region: Region, shape: Shape, is_lengthwise: Bool) -> Int {
  middle = 360.0 * (F64(region.repeat) + F64(shape.turn) / 8.0) / F64(shape.repeats)
  aside = (grid.point_of(region.anchor).bearing() - middle.to_radians()).sin()
  is_second = if is_lengthwise { aside > 0.0 } else { radius_of(region) > 25.0 }
  if is_second { 1 } else { 0 }
}

fn Design.bottom_regions(self) -> List<Region> {
  @layout().regions.filter(region => region.layer == 0)
}

// A thin cut may not go through, and a thin shape breaks into crumbs. Then no piece is plainly the
// same as an earlier one.
fn is_halved(shape: Shape, is_lengthwise: Bool) -> Bool {
  halves = halved(shape, is_lengthwise)
    .bottom_regions()
    .map(region => 2 * region.repeat + half_of(region, shape, is_lengthwise))
  halves.sorted() == List.filled_by(2 * shape.repeats, half => half)
}

test "each piece keeps its flower at any other turn and number of repeats" (
  pattern: [Flower?; 5],
  repeats: (shapes.Repeats, shapes.Repeats),
  turns: (shapes.Turn, shapes.Turn),
  is_petal: Bool,
  is_lengthwise: Bool,
) {
  kind: shapes.Kind = if is_petal { :petal } else { :arc }
  before = Shape { ..long_petals, kind, inner: 15, repeats: repeats.0, turn: turns.0 }
  after = Shape { ..before, repeats: repeats.1, turn: turns.1 }
  if not is_halved(before, is_lengthwise) or not is_halved(after, is_lengthwise) { return }

  var design = halved(before, is_lengthwise)
  for region in design.bottom_regions() {
    half = half_of(region, before, is_lengthwise)
    refill.apply(edit design, region, :one_region, pattern[(2 * region.repeat + half) % 5])
  }

  // The halves would join while one shape has moved and the other hasn't, so they're hidden then.
  version = each(Version.all)
  design.add(Shape { ..band, inner: 0, outer: 50 }, version)
  for index, layer in halved(after, is_lengthwise).layers {
    design.adjust(index, layer.shape, version)
  }

  design.delete_top(version)

  carpet = Carpet.of(design)
  for region in design.bottom_regions() {
    half = half_of(region, after, is_lengthwise)
    expect carpet.flower_at[region.anchor]
      == pattern[(2 * (region.repeat % before.repeats) + half) % 5]
  }
}

test "a tip that's cut again keeps its flower on both sides of the cut" {
  version = each(Version.all)
  var design = two_tone(4)
  design.adjust(1, Shape { ..band, inner: 10, outer: 13 }, version)
  for region in design.bottom_regions() {
    refill.apply(
      edit design,
      region,
      :one_region,
      if radius_of(region) < 12.0 { :fern } else { :lotus },
    )
  }

  design.add(Shape { ..band, inner: 17, outer: 20 }, version)
  expect design.repeat_flowers() == List.filled_by<List<Flower?>>(4, _ => [:fern, :lotus, :lotus])
}

test "bases and tips keep their flowers when the ring between them is moved" {
  var design = two_tone(8)
  inner = each(10, 34, 36)
  design.adjust(1, Shape { ..band, inner, outer: inner + 6 }, each(Version.all))
  expect design.repeat_flowers() == List.filled_by<List<Flower?>>(8, _ => [:fern, :lotus])
}

test "petals stay alike when the ring across them is deleted" {
  var design = two_tone(8)
  design.delete_top(each(Version.all))
  shown = design.region_flowers()
  expect shown.all(flower => flower == shown[0])
}

// Gives the bottom shape's first few regions the flowers of the pattern, and the rest another.
fn patchwork(drawn: [Shape], pattern: [Flower?]) -> Design {
  var design = unfilled(drawn)
  pieces = design.bottom_regions()
  if pieces.first() is some(first) { refill.apply(edit design, first, :whole_shape, :tulsi) }
  for index, piece in pieces.first_items(pattern.size) {
    refill.apply(edit design, piece, :one_region, pattern[index])
  }

  design
}

// A disc and a wheel of petals, which most shapes cut into pieces.
const grounds = [Shape { kind: :ring, inner: 0, outer: 50 }, Shape { ..long_petals, girth: 150 }]

test "a new shape changes no flower but those that it covers" (
  cuts: [Shape; 2],
  added: Shape,
  pattern: [Flower?; 6],
) {
  var design = patchwork([each(grounds), cuts[0], cuts[1]], pattern)
  before = Carpet.of(design).flower_at
  design.add(added, each(Version.all))
  for cell, flower in Carpet.of(design).flower_at {
    if added.repeat_at(grid.point_of(cell)) is none { expect flower == before[cell] }
  }
}

// The ring stays where it leaves a fair part of both the base and the tip.
type RingEdge = Int where 16 <= it <= 30

test "each base and tip keeps its flower wherever the ring is moved from and to" (
  from: RingEdge,
  to: RingEdge,
  pattern: [Flower?; 8],
) {
  var design = patchwork([long_petals, Shape { ..band, inner: from, outer: from + 4 }], pattern)
  before = design.repeat_flowers()
  design.adjust(1, Shape { ..band, inner: to, outer: to + 4 }, each(Version.all))
  expect design.repeat_flowers() == before
}

test "a hidden petal keeps its flower when another is filled" {
  version = each(Version.all)
  var design = unfilled([Shape { ..long_petals, repeats: 8 }])
  design.fill_at(0, :whole_shape, :fern)
  design.fill_at(0, :alternate_repeats, :lotus)
  design.add(Shape { kind: :arc, inner: 0, outer: 50, girth: 20 }, version)
  expect design.bottom_regions().all(region => region.repeat != 0)
  refill.apply(
    edit design,
    design.layout().regions.first_where(region => region.repeat == 3) else panic("it shows"),
    :one_region,
    :red_rose,
  )
  design.delete_top(version)
  expect design.region_flowers() == [:lotus, :fern, :lotus, :red_rose, :lotus, :fern, :lotus, :fern]
}

test "hidden tips keep their flower when a base is filled" {
  version = each(Version.all)
  var design = two_tone(2)
  design.adjust(1, Shape { ..band, outer: 50 }, version)
  design.fill_at(0, :one_region, :red_rose)
  design.adjust(1, band, version)
  expect design.repeat_flowers() == [[:red_rose, :lotus], [:fern, :lotus]]
}

test "a fill under a cover does to each region what it would have done without it" (
  cut: Shape,
  pattern: [Flower?; 6],
  spread: Spread,
  pick: u8,
) {
  var design = patchwork([each(grounds), band, cut], pattern)

  // These hide whole petals, all that's outside the band, and all that's inside it.
  cover = each(
    Shape { kind: :arc, inner: 0, outer: 50, girth: 40 },
    Shape { ..band, outer: 50 },
    Shape { ..band, inner: 0 },
  )

  version = each(Version.all)
  var covered = copy design
  covered.add(cover, version)
  showing = covered.bottom_regions()
  if showing.is_empty() { return }
  chosen = showing[pick % showing.size]
  refill.apply(edit covered, chosen, spread, :aster)
  covered.delete_top(version)

  whole = Carpet.of(design).region_under(grid.point_of(chosen.anchor)) else panic("it shows")
  is_split = showing.count(piece => whole.cells.has(piece.anchor)) > 1

  // If only a part of a region was filled, either flower would be fair for the whole.
  if spread is :one_region and is_split { return }
  refill.apply(edit design, whole, spread, :aster)
  expect covered.region_flowers() == design.region_flowers()
}

test "added repeats go on with the pattern, and those that were taken away come back" {
  var design = two_tone(3)
  design.fill_at(0, :one_region, :red_rose)
  (pattern, version) = (design.repeat_flowers(), each(Version.all))
  for repeats in [8, 1, 7] {
    design.adjust(0, Shape { ..long_petals, repeats }, version)
    expect design.repeat_flowers() == List.filled_by(repeats, repeat => pattern[repeat % 3])
  }
}

test "an added repeat doesn't bring back a flower that was lost when pieces joined" {
  var design = two_tone(4)
  design.adjust(0, Shape { ..long_petals, repeats: 6, turn: 1 }, :present)
  design.adjust(0, Shape { ..long_petals, turn: 2 }, :present)
  design.delete_top(each(Version.all))
  expect design.region_flowers().all(flower => flower == :lotus)
  design.adjust(0, Shape { ..long_petals, repeats: 32 }, :present)
  design.add(band, :present)
  expect design.repeat_flowers() == List.filled_by<List<Flower?>>(32, _ => [:lotus, :lotus])
}

test "tips that are drawn in under the ring come out again with their flower" {
  var design = two_tone(4)
  design.adjust(0, Shape { ..long_petals, outer: 26 }, :present)
  design.adjust(0, Shape { ..long_petals, outer: 26, repeats: 5, turn: 3 }, :present)
  design.adjust(0, Shape { ..long_petals, repeats: 5, turn: 3 }, :present)
  expect design.repeat_flowers() == List.filled_by<List<Flower?>>(5, _ => [:fern, :lotus])
}

test "the slices of a ring keep their flowers while thin spokes turn across them" {
  spokes = Shape { kind: :arc, inner: 10, outer: 50, repeats: 5, girth: 10 }
  var design = patchwork([band, spokes], [:fern, :lotus, none, :aster, :jasmine])
  before = Carpet.of(design)
  design.adjust(1, Shape { ..spokes, turn: 3 }, :present)
  after = Carpet.of(design)
  for slice in before.regions[..5] {
    // Each slice has turned with the spokes.
    middle = spokes.place_of(slice.anchor, 0)
    expect after.flower_at[Shape { ..spokes, turn: 3 }.cell_at(0, middle)]
      == before.flower_at[slice.anchor]
  }
}

test "bases and tips keep their flowers over any series of turns and counts, in view or not" (
  cut: RingEdge,
  settings: [(shapes.Repeats, shapes.Turn); 3],
  is_covered: Bool,
) {
  set_time_limit(120s)
  var design = unfilled([long_petals, Shape { ..band, inner: cut, outer: cut + 2 }])
  is_base =
    List.filled_by(grid.cell_count, cell => grid.point_of(cell).distance_from_center() < F64(cut))
  for region in design.bottom_regions() {
    refill.apply(
      edit design,
      region,
      :one_region,
      if is_base[region.anchor] { :fern } else { :lotus },
    )
  }

  if is_covered { design.add(Shape { ..band, inner: 0, outer: 50 }, :present) }
  for (repeats, turn) in settings {
    design.adjust(0, Shape { ..long_petals, repeats, turn }, :present)
  }

  if is_covered { design.delete_top(:present) }
  carpet = Carpet.of(design)
  for region in design.bottom_regions() {
    expect carpet.flower_at[region.anchor] == if is_base[region.anchor] { :fern } else { :lotus }
  }
}
