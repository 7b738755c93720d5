// How flowers follow the shapes as they change.
import ./carpet { Carpet }
import ./fixtures { unfilled }
import ./patchworks {
  Version, add_shape, adjust, band, bottom_regions, delete_top, fill_at, fill_each, grounds,
  long_petals, patchwork, petals, radius_of, region_flowers, repeat_flowers, two_tone,
}
import ./flowers { Flower }
import ./grid

test "a pattern survives turning, cutting and adding repeats" {
  version = each(Version.all)
  var design = unfilled([petals])
  fill_at(edit design, 0, :whole_shape, :lotus)
  fill_at(edit design, 0, :alternate_repeats, :fern)
  adjust(edit design, 0, Shape { ..petals, turn: 7 }, version)
  expect region_flowers(design) == [:fern, :lotus, :fern, :lotus]
  adjust(edit design, 0, Shape { ..petals, turn: 7, repeats: 6 }, version)
  expect region_flowers(design) == [:fern, :lotus, :fern, :lotus, :fern, :lotus]
  add_shape(edit design, band, version)
  expect region_flowers(design)[..4] == [:fern, :fern, :lotus, :lotus]
}

test "the pieces of a cut ring keep their own flowers when it's widened" {
  var design = unfilled([band, petals])
  fill_at(edit design, 0, :whole_shape, :lotus)
  fill_at(edit design, 2, :one_region, :fern)
  anchor = design.layout().regions[2].anchor
  adjust(edit design, 0, Shape { ..band, outer: 30 }, each(Version.all))
  expect Carpet.of(design).flower_at[anchor] == :fern
  expect region_flowers(design).count(flower => flower == :lotus) == 3
}

test "petals keep their tips' flower when they're turned or given more repeats" {
  var design = two_tone(4)
  (repeats, turn) = each((5, 0), (8, 0), (4, 7))
  adjust(edit design, 0, Shape { ..long_petals, repeats, turn }, each(Version.all))
  expect repeat_flowers(design) == List.filled_by<List<Flower?>>(repeats, _ => [:fern, :lotus])
}

// A shape that's cut in two along its middle, or else across it by the band.
fn halved(shape: Shape, is_lengthwise: Bool) -> Design {
  spokes = Shape { ..shape, kind: :arc, inner: 0, outer: 50, girth: 20 }
  unfilled([shape, if is_lengthwise { spokes } else { band }])
}

// Returns 1 for the clockwise or the outer half of a repeat, and 0 for the other.
fn half_of(region: Region, shape: Shape, is_lengthwise: Bool) -> Int {
  middle = 360.0 * (F64(region.repeat) + F64(shape.turn) / 8.0) / F64(shape.repeats)
  aside = (grid.point_of(region.anchor).bearing() - middle.to_radians()).sin()
  is_second = if is_lengthwise { aside > 0.0 } else { radius_of(region) > 25.0 }
  if is_second { 1 } else { 0 }
}

// A thin cut may not go through, and a thin shape breaks into crumbs. Then no piece is plainly the
// same as an earlier one.
fn is_halved(shape: Shape, is_lengthwise: Bool) -> Bool {
  halves = bottom_regions(halved(shape, is_lengthwise))
    .map(region => 2 * region.repeat + half_of(region, shape, is_lengthwise))
  halves.sorted() == List.filled_by(2 * shape.repeats, half => half)
}

test "each piece keeps its flower at any other turn and number of repeats" (
  pattern: [Flower?; 5],
  repeats: (shapes.Repeats, shapes.Repeats),
  turns: (shapes.Turn, shapes.Turn),
  is_petal: Bool,
  is_lengthwise: Bool,
) {
  kind: shapes.Kind = if is_petal { :petal } else { :arc }
  before = Shape { ..long_petals, kind, inner: 15, repeats: repeats.0, turn: turns.0 }
  after = Shape { ..before, repeats: repeats.1, turn: turns.1 }
  if not is_halved(before, is_lengthwise) or not is_halved(after, is_lengthwise) { return }

  var design = halved(before, is_lengthwise)
  fill_each(edit design, (_, region) => {
    pattern[(2 * region.repeat + half_of(region, before, is_lengthwise)) % 5]
  })

  // The halves would join while one shape has moved and the other hasn't, so they're hidden then.
  version = each(Version.all)
  add_shape(edit design, Shape { ..band, inner: 0, outer: 50 }, version)
  for index, layer in halved(after, is_lengthwise).layers {
    adjust(edit design, index, layer.shape, version)
  }

  delete_top(edit design, version)

  carpet = Carpet.of(design)
  for region in bottom_regions(design) {
    half = half_of(region, after, is_lengthwise)
    expect carpet.flower_at[region.anchor]
      == pattern[(2 * (region.repeat % before.repeats) + half) % 5]
  }
}

test "a tip that's cut again keeps its flower on both sides of the cut" {
  version = each(Version.all)
  var design = two_tone(4)
  adjust(edit design, 1, Shape { ..band, inner: 10, outer: 13 }, version)
  fill_each(edit design, (_, region) => if radius_of(region) < 12.0 { :fern } else { :lotus })
  add_shape(edit design, Shape { ..band, inner: 17, outer: 20 }, version)
  expect repeat_flowers(design) == List.filled_by<List<Flower?>>(4, _ => [:fern, :lotus, :lotus])
}

test "bases and tips keep their flowers when the ring between them is moved" {
  var design = two_tone(8)
  inner = each(10, 34, 36)
  adjust(edit design, 1, Shape { ..band, inner, outer: inner + 6 }, each(Version.all))
  expect repeat_flowers(design) == List.filled_by<List<Flower?>>(8, _ => [:fern, :lotus])
}

test "petals stay alike when the ring across them is deleted" {
  var design = two_tone(8)
  delete_top(edit design, each(Version.all))
  shown = region_flowers(design)
  expect shown.all(flower => flower == shown[0])
}

test "a new shape changes no flower but those that it covers" (
  cuts: [Shape; 2],
  added: Shape,
  pattern: [Flower?; 6],
) {
  var design = patchwork([each(grounds), cuts[0], cuts[1]], pattern)
  before = Carpet.of(design).flower_at
  add_shape(edit design, added, each(Version.all))
  for cell, flower in Carpet.of(design).flower_at {
    if added.repeat_at(grid.point_of(cell)) is none { expect flower == before[cell] }
  }
}

// The ring stays where it leaves a fair part of both the base and the tip.
type RingEdge = Int where 16 <= it <= 30

test "each base and tip keeps its flower wherever the ring is moved from and to" (
  from: RingEdge,
  to: RingEdge,
  pattern: [Flower?; 8],
) {
  var design = patchwork([long_petals, Shape { ..band, inner: from, outer: from + 4 }], pattern)
  before = repeat_flowers(design)
  adjust(edit design, 1, Shape { ..band, inner: to, outer: to + 4 }, each(Version.all))
  expect repeat_flowers(design) == before
}

test "added repeats go on with the pattern, and those that were taken away come back" {
  var design = two_tone(3)
  fill_at(edit design, 0, :one_region, :red_rose)
  (pattern, version) = (repeat_flowers(design), each(Version.all))
  for repeats in [8, 1, 7] {
    adjust(edit design, 0, Shape { ..long_petals, repeats }, version)
    expect repeat_flowers(design) == List.filled_by(repeats, repeat => pattern[repeat % 3])
  }
}

test "an added repeat doesn't bring back a flower that was lost when pieces joined" {
  var design = two_tone(4)
  adjust(edit design, 0, Shape { ..long_petals, repeats: 6, turn: 1 }, :present)
  adjust(edit design, 0, Shape { ..long_petals, turn: 2 }, :present)
  delete_top(edit design, each(Version.all))
  expect region_flowers(design).all(flower => flower == :lotus)
  adjust(edit design, 0, Shape { ..long_petals, repeats: 32 }, :present)
  add_shape(edit design, band, :present)
  expect repeat_flowers(design) == List.filled_by<List<Flower?>>(32, _ => [:lotus, :lotus])
}

test "tips that are drawn in under the ring come out again with their flower" {
  var design = two_tone(4)
  adjust(edit design, 0, Shape { ..long_petals, outer: 26 }, :present)
  adjust(edit design, 0, Shape { ..long_petals, outer: 26, repeats: 5, turn: 3 }, :present)
  adjust(edit design, 0, Shape { ..long_petals, repeats: 5, turn: 3 }, :present)
  expect repeat_flowers(design) == List.filled_by<List<Flower?>>(5, _ => [:fern, :lotus])
}

test "the slices of a ring keep their flowers while thin spokes turn across them" {
  spokes = Shape { kind: :arc, inner: 10, outer: 50, repeats: 5, girth: 10 }
  var design = patchwork([band, spokes], [:fern, :lotus, none, :aster, :jasmine])
  before = Carpet.of(design)
  adjust(edit design, 1, Shape { ..spokes, turn: 3 }, :present)
  after = Carpet.of(design)
  for slice in before.regions[..5] {
    // Each slice has turned with the spokes.
    middle = spokes.place_of(slice.anchor, 0)
    expect after.flower_at[Shape { ..spokes, turn: 3 }.cell_at(0, middle)]
      == before.flower_at[slice.anchor]
  }
}

test "bases and tips keep their flowers over any series of turns and counts, in view or not" (
  cut: RingEdge,
  settings: [(shapes.Repeats, shapes.Turn); 3],
  is_covered: Bool,
) {
  set_time_limit(120s)
  var design = unfilled([long_petals, Shape { ..band, inner: cut, outer: cut + 2 }])
  is_base =
    List.filled_by(grid.cell_count, cell => grid.point_of(cell).distance_from_center() < F64(cut))
  fill_each(edit design, (_, region) => if is_base[region.anchor] { :fern } else { :lotus })
  if is_covered {
    add_shape(edit design, Shape { ..band, inner: 0, outer: 50 }, :present)
  }

  for (repeats, turn) in settings {
    adjust(edit design, 0, Shape { ..long_petals, repeats, turn }, :present)
  }

  if is_covered { delete_top(edit design, :present) }
  carpet = Carpet.of(design)
  for region in bottom_regions(design) {
    expect carpet.flower_at[region.anchor] == if is_base[region.anchor] { :fern } else { :lotus }
  }
}
