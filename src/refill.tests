// What a fill covers, and what it leaves alone.
import ./carpet { Carpet }
import ./fixtures { unfilled }
import ./patchworks {
  Version, add_shape, adjust, band, bottom_regions, delete_top, fill_at, grounds, long_petals,
  patchwork, petals, region_flowers, repeat_flowers, two_tone,
}

test "a fill covers one region, every other repeat or the whole shape" {
  var design = unfilled([petals])
  fill_at(edit design, 1, :one_region, :lotus)
  expect region_flowers(design) == [none, :lotus, none, none]
  fill_at(edit design, 2, :alternate_repeats, :fern)
  expect region_flowers(design) == [:fern, :lotus, :fern, none]
  fill_at(edit design, 3, :whole_shape, :aster)
  fill_at(edit design, 0, :one_region, none)
  expect region_flowers(design) == [none, :aster, :aster, :aster]
}

test "filling one region changes its cells and no others" (layers: [Layer; 3], cell: Cell) {
  var design = Design { layers: copy layers[..] }
  before = Carpet.of(design)
  index = before.region_at[cell] else return
  apply(edit design, before.regions[index], :one_region, :tulsi)
  for other, flower in Carpet.of(design).flower_at {
    expect flower == if before.region_at[other] == index { :tulsi } else { before.flower_at[other] }
  }
}

test "a hidden petal keeps its flower when another is filled" {
  version = each(Version.all)
  var design = unfilled([Shape { ..long_petals, repeats: 8 }])
  fill_at(edit design, 0, :whole_shape, :fern)
  fill_at(edit design, 0, :alternate_repeats, :lotus)
  add_shape(edit design, Shape { kind: :arc, inner: 0, outer: 50, girth: 20 }, version)
  expect bottom_regions(design).all(region => region.repeat != 0)
  apply(
    edit design,
    design.layout().regions.first_where(region => region.repeat == 3) else panic("it shows"),
    :one_region,
    :red_rose,
  )
  delete_top(edit design, version)
  expect region_flowers(design) == [:lotus, :fern, :lotus, :red_rose, :lotus, :fern, :lotus, :fern]
}

test "hidden tips keep their flower when a base is filled" {
  version = each(Version.all)
  var design = two_tone(2)
  adjust(edit design, 1, Shape { ..band, outer: 50 }, version)
  fill_at(edit design, 0, :one_region, :red_rose)
  adjust(edit design, 1, band, version)
  expect repeat_flowers(design) == [[:red_rose, :lotus], [:fern, :lotus]]
}

test "a fill under a cover does to each region what it would have done without it" (
  cut: Shape,
  pattern: [Flower?; 6],
  spread: Spread,
  pick: u8,
) {
  var design = patchwork([each(grounds), band, cut], pattern)

  // These hide whole petals, all that's outside the band, and all that's inside it.
  cover = each(
    Shape { kind: :arc, inner: 0, outer: 50, girth: 40 },
    Shape { ..band, outer: 50 },
    Shape { ..band, inner: 0 },
  )

  version = each(Version.all)
  var covered = copy design
  add_shape(edit covered, cover, version)
  showing = bottom_regions(covered)
  if showing.is_empty() { return }
  chosen = showing[pick % showing.size]
  apply(edit covered, chosen, spread, :aster)
  delete_top(edit covered, version)

  whole = Carpet.of(design).region_under(grid.point_of(chosen.anchor)) else panic("it shows")
  is_split = showing.count(piece => whole.cells.has(piece.anchor)) > 1

  // If only a part of a region was filled, either flower would be fair for the whole.
  if spread is :one_region and is_split { return }
  apply(edit design, whole, spread, :aster)
  expect region_flowers(covered) == region_flowers(design)
}
