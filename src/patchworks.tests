// Shapes that are cut into pieces of several flowers, and edits to them, for the tests of fills.
import ./carpet { Carpet }
import ./design { Design }
import ./fixtures { unfilled }
import ./flowers { Flower }
import ./grid
import ./layers { Layer }
import ./redraw
import ./refill { Spread }
import ./regions { Region }
import ./shapes { Shape }

pub const petals = Shape { kind: :petal, inner: 10, outer: 40, repeats: 4, girth: 60 }
pub const long_petals = Shape { ..petals, inner: 6, outer: 45, girth: 80 }
pub const band = Shape { kind: :ring, inner: 22, outer: 28 }

// A disc and a wheel of petals, which most shapes cut into pieces.
pub const grounds = [
  Shape { kind: :ring, inner: 0, outer: 50 },
  Shape { ..long_petals, girth: 150 },
]

pub fn radius_of(region: Region) -> F64 { grid.point_of(region.anchor).distance_from_center() }

pub fn bottom_regions(design: Design) -> List<Region> {
  design.layout().regions.filter(region => region.layer == 0)
}

pub fn region_flowers(design: Design) -> List<Flower?> {
  layers.flowers_of(design.layers, design.layout())
}

// Returns the flowers of each repeat of the bottom shape, from the center outward.
pub fn repeat_flowers(design: Design) -> List<List<Flower?>> {
  carpet = Carpet.of(design)
  List.filled_by(design.layers[0].shape.repeats, repeat => {
    carpet.regions
      .filter(region => region.layer == 0 and region.repeat == repeat)
      .sorted_by(region => radius_of(region))
      .map(region => carpet.flower_at[region.anchor])
  })
}

pub fn fill_at(edit design: Design, index: Size, spread: Spread, flower: Flower?) {
  refill.apply(edit design, design.layout().regions[index], spread, flower)
}

// Fills the bottom shape's regions one by one. `flower_for` gets each with its position.
pub fn fill_each(edit design: Design, flower_for: fn(Size, Region) -> Flower?) {
  for index, region in bottom_regions(design) {
    refill.apply(edit design, region, :one_region, flower_for(index, region))
  }
}

// The band cuts each petal into a base of fern and a tip of lotus.
pub fn two_tone(repeats: shapes.Repeats) -> Design {
  var design = unfilled([Shape { ..long_petals, repeats }, band])
  fill_each(edit design, (_, region) => if radius_of(region) < 25.0 { :fern } else { :lotus })
  design
}

// Gives the bottom shape's first few regions the flowers of the pattern, and the rest another.
pub fn patchwork(drawn: [Shape], pattern: [Flower?]) -> Design {
  var design = unfilled(drawn)
  pieces = bottom_regions(design)
  if pieces.first() is some(first) { refill.apply(edit design, first, :whole_shape, :tulsi) }
  for index, piece in pieces.first_items(pattern.size) {
    refill.apply(edit design, piece, :one_region, pattern[index])
  }

  design
}

// Earlier versions changed the shapes and left the fills alone. Their files still have to open with
// the flowers that they showed.
pub type Version = present | earlier

pub fn add_shape(edit design: Design, shape: Shape, version: Version) {
  if version is :earlier { return design.layers.push(Layer { shape }) }
  redraw.apply(edit design, :add(shape))
}

pub fn delete_top(edit design: Design, version: Version) {
  if version is :present {
    return redraw.apply(edit design, :delete(design.layers.size - 1))
  }

  _ = design.layers.pop()
}

// Goes a step at a time, as the keys do. An edge that moves outward goes before one that moves in.
pub fn adjust(edit design: Design, layer: Size, goal: Shape, version: Version) {
  if version is :earlier { design.layers[layer].shape = goal }
  while design.layers[layer].shape != goal {
    shape = design.layers[layer].shape
    gaps: List<(shapes.Setting, Int)> = [
      (:outer, max(goal.outer - shape.outer, 0)),
      (:inner, goal.inner - shape.inner),
      (:outer, goal.outer - shape.outer),
      (:repeats, goal.repeats - shape.repeats),
      (:turn, goal.turn - shape.turn),
      (:girth, goal.girth - shape.girth),
    ]

    (setting, gap) = gaps.first_where(each => each.1 != 0) else panic("a setting differs")
    next = shape.adjusted(setting, gap.sign()) else panic("the step is in range")
    redraw.apply(edit design, :adjust(layer, next))
  }
}
