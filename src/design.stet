// All that the pupils have chosen. Everything else is worked out from this.
import json { Json }
import ./flowers { Flower, Prices }
import ./grid { Cell }
import ./plan { TeamSize }
import ./reach { ReachCm, Scale }
import ./regions { Layout, Region }
import ./shapes { Shape }

// Records what one region was filled with. Regions change whenever a shape does, so it says where
// the region was. Its cells are left out if the whole repeat has one flower.
pub data Fill { repeat: Repeat, anchor: Cell, flower: Flower?, cells: List<Cell> = [] }

type Repeat = Int where 0 <= it < shapes.max_repeats

// `filled_as` is the shape as it was when the fills were placed on it. Without that,
// they're taken to be on the shape as it is now.
pub data Layer { shape: Shape, fills: List<Fill> = [], filled_as: Shape? = none }

pub Layer is Json {
  version = 2
  fn upgrade(take old: LayerV1) -> Layer {
    Layer { shape: old.shape, fills: old.fills, filled_as: old.shape }
  }
}

data LayerV1 { shape: Shape, fills: List<Fill> = [] }

pub LayerV1 is Json

// The layers go from the bottom to the top.
pub data Design {
  layers: List<Layer> = [],
  width_cm: grid.WidthCm = 200,
  reach_cm: ReachCm = 75,
  team: TeamSize = 6,
  prices: Prices = Prices {},
}

pub Design is Json { is_saved = true }

pub fn Design.scale(self) -> Scale { Scale { width_cm: @width_cm, reach_cm: @reach_cm } }

pub fn Design.layout(self) -> Layout { regions.divide(@layers.map(layer => layer.shape)) }

// Returns the flower of each of the layout's regions.
pub fn Design.flowers_of(self, layout: Layout) -> List<Flower?> {
  layout.regions.chunks_by(region => (region.layer, region.repeat)).flat_map(pieces => {
    fills = @layers[pieces[0].layer].fills_of(pieces[0].repeat)
    pieces.map(piece => flower_for(piece, fills))
  })
}

// Each fill counts as this many cells larger than it is. So of two that are wholly in a region the
// larger wins, and a crumb doesn't outweigh most of a petal.
const extra_cells = 10

// A region takes the fill that it has the greatest share of, so it keeps its flower when it's cut,
// and when it grows into part of its neighbor's place. If it has none of any, it takes the nearest.
fn flower_for(region: Region, fills: [Fill]) -> Flower? {
  var is_inside = List.filled(grid.cell_count, false)
  for cell in region.cells { is_inside[cell] = true }

  overlapping = fills.filter(fill => fill.cells.any(cell => is_inside[cell]))
  best = overlapping.max_by(fill => {
    F64(fill.cells.count(cell => is_inside[cell])) / F64(fill.cells.size + extra_cells)
  })

  if best is some(fill) { return fill.flower }
  fills.min_by(fill => squared_gap(fill.anchor, region))?.flower
}

// Returns a repeat's fills, placed on that repeat as it is now. When repeats are added, the pattern
// goes on. A repeat that has no fills of its own gets all the others, left where they are.
fn Layer.fills_of(self, repeat: Repeat) -> List<Fill> {
  last_repeat = @fills.map(fill => fill.repeat).max() else return []
  own = @fills.filter(fill => fill.repeat == repeat % (last_repeat + 1))
  if own.is_empty() { return @fills.map(fill => Fill { ..fill, repeat }) }

  earlier = @filled_as else @shape
  own.map(fill => Fill {
    ..fill,
    repeat,
    anchor: @shape.cell_at(repeat, earlier.place_of(fill.anchor, fill.repeat)),
    cells: fill.cells.map(cell => @shape.cell_at(repeat, earlier.place_of(cell, fill.repeat))),
  })
}

fn squared_gap(anchor: Cell, region: Region) -> Int {
  from = grid.point_of(anchor)
  var least = Int.max_value()
  for cell in region.cells {
    least = min(least, from.squared_distance(grid.point_of(cell)))
  }

  least
}

// Which regions a fill covers, besides the one that was chosen.
pub type Spread = one_region | alternate_repeats | whole_shape

fn Spread.covers(self, chosen: Region, other: Region) -> Bool {
  match self {
    :one_region => other.anchor == chosen.anchor
    :alternate_repeats => other.repeat % 2 == chosen.repeat % 2
    :whole_shape => true
  }
}

// Fills regions of one shape, or clears them if `flower` is none.
pub fn Design.fill(edit self, chosen: Region, spread: Spread, flower: Flower?) {
  layout = @layout()
  edit layer = @layers[chosen.layer]

  // The shape's other regions are recorded too, or the new fill would be their nearest.
  var recorded = List<Fill>()
  siblings = layout.regions.filter(region => region.layer == chosen.layer)
  for pieces in siblings.chunks_by(region => region.repeat) {
    earlier = layer.fills_of(pieces[0].repeat)
    recorded.append(shortened(pieces.map(piece => Fill {
      repeat: piece.repeat,
      anchor: piece.anchor,
      flower: if spread.covers(chosen, piece) { flower } else { flower_for(piece, earlier) },
      cells: piece.cells,
    })))
  }

  layer = Layer { shape: layer.shape, fills: recorded, filled_as: layer.shape }
}

// One fill is enough for a repeat that has one flower, which keeps the file and the undo list
// small.
fn shortened(take fills: List<Fill>) -> List<Fill> {
  if fills.any(fill => fill.flower != fills[0].flower) { return fills }
  [Fill { ..fills[0], cells: [] }]
}

pub fn Design.replace_flower(edit self, from: Flower, to: Flower) {
  for edit layer in @layers {
    for edit fill in layer.fills {
      if fill.flower == from { fill.flower = to }
    }
  }
}
