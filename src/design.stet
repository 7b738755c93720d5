// All that the pupils have chosen. Everything else is worked out from this.
import json { Json }
import ./flowers { Flower, Prices }
import ./grid { Cell }
import ./plan { TeamSize }
import ./reach { ReachCm, Scale }
import ./regions { Layout, Region }
import ./shapes { Shape }

// Records what one region was filled with. Regions change whenever a shape does, so it says where
// the region was.
pub data Fill { repeat: Repeat, anchor: Cell, flower: Flower? }

type Repeat = Int where 0 <= it < shapes.max_repeats

// `filled_as` is the shape as it was when the fills' anchors were placed on it. Without that,
// they're taken to be on the shape as it is now.
pub data Layer { shape: Shape, fills: List<Fill> = [], filled_as: Shape? = none }

pub Layer is Json {
  version = 2
  fn upgrade(take old: LayerV1) -> Layer {
    Layer { shape: old.shape, fills: old.fills, filled_as: old.shape }
  }
}

data LayerV1 { shape: Shape, fills: List<Fill> = [] }

pub LayerV1 is Json

// The layers go from the bottom to the top.
pub data Design {
  layers: List<Layer> = [],
  width_cm: grid.WidthCm = 200,
  reach_cm: ReachCm = 75,
  team: TeamSize = 6,
  prices: Prices = Prices {},
}

pub Design is Json { is_saved = true }

pub fn Design.scale(self) -> Scale { Scale { width_cm: @width_cm, reach_cm: @reach_cm } }

pub fn Design.layout(self) -> Layout { regions.divide(@layers.map(layer => layer.shape)) }

// A region takes the nearest fill of its repeat, so a piece keeps its flower as the edges move.
pub fn Design.flower_of(self, region: Region) -> Flower? {
  fills = @layers[region.layer].fills_of(region.repeat)
  nearest = try fills.min_by(fill => squared_gap(fill.anchor, region))
  nearest.flower
}

// Returns a repeat's fills, placed on that repeat as it is now. When repeats are added, the pattern
// goes on. A repeat that has no fills of its own gets all the others, left where they are.
fn Layer.fills_of(self, repeat: Repeat) -> List<Fill> {
  last_repeat = @fills.map(fill => fill.repeat).max() else return []
  own = @fills.filter(fill => fill.repeat == repeat % (last_repeat + 1))
  if own.is_empty() { return @fills.map(fill => Fill { ..fill, repeat }) }

  earlier = @filled_as else @shape
  own.map(fill => Fill {
    repeat,
    anchor: @shape.cell_at(repeat, earlier.place_of(fill.anchor, fill.repeat)),
    flower: fill.flower,
  })
}

fn squared_gap(anchor: Cell, region: Region) -> Int {
  from = grid.point_of(anchor)
  var least = Int.max_value()
  for cell in region.cells {
    least = min(least, from.squared_distance(grid.point_of(cell)))
  }

  least
}

// Which regions a fill covers, besides the one that was chosen.
pub type Spread = one_region | alternate_repeats | whole_shape

fn Spread.covers(self, chosen: Region, other: Region) -> Bool {
  match self {
    :one_region => other.anchor == chosen.anchor
    :alternate_repeats => other.repeat % 2 == chosen.repeat % 2
    :whole_shape => true
  }
}

// Fills regions of one shape, or clears them if `flower` is none.
pub fn Design.fill(edit self, chosen: Region, spread: Spread, flower: Flower?) {
  // The shape's other regions are recorded too, or the new fill would be their nearest.
  siblings = @layout().regions.filter(region => region.layer == chosen.layer)
  @layers[chosen.layer].fills = siblings.map(region => Fill {
    repeat: region.repeat,
    anchor: region.anchor,
    flower: if spread.covers(chosen, region) { flower } else { @flower_of(region) },
  })

  @layers[chosen.layer].filled_as = @layers[chosen.layer].shape
}

pub fn Design.replace_flower(edit self, from: Flower, to: Flower) {
  for edit layer in @layers {
    for edit fill in layer.fills {
      if fill.flower == from { fill.flower = to }
    }
  }
}
