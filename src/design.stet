// All that the pupils have chosen. Everything else is worked out from this.
import json { Json }
import ./flowers { Flower, Prices }
import ./grid { Cell }
import ./plan { TeamSize }
import ./reach { ReachCm, Scale }
import ./regions { Layout, Region }
import ./shapes { Shape }

// Records what one region was filled with. Regions change whenever a shape does, so it says where
// the region was.
pub data Fill { repeat: Repeat, anchor: Cell, flower: Flower? }

type Repeat = Int where 0 <= it < shapes.max_repeats

pub data Layer { shape: Shape, fills: List<Fill> = [] }

// The layers go from the bottom to the top.
pub data Design {
  layers: List<Layer> = [],
  width_cm: grid.WidthCm = 200,
  reach_cm: ReachCm = 75,
  team: TeamSize = 6,
  prices: Prices = Prices {},
}

pub Design is Json { is_saved = true }

pub fn Design.scale(self) -> Scale { Scale { width_cm: @width_cm, reach_cm: @reach_cm } }

pub fn Design.layout(self) -> Layout { regions.divide(@layers.map(layer => layer.shape)) }

// A region takes the nearest fill of its own repeat, or else the nearest of any. So flowers follow
// a shape as it's moved or cut, and a pattern goes on when repeats are added.
pub fn Design.flower_of(self, region: Region) -> Flower? {
  fills = @layers[region.layer].fills
  last_repeat = try fills.map(fill => fill.repeat).max()
  repeat = region.repeat % (last_repeat + 1)
  nearest = try fills.min_by(fill => (fill.repeat != repeat, squared_gap(fill.anchor, region)))
  nearest.flower
}

fn squared_gap(anchor: Cell, region: Region) -> Int {
  from = grid.point_of(anchor)
  var least = Int.max_value()
  for cell in region.cells {
    least = min(least, from.squared_distance(grid.point_of(cell)))
  }

  least
}

// Which regions a fill covers, besides the one that was chosen.
pub type Spread = one_region | alternate_repeats | whole_shape

fn Spread.covers(self, chosen: Region, other: Region) -> Bool {
  match self {
    :one_region => other.anchor == chosen.anchor
    :alternate_repeats => other.repeat % 2 == chosen.repeat % 2
    :whole_shape => true
  }
}

// Fills regions of one shape, or clears them if `flower` is none.
pub fn Design.fill(edit self, chosen: Region, spread: Spread, flower: Flower?) {
  // The shape's other regions are recorded too, or the new fill would be their nearest.
  siblings = @layout().regions.filter(region => region.layer == chosen.layer)
  @layers[chosen.layer].fills = siblings.map(region => Fill {
    repeat: region.repeat,
    anchor: region.anchor,
    flower: if spread.covers(chosen, region) { flower } else { @flower_of(region) },
  })
}

pub fn Design.replace_flower(edit self, from: Flower, to: Flower) {
  for edit layer in @layers {
    for edit fill in layer.fills {
      if fill.flower == from { fill.flower = to }
    }
  }
}
