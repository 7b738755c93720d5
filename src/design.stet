// All that the pupils have chosen. Everything else is worked out from this.
import json { Json }
import ./flowers { Flower, Prices }
import ./grid
import ./layers { Layer }
import ./plan { TeamSize }
import ./reach { ReachCm, Scale }
import ./regions { Layout }

// The layers go from the bottom to the top.
pub data Design {
  layers: List<Layer> = [],
  width_cm: grid.WidthCm = 200,
  reach_cm: ReachCm = 75,
  team: TeamSize = 6,
  prices: Prices = Prices {},
  // Whether regions that are too wide to lay whole are laid in parts.
  lays_in_parts: Bool = false,
  // The flowers that the market has run out of. They keep their prices.
  sold_out: Set<Flower> = Set(),
}

pub Design is Json { is_saved = true }

pub fn Design.scale(self) -> Scale { Scale { width_cm: @width_cm, reach_cm: @reach_cm } }

pub fn Design.layout(self) -> Layout { layers.layout_of(@layers) }

pub fn Design.replace_flower(edit self, from: Flower, to: Flower) {
  for edit layer in @layers {
    for edit fill in layer.fills {
      if fill.flower == from { fill.flower = to }
    }
  }
}

pub fn Design.toggle_sold_out(edit self, flower: Flower) {
  if @sold_out.has(flower) { @sold_out.swap_remove(flower) } else { @sold_out.add(flower) }
}
