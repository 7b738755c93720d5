// Designs for the tests of several modules.
import ./design { Design }
import ./flowers { Flower }
import ./grid
import ./layers { Layer }
import ./reach { Scale }
import ./shapes { Shape }

// A cell is 2 cm wide, so a child can reach some 27 cells past the edge of their spot.
pub const usual_scale = Scale { width_cm: 200, reach_cm: 75 }

pub fn ring(inner: shapes.Radius, outer: shapes.Radius) -> Shape {
  Shape { kind: :ring, inner, outer }
}

pub fn unfilled(drawn: [Shape]) -> Design { Design { layers: drawn.map(shape => Layer { shape }) } }

// Returns a design in which every shape has this flower.
pub fn filled(drawn: [Shape], flower: Flower = :fern) -> Design {
  Design { layers: drawn.map(shape => Layer.patterned(shape, [flower])) }
}

// Returns a carpet that's all one region, which is bare if `flower` is none.
pub fn disc(flower: Flower?, width_cm: grid.WidthCm = 200) -> Design {
  design = if flower is some(petals) {
    filled([ring(0, 50)], petals)
  } else {
    unfilled([ring(0, 50)])
  }

  Design { ..design, width_cm }
}

// A border with all sixteen flowers, which makes every list long enough to scroll.
pub fn every_flower_border(inner: shapes.Radius) -> Layer {
  Layer.patterned(Shape { kind: :arc, inner, outer: 50, repeats: Flower.all.size }, Flower.all)
}

// A disc of one flower inside that border.
pub fn bordered(flower: Flower) -> List<Layer> {
  [every_flower_border(47), Layer.patterned(ring(0, 47), [flower])]
}

// When the reach is cramped, some of the beads are wide, and others can't be got at in parts.
pub fn beaded(repeats: shapes.Repeats) -> Design {
  filled([ring(0, 20), Shape { kind: :arc, inner: 20, outer: 21, repeats }, ring(21, 30)])
}

// A short reach on a very wide carpet, where even a wide region can get stuck.
pub data Cramped { width: u8, reach: u8 }

pub fn Cramped.scale(self) -> Scale {
  Scale { width_cm: 490 + 2 * Int(@width), reach_cm: 30 + @reach % 8 }
}
