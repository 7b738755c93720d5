// Designs for the tests of several modules.
import ./design { Design, Fill, Layer }
import ./grid
import ./reach { Scale }
import ./shapes { Shape }

pub fn ring(inner: shapes.Radius, outer: shapes.Radius) -> Shape {
  Shape { kind: :ring, inner, outer }
}

// Returns a design in which every shape is filled.
pub fn filled(drawn: [Shape]) -> Design {
  Design {
    layers: drawn.map(shape => Layer {
      shape,
      fills: [Fill { repeat: 0, anchor: 0, flower: :fern }],
    }),
  }
}

pub fn rose_disc(width_cm: grid.WidthCm) -> Design {
  var design = Design { ..filled([ring(0, 50)]), width_cm }
  design.replace_flower(:fern, :red_rose)
  design
}

// When the reach is cramped, some of the beads are wide, and others can't be got at in parts.
pub fn beaded(repeats: shapes.Repeats) -> Design {
  filled([ring(0, 20), Shape { kind: :arc, inner: 20, outer: 21, repeats }, ring(21, 30)])
}

// A short reach on a very wide carpet, where even a wide region can get stuck.
pub data Cramped { width: u8, reach: u8 }

pub fn Cramped.scale(self) -> Scale {
  Scale { width_cm: 490 + 2 * Int(@width), reach_cm: 30 + @reach % 8 }
}
