// Designs for the tests of several modules.
import ./design { Design, Fill, Layer }
import ./shapes { Shape }

pub fn ring(inner: shapes.Radius, outer: shapes.Radius) -> Shape {
  Shape { kind: :ring, inner, outer }
}

// Returns a design in which every shape is filled.
pub fn filled(drawn: [Shape]) -> Design {
  Design {
    layers: drawn.map(shape => Layer {
      shape,
      fills: [Fill { repeat: 0, anchor: 0, flower: :fern }],
    }),
  }
}
