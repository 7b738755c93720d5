// The carpet that a new file starts with, so that there's something to try the keys on.
import ./design { Design, Fill, Layer }
import ./flowers { Flower }
import ./shapes { Shape }

// The repeats take turns at the flowers in `pattern`.
fn layer(shape: Shape, pattern: [Flower]) -> Layer {
  Layer {
    shape,
    fills: List.filled_by(pattern.size, repeat => Fill {
      repeat,
      anchor: 0,
      flower: pattern[repeat],
    }),
  }
}

pub fn design() -> Design {
  Design {
    layers: [
      layer(Shape { kind: :ring, inner: 0, outer: 50 }, [:fern]),
      layer(Shape { kind: :arc, inner: 41, outer: 47, repeats: 16 }, [
        :orange_marigold,
        :yellow_jamanthi,
      ]),
      layer(Shape { kind: :ring, inner: 0, outer: 41 }, [:vadamalli]),
      layer(Shape { kind: :petal, inner: 14, outer: 41, repeats: 8, girth: 80, turn: 4 }, [
        :orange_marigold,
      ]),
      layer(Shape { kind: :petal, inner: 8, outer: 38, repeats: 8, girth: 80 }, [:jasmine]),
      layer(Shape { kind: :ring, inner: 0, outer: 15 }, [:red_rose]),
      layer(Shape { kind: :ring, inner: 0, outer: 7 }, [:yellow_marigold]),
    ],
  }
}
