// The carpet that a new file starts with, so that there's something to try the keys on.
import ./design { Design }
import ./layers { Layer }
import ./shapes { Shape }

pub fn design() -> Design {
  Design {
    layers: [
      Layer.patterned(Shape { kind: :ring, inner: 0, outer: 50 }, [:fern]),
      Layer.patterned(Shape { kind: :arc, inner: 41, outer: 47, repeats: 16 }, [
        :orange_marigold,
        :yellow_jamanthi,
      ]),
      Layer.patterned(Shape { kind: :ring, inner: 0, outer: 41 }, [:vadamalli]),
      Layer.patterned(
        Shape { kind: :petal, inner: 14, outer: 41, repeats: 8, girth: 80, turn: 4 },
        [:orange_marigold],
      ),
      Layer.patterned(Shape { kind: :petal, inner: 8, outer: 38, repeats: 8, girth: 80 }, [
        :jasmine,
      ]),
      Layer.patterned(Shape { kind: :ring, inner: 0, outer: 15 }, [:red_rose]),
      Layer.patterned(Shape { kind: :ring, inner: 0, outer: 7 }, [:yellow_marigold]),
    ],
  }
}
