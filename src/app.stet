// The state of the interface, and what the user can do to it.
import ./shapes { Shape }

pub data App { shapes: List<Shape> }

pub fn App.new() -> App {
  App { shapes: [Shape { kind: :petal, inner: 8, outer: 48, repeats: 8 }] }
}
