// Fills or clears regions of one shape, and records all of that shape's fills afresh.
import ./covered
import ./design { Design }
import ./flowers { Flower }
import ./grid { Cell }
import ./layers { Fill, Layer }
import ./matching
import ./regions { Region }
import ./shapes { Shape }

// Which regions a fill covers, besides the one that was chosen.
pub type Spread = one_region | alternate_repeats | whole_shape

fn Spread.covers(self, chosen: Region, other: Fill) -> Bool {
  match self {
    :one_region => other.anchor == chosen.anchor and not other.has_stayed_hidden
    :alternate_repeats => other.repeat % 2 == chosen.repeat % 2
    :whole_shape => true
  }
}

// Fills regions of one shape, or clears them if `flower` is none.
pub fn apply(edit design: Design, chosen: Region, spread: Spread, flower: Flower?) {
  siblings = design.layout().regions.filter(region => region.layer == chosen.layer)
  edit layer = design.layers[chosen.layer]

  // The rest of the shape is recorded too, or it would take the new flower as its nearest.
  var recorded = List<Fill>()
  for repeat, cells in covered_cells(layer.shape, siblings) {
    earlier = layer.fills_of(repeat)
    pieces = siblings.filter(piece => piece.repeat == repeat)
    var fills = matching.fills_for(pieces, earlier, :reading)
    fills.append(covered.after_refill(earlier, cells))

    // A repeat that's too thin to have any cells still has its place in the pattern.
    if fills.is_empty() { fills = [Fill { ..earlier[0], has_stayed_hidden: true }] }
    for edit fill in fills {
      if spread.covers(chosen, fill) { fill.flower = flower }
    }

    recorded.append(layers.shortened(fills))
  }

  layer = Layer { shape: layer.shape, fills: recorded, filled_as: layer.shape, pattern_size: none }
}

// Returns each repeat's cells that aren't in any of the shape's regions.
fn covered_cells(shape: Shape, regions: [Region]) -> List<List<Cell>> {
  showing = Set.of(regions.flat_map(region => region.cells))
  var found = List.filled(shape.repeats, List<Cell>())
  for cell in 0..grid.cell_count {
    if not showing.has(cell) and shape.repeat_at(grid.point_of(cell)) is some(repeat) {
      found[repeat].push(cell)
    }
  }

  found
}
