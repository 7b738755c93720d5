// Keeps the flowers of a repeat's cells that are out of view, so that they can show again.
//
// There's a way for each kind of edit, since they start from opposite ends. Filling records the
// shape afresh, so it starts from the covered cells and finds each a fill. A change of shapes only
// keeps what was recorded, so it starts from the fills and drops what's in view.
import ./flowers { Flower }
import ./grid { Cell }
import ./layers { Fill, Layer }
import ./outlines { Outline }
import ./regions { Region }

// Leaves each of these covered cells with the earlier fill that had it, or else gives it to the
// nearest. A repeat of one flower lists no cells, so there that's all of them.
pub fn after_refill(earlier: [Fill], cells: [Cell]) -> List<Fill> {
  var owners = Map<Cell, Size>()
  for index, fill in earlier {
    for cell in fill.cells.value { owners[cell] = index }
  }

  var kept = List.filled(earlier.size, List<Cell>())
  for cell in cells {
    point = grid.point_of(cell)
    owner = owners.get(cell)
      else earlier.find_min_by(fill => point.squared_distance(grid.point_of(fill.anchor)))
    kept[owner else panic("a repeat has a fill")].push(cell)
  }

  List
    .filled_by(earlier.size, index => Fill {
      ..earlier[index],
      cells: Frozen.of(kept[index]),
      has_stayed_hidden: true,
      is_on_present_shape: false,
    })
    .filter(fill => not fill.cells.value.is_empty())
}

// Returns what the pieces that show of this outline leave of the layer's fills. What's under
// another shape is kept. What's beyond the outline is only kept if none of that fill is left in
// view.
//
// Shapes change at each press of an arrow. So the cells are gathered by flower, or each press would
// add a fill, and they stay on the shape as it was filled, or rounding would add up.
pub fn after_redraw(layer: Layer, fills: [Fill], outline: Outline, pieces: [Region]) -> List<Fill> {
  showing = Set.of(pieces.flat_map(piece => piece.cells))
  home = Outline { ..outline, shape: layer.shape_when_filled() }
  var left = Map<(Flower?, Bool), Set<Cell>>()
  for fill in fills {
    (cells, at_home) = (layer.carried_cells(fill, outline), layer.carried_cells(fill, home))
    is_gone = not cells.any(cell => showing.has(cell))
    for index, cell in cells {
      if showing.has(cell) { continue }
      if is_gone or outline.has(cell) {
        left.get_or_insert((fill.flower, fill.has_stayed_hidden), Set()).add(at_home[index])
      }
    }
  }

  left.map(((flower, has_stayed_hidden), cells) => Fill {
    repeat: outline.repeat,
    anchor: regions.middle(cells.keys()),
    flower,
    cells: Frozen.of(cells.keys()),
    has_stayed_hidden,
  })
}
