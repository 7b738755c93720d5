// Moves cells from one repeat of a shape to another, or to the same one after it has changed.
import ./grid { Cell }
import ./shapes { Shape }

// One repeat of a shape, whether it shows or not.
pub data Outline { shape: Shape, repeat: Int }

pub fn Outline.has(self, cell: Cell) -> Bool { @shape.repeat_at(grid.point_of(cell)) == @repeat }

// Returns the cell that has the place on this outline that `cell` has on `from`. Rounding may take
// it across an edge.
pub fn Outline.cell_for(self, cell: Cell, from: Outline) -> Cell {
  @shape.cell_at(@repeat, from.shape.place_of(cell, from.repeat))
}

// Moves these cells as `cell_for` does, but keeps each on its own side of every edge where it can.
pub fn Outline.cells_in_same_rings(self, cells: [Cell], from: Outline) -> List<Cell> {
  // Edges and girth don't move a cell's place.
  if (from.repeat, from.shape.repeats, from.shape.turn) == (@repeat, @shape.repeats, @shape.turn) {
    return copy cells
  }

  cells.map(cell => in_ring_of(cell, @cell_for(cell, from)))
}

// Edges are at whole distances from the center. This returns a cell at or beside `near` that's
// between the same two as `cell`.
fn in_ring_of(cell: Cell, near: Cell) -> Cell {
  if ring_of(near) == ring_of(cell) { return near }
  beside = grid.point_of(near).beside().filter_map(point => point.cell())
  beside.first_where(other => ring_of(other) == ring_of(cell)) else near
}

fn ring_of(cell: Cell) -> F64 { grid.point_of(cell).distance_from_center().floor() }
