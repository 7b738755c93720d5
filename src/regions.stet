// Divides the carpet into regions. A later shape lies on top of an earlier one, and a region is a
// connected piece of what still shows of one repeat.
import ./grid { Cell }
import ./shapes { Shape }

// `layer` is the shape's position in the list. `anchor` is a cell well inside the region.
pub data Region { layer: Size, repeat: Int, cells: List<Cell>, anchor: Cell }

// `region_at` has the position of each cell's region, or none where no shape is drawn.
pub data Layout { regions: List<Region>, region_at: List<Size?> }

data Owner { layer: Size, repeat: Int }

// The regions are in order of layer, and then of repeat.
pub fn divide(shapes: [Shape]) -> Layout {
  var unclaimed = List.filled_by(grid.cell_count, cell => top_owner(shapes, cell))
  var regions = List<Region>()
  for start in 0..grid.cell_count {
    owner = unclaimed[start] else continue
    cells = claim_piece(edit unclaimed, start)
    regions.push(Region { layer: owner.layer, repeat: owner.repeat, cells, anchor: middle(cells) })
  }

  regions.sort_by(region => (region.layer, region.repeat))
  var region_at: List<Size?> = List.filled(grid.cell_count, none)
  for index, region in regions {
    for cell in region.cells { region_at[cell] = index }
  }

  Layout { regions, region_at }
}

fn top_owner(shapes: [Shape], cell: Cell) -> Owner? {
  for layer, shape in reverse shapes {
    if shape.repeat_at(grid.point_of(cell)) is some(repeat) { return Owner { layer, repeat } }
  }

  none
}

// Returns the cells that are connected to `start` and have its owner, and takes them out of
// `unclaimed`.
fn claim_piece(edit unclaimed: List<Owner?>, start: Cell) -> List<Cell> {
  owner = unclaimed[start].take()
  var cells = List<Cell>(), pending: List<Cell> = [start]
  while pending.pop() is some(cell) {
    cells.push(cell)
    for next in grid.neighbors(cell) {
      if unclaimed[next] == owner {
        unclaimed[next] = none
        pending.push(next)
      }
    }
  }

  cells
}

// A curved region's centroid lies outside it, so this cares most about being at the mean radius.
pub fn middle(cells: [Cell]) -> Cell {
  points = cells.map(cell => grid.point_of(cell))
  centroid = grid.centroid(points)
  mean_radius = points.sum(point => point.distance_from_center()) / F64(points.size)
  best = points.find_min_by(point => {
    16.0 * (point.distance_from_center() - mean_radius).powi(2)
      + F64(point.squared_distance(centroid))
  })

  cells[best else panic("a region has a cell")]
}
