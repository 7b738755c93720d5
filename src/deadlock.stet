// The reason why a plan has to mark a region, in a form that can be checked. Nothing here knows
// how one is found.
part lemmas/deadlock

import ./carpet { Carpet }
import ./grid { Cell, Point }
import ./plan { Plan }
import ./reach { Scale }

// A group of filled pieces, none of which can be the last to be begun: with all of them on the
// floor, each has a cell that's out of reach of every spot with a way out. A piece is one cell of a
// wide region, or the whole of any other region.
//
// `hard_cells` has that cell for each piece in the group. `shut` has the rows of the floor, from
// `margin` cells outside the square, and is true for each spot that has no way out.
pub data Deadlock { hard_cells: List<Cell>, margin: Int, shut: List<List<Bool>> }

// A region that stays bare, and the deadlock that it would make with regions that are laid.
pub data Mark { region: Size, deadlock: Deadlock }

// Each marked region is in a deadlock whose other regions are all laid.
pub spec fn are_explained(marks: [Mark], found: Plan, carpet: Carpet, scale: Scale) -> Bool {
  (every mark in marks { is_justified(mark, found, carpet, scale) })
    and every cell, job in found.job_at {
      if job is :unreachable {
        carpet.region_at.get(cell) is some(some(region))
          and any mark in marks { mark.region == region }
      }
    }
}

spec fn is_justified(mark: Mark, found: Plan, carpet: Carpet, scale: Scale) -> Bool {
  is_deadlock(mark.deadlock, found, carpet, scale)
    and (any hard in mark.deadlock.hard_cells { is_in_region(carpet, hard, mark.region) })
    and every hard in mark.deadlock.hard_cells {
      is_in_region(carpet, hard, mark.region) or plan.lays(found, hard)
    }
}

spec fn is_in_region(carpet: Carpet, cell: Int, region: Int) -> Bool {
  carpet.region_at.get(cell) is some(some(own)) and own == region
}

// `found` only says which regions are wide.
spec fn is_deadlock(deadlock: Deadlock, found: Plan, carpet: Carpet, scale: Scale) -> Bool {
  (every hard in deadlock.hard_cells { is_hard(deadlock, carpet, scale, hard) })
    and every y, row in deadlock.shut {
      every x, is_shut in row {
        if is_shut {
          is_sealed(deadlock, found, carpet, scale, x - deadlock.margin, y - deadlock.margin)
        }
      }
    }
}

// The cell is a filled one, and only shut spots reach it.
spec fn is_hard(deadlock: Deadlock, carpet: Carpet, scale: Scale, cell: Cell) -> Bool {
  opaque

  carpet.flower_at.get(cell) is some(some(_)) and every spot: Point {
    if reach.reaches(scale, spot, grid.point_of(cell)) { shuts(deadlock, spot.x, spot.y) }
  }
}

// A shut spot is on the group's petals, or has only shut spots beside it. None is off the carpet.
spec fn is_sealed(
  deadlock: Deadlock,
  found: Plan,
  carpet: Carpet,
  scale: Scale,
  x: Int,
  y: Int,
) -> Bool {
  opaque

  every spot: Point {
    if spot.x == x and spot.y == y {
      not reach.is_beyond_carpet(scale, spot)
        and ((shuts(deadlock, x - 1, y)
            and shuts(deadlock, x + 1, y)
            and shuts(deadlock, x, y - 1)
            and shuts(deadlock, x, y + 1))
          or any cell in 0..grid.cell_count {
            is_in_group(deadlock, found, carpet, cell)
              and reach.covers(scale, spot, grid.point_of(cell))
          })
    }
  }
}

spec fn is_in_group(deadlock: Deadlock, found: Plan, carpet: Carpet, cell: Int) -> Bool {
  any hard in deadlock.hard_cells { is_in_piece_of(found, carpet, hard, cell) }
}

spec fn is_in_piece_of(found: Plan, carpet: Carpet, hard: Int, cell: Int) -> Bool {
  cell == hard
    or (not plan.is_wide(found, carpet, hard)
      and carpet.region_at.get(hard) is some(some(region))
      and is_in_region(carpet, cell, region))
}

spec fn shuts(deadlock: Deadlock, x: Int, y: Int) -> Bool {
  deadlock.shut.get(y + deadlock.margin) is some(row) and row.get(x + deadlock.margin) == true
}

pub fn explains(marks: [Mark], found: Plan, carpet: Carpet, scale: Scale) -> Bool {
  claim if result { are_explained(marks, found, carpet, scale) }

  marked = Set.of(marks.map(mark => mark.region))
  for cell, job in found.job_at {
    if job is :unreachable
        and not (carpet.region_at.get(cell) is some(some(region)) and marked.has(region)) {
      return false
    }
  }

  marks.all(mark => mark.passes_check(found, carpet, scale))
}

fn Mark.passes_check(self, found: Plan, carpet: Carpet, scale: Scale) -> Bool {
  claim if result { is_justified(self, found, carpet, scale) }

  @deadlock.hard_cells.any(hard => @is_on(carpet, hard))
    and @deadlock.hard_cells.all(
      hard => @is_on(carpet, hard) or found.job_at.get(hard) is some(:laid(_, _))
    )
    and @deadlock.passes_check(found, carpet, scale)
}

fn Mark.is_on(self, carpet: Carpet, cell: Cell) -> Bool {
  carpet.region_at.get(cell) is some(some(region)) and region == @region
}

fn Deadlock.passes_check(self, found: Plan, carpet: Carpet, scale: Scale) -> Bool {
  claim if result { is_deadlock(self, found, carpet, scale) }

  if not @hard_cells.all(hard => @has_hard_cell(carpet, scale, hard)) { return false }

  group = @group(found, carpet)
  for y, row in @shut {
    for x, is_shut in row {
      if is_shut and not @seals(group, carpet, scale, Point { x: x - @margin, y: y - @margin }) {
        return false
      }
    }
  }

  true
}

fn Deadlock.has_hard_cell(self, carpet: Carpet, scale: Scale, cell: Cell) -> Bool {
  claim if result { is_hard(self, carpet, scale, cell) }

  point = grid.point_of(cell)
  near = scale.cells_in(scale.reach_cm)
  prove every spot: Point {
    if reach.reaches(scale, spot, point) {
      (point.x - spot.x).abs() < near and (point.y - spot.y).abs() < near
    }
  } by {
    reach.reaches_only_near(scale, spot, point, near)
  }

  for y in point.y - near..point.y + near {
    invariant every spot: Point {
      if spot.y < y and reach.reaches(scale, spot, point) { shuts(self, spot.x, spot.y) }
    }

    for x in point.x - near..point.x + near {
      invariant every spot: Point {
        if spot.y == y and spot.x < x and reach.reaches(scale, spot, point) {
          shuts(self, spot.x, spot.y)
        }
      }

      if not @is_shut(Point { x, y }) and scale.can_reach(Point { x, y }, point) { return false }
    }
  }

  carpet.flower_at.get(cell) is some(some(_))
}

fn Deadlock.seals(self, group: Group, carpet: Carpet, scale: Scale, spot: Point) -> Bool {
  if scale.is_outside(spot) { return false }
  spot.beside().all(next => @is_shut(next))
    or scale.kneels_on_any(spot, cell => group.includes(carpet, cell))
}

// The single cells and the whole regions that are a deadlock's pieces, for looking up quickly.
data Group { has_cell: List<Bool>, has_region: List<Bool> }

fn Deadlock.group(self, found: Plan, carpet: Carpet) -> Group {
  claim every cell in 0..grid.cell_count {
    if result.includes(carpet, cell) { is_in_group(self, found, carpet, cell) }
  }

  var has_cell = List.filled(grid.cell_count, false)
  var has_region = List.filled(carpet.regions.size, false)
  for hard in @hard_cells {
    if found.has_wide_region_at(carpet, hard) {
      has_cell[hard] = true
    } else if carpet.region_at.get(hard) is some(some(region)) {
      has_region[region] = true
    }
  }

  Group { has_cell, has_region }
}

fn Group.includes(self, carpet: Carpet, cell: Cell) -> Bool {
  @has_cell.get(cell) == true
    or (carpet.region_at.get(cell) is some(some(region)) and @has_region.get(region) == true)
}

fn Deadlock.is_shut(self, spot: Point) -> Bool {
  claim result == shuts(self, spot.x, spot.y)

  @shut.get(spot.y + @margin) is some(row) and row.get(spot.x + @margin) == true
}
