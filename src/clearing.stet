// Keeps track of which regions are stuck on the floor, as others are left bare.
//
// src/floor.stet looks at the whole floor each time. Choosing the marks can take thousands of
// tries, so this only visits the spots that a lifted region sets free.
import ./carpet { Carpet }
import ./deadlock { Deadlock }
import ./floor { Exits, Room, Run }
import ./grid { Cell, Point }
import ./reach { Scale }

// What never changes, and so is shared by the copies of a clearing. `footprints` has the spots that
// each region blocks.
data Site { carpet: Carpet, room: Room, footprints: List<List<Run>>, reach_widths: List<Int> }

pub type Clearing {
  site: Frozen<Site>,
  // For each spot in the room, how many regions block it, and whether it has a way out.
  blockers: List<u16>,
  is_open: List<Bool>,
  // For each cell, whether it's covered and out of reach of every open spot.
  is_too_far: List<Bool>,
  // How many such cells each region has. A region is lifted as soon as it has none.
  too_far_counts: List<u16>,
}

// Starts from a floor on which no region can be lifted.
pub fn Clearing.new(carpet: Carpet, is_covered: [Bool], scale: Scale) -> Clearing {
  room = Room.around(scale)
  footprints = carpet.regions.map(region => {
    if is_covered[region.anchor] { floor.footprint(region.cells, scale) } else { [] }
  })

  var blockers = List.filled(room.side() * room.side(), u16(0))
  for footprint in footprints {
    for (start, end) in footprint {
      for edit count in blockers[start..end] { count += 1 }
    }
  }

  limit = scale.stretch_for(scale.reach_cm)
  stretches = floor.least_stretches(floor.edge_spots(is_covered, scale), scale)
  is_too_far = List.filled_by(grid.cell_count, cell => is_covered[cell] and stretches[cell] > limit)
  reach_widths = floor.half_widths((spot, point) => scale.can_reach(spot, point))
  Clearing {
    site: Frozen.of(Site { carpet, room, footprints, reach_widths }),
    blockers,
    is_open: Exits.of(is_covered, scale).open_spots(),
    is_too_far,
    too_far_counts: carpet.regions.map(region => u16(region.cells.count(cell => is_too_far[cell]))),
  }
}

pub fn Clearing.is_stuck(self, region: Size) -> Bool { @too_far_counts[region] > 0 }

pub fn Clearing.stuck_regions(self) -> List<Size> {
  var stuck = List<Size>()
  for region in 0..@too_far_counts.size {
    if @is_stuck(region) { stuck.push(region) }
  }

  stuck
}

pub fn Clearing.cells_in_reach(self, region: Size) -> Int {
  @site.carpet.regions[region].cells.size - @too_far_counts[region]
}

// The regions that are stuck, and the reason why.
pub fn Clearing.deadlock(self) -> Deadlock {
  hard_cells = @stuck_regions().filter_map(region => {
    @site.carpet.regions[region].cells.first_where(cell => @is_too_far[cell])
  })

  shut = @is_open.chunks(@site.room.side()).map(row => row.map(is_open => not is_open))
  Deadlock { hard_cells, margin: @site.room.margin, shut }
}

// Takes these regions away, and then lifts each one that comes wholly into reach.
pub fn Clearing.leave_bare(edit self, regions: [Size]) {
  site = copy @site
  var lifted = regions.filter(region => @is_stuck(region))
  for region in lifted {
    @too_far_counts[region] = 0
    for cell in site.carpet.regions[region].cells { @is_too_far[cell] = false }
  }

  while lifted.pop() is some(region) {
    for (start, end) in site.footprints[region] {
      for spot in start..end {
        @blockers[spot] -= 1
        if @blockers[spot] == 0 { @walk_in(spot, edit lifted) }
      }
    }
  }
}

const steps = [(-1, 0), (1, 0), (0, -1), (0, 1)]

// If a child can step onto this free spot, opens it and all that lie behind it. The spots along the
// room's edge are always open, so no step from a shut one leaves the room.
fn Clearing.walk_in(edit self, first: Int, edit lifted: List<Size>) {
  side = @site.room.side()
  var pending: List<Int> = [first]
  while pending.pop() is some(spot) {
    if @is_open[spot] or @blockers[spot] > 0 { continue }
    step = steps.first_where(((right, down)) => @is_open[spot - right - down * side]) else continue
    @is_open[spot] = true
    @reach_ahead(@site.room.point_at(spot), step, edit lifted)
    for (right, down) in steps { pending.push(spot + right + down * side) }
  }
}

// A child who has just taken this step reaches one more cell in each line that runs the same way.
// The others were in reach before the step.
fn Clearing.reach_ahead(edit self, spot: Point, step: (Int, Int), edit lifted: List<Size>) {
  (right, down) = step
  for aside in 1 - @site.reach_widths.size..@site.reach_widths.size {
    ahead = @site.reach_widths[aside.abs()]
    point = Point {
      x: spot.x + right * ahead + down * aside,
      y: spot.y + down * ahead + right * aside,
    }

    if point.cell() is some(cell) and replace(edit @is_too_far[cell], false) {
      region = @site.carpet.region_at[cell] else panic("a covered cell has a region")
      @too_far_counts[region] -= 1
      if not @is_stuck(region) { lifted.push(region) }
    }
  }
}
