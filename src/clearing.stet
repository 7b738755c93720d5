// Keeps track of which regions are stuck on the floor, as others are left bare.
//
// src/floor.stet looks at the whole floor each time. Choosing the marks can take thousands of
// tries, so this only visits the spots that a lifted region sets free.
import ./carpet { Carpet }
import ./deadlock { Deadlock }
import ./floor { Exits, Room, Run }
import ./grid { Cell, Point }
import ./reach { Scale }

// What never changes, and so is shared by the copies of a clearing. `footprints` has the spots that
// each piece blocks. A wide region has a piece at each cell, and any other has one at its anchor.
data Site {
  carpet: Carpet,
  wide: Set<Size>,
  room: Room,
  footprints: List<List<Run>>,
  reach_widths: List<Int>,
}

pub type Clearing {
  site: Frozen<Site>,
  // For each spot in the room, how many pieces block it, and whether it has a way out.
  blockers: List<u16>,
  is_open: List<Bool>,
  // For each cell, whether it's covered and out of reach of every open spot.
  is_too_far: List<Bool>,
  // How many such cells each region has. A region is lifted as soon as it has none, and a wide one
  // is lifted a cell at a time.
  too_far_counts: List<u16>,
}

// Starts from a floor on which no piece can be lifted.
pub fn Clearing.new(carpet: Carpet, is_covered: [Bool], scale: Scale, wide: Set<Size>) -> Clearing {
  room = Room.around(scale)
  var footprints = List.filled(grid.cell_count, List<Run>())
  for index, region in carpet.regions {
    if wide.has(index) {
      for cell in region.cells {
        if is_covered[cell] { footprints[cell] = floor.footprint([cell], scale) }
      }
    } else if is_covered[region.anchor] {
      footprints[region.anchor] = floor.footprint(region.cells, scale)
    }
  }

  var blockers = List.filled(room.side() * room.side(), u16(0))
  for footprint in footprints {
    for (start, end) in footprint {
      for edit count in blockers[start..end] { count += 1 }
    }
  }

  limit = scale.stretch_for(scale.reach_cm)
  stretches = floor.least_stretches(floor.edge_spots(is_covered, scale), scale)
  is_too_far = List.filled_by(grid.cell_count, cell => is_covered[cell] and stretches[cell] > limit)
  reach_widths = floor.half_widths((spot, point) => scale.can_reach(spot, point))
  Clearing {
    site: Frozen.of(Site { carpet, wide, room, footprints, reach_widths }),
    blockers,
    is_open: Exits.of(is_covered, scale).open_spots(),
    is_too_far,
    too_far_counts: carpet.regions.map(region => u16(region.cells.count(cell => is_too_far[cell]))),
  }
}

pub fn Clearing.is_stuck(self, region: Size) -> Bool { @too_far_counts[region] > 0 }

pub fn Clearing.stuck_regions(self) -> List<Size> {
  var stuck = List<Size>()
  for region in 0..@too_far_counts.size {
    if @is_stuck(region) { stuck.push(region) }
  }

  stuck
}

// If some regions are wide, the others can all be laid without those, and so are never given up.
pub fn Clearing.may_give_up(self, region: Size) -> Bool {
  @site.wide.is_empty() or @site.wide.has(region)
}

pub fn Clearing.cells_in_reach(self, region: Size) -> Int {
  @site.carpet.regions[region].cells.size - @too_far_counts[region]
}

// Returns the stuck pieces of a region, each by the cell that has its footprint.
fn Clearing.stuck_pieces(self, index: Size) -> List<Cell> {
  region = @site.carpet.regions[index]
  if @site.wide.has(index) { return region.cells.filter(cell => @is_too_far[cell]) }
  if @is_stuck(index) { [region.anchor] } else { [] }
}

// The pieces that are stuck, and the reason why.
pub fn Clearing.deadlock(self) -> Deadlock {
  var hard_cells = List<Cell>()
  for region in @stuck_regions() {
    too_far = @site.carpet.regions[region].cells.filter(cell => @is_too_far[cell])
    hard_cells.extend(if @site.wide.has(region) { too_far[..] } else { too_far[..1] })
  }

  shut = @is_open.chunks(@site.room.side()).map(row => row.map(is_open => not is_open))
  Deadlock { hard_cells, margin: @site.room.margin, shut }
}

// Takes these regions away, and then lifts each piece that comes wholly into reach.
pub fn Clearing.leave_bare(edit self, regions: [Size]) {
  site = copy @site
  var lifted = regions.flat_map(region => @stuck_pieces(region))
  for region in regions {
    @too_far_counts[region] = 0
    for cell in site.carpet.regions[region].cells { @is_too_far[cell] = false }
  }

  while lifted.pop() is some(piece) {
    for (start, end) in site.footprints[piece] {
      for spot in start..end {
        @blockers[spot] -= 1
        if @blockers[spot] == 0 { @walk_in(spot, edit lifted) }
      }
    }
  }
}

const steps = [(-1, 0), (1, 0), (0, -1), (0, 1)]

// If a child can step onto this free spot, opens it and all that lie behind it. The spots along the
// room's edge are always open, so no step from a shut one leaves the room.
fn Clearing.walk_in(edit self, first: Int, edit lifted: List<Cell>) {
  side = @site.room.side()
  var pending: List<Int> = [first]
  while pending.pop() is some(spot) {
    if @is_open[spot] or @blockers[spot] > 0 { continue }
    step = steps.first_where(((right, down)) => @is_open[spot - right - down * side]) else continue
    @is_open[spot] = true
    @reach_ahead(@site.room.point_at(spot), step, edit lifted)
    for (right, down) in steps { pending.push(spot + right + down * side) }
  }
}

// A child who has just taken this step reaches one more cell in each line that runs the same way.
// The others were in reach before the step.
fn Clearing.reach_ahead(edit self, spot: Point, step: (Int, Int), edit lifted: List<Cell>) {
  (right, down) = step
  for aside in 1 - @site.reach_widths.size..@site.reach_widths.size {
    ahead = @site.reach_widths[aside.abs()]
    point = Point {
      x: spot.x + right * ahead + down * aside,
      y: spot.y + down * ahead + right * aside,
    }

    if point.cell() is some(cell) and replace(edit @is_too_far[cell], false) {
      region = @site.carpet.region_at[cell] else panic("a covered cell has a region")
      @too_far_counts[region] -= 1
      if @site.wide.has(region) {
        lifted.push(cell)
      } else if not @is_stuck(region) {
        lifted.push(@site.carpet.regions[region].anchor)
      }
    }
  }
}
