// Decides which regions are laid before which.
//
// It works backward from the finished carpet, lifting off the regions that can be reached from the
// bare floor. Lifting one only ever makes more room, so no choice here can be a wrong one, and if
// this gets stuck, no order would have laid everything. A wide region is lifted a part at a time.
import ./carpet { Carpet }
import ./clearing { Clearing }
import ./deadlock { Mark }
import ./floor
import ./grid { Cell, Point }
import ./marks
import ./reach { Scale }

// Whole regions, and parts of wide ones, that are laid together. `spots` stay bare and keep their
// way out until all of those are finished, and each cell is in reach of one.
pub data Stage { cells: List<Cell>, spots: List<Point> }

// `stages` goes from first to last. The marked regions stay bare.
pub data Order { stages: List<Stage>, marks: List<Mark> }

// A region that needs the whole reach can only be laid a sliver at a time, so it's left for an
// earlier stage if that's possible.
const comfortable_percent = 85

// A whole region that's still on the floor, with its greatest `stretch` from the nearest spots.
data Remaining { region: Size, farthest: Int }

// `wide` has the regions that may be laid in parts. If it has any, it must have all that are marked
// without it.
pub fn order(carpet: Carpet, scale: Scale, wide: Set<Size> = Set()) -> Order {
  is_filled = carpet.flower_at.map(flower => flower is not none)
  var is_covered = copy is_filled
  var order = Order { stages: [], marks: [] }
  while is_covered.has(true) {
    spots = floor.edge_spots(is_covered, scale)
    var lifted = liftable(carpet, is_covered, spots, scale, wide)
    if lifted.is_empty() {
      // This only happens once, since the rest can be lifted without the marked regions.
      order.marks = marks.choose(Clearing(carpet, is_covered, scale, wide))
      lifted = order.marks.flat_map(mark => carpet.regions[mark.region].cells)

      // A marked region stays wholly bare, so start again if a stage has a part of one.
      if lifted.any(cell => not is_covered[cell]) {
        is_covered = copy is_filled
        order.stages.clear()
      }
    } else {
      order.stages.push(Stage { cells: lifted, spots })
    }

    for cell in lifted { is_covered[cell] = false }
  }

  order.stages.reverse()
  order
}

// Returns the cells to lift next from these spots. There are none only if nothing can be lifted.
fn liftable(
  carpet: Carpet,
  is_covered: [Bool],
  spots: [Point],
  scale: Scale,
  wide: Set<Size>,
) -> List<Cell> {
  limit = scale.stretch_for(scale.reach_cm)
  comfortable = scale.stretch_for(scale.reach_cm * comfortable_percent / 100)
  stretches = floor.least_stretches(spots, scale)
  remaining = measure(carpet, is_covered, stretches, wide)
  edges = wide.map(region => {
    cells = carpet.regions[region].cells.filter(cell => is_covered[cell])
    Edge {
      near: cells.filter(cell => stretches[cell] <= comfortable),
      in_reach: cells.filter(cell => stretches[cell] <= limit),
      cells_left: cells.size,
    }
  })

  easy = within(carpet, remaining, comfortable) + edges.flat_map(edge => edge.easy_part())

  // With a short reach and large cells, hardly any cell is near.
  is_cramped = is_sliver(edges.sum(edge => edge.near.size), edges.sum(edge => edge.in_reach.size))
  if not easy.is_empty() and not is_cramped { return easy }
  within(carpet, remaining, limit) + edges.flat_map(edge => edge.in_reach)
}

fn measure(
  carpet: Carpet,
  is_covered: [Bool],
  stretches: [Int],
  wide: Set<Size>,
) -> List<Remaining> {
  var remaining = List<Remaining>()
  for index, region in carpet.regions {
    if not is_covered[region.anchor] or wide.has(index) { continue }
    var farthest = 0
    for cell in region.cells { farthest = max(farthest, stretches[cell]) }
    remaining.push(Remaining { region: index, farthest })
  }

  remaining
}

fn within(carpet: Carpet, remaining: [Remaining], stretch: Int) -> List<Cell> {
  remaining
    .filter(each => each.farthest <= stretch)
    .flat_map(each => carpet.regions[each.region].cells)
}

// The cells of a wide region that can be lifted now. `near` has those that are in comfortable
// reach.
data Edge { near: List<Cell>, in_reach: List<Cell>, cells_left: Size }

// The near cells are the next part, unless they're a sliver, or would leave only a sliver behind.
fn Edge.easy_part(self) -> List<Cell> {
  if @in_reach.size == @cells_left and is_sliver(@cells_left - @near.size, @cells_left) {
    return @in_reach
  }

  if is_sliver(@near.size, @in_reach.size) { [] } else { @near }
}

fn is_sliver(cells: Int, out_of: Int) -> Bool { 3 * cells < out_of }
