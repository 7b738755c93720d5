// Decides which regions are laid before which.
//
// It works backward from the finished carpet, lifting off the regions that can be reached from the
// bare floor. Lifting one only ever makes more room, so no choice here can be a wrong one, and if
// this gets stuck, no order would have laid everything.
import ./carpet { Carpet }
import ./deadlock { Deadlock }
import ./floor { Exits }
import ./grid { Cell, Point }
import ./reach { Scale }

// Regions that are laid together, by their positions in the carpet's list. `spots` stay bare and
// keep their way out until all of those are finished, and each cell is in reach of one.
pub data Stage { regions: List<Size>, spots: List<Point> }

// `stages` goes from first to last. The unreachable regions stay bare, and are all in `deadlock`.
pub data Order { stages: List<Stage>, unreachable: List<Size>, deadlock: Deadlock = Deadlock {} }

// A region that needs the whole reach can only be laid a sliver at a time, so it's left for an
// earlier stage if that's possible.
const comfortable_percent = 85

// A region that's still on the floor, with its greatest `stretch` from the nearest spots.
data Remaining { region: Size, farthest: Int, cells_in_reach: Int }

pub fn order(carpet: Carpet, scale: Scale) -> Order {
  var is_covered = carpet.flower_at.map(flower => flower is not none)
  var order = Order { stages: [], unreachable: [] }
  limit = scale.stretch_for(scale.reach_cm)
  comfortable = scale.stretch_for(scale.reach_cm * comfortable_percent / 100)
  while is_covered.has(true) {
    spots = floor.edge_spots(is_covered, scale)
    stretches = floor.least_stretches(spots, scale)
    remaining = measure(carpet, is_covered, stretches, limit)
    var lifted = within(remaining, comfortable)
    if lifted.is_empty() { lifted = within(remaining, limit) }

    if lifted.is_empty() {
      if order.unreachable.is_empty() {
        order.deadlock = deadlock_of(carpet, is_covered, stretches, scale)
      }

      lifted = [worst_obstacle(remaining)]
      order.unreachable.extend(lifted)
    } else {
      order.stages.push(Stage { regions: lifted, spots })
    }

    for index in lifted {
      for cell in carpet.regions[index].cells { is_covered[cell] = false }
    }
  }

  order.stages.reverse()
  order
}

fn measure(carpet: Carpet, is_covered: [Bool], stretches: [Int], limit: Int) -> List<Remaining> {
  var remaining = List<Remaining>()
  for index, region in carpet.regions {
    if not is_covered[region.anchor] { continue }
    var farthest = 0, cells_in_reach = 0
    for cell in region.cells {
      if stretches[cell] <= limit { cells_in_reach += 1 }
      farthest = max(farthest, stretches[cell])
    }

    remaining.push(Remaining { region: index, farthest, cells_in_reach })
  }

  remaining
}

fn within(remaining: [Remaining], stretch: Int) -> List<Size> {
  remaining.filter(each => each.farthest <= stretch).map(each => each.region)
}

// The regions that are left the first time that none can be lifted.
fn deadlock_of(carpet: Carpet, is_covered: [Bool], stretches: [Int], scale: Scale) -> Deadlock {
  hard_cells: List<Cell?> = carpet.regions.map(region => {
    if is_covered[region.anchor] { region.cells.max_by(cell => stretches[cell]) } else { none }
  })

  (margin, shut) = Exits.of(is_covered, scale).shut_spots()
  Deadlock { hard_cells, margin, shut }
}

// The region with the most cells in reach is large and next to the bare floor, so giving it up
// widens that floor the most. This is a rule of thumb, and may not mark the fewest regions.
fn worst_obstacle(remaining: [Remaining]) -> Size {
  remaining.max_by(each => each.cells_in_reach)?.region else panic("a covered cell has a region")
}
