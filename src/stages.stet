// Decides which regions are laid before which.
//
// It works backward from the finished carpet, lifting off the regions that can be reached from the
// bare floor. Lifting one only ever makes more room, so no choice here can be a wrong one, and if
// this gets stuck, no order would have laid everything.
import ./carpet { Carpet }
import ./clearing { Clearing }
import ./deadlock { Mark }
import ./floor
import ./grid { Point }
import ./marks
import ./reach { Scale }

// Regions that are laid together, by their positions in the carpet's list. `spots` stay bare and
// keep their way out until all of those are finished, and each cell is in reach of one.
pub data Stage { regions: List<Size>, spots: List<Point> }

// `stages` goes from first to last. The marked regions stay bare.
pub data Order { stages: List<Stage>, marks: List<Mark> }

// A region that needs the whole reach can only be laid a sliver at a time, so it's left for an
// earlier stage if that's possible.
const comfortable_percent = 85

// A region that's still on the floor, with its greatest `stretch` from the nearest spots.
data Remaining { region: Size, farthest: Int }

pub fn order(carpet: Carpet, scale: Scale) -> Order {
  var is_covered = carpet.flower_at.map(flower => flower is not none)
  var order = Order { stages: [], marks: [] }
  limit = scale.stretch_for(scale.reach_cm)
  comfortable = scale.stretch_for(scale.reach_cm * comfortable_percent / 100)
  while is_covered.has(true) {
    spots = floor.edge_spots(is_covered, scale)
    stretches = floor.least_stretches(spots, scale)
    remaining = measure(carpet, is_covered, stretches)
    var lifted = within(remaining, comfortable)
    if lifted.is_empty() { lifted = within(remaining, limit) }

    if lifted.is_empty() {
      // This only happens once, since the rest can be lifted without the marked regions.
      order.marks = marks.choose(Clearing(carpet, is_covered, scale, Set()))
      lifted = order.marks.map(mark => mark.region)
    } else {
      order.stages.push(Stage { regions: lifted, spots })
    }

    for index in lifted {
      for cell in carpet.regions[index].cells { is_covered[cell] = false }
    }
  }

  order.stages.reverse()
  order
}

fn measure(carpet: Carpet, is_covered: [Bool], stretches: [Int]) -> List<Remaining> {
  var remaining = List<Remaining>()
  for index, region in carpet.regions {
    if not is_covered[region.anchor] { continue }
    var farthest = 0
    for cell in region.cells { farthest = max(farthest, stretches[cell]) }
    remaining.push(Remaining { region: index, farthest })
  }

  remaining
}

fn within(remaining: [Remaining], stretch: Int) -> List<Size> {
  remaining.filter(each => each.farthest <= stretch).map(each => each.region)
}
