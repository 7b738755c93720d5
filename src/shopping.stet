// Estimates how much of each flower to buy.
import ./flowers { Flower, Prices }
import ./grid { WidthCm }

const square_cm_in_meter = 10_000

pub data Item { flower: Flower, cells: Int, grams: Int, rupees: Int }

// Rounds up, so that the team doesn't run short.
pub fn grams_for(flower: Flower, cells: Int, width_cm: WidthCm) -> Int {
  // A cell's side is a hundredth of the width, which is `width_cm / 10_000` meters.
  spec needed = cells * width_cm * width_cm * flower.cover
  claim (result - 1) * 10_000 * 10_000 < needed <= result * 10_000 * 10_000

  (cells * width_cm * width_cm * flower.cover).ceil_div(grid.cell_count * square_cm_in_meter)
}

// The rupees that so many cells cost: their weight in whole grams, at today's price for a kilogram,
// rounded up.
pub spec fn cost_of(flower: Flower, cells: Int, width_cm: WidthCm, prices: Prices) -> Int {
  opaque

  grams = (cells * width_cm * width_cm * flower.cover).ceil_div(10_000 * 10_000)
  (grams * (prices.changed.get(flower) else flower.usual_price)).ceil_div(1000)
}

pub fn Item.of(flower: Flower, cells: Int, width_cm: WidthCm, prices: Prices) -> Item {
  claim result.rupees == cost_of(flower, cells, width_cm, prices)

  // The team is never short of money for what it's told to buy, or a whole rupee over.
  claim 0 <= result.rupees * 1000 - result.grams * prices.of(flower) < 1000

  grams = grams_for(flower, cells, width_cm)
  Item { flower, cells, grams, rupees: (grams * prices.of(flower)).ceil_div(1000) }
}

// `flower_at` has each cell's flower, or none if it's bare. The dearest item comes first.
pub fn list(flower_at: [Flower?], width_cm: WidthCm, prices: Prices) -> List<Item> {
  // A flower is listed once if it's used, with all of its cells and no others.
  claim every flower: Flower {
    result.count(item => item.flower == flower) == if flower_at.has(flower) { 1 } else { 0 }
  }

  claim every item in result { item.cells == flower_at.count(here => here == item.flower) }
  claim every item in result { item.grams == grams_for(item.flower, item.cells, width_cm) }
  claim every item in result {
    item.rupees == cost_of(item.flower, item.cells, width_cm, prices)
  }

  // No cell is left out or paid for twice.
  claim result.sum(item => item.cells) == flower_at.count(here => here is not none)

  counts = tally(flower_at)
  var items = List<Item>()
  for at, count in counts {
    invariant every item in items {
      item.cells == flower_at.count(here => here == item.flower)
        and item.grams == grams_for(item.flower, item.cells, width_cm)
        and item.rupees == cost_of(item.flower, item.cells, width_cm, prices)
    }

    invariant items.sum(item => item.cells) == counts[..at].sum(each => each.cells)
    invariant every flower: Flower {
      items.count(item => item.flower == flower)
        == counts[..at].count(each => each.flower == flower)
    }

    items.push(Item.of(count.flower, count.cells, width_cm, prices))
  }

  items.sort_by(item => -item.rupees)
  items
}

data Count { flower: Flower, cells: Int }

fn tally(flower_at: [Flower?]) -> List<Count> {
  claim is_tally(result, flower_at)

  var counts = List<Count>()
  for at, here in flower_at {
    invariant is_tally(counts, flower_at[..at])

    flower = here else continue
    if counts.find_where(count => count.flower == flower) is some(index) {
      counts[index].cells += 1
    } else {
      counts.push(Count { flower, cells: 1 })
    }
  }

  counts
}

spec fn is_tally(counts: [Count], flower_at: [Flower?]) -> Bool {
  (every flower: Flower {
    counts.count(count => count.flower == flower) == if flower_at.has(flower) { 1 } else { 0 }
  })
    and (every count in counts { count.cells == flower_at.count(here => here == count.flower) })
    and counts.sum(count => count.cells) == flower_at.count(here => here is not none)
}

pub fn total_rupees(items: [Item]) -> Int { items.sum(item => item.rupees) }
