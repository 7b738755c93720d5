// Suggests cheaper flowers of a similar color. A substitute replaces a flower wherever it's used.
import ./flowers { Color, Flower, Prices }
import ./grid { WidthCm }
import ./shopping { Item }

// `saving` is in rupees.
pub data Substitute { from: Flower, to: Flower, saving: Int }

table is_similar(from: Color, to: Color) -> Bool {
  :yellow or :orange | :yellow or :orange => true
  :red or :pink      | :red or :pink      => true
  :purple or :blue   | :purple or :blue   => true
  :white             | :white             => true
  :green             | :green             => true
  _                  | _                  => false
}

claim every from: Color {
  every to: Color { is_similar(from, to) == (family_of(from) == family_of(to)) }
}

// A flower that's cheaper by the kilogram may need more kilograms, so compare what an area costs.
fn area_cost(flower: Flower, prices: Prices) -> Int { prices.of(flower) * flower.cover }

// Returns at most one substitute for each flower, giving the dearest flowers the first choice.
pub fn suggest(flower_at: [Flower?], width_cm: WidthCm, prices: Prices) -> List<Substitute> {
  require flower_at.size == grid.cell_count

  claim every offer in result { is_bargain(offer, prices) }

  // Wherever two different flowers touch, a substitute for one doesn't have the color of the other,
  // or of the other's substitute. So the team can take any of them, or all.
  claim every a in 0..grid.cell_count {
    every b in 0..grid.cell_count {
      if grid.touch(a, b)
          and flower_at[a] is some(mine)
          and flower_at[b] is some(theirs)
          and mine != theirs {
        stays_distinct(result, mine, theirs)
      }
    }
  }

  items = shopping.list(flower_at, width_cm, prices)
  borders = borders_in(flower_at)
  var offers = List<Substitute>()
  for item in items {
    invariant every border in borders { stays_distinct(offers, border.0, border.1) }

    options = cheaper_options(item, items, width_cm, prices)
    if options.first_where(option => is_safe(option, borders, offers)) is some(offer) {
      offers.push(offer)
    }
  }

  offers
}

// The families in NOTES.md. This is kept apart from `is_similar`, so that a slip there is caught.
type Family = sunny | rosy | violet | white | leafy

spec fn family_of(color: Color) -> Family {
  match color {
    :yellow | :orange => :sunny
    :red | :pink => :rosy
    :purple | :blue => :violet
    :white => :white
    :green => :leafy
  }
}

spec fn is_bargain(offer: Substitute, prices: Prices) -> Bool {
  family_of(offer.from.color) == family_of(offer.to.color)
    and prices.of(offer.to) * offer.to.cover < prices.of(offer.from) * offer.from.cover
    and offer.saving > 0
}

spec fn stays_distinct(offers: [Substitute], mine: Flower, theirs: Flower) -> Bool {
  every offer in offers {
    if offer.from == mine {
      offer.to.color != theirs.color and every other in offers {
        if other.from == theirs { offer.to.color != other.to.color }
      }
    }
  }
}

// The best comes first: one of the very same color, and then the one that saves most.
fn cheaper_options(
  item: Item,
  items: [Item],
  width_cm: WidthCm,
  prices: Prices,
) -> List<Substitute> {
  claim every option in result { is_bargain(option, prices) }

  from = item.flower
  var options = List<Substitute>()
  for to in Flower.all {
    // The new flower may be on the list already, and its weight and cost are only rounded once.
    listed = items.first_where(other => other.flower == to)
    combined = Item.of(to, item.cells + (listed?.cells else 0), width_cm, prices)
    saving = item.rupees + (listed?.rupees else 0) - combined.rupees
    if is_similar(from.color, to.color)
        and area_cost(to, prices) < area_cost(from, prices)
        and saving > 0 {
      options.push(Substitute { from, to, saving })
    }
  }

  options.sorted_by(option => (option.to.color != from.color, -option.saving))
}

fn is_safe(option: Substitute, borders: Set<(Flower, Flower)>, offers: [Substitute]) -> Bool {
  borders.all(((one, other)) => {
    not (one == option.from and could_have(other, option.to.color, offers))
      and not (other == option.from and could_have(one, option.to.color, offers))
  })
}

// Returns whether this flower has the color, or would if its substitute were taken.
fn could_have(flower: Flower, color: Color, offers: [Substitute]) -> Bool {
  flower.color == color or offers.any(offer => offer.from == flower and offer.to.color == color)
}

// Returns each pair of different flowers that touch.
fn borders_in(flower_at: [Flower?]) -> Set<(Flower, Flower)> {
  require flower_at.size == grid.cell_count

  claim every border in result { border.0 != border.1 }
  claim every a in 0..grid.cell_count { has_borders_of(result, flower_at, a) }

  var borders = Set<(Flower, Flower)>()
  for cell in 0..grid.cell_count {
    mine = flower_at[cell] else continue
    around = grid.neighbors(cell)
    for at, next in around {
      invariant every a in 0..cell { has_borders_of(borders, flower_at, a) }
      invariant every done in around[..at] {
        if flower_at[done] is some(theirs) and theirs != mine { borders.has((mine, theirs)) }
      }

      if flower_at[next] is some(theirs) and theirs != mine { borders.add((mine, theirs)) }
    }
  }

  borders
}

spec fn has_borders_of(borders: Set<(Flower, Flower)>, flower_at: [Flower?], a: Int) -> Bool {
  every b in 0..grid.cell_count {
    if grid.touch(a, b)
        and flower_at.get(a) is some(some(mine))
        and flower_at.get(b) is some(some(theirs))
        and mine != theirs {
      borders.has((mine, theirs))
    }
  }
}
