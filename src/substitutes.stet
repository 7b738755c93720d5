// Suggests flowers of a similar color, to save money or to stand in for one that's sold out. A
// substitute replaces a flower wherever it's used.
part lemmas/substitutes

import ./flowers { Color, Flower, Prices }
import ./grid { WidthCm }
import ./shopping { Item }

// `saving` is in rupees. It can only be zero or less if `from` is sold out.
pub data Substitute { from: Flower, to: Flower, saving: Int }

table is_similar(from: Color, to: Color) -> Bool {
  :yellow or :orange | :yellow or :orange => true
  :red or :pink      | :red or :pink      => true
  :purple or :blue   | :purple or :blue   => true
  :white             | :white             => true
  :green             | :green             => true
  _                  | _                  => false
}

claim every from: Color {
  every to: Color { is_similar(from, to) == (family_of(from) == family_of(to)) }
}

// A flower that's cheaper by the kilogram may need more kilograms, so compare what an area costs.
fn area_cost(flower: Flower, prices: Prices) -> Int { prices.of(flower) * flower.cover }

// Returns at most one substitute for each flower. Those that are sold out get the first choice,
// since they have to be replaced, and after that the dearest do.
pub fn suggest(
  flower_at: [Flower?],
  width_cm: WidthCm,
  prices: Prices,
  sold_out: Set<Flower>,
) -> List<Substitute> {
  require flower_at.size == grid.cell_count

  claim every offer in result {
    is_option(offer.from, offer.to, offer.saving, prices, sold_out)
  }

  // The team is never sent for a flower that nobody sells.
  claim every offer in result { not sold_out.has(offer.to) }

  // Wherever two different flowers touch, a substitute for one doesn't have the color of the other,
  // or of the other's substitute. So the team can take any of them, or all.
  claim every a in 0..grid.cell_count {
    every b in 0..grid.cell_count {
      if grid.touch(a, b)
          and flower_at[a] is some(mine)
          and flower_at[b] is some(theirs)
          and mine != theirs {
        stays_distinct(result, mine, theirs)
      }
    }
  }

  // Each offer is for a flower that's used, and says just what it saves. No flower has two.
  claim every offer in result {
    flower_at.has(offer.from)
      and offer.saving == saving_of(flower_at, offer.from, offer.to, width_cm, prices)
  }

  claim every flower: Flower { result.count(offer => offer.from == flower) <= 1 }

  // A flower only goes without an offer if each option for it would match a neighbor.
  claim every from: Flower {
    if flower_at.has(from) {
      is_served(result, flower_at, from, width_cm, prices, sold_out)
    }
  }

  items =
    shopping.list(flower_at, width_cm, prices).sorted_by(item => not sold_out.has(item.flower))
  prove every i in 1..items.size {
    if sold_out.has(items[i].flower) { sold_out.has(items[i - 1].flower) }
  }

  borders = borders_in(flower_at)
  var offers = List<Substitute>()
  for at, item in items {
    invariant every border in borders { stays_distinct(offers, border.0, border.1) }
    invariant every offer in offers {
      flower_at.has(offer.from)
        and offer.saving == saving_of(flower_at, offer.from, offer.to, width_cm, prices)
    }

    invariant every flower: Flower {
      offers.count(offer => offer.from == flower)
        <= items[..at].count(each => each.flower == flower)
    }

    invariant every done in items[..at] {
      is_served(offers, flower_at, done.flower, width_cm, prices, sold_out)
    }

    invariant if at < items.size and sold_out.has(items[at].flower) {
      every offer in offers { sold_out.has(offer.from) }
    }

    options = options_for(item, items, width_cm, prices, sold_out)
    prove every to: Flower {
      listed_saving(item, items, to, width_cm, prices)
        == saving_of(flower_at, item.flower, to, width_cm, prices)
    } by {
      list_gives_saving(flower_at, item, items, to, width_cm, prices)
    }

    prove every option in options {
      if not keeps_colors_apart(option, borders, offers) {
        would_match(offers, flower_at, item.flower, option.to.color, sold_out)
      }
    } by {
      refusal_has_cause(flower_at, option, borders, offers, sold_out)
    }

    spec before = offers
    if options.first_where(option => keeps_colors_apart(option, borders, offers)) is some(offer) {
      offers.push(offer)
      prove every done in items[..at] {
        is_served(offers, flower_at, done.flower, width_cm, prices, sold_out)
      } by {
        stays_served(before, offer, flower_at, done.flower, width_cm, prices, sold_out)
      }
    }

    prove is_served(offers, flower_at, item.flower, width_cm, prices, sold_out)
  }

  offers
}

// The families in README.md. This is kept apart from `is_similar`, so that a slip there is caught.
type Family = sunny | rosy | violet | white | leafy

spec fn family_of(color: Color) -> Family {
  match color {
    :yellow | :orange => :sunny
    :red | :pink => :rosy
    :purple | :blue => :violet
    :white => :white
    :green => :leafy
  }
}

spec fn is_option(
  from: Flower,
  to: Flower,
  saving: Int,
  prices: Prices,
  sold_out: Set<Flower>,
) -> Bool {
  family_of(from.color) == family_of(to.color)
    and not sold_out.has(to)
    and (sold_out.has(from)
      or (prices.of(to) * to.cover < prices.of(from) * from.cover and saving > 0))
}

// How much the shopping list's total falls if one flower's cells are all given to another.
spec fn saving_of(
  flower_at: [Flower?],
  from: Flower,
  to: Flower,
  width_cm: WidthCm,
  prices: Prices,
) -> Int {
  opaque

  moved = flower_at.count(here => here == from)
  kept = flower_at.count(here => here == to)
  shopping.cost_of(from, moved, width_cm, prices)
    + shopping.cost_of(to, kept, width_cm, prices)
    - shopping.cost_of(to, moved + kept, width_cm, prices)
}

spec fn is_served(
  offers: [Substitute],
  flower_at: [Flower?],
  from: Flower,
  width_cm: WidthCm,
  prices: Prices,
  sold_out: Set<Flower>,
) -> Bool {
  (any offer in offers { offer.from == from }) or every to: Flower {
    if is_option(from, to, saving_of(flower_at, from, to, width_cm, prices), prices, sold_out) {
      would_match(offers, flower_at, from, to.color, sold_out)
    }
  }
}

// A different flower that touches this one has the color, or has been offered it. An offer that
// only saves money is no reason to leave a sold-out flower without one.
spec fn would_match(
  offers: [Substitute],
  flower_at: [Flower?],
  mine: Flower,
  color: Color,
  sold_out: Set<Flower>,
) -> Bool {
  any theirs: Flower {
    meet(flower_at, mine, theirs)
      and (theirs.color == color
        or ((sold_out.has(theirs) or not sold_out.has(mine))
          and any offer in offers { offer.from == theirs and offer.to.color == color }))
  }
}

spec fn meet(flower_at: [Flower?], mine: Flower, theirs: Flower) -> Bool {
  opaque

  mine != theirs and any a in 0..flower_at.size {
    any b in 0..flower_at.size {
      grid.touch(a, b) and flower_at[a] == mine and flower_at[b] == theirs
    }
  }
}

spec fn stays_distinct(offers: [Substitute], mine: Flower, theirs: Flower) -> Bool {
  every offer in offers {
    if offer.from == mine {
      offer.to.color != theirs.color and every other in offers {
        if other.from == theirs { offer.to.color != other.to.color }
      }
    }
  }
}

// The best comes first: one of the very same color, and then the one that leaves the lowest total.
// The sort is stable, so a tie goes to the earlier letter.
fn options_for(
  item: Item,
  items: [Item],
  width_cm: WidthCm,
  prices: Prices,
  sold_out: Set<Flower>,
) -> List<Substitute> {
  claim every option in result {
    option.from == item.flower
      and option.saving == listed_saving(item, items, option.to, width_cm, prices)
      and is_option(option.from, option.to, option.saving, prices, sold_out)
  }

  claim every to: Flower {
    if is_option(
      item.flower,
      to,
      listed_saving(item, items, to, width_cm, prices),
      prices,
      sold_out,
    ) {
      any option in result { option.to == to }
    }
  }

  from = item.flower
  var options = List<Substitute>()
  for at, to in Flower.all {
    invariant every done in Flower.all[..at] {
      if is_option(
        from,
        done,
        listed_saving(item, items, done, width_cm, prices),
        prices,
        sold_out,
      ) {
        any option in options { option.to == done }
      }
    }

    // The new flower may be on the list already, and its weight and cost are only rounded once.
    listed = items.first_where(other => other.flower == to)
    combined = Item.of(to, item.cells + (listed?.cells else 0), width_cm, prices)
    saving = item.rupees + (listed?.rupees else 0) - combined.rupees
    prove saving == listed_saving(item, items, to, width_cm, prices)
    is_cheaper = area_cost(to, prices) < area_cost(from, prices) and saving > 0
    if is_similar(from.color, to.color)
        and not sold_out.has(to)
        and (is_cheaper or sold_out.has(from)) {
      options.push(Substitute { from, to, saving })
    }
  }

  options.sorted_by(option => (option.to.color != from.color, -option.saving))
}

spec fn listed_saving(
  item: Item,
  items: [Item],
  to: Flower,
  width_cm: WidthCm,
  prices: Prices,
) -> Int {
  opaque

  listed = items.first_where(other => other.flower == to)
  item.rupees
    + (listed?.rupees else 0)
    - shopping.cost_of(to, item.cells + (listed?.cells else 0), width_cm, prices)
}

fn keeps_colors_apart(
  option: Substitute,
  borders: Set<(Flower, Flower)>,
  offers: [Substitute],
) -> Bool {
  borders.all(((one, other)) => {
    not (one == option.from and could_have(other, option.to.color, offers))
      and not (other == option.from and could_have(one, option.to.color, offers))
  })
}

// Returns whether this flower has the color, or would if its substitute were taken.
fn could_have(flower: Flower, color: Color, offers: [Substitute]) -> Bool {
  flower.color == color or offers.any(offer => offer.from == flower and offer.to.color == color)
}

// Returns each pair of different flowers that touch.
fn borders_in(flower_at: [Flower?]) -> Set<(Flower, Flower)> {
  require flower_at.size == grid.cell_count

  claim every border in result { border.0 != border.1 }
  claim every border in result {
    meet(flower_at, border.0, border.1) and meet(flower_at, border.1, border.0)
  }

  claim every a in 0..grid.cell_count { has_borders_of(result, flower_at, a) }

  var borders = Set<(Flower, Flower)>()
  for cell in 0..grid.cell_count {
    mine = flower_at[cell] else continue
    around = grid.neighbors(cell)
    for at, next in around {
      invariant every a in 0..cell { has_borders_of(borders, flower_at, a) }
      invariant every done in around[..at] {
        if flower_at[done] is some(theirs) and theirs != mine { borders.has((mine, theirs)) }
      }

      if flower_at[next] is some(theirs) and theirs != mine { borders.add((mine, theirs)) }
    }
  }

  borders
}

spec fn has_borders_of(borders: Set<(Flower, Flower)>, flower_at: [Flower?], a: Int) -> Bool {
  every b in 0..grid.cell_count {
    if grid.touch(a, b)
        and flower_at.get(a) is some(some(mine))
        and flower_at.get(b) is some(some(theirs))
        and mine != theirs {
      borders.has((mine, theirs))
    }
  }
}
