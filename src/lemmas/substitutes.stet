// The steps that show that `suggest` misses no substitute, and states each saving exactly.
part of substitutes

proof fn list_gives_saving(
  flower_at: [Flower?],
  item: Item,
  items: [Item],
  to: Flower,
  width_cm: WidthCm,
  prices: Prices,
) {
  require items.has(item)
  require items.count(each => each.flower == to) == if flower_at.has(to) { 1 } else { 0 }
  require every each in items {
    each.cells == flower_at.count(here => here == each.flower)
      and each.rupees == shopping.cost_of(each.flower, each.cells, width_cm, prices)
  }

  claim listed_saving(item, items, to, width_cm, prices)
    == saving_of(flower_at, item.flower, to, width_cm, prices)

  prove shopping.cost_of(to, 0, width_cm, prices) == 0
}

proof fn refusal_has_cause(
  flower_at: [Flower?],
  option: Substitute,
  borders: Set<(Flower, Flower)>,
  offers: [Substitute],
  sold_out: Set<Flower>,
) {
  require every border in borders {
    meet(flower_at, border.0, border.1) and meet(flower_at, border.1, border.0)
  }

  require if sold_out.has(option.from) {
    every offer in offers { sold_out.has(offer.from) }
  }

  require not keeps_colors_apart(option, borders, offers)
  claim would_match(offers, flower_at, option.from, option.to.color, sold_out)
}

proof fn stays_served(
  offers: [Substitute],
  offer: Substitute,
  flower_at: [Flower?],
  from: Flower,
  width_cm: WidthCm,
  prices: Prices,
  sold_out: Set<Flower>,
) {
  require is_served(offers, flower_at, from, width_cm, prices, sold_out)
  claim is_served(offers + [offer], flower_at, from, width_cm, prices, sold_out)
}
