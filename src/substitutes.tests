// Lays the flowers in upright stripes, from left to right.
fn stripes(pattern: [Flower?]) -> List<Flower?> {
  List.filled_by(grid.cell_count, cell => pattern[cell % grid.side * pattern.size / grid.side])
}

fn swaps_for(
  flower_at: [Flower?],
  prices: Prices = Prices {},
  sold_out: [Flower] = [],
) -> List<(Flower, Flower)> {
  suggest(flower_at, 200, prices, Set.of(sold_out)).map(offer => (offer.from, offer.to))
}

test "the same color is preferred to a larger saving" {
  expect swaps_for(stripes([:yellow_jamanthi])) == [(:yellow_jamanthi, :yellow_marigold)]
}

test "a substitute that would match a neighbor is passed over" {
  expect swaps_for(stripes([:lotus, :cockscomb])) == [(:lotus, :arali)]
  expect swaps_for(stripes([:yellow_marigold, :orange_marigold])).is_empty()
  expect swaps_for(stripes([:jasmine, :white_jamanthi])).is_empty()
}

test "flowers with bare floor between them aren't neighbors" {
  expect swaps_for(stripes([:jasmine, none, :white_jamanthi])) == [(:jasmine, :white_jamanthi)]
}

test "regions that meet only at a corner are neighbors" {
  var flower_at = stripes([none])
  flower_at[0] = :white_jamanthi
  for cell in grid.side + 1..grid.side + 50 { flower_at[cell] = :jasmine }
  expect swaps_for(flower_at).is_empty()
}

test "two neighbors aren't offered the same color" {
  // Each would be offered a red flower if the other weren't.
  prices = Prices { changed: Map.of_pairs([(:arali, 900), (:lotus, 1000)]) }
  expect swaps_for(stripes([:arali, :lotus]), prices) == [(:arali, :cockscomb)]
}

test "a flower that's cheaper by weight but not by area isn't offered" {
  prices = Prices { changed: Map.of_pairs([(:white_jamanthi, 900)]) }
  expect swaps_for(stripes([:jasmine]), prices).is_empty()
}

test "a sold-out flower's substitute doesn't match a neighbor" {
  expect swaps_for(stripes([:white_jamanthi, :jasmine]), sold_out: [:white_jamanthi]).is_empty()
  expect swaps_for(stripes([:vadamalli, :aster]), sold_out: [:vadamalli])
    == [(:vadamalli, :shankhupushpam)]
}

test "a dearer neighbor's saving doesn't take the only color that a sold-out flower can have" {
  reds = stripes([:red_rose, :chethi])
  expect swaps_for(reds) == [(:red_rose, :arali)]
  expect swaps_for(reds, sold_out: [:chethi]) == [(:chethi, :arali)]
  expect swaps_for(reds, sold_out: [:chethi, :red_rose]) == [(:red_rose, :arali)]
}

test "of two substitutes that give the same total, the earlier letter is offered" {
  // Both cost ₹390 for a square meter.
  prices = Prices { changed: Map.of_pairs([(:chethi, 390), (:cockscomb, 300)]) }
  totals = [Flower.chethi, :cockscomb].map(
    flower => shopping.list(stripes([flower]), 200, prices)[0].rupees
  )
  expect totals[0] == totals[1]
  expect swaps_for(stripes([:red_rose]), prices, [:red_rose]) == [(:red_rose, :chethi)]
}

test "a substitute saves exactly what it says" (
  pattern: [Flower?; 5],
  width_cm: WidthCm,
  prices: Prices,
  sold_out: List<Flower>,
) {
  before = shopping.total_rupees(shopping.list(stripes(pattern), width_cm, prices))
  for offer in suggest(stripes(pattern), width_cm, prices, Set.of(sold_out)) {
    swapped = stripes(pattern.map(flower => if flower == offer.from { offer.to } else { flower }))
    expect shopping.total_rupees(shopping.list(swapped, width_cm, prices)) == before - offer.saving
  }
}

const lookalikes: List<List<Flower>> = [
  [:yellow_marigold, :yellow_jamanthi, :orange_marigold, :kanakambaram],
  [:red_rose, :chethi, :cockscomb, :arali, :lotus],
  [:vadamalli, :aster, :shankhupushpam],
  [:jasmine, :white_jamanthi],
  [:tulsi, :fern],
]

test "however cheap a flower is, it only stands in for one that looks like it" {
  (from, to) = (each(Flower.all), each(Flower.all))

  // Every other flower costs more for the same area than the one that's used.
  var prices = Prices { changed: Map.of(Flower.all, flower => (flower, 99_999)) }
  prices.changed[from] = 10_000
  prices.changed[to] = 1
  is_alike = from != to and lookalikes.any(group => group.has(from) and group.has(to))
  expect swaps_for(stripes([from, none, none, none]), prices)
    == if is_alike { [(from, to)] } else { [] }
}

// A plain reading of README.md and NOTES.md, for a row of stripes. It prices a swap by making it.
fn plain_swaps(
  pattern: [Flower?],
  prices: Prices,
  sold_out: [Flower] = [],
) -> List<(Flower, Flower)> {
  items = shopping.list(stripes(pattern), 200, prices)
  var swaps = List<(Flower, Flower)>()
  dearest_first = items.sorted_by(item => -item.rupees)
  needed = dearest_first.filter(item => sold_out.has(item.flower))
  for item in needed + dearest_first.filter(item => not sold_out.has(item.flower)) {
    from = item.flower
    var taken = List<Color>()
    for i in 1..pattern.size {
      for (mine, theirs) in [(pattern[i - 1], pattern[i]), (pattern[i], pattern[i - 1])] {
        if mine == from and theirs is some(neighbor) and neighbor != from {
          taken.push(neighbor.color)
          taken.extend(swaps.filter(swap => swap.0 == neighbor).map(swap => swap.1.color))
        }
      }
    }

    var choices = List<(Flower, Int)>()
    for to in lookalikes.first_where(group => group.has(from)) else panic("it's in a group") {
      swapped = stripes(pattern.map(flower => if flower == from { to } else { flower }))
      total = shopping.total_rupees(shopping.list(swapped, 200, prices))
      saves_money = prices.of(to) * to.cover < prices.of(from) * from.cover
        and total < shopping.total_rupees(items)
      if (saves_money or sold_out.has(from)) and not sold_out.has(to) and not taken.has(to.color) {
        choices.push((to, total))
      }
    }

    best = choices.min_by(((to, total)) => (to.color != from.color, total, Int(to))) else continue
    swaps.push((from, best.0))
  }

  swaps
}

test "the best substitute is chosen, and the dearest flower chooses first" (
  pattern: [Flower?; 5],
  prices: Prices,
) {
  expect swaps_for(stripes(pattern), prices) == plain_swaps(pattern, prices)
}

test "the best substitute in stock is chosen" (
  pattern: [Flower?; 5],
  prices: Prices,
  sold_out: List<Flower>,
) {
  expect swaps_for(stripes(pattern), prices, sold_out) == plain_swaps(pattern, prices, sold_out)
}

test "neighbors of one family get the best that's left" {
  // Each is a red or a pink, so every choice is contested.
  pattern: List<Flower?> = [each(lookalikes[1]), each(lookalikes[1]), each(lookalikes[1])]
  expect swaps_for(stripes(pattern)) == plain_swaps(pattern, Prices {})
}

test "neighbors of one family get the best that's left, whichever of it is sold out" {
  family = lookalikes[1]
  pattern: List<Flower?> = [each(family), each(family)]
  var sold_out = List<Flower>()
  for flower in family {
    if each(false, true) { sold_out.push(flower) }
  }

  expect swaps_for(stripes(pattern), sold_out: sold_out)
    == plain_swaps(pattern, Prices {}, sold_out)
}
