// Lays the flowers in upright stripes, from left to right.
fn stripes(pattern: [Flower?]) -> List<Flower?> {
  List.filled_by(grid.cell_count, cell => pattern[cell % grid.side * pattern.size / grid.side])
}

fn swaps_for(flower_at: [Flower?], prices: Prices = Prices {}) -> List<(Flower, Flower)> {
  suggest(flower_at, 200, prices).map(offer => (offer.from, offer.to))
}

test "the same color is preferred to a larger saving" {
  expect swaps_for(stripes([:yellow_jamanthi])) == [(:yellow_jamanthi, :yellow_marigold)]
}

test "a substitute that would match a neighbor is passed over" {
  expect swaps_for(stripes([:lotus, :cockscomb])) == [(:lotus, :arali)]
  expect swaps_for(stripes([:yellow_marigold, :orange_marigold])).is_empty()
  expect swaps_for(stripes([:jasmine, :white_jamanthi])).is_empty()
}

test "flowers with bare floor between them aren't neighbors" {
  expect swaps_for(stripes([:jasmine, none, :white_jamanthi])) == [(:jasmine, :white_jamanthi)]
}

test "regions that meet only at a corner are neighbors" {
  var flower_at = stripes([none])
  flower_at[0] = :white_jamanthi
  for cell in grid.side + 1..grid.side + 50 { flower_at[cell] = :jasmine }
  expect swaps_for(flower_at).is_empty()
}

test "two neighbors aren't offered the same color" {
  // Each would be offered a red flower if the other weren't.
  prices = Prices { changed: Map.of_pairs([(:arali, 900), (:lotus, 1000)]) }
  expect swaps_for(stripes([:arali, :lotus]), prices) == [(:arali, :cockscomb)]
}

test "a flower that's cheaper by weight but not by area isn't offered" {
  prices = Prices { changed: Map.of_pairs([(:white_jamanthi, 900)]) }
  expect swaps_for(stripes([:jasmine]), prices).is_empty()
}

test "a substitute saves exactly what it says" (
  pattern: [Flower?; 5],
  width_cm: WidthCm,
  prices: Prices,
) {
  before = shopping.total_rupees(shopping.list(stripes(pattern), width_cm, prices))
  for offer in suggest(stripes(pattern), width_cm, prices) {
    swapped = stripes(pattern.map(flower => if flower == offer.from { offer.to } else { flower }))
    expect shopping.total_rupees(shopping.list(swapped, width_cm, prices)) == before - offer.saving
  }
}

const lookalikes: List<List<Flower>> = [
  [:yellow_marigold, :yellow_jamanthi, :orange_marigold, :kanakambaram],
  [:red_rose, :chethi, :cockscomb, :arali, :lotus],
  [:vadamalli, :aster, :shankhupushpam],
  [:jasmine, :white_jamanthi],
  [:tulsi, :fern],
]

test "however cheap a flower is, it only stands in for one that looks like it" {
  (from, to) = (each(Flower.all), each(Flower.all))

  // Every other flower costs more for the same area than the one that's used.
  var prices = Prices { changed: Map.of(Flower.all, flower => (flower, 99_999)) }
  prices.changed[from] = 10_000
  prices.changed[to] = 1
  is_alike = from != to and lookalikes.any(group => group.has(from) and group.has(to))
  expect swaps_for(stripes([from, none, none, none]), prices)
    == if is_alike { [(from, to)] } else { [] }
}
