test "a square meter takes the flower's cover, at its price" {
  // On a 2 m carpet a cell is 2 cm wide, so these make a square meter.
  cells: List<Flower?> = List.filled(2500, :red_rose)
  expect list(cells, 200, Prices {})
    == [Item { flower: :red_rose, cells: 2500, grams: 900, rupees: 360 }]
  expect total_rupees(list(cells, 400, Prices { changed: Map.of_pairs([(:red_rose, 50)]) })) == 180
}

test "a single cell is rounded up" {
  expect list([none, :fern], 50, Prices {})
    == [Item { flower: :fern, cells: 1, grams: 1, rupees: 1 }]
}

test "a bare floor costs nothing" { expect list([none, none], 200, Prices {}).is_empty() }

test "the widest carpet can be priced at the highest price" {
  cells: List<Flower?> = List.filled(grid.cell_count, :cockscomb)
  prices = Prices { changed: Map.of_pairs([(:cockscomb, 99_999)]) }
  expect total_rupees(list(cells, 1000, prices)) == 130 * 99_999
}
