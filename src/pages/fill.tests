// The Fill page's keys: the cursor, filling, prices and what's sold out.
import /src/fixtures { disc }
import /src/flowers { Prices }
import /src/sample
import /src/screens { Screen, left, shift_right, shift_tab, up }

test "regions are filled and cleared from the cursor" {
  var screen = Screen(Design {})
  expect screen.press("p\t\t{left.repeat(4)}2\r").contains("Here: no shape")
  expect screen.press("\t").contains("Here: not filled yet")
  expect screen.press("m\ret\ti ").contains("Here: Lotus")
  expect screen.region_flowers() == [:red_rose, :lotus, :red_rose, :jasmine]
  _ = screen.press("x")
  expect screen.region_flowers() == [:red_rose, none, :red_rose, :jasmine]
  _ = screen.press("X")
  expect screen.region_flowers().all(flower => flower is none)
}

test "the arrows move the cursor, and leave the flower alone" {
  var screen = Screen(sample.design())
  expect screen.press("2c").contains("Here: Yellow marigold")
  expect screen.press(up.repeat(2)).contains("Here: Red rose")
  expect screen.press(up.repeat(30)).contains("Here: Fern leaves")
  expect screen.app.fill.flower == :orange_marigold
}

test "with Shift, an arrow moves the cursor by one cell" {
  var screen = Screen(sample.design())
  expect screen.press("2{shift_right.repeat(6)}").contains("Here: Yellow marigold")
  expect screen.press(shift_right).contains("Here: Red rose")
}

test "Shift-Tab goes back through the regions" {
  var screen = Screen(sample.design())
  expect screen.press("2{shift_tab}").contains("Here: Red rose")
  expect screen.press(shift_tab).contains("Here: Jasmine")
}

test "Tab goes around from the last region to the first" {
  var screen = Screen(sample.design())
  expect screen.press("2\t").contains("Here: Fern leaves")
  expect screen.app.fill.cursor.cell() == screen.app.project.carpet.regions[0].anchor
}

test "+ and - change a price by ₹10, but not to nothing" {
  var screen = Screen(Design {})
  expect screen.press("2p++").contains("₹80/kg")
  expect screen.press("-".repeat(9)).contains("₹10/kg")
}

test "a price can be set to the rupee" {
  var screen = Screen(sample.design())
  expect screen.press("2a>>>>>").contains("Yellow marigold    ₹125/kg")
  text = screen.press("3")
  expect text.contains("Yellow marigold       75 g         ₹10") and text.contains("₹1,076")
}

test "a price goes down to one rupee, and a step that does nothing isn't one to undo" {
  var screen = Screen(sample.design())
  expect screen.press("2p------").contains("Fern leaves         ₹10/kg")
  expect screen.press("<".repeat(10)).contains("Fern leaves          ₹1/kg")
  text = screen.press("3")
  expect text.contains("Fern leaves          219 g          ₹1") and text.contains("₹1,062")
  expect screen.press("u2").contains("Fern leaves          ₹2/kg")
}

test "a price takes a whole step or none, at both ends of its range" {
  start = each(1, 2, 10, 11, 99_989, 99_990, 99_998, 99_999)
  (key, step) = each(("<", -1), (">", 1), ("-", -10), ("+", 10))
  var screen = Screen(Design { prices: Prices { changed: Map.of_pairs([(:red_rose, start)]) } })
  _ = screen.press("2e{key}")
  expected = if 1 <= start + step <= 99_999 { start + step } else { start }
  expect screen.app.project.design.prices.changed.keys() == [:red_rose]
  expect screen.app.project.design.prices.of(:red_rose) == expected
}

test "s marks the chosen flower as sold out, and it's back in stock at the price that it had" {
  var screen = Screen(sample.design())
  in_stock = screen.press("2g+")
  marked = screen.press("s")
  expect in_stock.contains("Cockscomb          ₹170/kg")
  expect marked == in_stock.replace(" ₹170/kg", "sold out")
  expect screen.press("u") == in_stock and screen.press("U") == marked
  expect screen.press("s") == in_stock
}

test "a sold-out flower can still be used to fill" {
  var screen = Screen(disc(none))
  expect screen.press("2is\r").contains("Here: Lotus")
}

test "the Fill page shows all its keys and flowers at 80 by 24, even below a failed save" {
  var screen = Screen(sample.design(), (80, each(24, 23)))
  text = screen.press("2")
  expect Flower.all.all(flower => text.contains(flower.title.pad_end(16)))
  expect text.contains("s sold out/in stock")
  expect text.lines().last_items(2).map(line => line.trim()) == [
    "←↑↓→ move (Shift: finely)  Tab next region  a-p flower  + - its price  < > by ₹1",
    "Enter fill shape  t every other repeat  Space one region  x X clear region/shape",
  ]
}
