import ./design { Design }
import ./fixtures { bordered, disc, ring, unfilled }
import ./flowers { Flower, Prices }
import ./sample
import ./screens { Screen, down, left, right, up }
import ./shapes { Shape }

fn Screen.shapes(self) -> List<Shape> { @app.project.design.layers.map(layer => layer.shape) }

test "the sample is drawn beside its shapes" {
  var screen = Screen(sample.design())
  text = screen.press("")
  expect text.contains("▄") and text.contains("16 arcs    82 to 94 cm")
}

test "a new shape is selected, and can be adjusted" {
  var screen = Screen(Design {})
  text = screen.press("p{right}\t{left}{left}\t{right}\t{left}\t{right}")
  expect screen.shapes()
    == [Shape { kind: :petal, inner: 7, outer: 30, repeats: 9, girth: 70, turn: 1 }]
  expect text.contains("◂ 5.0° ▸")
}

test "shapes can be reordered and deleted" {
  var screen = Screen(Design {})
  _ = screen.press("rap[[[")
  expect screen.shapes().map(shape => shape.kind) == [:petal, :ring, :arc]
  _ = screen.press("{down}x")
  expect screen.shapes().map(shape => shape.kind) == [:petal, :arc]
  _ = screen.press("Nyx]")
  expect screen.shapes().is_empty()
}

test "N asks before it deletes the shapes, and u brings them back" {
  var screen = Screen(sample.design())
  expect screen.press("{down}N").contains("Delete all 7 shapes? y/n")
  expect not screen.press("x").contains("y/n") and screen.shapes().size == 7
  expect not screen.press("Nq").contains("y/n") and screen.shapes().size == 7
  expect not screen.session.has_quit() and not screen.app.project.was_edited()
  expect screen.press("Ny").contains(" ₹0 ") and screen.shapes().is_empty()
  expect not screen.press("N").contains("y/n")
  expect screen.press("u").contains("₹1,075") and screen.app.project.design.value == sample.design()
}

test "N counts a single shape as one" {
  var screen = Screen(Design {})
  expect screen.press("rN").contains("Delete 1 shape? y/n")
  expect screen.press("nrN").contains("Delete all 2 shapes? y/n")
}

test "any key but y only closes the question" {
  var screen = Screen(Design {})

  // There's then something to undo and to redo, and a shape with another on each side of it.
  before = screen.press("raprU{up}{up}{right}u")
  design = copy screen.app.project.design.value
  characters = List.filled_by(128, code => "{Char(u8(code))}")
  sequences = [up, down, left, right, "\x1b[Z", "\x1b[H", "\x1b[6~", "\x1bOP", "\x1by", "ഓ"]
  pasted_y = "\x1b[200~y\x1b[201~"
  for key in characters + sequences.map(key => "{key}") + [pasted_y] {
    if key is "y" | "\x03" { continue }
    expect screen.press("N").contains("y/n")
    expect screen.press(key) == before and screen.press("y") == before
    expect screen.app.project.design.value == design and not screen.session.has_quit()
  }
}

test "the width stops at its limit" {
  var screen = Screen(Design {})
  expect screen.press(right).contains("◂ 210 cm ▸")
  expect screen.press(left.repeat(20)).contains("◂ 50 cm ▸")
}

fn Screen.region_flowers(self) -> List<Flower?> {
  @app.project.carpet.regions.map(region => @app.project.carpet.flower_at[region.anchor])
}

test "regions are filled and cleared from the cursor" {
  var screen = Screen(Design {})
  expect screen.press("p\t\t{left.repeat(4)}2\r").contains("Here: no shape")
  expect screen.press("\t").contains("Here: not filled yet")
  expect screen.press("m\ret\ti ").contains("Here: Lotus")
  expect screen.region_flowers() == [:red_rose, :lotus, :red_rose, :jasmine]
  _ = screen.press("x")
  expect screen.region_flowers() == [:red_rose, none, :red_rose, :jasmine]
  _ = screen.press("X")
  expect screen.region_flowers().all(flower => flower is none)
}

test "the arrows move the cursor, and leave the flower alone" {
  var screen = Screen(sample.design())
  expect screen.press("2c").contains("Here: Yellow marigold")
  expect screen.press(up.repeat(2)).contains("Here: Red rose")
  expect screen.press(up.repeat(30)).contains("Here: Fern leaves")
  expect screen.app.fill.flower == :orange_marigold
}

test "a price can be changed, but not to nothing" {
  var screen = Screen(Design {})
  expect screen.press("2p++").contains("₹80/kg")
  expect screen.press("-".repeat(9)).contains("₹10/kg")
}

test "a price can be set to the rupee" {
  var screen = Screen(sample.design())
  expect screen.press("2a>>>>>").contains("Yellow marigold    ₹125/kg")
  text = screen.press("3")
  expect text.contains("Yellow marigold       75 g         ₹10") and text.contains("₹1,076")
}

test "a price goes down to one rupee, and a step that does nothing isn't one to undo" {
  var screen = Screen(sample.design())
  expect screen.press("2p------").contains("Fern leaves         ₹10/kg")
  expect screen.press("<".repeat(10)).contains("Fern leaves          ₹1/kg")
  text = screen.press("3")
  expect text.contains("Fern leaves          219 g          ₹1") and text.contains("₹1,062")
  expect screen.press("u2").contains("Fern leaves          ₹2/kg")
}

test "a price takes a whole step or none, at both ends of its range" {
  start = each(1, 2, 10, 11, 99_989, 99_990, 99_998, 99_999)
  (key, step) = each(("<", -1), (">", 1), ("-", -10), ("+", 10))
  var screen = Screen(Design { prices: Prices { changed: Map.of_pairs([(:red_rose, start)]) } })
  _ = screen.press("2e{key}")
  expected = if 1 <= start + step <= 99_999 { start + step } else { start }
  expect screen.app.project.design.prices.changed.keys() == [:red_rose]
  expect screen.app.project.design.prices.of(:red_rose) == expected
}

test "s marks the chosen flower as sold out, and it's back in stock at the price that it had" {
  var screen = Screen(sample.design())
  in_stock = screen.press("2g+")
  marked = screen.press("s")
  expect in_stock.contains("Cockscomb          ₹170/kg")
  expect marked == in_stock.replace(" ₹170/kg", "sold out")
  expect screen.press("u") == in_stock and screen.press("U") == marked
  expect screen.press("s") == in_stock
}

test "a sold-out flower can still be used to fill" {
  var screen = Screen(disc(none))
  expect screen.press("2is\r").contains("Here: Lotus")
}

test "the Fill page shows all its keys and flowers at 80 by 24, even below a failed save" {
  var screen = Screen(sample.design(), (80, each(24, 23)))
  text = screen.press("2")
  expect Flower.all.all(flower => text.contains(flower.title.pad_end(16)))
  expect text.contains("s sold out/in stock")
  expect text.lines().last_items(2).map(line => line.trim()) == [
    "←↑↓→ move (Shift: finely)  Tab next region  a-p flower  + - its price  < > by ₹1",
    "Enter fill shape  t every other repeat  Space one region  x X clear region/shape",
  ]
}

test "the shopping list follows the fills and the width" {
  var screen = Screen(disc(none))
  expect screen.press("3").contains("Total                  0 g          ₹0")

  // A 2 m disc has an area of 3.14 square meters, and marigolds cover one with 1.2 kg.
  expect screen.press("2a\r3").contains("Yellow marigold   3.773 kg        ₹453")
  expect screen.press("1{left.repeat(10)}3").contains("Yellow marigold      944 g        ₹114")
}

test "a substitute is offered, and Enter takes it" {
  var screen = Screen(disc(none))
  expect screen.press("2m\r3\r").contains("↳ White jamanthi saves ₹1,409")
  text = screen.press("{down}\r")
  expect text.contains("White jamanthi    3.459 kg      ₹1,107") and not text.contains("↳")
  expect screen.region_flowers() == [:white_jamanthi]
}

test "neighbors that share a flower get its substitute together" {
  var screen = Screen(unfilled([ring(0, 50), ring(0, 25)]))
  _ = screen.press("2m\r\t\r")
  expect screen.region_flowers() == [:jasmine, :jasmine]
  _ = screen.press("3{down}\r")
  expect screen.region_flowers() == [:white_jamanthi, :white_jamanthi]
}

test "the rounds are shown one at a time, with a spot and flowers for each child" {
  var screen = Screen(sample.design())
  count = screen.app.project.plan.rounds.size
  expect screen.press("4{left}").contains("Round 1 of {count}")
  expect screen.press(down).contains("cm from the center")
  text = screen.press(right.repeat(count + 1))
  expect text.contains("Round {count} of {count}") and text.contains("Fern leaves")
  expect screen.press("[[[[[[").contains("1 child, reaching 75 cm")
}

test "an unreachable region is marked on every page, until the reach is long enough" {
  var screen = Screen(disc(none))
  _ = screen.press("2\r")
  text = screen.press(each("1", "2", "3", "4"))
  expect text.contains("× 1 too far") and text.count("×") > 20
  expect screen.press("4").contains("Nothing to lay")
  expect not screen.press("+".repeat(10)).contains("×")
}

test "a region that's too small to see is still marked" {
  var screen = Screen(Design { ..unfilled([ring(0, 1)]), width_cm: 1000, reach_cm: 30 })
  expect screen.press("2\r3").count("×") == 2
}

test "changes can be undone and redone, until a new one is made" {
  var screen = Screen(sample.design())
  _ = screen.press("NyNpuuu")
  expect screen.app.project.design.value == sample.design()
  _ = screen.press("UUU")
  expect screen.shapes().map(shape => shape.kind) == [:petal]
  _ = screen.press("urU")
  expect screen.shapes().map(shape => shape.kind) == [:ring]
}

test "no keys break the screen, and undo leads back to the start" (
  choices: [u8; 24],
  columns: u8,
  rows: u8,
) {
  var screen = Screen(sample.design())
  screen.session.resize((columns, rows / 4))
  _ = screen.frame()
  for choice in choices {
    var events = screen.session.active_events().filter(event => event is not :key(:char('q'), _))
    events.push(:key(:char('y'), :plain))  // N's question intercepts it, so it isn't listed.
    screen.session.send_event(events[choice % events.size])
    _ = screen.frame()
  }

  for _ in choices { screen.app.project.undo() }
  expect screen.app.project.design.value == sample.design()
}

test "a cost of over a lakh can be read on the smallest screen" {
  prices = Prices { changed: Map.of_pairs([(:jasmine, 4000)]) }
  var screen = Screen(Design { layers: bordered(:jasmine), width_cm: 1000, prices })
  expect screen.press("3")
    .contains("₹{shopping.total_rupees(screen.app.project.items).with_commas()}")
}

test "nothing is cut off on the smallest screen, however large the numbers are" {
  // Cockscomb is the heaviest, and Yellow marigold has the longest name that can be offered.
  flower = each(Flower.cockscomb, Flower.yellow_jamanthi)
  prices = Prices { changed: Map.of_pairs([(flower, 99_999)]) }
  (width_cm, reach_cm) = each((1000, 200), (999, 30), (53, 200))
  var screen = Screen(Design { layers: bordered(flower), width_cm, reach_cm, team: 40, prices })
  for page in Page.all {
    for keys in ["{page.key}", down, down.repeat(40)] {
      expect not screen.press(keys).contains("…")
    }
  }
}

test "a sold-out flower's figures and the keys show in full on the smallest screen" {
  prices = Prices { changed: Map.of_pairs([(:jasmine, 99_999)]) }
  var screen = Screen(Design { ..disc(none, 1000), prices })
  text = screen.press("2n\rs3")
  expect text.contains("White jamanthi   86.460 kg     ₹27,668")
  expect text.count("sold out") == 2 and text.contains("↳ Jasmine adds ₹6,260,270")
  expect text.lines().last()?.trim() == "↑↓ flower  Enter use the substitute  s sold out/in stock"
}

test "the longest line about a sold-out flower shows in full" {
  prices = Prices { changed: Map.of_pairs([(:yellow_marigold, 99_999)]) }
  var screen = Screen(Design { ..disc(none, 1000), prices })
  text = screen.press("2b\rs3")

  // That's 94.320 kg at ₹99,999, less 86.460 kg at ₹350.
  expect text.contains("↳ Yellow marigold adds ₹9,401,645") and not text.contains("…")
}

test "with everything sold out, the keys reach each flower's lines on the smallest screen" {
  var screen = Screen(Design { layers: bordered(:fern), sold_out: Set.of(Flower.all) })
  _ = screen.press("3")
  for item in copy screen.app.project.items {
    lines = screen.press(down).lines().map(line => "{line}")
    at = lines.find_where(line => line.contains("██ {item.flower.title}")) else panic("it's hidden")
    expect lines[at + 1].contains("sold out") and lines[at + 2].contains("↳ no substitute")
  }
}
