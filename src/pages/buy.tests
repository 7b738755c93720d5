// The Buy page's keys, and what it shows. The team buys what the screen says, so these tests set it
// against the proved list and offers.
import /src/design { Design }
import /src/fixtures { bordered, disc, ring, unfilled }
import /src/flowers { Prices }
import /src/grid { WidthCm }
import /src/layers { Layer }
import /src/screens { Screen, down, left }

test "the shopping list follows the fills and the width" {
  var screen = Screen(disc(none))
  expect screen.press("3").contains("Total                  0 g          ₹0")

  // A 2 m disc has an area of 3.14 square meters, and marigolds cover one with 1.2 kg.
  expect screen.press("2a\r3").contains("Yellow marigold   3.773 kg        ₹453")
  expect screen.press("1{left.repeat(10)}3").contains("Yellow marigold      944 g        ₹114")
}

test "a substitute is offered, and Enter takes it" {
  var screen = Screen(disc(none))
  expect screen.press("2m\r3\r").contains("↳ White jamanthi saves ₹1,409")
  text = screen.press("{down}\r")
  expect text.contains("White jamanthi    3.459 kg      ₹1,107") and not text.contains("↳")
  expect screen.region_flowers() == [:white_jamanthi]
}

test "neighbors that share a flower get its substitute together" {
  var screen = Screen(unfilled([ring(0, 50), ring(0, 25)]))
  _ = screen.press("2m\r\t\r")
  expect screen.region_flowers() == [:jasmine, :jasmine]
  _ = screen.press("3{down}\r")
  expect screen.region_flowers() == [:white_jamanthi, :white_jamanthi]
}

// Opens the page on a screen that's large enough for every row.
fn buy_page(design: Design) -> Screen {
  var screen = Screen(design, (120, 30))
  _ = screen.press("3")
  screen
}

// Opens the page on rings of these flowers. Each touches the next.
fn rings_of(
  pattern: [Flower],
  width_cm: WidthCm,
  prices: Prices,
  sold_out: [Flower] = [],
) -> Screen {
  layers = List.filled_by(pattern.size, index => {
    Layer.patterned(ring(4 * index, 4 * index + 4), [pattern[index]])
  })

  buy_page(Design { layers, width_cm, reach_cm: 200, prices, sold_out: Set.of(sold_out) })
}

// Returns the panel's rows from the total down, with single spaces and no commas. The picture takes
// the first 56 columns.
fn rows_of(text: Str) -> List<Text> {
  var rows = List<Text>()
  for line in text.lines()[2..28] {
    var row = ""
    for column, glyph in line.char_list() {
      if column >= 56 and glyph is not ',' | '█' { row.push_char(glyph) }
    }

    if not row.is_blank() { rows.push(row.words().list().join(" ")) }
  }

  rows
}

test "each flower is shown with its own weight, cost and offer" (
  pattern: [Flower; 5],
  width_cm: WidthCm,
  prices: Prices,
  sold_out: List<Flower>,
) {
  var screen = rings_of(pattern, width_cm, prices, sold_out)
  project = copy screen.app.project
  var due = List<Text>(), grams = 0, rupees = 0
  for item in project.items {
    (grams, rupees) = (grams + item.grams, rupees + item.rupees)
    due.push("{item.flower.title} {common.weight(item.grams)} ₹{item.rupees}")
    offers = project.offers.filter(offer => offer.from == item.flower)
    if sold_out.has(item.flower) {
      due.push("sold out")
      if offers.is_empty() { due.push("↳ no substitute") }
    }

    for offer in offers {
      change = if offer.saving > 0 { "saves ₹{offer.saving}" } else { "adds ₹{-offer.saving}" }
      due.push("↳ {offer.to.title} {change}")
    }
  }

  due.insert(0, "Total {common.weight(grams)} ₹{rupees}")
  expect rows_of(screen.press("")) == due
}

test "Enter takes the selected flower's offer, and gives it no neighbor's color" (
  pattern: [Flower; 5],
  prices: Prices,
  sold_out: List<Flower>,
  pick: u8,
) {
  var screen = rings_of(pattern, 200, prices, sold_out)
  before = copy screen.app.project
  row = pick % before.items.size
  _ = screen.press("{down.repeat(row + 1)}\r")
  after = screen.app.project
  offer = before.offers.first_where(each => each.from == before.items[row].flower) else {
    expect after.design.value == before.design.value
    return
  }

  swapped = after.carpet.regions.map(
    region => after.carpet.flower_at[region.anchor] else panic("it's filled")
  )
  expect swapped == pattern[..].map(flower => if flower == offer.from { offer.to } else { flower })
  expect shopping.total_rupees(after.items) == shopping.total_rupees(before.items) - offer.saving
  for i in 1..pattern.size {
    if (pattern[i - 1] == offer.from) != (pattern[i] == offer.from) {
      expect swapped[i - 1].color != swapped[i].color
    }
  }
}

test "a weight is shown to the gram" {
  // The widest carpet takes at most 130 kg.
  for grams in 0..=130_000 {
    text = common.weight(grams)
    (number, unit) = text.cut(' ')
    shown = (
      (number.to_float() else panic("no number")) * if unit == "kg" { 1000.0 } else { 1.0 }
    ).round()
    expect shown == F64(grams)
  }
}

test "the cost of a 4 m disc of jasmine pays for the weight that's shown" {
  var screen = buy_page(disc(:jasmine, 400))
  expect rows_of(screen.press(""))[1] == "Jasmine 10.061 kg ₹10061"
}

// Reads the weight and the cost at the end of a row, in grams and rupees.
fn amounts_in(row: Str) -> (Int, Int) {
  [.., number, unit, cost] = row.words().list() else panic("a short row")
  grams = (number.to_float() else panic("no weight")) * if unit == "kg" { 1000.0 } else { 1.0 }
  (
    grams.round().to_int() else panic("no weight"),
    cost.trim_prefix("₹").to_int() else panic("no cost in {row}"),
  )
}

test "the page's own numbers add up, as they would at the stall" (
  pattern: [Flower; 5],
  width_cm: WidthCm,
  prices: Prices,
) {
  var screen = rings_of(pattern, width_cm, prices)
  rows = rows_of(screen.press(""))
  var total = (0, 0)
  for row in rows[1..] {
    flower = Flower.all.first_where(each => row.starts_with(each.title)) else continue
    (grams, rupees) = amounts_in(row)
    expect rupees == (grams * prices.of(flower)).ceil_div(1000)
    total = (total.0 + grams, total.1 + rupees)
  }

  expect amounts_in(rows[0]) == total
}

test "s marks the selected flower, which stays in the list and the total" {
  var screen = buy_page(disc(:cockscomb, 100))
  in_stock = screen.press(down)
  expect rows_of(in_stock) == ["Total 1.022 kg ₹164", "Cockscomb 1.022 kg ₹164"]
  expect rows_of(screen.press("s"))[..3]
    == ["Total 1.022 kg ₹164", "Cockscomb 1.022 kg ₹164", "sold out"]
  expect screen.press("2").contains("Cockscomb         sold out")
  expect screen.press("3s") == in_stock
}

test "s does nothing on the total's row" {
  var screen = buy_page(disc(:red_rose, 100))
  before = screen.press("")
  expect screen.press("s") == before and not screen.app.project.was_edited()
}

test "a sold-out flower isn't offered" {
  var screen = buy_page(disc(:red_rose, 100))
  expect rows_of(screen.press(""))[1..] == ["Red rose 708 g ₹284", "↳ Cockscomb saves ₹120"]
  expect screen.press("2gs").contains("Cockscomb         sold out")
  expect rows_of(screen.press("3"))[2..] == ["↳ Chethi saves ₹87"]
  expect rows_of(screen.press("2fs3"))[2..] == ["↳ Pink arali saves ₹95"]
  expect rows_of(screen.press("2hs3"))[1..] == ["Red rose 708 g ₹284"]
}

test "a sold-out flower is offered a dearer one, while there's any in stock" {
  var screen = buy_page(disc(:red_rose, 100))
  offered = screen.press("2gsfshs3{down}s")
  expect rows_of(offered)
    == ["Total 708 g ₹284", "Red rose 708 g ₹284", "sold out", "↳ Lotus adds ₹47"]

  stuck = screen.press("2is3")
  expect rows_of(stuck)[2..] == ["sold out", "↳ no substitute"]
  expect screen.press("\r") == stuck
  expect screen.press("u") == offered
}

test "a sold-out flower's own color is preferred, and undoing the swap leaves it sold out" {
  var screen = buy_page(disc(:cockscomb, 100))
  offered = screen.press("{down}s")
  expect rows_of(offered)[2..] == ["sold out", "↳ Chethi adds ₹33"]
  expect rows_of(screen.press("\r"))
    == ["Total 786 g ₹197", "Chethi 786 g ₹197", "↳ Pink arali saves ₹8"]
  expect screen.press("u") == offered
}

test "a swap that leaves the total as it is adds nothing, and isn't offered back" {
  var screen = buy_page(disc(:white_jamanthi, 100))
  expect screen.press("2m{"-".repeat(56)}").contains("Jasmine            ₹440/kg")
  expect rows_of(screen.press("ns3"))
    == ["Total 865 g ₹277", "White jamanthi 865 g ₹277", "sold out", "↳ Jasmine adds ₹0"]
  expect rows_of(screen.press("{down}\r"))[0] == "Total 629 g ₹277"
  expect screen.press("2s").contains("White jamanthi     ₹320/kg")
  expect rows_of(screen.press("3")) == ["Total 629 g ₹277", "Jasmine 629 g ₹277"]
}

test "a swap changes the total on the page by just what its line says" (
  pattern: [Flower; 5],
  width_cm: WidthCm,
  prices: Prices,
  sold_out: List<Flower>,
) {
  var screen = rings_of(pattern, width_cm, prices, sold_out)
  rows = rows_of(screen.press(""))
  for row in rows[1..] {
    if Flower.all.any(flower => row.starts_with(flower.title)) { _ = screen.press(down) }
    [.., verb, amount] = row.words().list() else continue
    if verb is not "saves" | "adds" { continue }
    expect not sold_out.any(flower => row.starts_with("↳ {flower.title}"))

    rupees = amount.trim_prefix("₹").to_int() else panic("no amount in {row}")
    var swapped = copy screen
    change = amounts_in(rows_of(swapped.press("\r"))[0]).1 - amounts_in(rows[0]).1
    expect change == if verb == "adds" { rupees } else { -rupees }
  }
}

test "a cost of over a lakh can be read on the smallest screen" {
  prices = Prices { changed: Map.of_pairs([(:jasmine, 4000)]) }
  var screen = Screen(Design { layers: bordered(:jasmine), width_cm: 1000, prices })
  expect screen.press("3")
    .contains("₹{shopping.total_rupees(screen.app.project.items).with_commas()}")
}

test "a sold-out flower's figures and the keys show in full on the smallest screen" {
  prices = Prices { changed: Map.of_pairs([(:jasmine, 99_999)]) }
  var screen = Screen(Design { ..disc(none, 1000), prices })
  text = screen.press("2n\rs3")
  expect text.contains("White jamanthi   86.460 kg     ₹27,668")
  expect text.count("sold out") == 2 and text.contains("↳ Jasmine adds ₹6,260,270")
  expect text.lines().last()?.trim() == "↑↓ flower  Enter use the substitute  s sold out/in stock"
}

test "the longest line about a sold-out flower shows in full" {
  prices = Prices { changed: Map.of_pairs([(:yellow_marigold, 99_999)]) }
  var screen = Screen(Design { ..disc(none, 1000), prices })
  text = screen.press("2b\rs3")

  // That's 94.320 kg at ₹99,999, less 86.460 kg at ₹350.
  expect text.contains("↳ Yellow marigold adds ₹9,401,645") and not text.contains("…")
}

test "with everything sold out, the keys reach each flower's lines on the smallest screen" {
  var screen = Screen(Design { layers: bordered(:fern), sold_out: Set.of(Flower.all) })
  _ = screen.press("3")
  for item in copy screen.app.project.items {
    lines = screen.press(down).lines().map(line => "{line}")
    at = lines.find_where(line => line.contains("██ {item.flower.title}")) else panic("it's hidden")
    expect lines[at + 1].contains("sold out") and lines[at + 2].contains("↳ no substitute")
  }
}
