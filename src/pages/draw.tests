// The Draw page's keys, and what its edits do to the flowers.
import json
import /src/fixtures { ring, unfilled }
import /src/flowers { Flower }
import /src/grid { Cell }
import /src/patchworks { fill_each }
import /src/sample
import /src/screens { Screen, down, left, right, shift_tab, up }
import /src/shopping

test "the sample is drawn beside its shapes" {
  var screen = Screen(sample.design())
  text = screen.press("")
  expect text.contains("▄") and text.contains("16 arcs    82 to 94 cm")
}

test "a new shape is selected, and can be adjusted" {
  var screen = Screen(Design {})
  text = screen.press("p{right}\t{left}{left}\t{right}\t{left}\t{right}")
  expect screen.shapes()
    == [Shape { kind: :petal, inner: 7, outer: 30, repeats: 9, girth: 70, turn: 1 }]
  expect text.contains("◂ 5.0° ▸")
}

test "Shift-Tab goes around to the last setting, and a turn goes around too" {
  var screen = Screen(sample.design())
  expect screen.press("{down}{down}{shift_tab}").contains("Turn       ◂ 0.0° ▸")
  expect screen.press(left).contains("Turn       ◂ 19.7° ▸")
  expect screen.press(right).contains("Turn       ◂ 0.0° ▸")
}

test "the width stops at its limit" {
  var screen = Screen(Design {})
  expect screen.press(right).contains("◂ 210 cm ▸")
  expect screen.press(left.repeat(20)).contains("◂ 50 cm ▸")
}

test "a step past the greatest width isn't one to undo" {
  var screen = Screen(sample.design())
  expect screen.press(right.repeat(81)).contains("◂ 1000 cm ▸")
  expect screen.press("u").contains("◂ 990 cm ▸")
}

test "shapes can be reordered and deleted" {
  var screen = Screen(Design {})
  _ = screen.press("rap[[[")
  expect screen.shapes().map(shape => shape.kind) == [:petal, :ring, :arc]
  _ = screen.press("{down}x")
  expect screen.shapes().map(shape => shape.kind) == [:petal, :arc]
  _ = screen.press("Nyx]")
  expect screen.shapes().is_empty()
}

test "N asks before it deletes the shapes, and u brings them back" {
  var screen = Screen(sample.design())
  expect screen.press("{down}N").contains("Delete all 7 shapes? y/n")
  expect not screen.press("x").contains("y/n") and screen.shapes().size == 7
  expect not screen.press("Nq").contains("y/n") and screen.shapes().size == 7
  expect not screen.session.has_quit() and not screen.app.project.was_edited()
  expect screen.press("Ny").contains(" ₹0 ") and screen.shapes().is_empty()
  expect not screen.press("N").contains("y/n")
  expect screen.press("u").contains("₹1,075") and screen.app.project.design.value == sample.design()
}

test "N counts a single shape as one" {
  var screen = Screen(Design {})
  expect screen.press("rN").contains("Delete 1 shape? y/n")
  expect screen.press("nrN").contains("Delete all 2 shapes? y/n")
}

test "any key but y only closes the question" {
  var screen = Screen(Design {})

  // There's then something to undo and to redo, and a shape with another on each side of it.
  before = screen.press("raprU{up}{up}{right}u")
  design = copy screen.app.project.design.value
  characters = List.filled_by(128, code => "{Char(u8(code))}")
  sequences = [up, down, left, right, shift_tab, "\x1b[H", "\x1b[6~", "\x1bOP", "\x1by", "ഓ"]
  pasted_y = "\x1b[200~y\x1b[201~"
  for key in characters + sequences.map(key => "{key}") + [pasted_y] {
    if key is "y" | "\x03" { continue }
    expect screen.press("N").contains("y/n")
    expect screen.press(key) == before and screen.press("y") == before
    expect screen.app.project.design.value == design and not screen.session.has_quit()
  }
}

// A thin ring parts a center of jasmine, or a bare one, from a field of fern leaves.
fn parted_disc(center_keys: Str = "m ") -> Screen {
  var screen = Screen(
    json.decode_saved<Design>(
      `{"layers":[{"shape":{"kind":"ring","inner":0,"outer":50}},`
        + `{"shape":{"kind":"ring","inner":8,"outer":10}}],"width_cm":100}`
    )
  )

  _ = screen.press("2{center_keys}{right.repeat(6)}p 1")
  screen
}

// Types the keys, and returns the grams of each flower, the dearest first.
fn Screen.grams_after(edit self, keys: Str) -> List<(Flower, Int)> {
  _ = @press(keys)
  @app.project.items.map(item => (item.flower, item.grams))
}

fn Screen.rupees(self) -> Int { shopping.total_rupees(@app.project.items) }

test "a flower that was lost when pieces joined doesn't come back at the next edit" {
  var screen = parted_disc()
  expect screen.grams_after("{down}{down}x") == [(:fern, 472)] and screen.rupees() == 29
  (keys, grams) = each(("a", 412), ("p", 372), ("r", 402), ("\t\x1b[D\x1b[D", 434))
  expect screen.grams_after(keys) == [(:fern, grams)]
}

test "undo brings back a flower that was lost when pieces joined" {
  var screen = parted_disc()
  expect screen.grams_after("{down}{down}xa") == [(:fern, 412)] and screen.rupees() == 25
  expect screen.grams_after("uu") == [(:fern, 453), (:jasmine, 17)] and screen.rupees() == 45
}

test "a bare center that has joined the field stays filled at the next edit" {
  var screen = parted_disc(center_keys: "")
  expect screen.grams_after("{down}{down}xa") == [(:fern, 412)]
}

test "a flower that was lost when pieces joined doesn't come back after a restart" {
  var screen = parted_disc()
  _ = screen.press("{down}{down}x")
  screen = Screen(json.decode_saved<Design>(json.encode(screen.app.project.design.value)))
  expect screen.grams_after("a") == [(:fern, 412)]
}

test "a flower that was lost when pieces joined doesn't come back from an older file that has it" {
  // Earlier versions took a shape away, and left the other shapes' fills as they were.
  var saved = copy parted_disc().app.project.design.value
  _ = saved.layers.pop()
  var screen = Screen(saved)
  expect screen.grams_after("") == [(:fern, 472)] and screen.grams_after("a") == [(:fern, 412)]
}

test "pieces that join take the larger one's flower, though it's been cut since it was filled" {
  var screen = parted_disc()
  expect screen.grams_after("a") == [(:fern, 393), (:jasmine, 17)]
  expect screen.grams_after("{up}x") == [(:fern, 412)] and screen.rupees() == 25
}

test "a hidden center keeps its flower, and wins once it has grown larger than the field" {
  var screen = parted_disc()
  expect screen.grams_after("{down}{down}{left.repeat(8)}") == [(:fern, 453)]
  expect screen.grams_after(right.repeat(8)) == [(:fern, 453), (:jasmine, 17)]
  expect screen.grams_after("\t{right.repeat(37)}\t{right.repeat(37)}")
    == [(:jasmine, 511), (:fern, 55)]
  expect screen.grams_after("x") == [(:jasmine, 629)] and screen.rupees() == 629
}

test "the covered part of a piece keeps its flower when the rest of it joins a larger one" {
  var screen = parted_disc()
  expect screen.grams_after("r{left.repeat(28)}\t{left.repeat(29)}")
    == [(:fern, 453), (:jasmine, 11)]
  expect screen.grams_after("{up}x") == [(:fern, 467)]
  expect screen.grams_after("\t{right.repeat(3)}") == [(:fern, 467), (:jasmine, 3)]
  expect screen.shapes().last() == ring(3, 5) and screen.rupees() == 32
  expect screen.grams_after("x") == [(:fern, 472)] and screen.rupees() == 29
}

test "a shape that's raised to the top hides what it covers, until it's lowered again" {
  var screen = Screen(sample.design())
  raised = screen.grams_after("{down.repeat(6)}]")
  expect raised.has((:red_rose, 258)) and not raised.any(item => item.0 == :yellow_marigold)
  expect screen.rupees() == 1089
  at_top = screen.press("")
  expect screen.press("]") == at_top
  expect screen.grams_after("[").has((:yellow_marigold, 75)) and screen.rupees() == 1075
}

// A setting is moved by several presses of an arrow.
type Edit = add(tool: u8) | delete | lower | raise | adjust(setting: u8, is_up: Bool, presses: u8)

// Returns the key, and how often it's pressed.
fn Edit.key(self) -> (Str, Int) {
  match self {
    :add(tool) => (["r", "a", "p"][tool % 3], 1)
    :delete => ("x", 1)
    :lower => ("[", 1)
    :raise => ("]", 1)
    :adjust(_, is_up, presses) => (if is_up { right } else { left }, 1 + presses % 4)
  }
}

// A region as the pupils saw it.
data Seen { cells: Set<Cell>, flower: Flower? }

// Returns the regions of the one shape that has been filled.
fn Screen.seen(self) -> List<Seen> {
  (layers, carpet) = (@app.project.design.layers, @app.project.carpet.value)
  carpet.regions
    .filter(region => not layers[region.layer].fills.is_empty())
    .map(region => Seen { cells: Set.of(region.cells), flower: carpet.flower_at[region.anchor] })
}

fn Seen.shared_with(self, other: Seen) -> Int { @cells.count(cell => other.cells.has(cell)) }

// What stays in view keeps its flower, unless it joins something that's at least as large. Most of
// a region counts as all of it, and a lesser part of it counts at its own size.
fn expect_flowers_kept(before: [Seen], after: [Seen]) {
  for earlier in before {
    shares = after.map(region => earlier.shared_with(region))
    for index, region in after {
      if shares[index] == 0 or region.flower == earlier.flower { continue }
      size = if 2 * shares[index] > shares.sum() { earlier.cells.size } else { shares[index] }
      expect before.any(other => {
        other.flower == region.flower and other.cells.size >= size and other.shared_with(region) > 0
      })
    }
  }
}

// A region whose cells have all been in view has a flower that one of them last showed.
fn expect_no_older_flower(last_shown: Map<Cell, Flower?>, after: [Seen]) {
  for region in after {
    had = region.cells.filter_map(cell => last_shown.get(cell))
    if had.size == region.cells.size { expect had.has(region.flower) }
  }
}

// Two rings part a disc, and spokes may cut it again. Its regions take turns at five fills.
fn ringed_disc(edges: (u8, u8), spokes: u8) -> Design {
  (first, second) = (2 + edges.0 % 20, 24 + edges.1 % 22)
  var drawn: List<Shape> = [ring(0, 50), ring(first, first + 2), ring(second, second + 2)]
  if spokes % 4 > 0 {
    drawn.push(Shape { kind: :arc, inner: 0, outer: 50, repeats: spokes % 4, girth: 10 })
  }

  pattern: List<Flower?> = [:jasmine, :fern, none, :lotus, :aster]
  var design = Design { ..unfilled(drawn), width_cm: 50 }
  fill_each(edit design, (index, _) => pattern[index % pattern.size])
  design
}

// The disc can't be turned, so each of its cells stays where it is.
test "over any edits, a region keeps its flower unless it joins one that's at least as large" (
  edges: (u8, u8),
  spokes: u8,
  edits: [(u8, Edit); 6],
) {
  set_time_limit(120s)
  var screen = Screen(ringed_disc(edges, spokes)), last_shown = Map<Cell, Flower?>()
  for (pick, change) in edits {
    count = screen.app.project.design.layers.size
    if count == 0 { return }
    setting = if change is :adjust(chosen, _, _) { chosen } else { 0 }
    screen.app.draw = DrawPage { row: count - pick % count, setting }
    (key, presses) = change.key()
    for _ in 0..presses {
      before = screen.seen()
      for region in before {
        for cell in region.cells { last_shown[cell] = region.flower }
      }

      _ = screen.press(key)
      expect_flowers_kept(before, screen.seen())
      expect_no_older_flower(last_shown, screen.seen())
    }
  }
}
