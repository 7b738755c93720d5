// What the Draw page's edits do to the flowers.
import json
import /src/flowers { Flower }
import /src/screens { Screen, down, left, right, up }
import /src/shopping

// A thin ring parts a center of jasmine, or a bare one, from a field of fern leaves.
fn parted_disc(center_keys: Str = "m ") -> Screen {
  var screen = Screen(
    json.decode_saved<Design>(
      `{"layers":[{"shape":{"kind":"ring","inner":0,"outer":50}},`
        + `{"shape":{"kind":"ring","inner":8,"outer":10}}],"width_cm":100}`
    )
  )

  _ = screen.press("2{center_keys}{right.repeat(6)}p 1")
  screen
}

// Types the keys, and returns the grams of each flower, the dearest first.
fn Screen.grams_after(edit self, keys: Str) -> List<(Flower, Int)> {
  _ = @press(keys)
  @app.project.items.map(item => (item.flower, item.grams))
}

fn Screen.rupees(self) -> Int { shopping.total_rupees(@app.project.items) }

test "a flower that was lost when pieces joined doesn't come back at the next edit" {
  var screen = parted_disc()
  expect screen.grams_after("{down}{down}x") == [(:fern, 472)] and screen.rupees() == 29
  (keys, grams) = each(("a", 412), ("p", 372), ("r", 402), ("\t\x1b[D\x1b[D", 434))
  expect screen.grams_after(keys) == [(:fern, grams)]
}

test "undo brings back a flower that was lost when pieces joined" {
  var screen = parted_disc()
  expect screen.grams_after("{down}{down}xa") == [(:fern, 412)] and screen.rupees() == 25
  expect screen.grams_after("uu") == [(:fern, 453), (:jasmine, 17)] and screen.rupees() == 45
}

test "a bare center that has joined the field doesn't come back either" {
  var screen = parted_disc(center_keys: "")
  expect screen.grams_after("{down}{down}xa") == [(:fern, 412)]
}

test "nor does a lost flower come back after a restart" {
  var screen = parted_disc()
  _ = screen.press("{down}{down}x")
  screen = Screen(json.decode_saved<Design>(json.encode(screen.app.project.design.value)))
  expect screen.grams_after("a") == [(:fern, 412)]
}

test "nor does it come back from a file that still has the fills of both pieces" {
  // Earlier versions took a shape away, and left the other shapes' fills as they were.
  var saved = copy parted_disc().app.project.design.value
  _ = saved.layers.pop()
  var screen = Screen(saved)
  expect screen.grams_after("") == [(:fern, 472)] and screen.grams_after("a") == [(:fern, 412)]
}

test "pieces that join take the larger one's flower, though it's been cut since it was filled" {
  var screen = parted_disc()
  expect screen.grams_after("a") == [(:fern, 393), (:jasmine, 17)]
  expect screen.grams_after("{up}x") == [(:fern, 412)] and screen.rupees() == 25
}

test "a hidden center keeps its flower, and wins once it has grown larger than the field" {
  var screen = parted_disc()
  expect screen.grams_after("{down}{down}{left.repeat(8)}") == [(:fern, 453)]
  expect screen.grams_after(right.repeat(8)) == [(:fern, 453), (:jasmine, 17)]
  expect screen.grams_after("\t{right.repeat(37)}\t{right.repeat(37)}")
    == [(:jasmine, 511), (:fern, 55)]
  expect screen.grams_after("x") == [(:jasmine, 629)] and screen.rupees() == 629
}
